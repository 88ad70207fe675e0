// The stones that can lie on a bank, and the cells that one covers as it's moved and turned.
import ./grid { Cell, Turn }

// The letter stands for the stone in a pitcher's drawing. In a sketch, "/" ends a row, and "o" is
// the cell by which the crow holds the stone.
pub table Stone | letter: u8 | sketch: Str {
  pip           | 'i'        | "o"
  bean          | 'b'        | "o#"
  twig          | 't'        | "#o#"
  elbow         | 'e'        | "#./o#"
  loaf          | 'o'        | "##/o#"
  spindle       | 'd'        | "#o##"
  anvil         | 'a'        | ".#./#o#"
  boot          | 'l'        | "..#/#o#"
  clog          | 'j'        | "#../#o#"
  snake         | 's'        | ".##/#o."
  newt          | 'z'        | "##./.o#"
  mitten        | 'p'        | "##./#o#"
  snail         | 'q'        | ".##/#o#"
  cradle        | 'u'        | "#.#/#o#"
  crook         | 'k'        | "#.../#o##"
  club          | 'y'        | "..#./#o##"
  bolt          | 'n'        | "##../.o##"
  stair         | 'w'        | "#../#o./.##"
  hammer        | 'h'        | ".#./.o./###"
  corner        | 'v'        | "#../#../o##"
  star          | 'x'        | ".#./#o#/.#."
  swan          | 'c'        | "##./.o./.##"
  gnarl         | 'f'        | ".##/#o./.#."
  brick         | 'r'        | "###/#o#"
  turtle        | 'm'        | ".##./#o##"
  whale         | 'g'        | "##../#o##"
}

// No part of a stone is more than this many cells from where it's held.
pub const reach = 2

pub type Reach = Int where -reach <= it <= reach
pub data Offset { x: Reach, y: Reach }

const shapes: List<List<Offset>> = Stone.all.map(stone => read_sketch(stone.sketch))

fn read_sketch(sketch: Str) -> List<Offset> {
  rows = sketch.split('/').list()
  grip = grid.cells_drawn(rows, mark => mark == 'o')[0]
  grid
    .cells_drawn(rows, mark => mark != '.')
    .map(cell => Offset { x: cell.x - grip.x, y: cell.y - grip.y })
}

// How many cells the stone covers.
pub fn Stone.bulk(self) -> Size { shapes[Int(self)].size }

pub fn Stone.bulk_over(self, allowance: Size) -> Size { max(@bulk() - allowance, 0) }

// Where a stone is held, and how many quarter turns to the left it has been given. The turns don't
// wrap round at four, so that a picture can follow them the way they were made.
pub data Pose { at: Cell, turns: Int = 0 }

pub fn Stone.cells(self, pose: Pose) -> List<Cell> {
  // It covers as many different cells as its bulk, and one of them is where it's held.
  claim result.size == @bulk() and result.has(pose.at)
  claim every i, cell in result { not result[..i].has(cell) }
  claim every cell in result { cell.y >= pose.at.y - reach }

  @cells_at(pose.at, pose.turns.floor_mod(4))
}

// Poses that differ by whole turns make the same call here, which is how a proof tells that they
// match.
fn Stone.cells_at(self, at: Cell, quarters: Int) -> List<Cell> {
  shapes[Int(self)].map(offset => at.plus(Cell { x: offset.x, y: offset.y }.turned(quarters)))
}

pub fn Pose.shifted(self, by_cells: Cell) -> Pose { Pose { at: @at.plus(by_cells), turns: @turns } }

// The same pose without its whole turns, so that a search can tell where it has been.
pub fn Pose.wrapped(self) -> Pose { Pose { at: @at, turns: @turns.floor_mod(4) } }

pub fn Pose.turned_about(self, pivot: Cell, turn: Turn) -> Pose {
  quarters = grid.quarters(turn)
  Pose { at: pivot.plus(@at.minus(pivot).turned(quarters)), turns: @turns + quarters }
}

// A slide carries each cell of a stone the same way.
pub proof fn slides_as_one(stone: Stone, from: Pose, to: Pose) {
  require from.turns == to.turns

  spec slid = stone.cells(to)
  claim every i, cell in stone.cells(from) {
    slid[i].x - cell.x == to.at.x - from.at.x and slid[i].y - cell.y == to.at.y - from.at.y
  }
}

// A turn carries each cell of a stone to the end of its swing.
pub proof fn turns_as_one(stone: Stone, pose: Pose, pivot: Cell, turn: Turn) {
  spec turned = stone.cells(pose.turned_about(pivot, turn))
  claim every i, cell in stone.cells(pose) {
    grid.steps_to_landing(turned[i], cell, pivot, turn) == 0
  }
}

pub proof fn whole_turns_change_nothing(stone: Stone, a: Pose, b: Pose) {
  require a.wrapped() == b.wrapped()

  claim if stone.cells(a) returns cells { stone.cells(b) returns _ and stone.cells(b) == cells }
}

// A stone that lies unturned at the origin covers the cells of its sketch and no others, and is all
// in one piece. The build works this out for each stone, and the lemmas above move it about.
pub proof fn shapes_are_as_sketched() { claim misshapen.is_empty() }

const misshapen: List<Stone> = Stone.all.filter(stone => not is_as_sketched(stone))

fn is_as_sketched(stone: Stone) -> Bool {
  cells = stone.cells(Pose { at: Cell { x: 0, y: 0 } })
  marks = stone.sketch.bytes.count(mark => mark is '#' | 'o')
  cells.size == marks and cells.all(cell => is_marked(stone.sketch, cell)) and is_one_piece(cells)
}

// This counts along the sketch from its "o", so that it shares nothing with `read_sketch`.
fn is_marked(sketch: Str, cell: Cell) -> Bool {
  width = sketch.find('/') else sketch.size
  grip = sketch.find('o') else return false
  0 <= grip % (width + 1) + cell.x < width
    and sketch.bytes.get(grip + cell.x - cell.y * (width + 1)) is some('#' | 'o')
}

fn is_one_piece(cells: [Cell]) -> Bool {
  var piece: List<Cell> = [cells[0]]
  for _ in cells {
    piece = cells.filter(it => piece.has(it) or it.neighbors().any(n => piece.has(n)))
  }

  piece.size == cells.size
}
