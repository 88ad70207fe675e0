// The stones that can lie on a bank, and the cells that one covers as it's moved and turned.
import ./grid { Cell, Turn }

// The letter stands for the stone in a pitcher's drawing. In a sketch, "/" ends a row, and "o" is
// the cell by which the crow holds the stone.
pub table Stone | letter: u8 | sketch: Str {
  pip           | 'i'        | "o"
  bean          | 'b'        | "o#"
  twig          | 't'        | "#o#"
  elbow         | 'e'        | "#./o#"
  loaf          | 'o'        | "##/o#"
  spindle       | 'd'        | "#o##"
  anvil         | 'a'        | ".#./#o#"
  boot          | 'l'        | "..#/#o#"
  clog          | 'j'        | "#../#o#"
  snake         | 's'        | ".##/#o."
  newt          | 'z'        | "##./.o#"
  mitten        | 'p'        | "##./#o#"
  snail         | 'q'        | ".##/#o#"
  cradle        | 'u'        | "#.#/#o#"
  crook         | 'k'        | "#.../#o##"
  club          | 'y'        | "..#./#o##"
  bolt          | 'n'        | "##../.o##"
  stair         | 'w'        | "#../#o./.##"
  hammer        | 'h'        | ".#./.o./###"
  corner        | 'v'        | "#../#../o##"
  star          | 'x'        | ".#./#o#/.#."
  swan          | 'c'        | "##./.o./.##"
  gnarl         | 'f'        | ".##/#o./.#."
  brick         | 'r'        | "###/#o#"
  turtle        | 'm'        | ".##./#o##"
  whale         | 'g'        | "##../#o##"
}

// No part of a stone is more than this many cells from where it's held.
pub const reach = 2

pub type Reach = Int where -reach <= it <= reach
pub data Offset { x: Reach, y: Reach }

const shapes: List<List<Offset>> = Stone.all.map(stone => read_sketch(stone.sketch))

fn read_sketch(sketch: Str) -> List<Offset> {
  rows = sketch.split('/').list()
  grip = grid.cells_drawn(rows, mark => mark == 'o')[0]
  grid
    .cells_drawn(rows, mark => mark != '.')
    .map(cell => Offset { x: cell.x - grip.x, y: cell.y - grip.y })
}

// How many cells the stone covers.
pub fn Stone.bulk(self) -> Size { shapes[Int(self)].size }

// Where a stone is held, and how many quarter turns to the left it has been given. The turns don't
// wrap round at four, so that a picture can follow them the way they were made.
pub data Pose { at: Cell, turns: Int = 0 }

pub fn Stone.cells(self, pose: Pose) -> List<Cell> {
  claim result.size == @bulk()
  claim every cell in result { cell.y >= pose.at.y - reach }

  shapes[Int(self)].map(
    offset => pose.at.plus(Cell { x: offset.x, y: offset.y }.turned(pose.turns))
  )
}

pub fn Pose.shifted(self, by_cells: Cell) -> Pose { Pose { at: @at.plus(by_cells), turns: @turns } }

pub fn Pose.turned_about(self, pivot: Cell, turn: Turn) -> Pose {
  quarters = grid.quarters(turn)
  Pose { at: pivot.plus(@at.minus(pivot).turned(quarters)), turns: @turns + quarters }
}
