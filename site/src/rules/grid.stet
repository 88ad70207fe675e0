// The squares that the pitcher and the stones are made of.

// A square. Columns count from the left, and rows count up from the pitcher's floor.
pub data Cell { x: Int, y: Int }

// A row or a column of a pitcher, or a count of them. No pitcher comes near the limit.
pub type Span = Int where 0 <= it <= 99

// A quarter turn, where `left` is counterclockwise.
pub type Turn = left | right

pub fn Cell.plus(self, other: Cell) -> Cell { Cell { x: @x + other.x, y: @y + other.y } }
pub fn Cell.minus(self, other: Cell) -> Cell { Cell { x: @x - other.x, y: @y - other.y } }

pub fn Cell.neighbors(self) -> List<Cell> {
  [
    Cell { x: @x, y: @y - 1 },
    Cell { x: @x - 1, y: @y },
    Cell { x: @x + 1, y: @y },
    Cell { x: @x, y: @y + 1 },
  ]
}

// The cell after some quarter turns to the left about the origin. A negative number turns right.
pub fn Cell.turned(self, quarters: Int) -> Cell {
  match quarters.floor_mod(4) {
    0 => self
    1 => Cell { x: -@y, y: @x }
    2 => Cell { x: -@x, y: -@y }
    else => Cell { x: @y, y: -@x }
  }
}

pub table quarters(turn: Turn) -> Int {
  :left  => 1
  :right => -1
}

// The cells that this one passes through in a quarter turn about `pivot`, ending where it lands. It
// goes round the square ring that it lies on, one cell at a time, so it can't jump over anything.
pub fn Cell.swing(self, pivot: Cell, turn: Turn) -> List<Cell> {
  var offset = @minus(pivot)
  var passed = List<Cell>()
  for _ in 0..2 * offset.ring() {
    offset = offset.along_ring(turn)
    passed.push(pivot.plus(offset))
  }

  passed
}

fn Cell.ring(self) -> Int { max(@x.abs(), @y.abs()) }

fn Cell.along_ring(self, turn: Turn) -> Cell {
  match turn {
    :left => @next_counterclockwise()
    :right => @mirrored().next_counterclockwise().mirrored()
  }
}

fn Cell.next_counterclockwise(self) -> Cell {
  ring = @ring()
  if @x == ring and @y < ring { return Cell { x: @x, y: @y + 1 } }
  if @y == ring and @x > -ring { return Cell { x: @x - 1, y: @y } }
  if @x == -ring and @y > -ring { return Cell { x: @x, y: @y - 1 } }
  Cell { x: @x + 1, y: @y }
}

fn Cell.mirrored(self) -> Cell { Cell { x: -@x, y: @y } }

// The cells of a drawing that hold a mark. Its last row is row 0.
pub fn cells_drawn(rows: [Str], is_mark: fn(u8) -> Bool) -> List<Cell> {
  var cells = List<Cell>()
  for y, row in rows.reversed() {
    for x, mark in row.bytes {
      if is_mark(mark) { cells.push(Cell { x, y }) }
    }
  }

  cells
}
