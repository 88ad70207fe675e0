// The squares that the pitcher and the stones are made of.

// A square. Columns count from the left, and rows count up from the pitcher's floor.
pub data Cell { x: Int, y: Int }

// A row or a column of a pitcher, or a count of them. No pitcher comes near the limit.
pub type Span = Int where 0 <= it <= 99

// A quarter turn, where `left` is counterclockwise.
pub type Turn = left | right

pub fn Cell.plus(self, other: Cell) -> Cell { Cell { x: @x + other.x, y: @y + other.y } }
pub fn Cell.minus(self, other: Cell) -> Cell { Cell { x: @x - other.x, y: @y - other.y } }

pub fn Cell.neighbors(self) -> List<Cell> {
  [
    Cell { x: @x, y: @y - 1 },
    Cell { x: @x - 1, y: @y },
    Cell { x: @x + 1, y: @y },
    Cell { x: @x, y: @y + 1 },
  ]
}

// The cell after some quarter turns to the left about the origin. A negative number turns right.
pub fn Cell.turned(self, quarters: Int) -> Cell {
  match quarters.floor_mod(4) {
    0 => self
    1 => Cell { x: -@y, y: @x }
    2 => Cell { x: -@x, y: -@y }
    else => Cell { x: @y, y: -@x }
  }
}

// No turns leave a cell alone, and each one more takes it through a right angle to the left, at the
// same distance from the origin.
pub proof fn turns_are_right_angles(cell: Cell, quarters: Int) {
  require quarters < Int.max_value()

  spec from = cell.turned(quarters)
  spec to = cell.turned(quarters + 1)
  claim cell.turned(0) == cell
  claim to.x == -from.y and to.y == from.x
}

pub table quarters(turn: Turn) -> Int {
  :left  => 1
  :right => -1
}

// The cells that this one passes through in a quarter turn about `pivot`, ending where it lands. It
// goes round the square ring that it lies on, one cell at a time, so it can't jump over anything.
pub fn Cell.swing(self, pivot: Cell, turn: Turn) -> List<Cell> {
  // It passes just the cells of its ring that lie between where it starts and where it lands.
  claim every cell: Cell {
    result.has(cell) == (cell != self and is_on_arc(cell, self, pivot, turn))
  }

  // It takes them in order, and skips none.
  claim result.size == steps_to_landing(self, self, pivot, turn)
  claim every i, cell in result { steps_between(self, cell) == i + 1 }

  var offset = @minus(pivot)
  var passed = List<Cell>()
  for done in 0..2 * offset.ring() {
    invariant passed.size == done and steps_between(self, pivot.plus(offset)) == done
    invariant is_on_arc(pivot.plus(offset), self, pivot, turn)
    invariant every i, cell in passed {
      steps_between(self, cell) == i + 1 and is_on_arc(cell, self, pivot, turn)
    }

    offset = offset.along_ring(turn)
    passed.push(pivot.plus(offset))
  }

  prove every cell: Cell {
    if cell != self and is_on_arc(cell, self, pivot, turn) { passed.has(cell) }
  } by {
    arc_never_forks(cell, passed[steps_between(self, cell) - 1], self, pivot, turn)
  }

  passed
}

pub spec fn steps_between(a: Cell, b: Cell) -> Int { (a.x - b.x).abs() + (a.y - b.y).abs() }

// How far `cell` is from where a quarter turn about `pivot` takes `start`.
pub spec fn steps_to_landing(cell: Cell, start: Cell, pivot: Cell, turn: Turn) -> Int {
  (right, up) = (start.x - pivot.x, start.y - pivot.y)
  match turn {
    :left => (pivot.x - up - cell.x).abs() + (pivot.y + right - cell.y).abs()
    :right => (pivot.x + up - cell.x).abs() + (pivot.y - right - cell.y).abs()
  }
}

spec fn rings_out(cell: Cell, pivot: Cell) -> Int {
  max((cell.x - pivot.x).abs(), (cell.y - pivot.y).abs())
}

// Whether `cell` is as far out from the pivot as `start`, and on a shortest way to its landing.
pub spec fn is_on_arc(cell: Cell, start: Cell, pivot: Cell, turn: Turn) -> Bool {
  rings_out(cell, pivot) == rings_out(start, pivot)
    and steps_between(start, cell) + steps_to_landing(cell, start, pivot, turn)
      == steps_to_landing(start, start, pivot, turn)
}

proof fn arc_never_forks(a: Cell, b: Cell, start: Cell, pivot: Cell, turn: Turn) {
  require is_on_arc(a, start, pivot, turn) and is_on_arc(b, start, pivot, turn)
  require steps_between(start, a) == steps_between(start, b)

  claim a == b
}

fn Cell.ring(self) -> Int { max(@x.abs(), @y.abs()) }

fn Cell.along_ring(self, turn: Turn) -> Cell {
  match turn {
    :left => @next_counterclockwise()
    :right => @mirrored().next_counterclockwise().mirrored()
  }
}

fn Cell.next_counterclockwise(self) -> Cell {
  ring = @ring()
  if @x == ring and @y < ring { return Cell { x: @x, y: @y + 1 } }
  if @y == ring and @x > -ring { return Cell { x: @x - 1, y: @y } }
  if @x == -ring and @y > -ring { return Cell { x: @x, y: @y - 1 } }
  Cell { x: @x + 1, y: @y }
}

fn Cell.mirrored(self) -> Cell { Cell { x: -@x, y: @y } }

// The cells of a drawing that hold a mark. Its last row is row 0.
pub fn cells_drawn(rows: [Str], is_mark: fn(u8) -> Bool) -> List<Cell> {
  var cells = List<Cell>()
  for y, row in rows.reversed() {
    for x, mark in row.bytes {
      if is_mark(mark) { cells.push(Cell { x, y }) }
    }
  }

  cells
}
