// The room that a stone has to move in.
import ./grid { Cell, Span }
import ./stones { Pose }

// How many columns the crow will fly to either side of the mouth.
pub const leash = 3

// `open` has the pitcher's cells that hold no stone. The rows from `rim` up are sky, and everything
// else is solid. `mouth` is a column that the neck opens into.
pub data Space { rim: Span, mouth: Span, open: Set<Cell> }

pub fn Space.is_clear(self, cell: Cell) -> Bool { cell.y >= @rim or @open.has(cell) }

// Where the crow first holds a stone: over the mouth, with all of it in the sky.
pub fn Space.entry(self) -> Pose { Pose { at: Cell { x: @mouth, y: @rim + stones.reach } } }

// The sky has no end, but the crow keeps near the mouth.
pub fn Space.is_in_range(self, at: Cell) -> Bool {
  // That never stops a stone inside the pitcher, or on its way there from the entry.
  claim if at.y < @rim or (at.y <= @entry().at.y and (at.x - @mouth).abs() <= 3) { result }

  at.y < @rim or (at.y <= @rim + stones.reach and @mouth - leash <= at.x <= @mouth + leash)
}

pub fn Space.room_below(self, row: Int) -> Int { @open.count(cell => cell.y < row) }

// Whether this is the same pitcher as `other`, with no cell open that isn't open there.
pub spec fn Space.is_within(self, other: Space) -> Bool {
  @rim == other.rim and @mouth == other.mouth and every cell in @open { other.open.has(cell) }
}

pub fn Space.without(self, taken: [Cell]) -> Space {
  claim result.rim == @rim and result.mouth == @mouth
  claim every cell: Cell {
    result.open.has(cell) == (@open.has(cell) and not taken.has(cell))
  }

  claim result.open.size >= @open.size - taken.size
  claim every row: Int { result.room_below(row) <= @room_below(row) }
  claim every row: Int { result.room_below(row) >= @room_below(row) - taken.size }
  claim every row: Int {
    (result.room_below(row) < @room_below(row))
      == any cell in taken { cell.y < row and @open.has(cell) }
  }

  var open = copy @open
  for cell in taken { open.swap_remove(cell) }
  Space { rim: @rim, mouth: @mouth, open }
}

pub proof fn part_has_less_room(part: Space, whole: Space, row: Int) {
  require part.is_within(whole)

  claim part.room_below(row) <= whole.room_below(row)

  pigeonhole(
    part.open.keys().filter(cell => cell.y < row),
    cell => cell,
    whole.open.keys().filter(cell => cell.y < row),
  )
}
