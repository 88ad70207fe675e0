// A pitcher with some water in it, and the stones that lie beside it.
import ./grid { Cell, Span }
import ./space { Space }
import ./stones { Pose, Stone }

// A place for a stone in the pitcher.
pub data Seat { stone: Stone, pose: Pose }

// The crow can drink once the water is `mark` rows deep. `plan` is one way to raise it that far,
// in the order that the stones go in. `allowance` is only for showing that no way is shorter.
pub type Puzzle {
  pub readonly pitcher: Space,
  pub readonly mark: Span,
  pub readonly water: Size,
  pub readonly stones: List<Stone>,
  pub readonly plan: List<Seat>,
  pub readonly allowance: Size,
}
  claim every cell in @pitcher.open { 0 <= cell.y < @pitcher.rim }
  claim every stone in @stones { @stones.count(other => other == stone) == 1 }
  // The pitcher has room for the water and every stone at once, so nothing can ever spill.
  claim 0 < @water and @water + @stones.sum(stone => stone.bulk()) <= @pitcher.open.size
  // With one stone fewer than the plan has, even the largest couldn't fill the air under the mark.
  claim most_bulk(@stones, @plan.size - 1, @allowance) < @pitcher.room_below(@mark) - @water

// No `count` of these stones have more bulk than this, whatever the allowance, since each has at
// most the allowance and its own bulk over that. It's exact if that's the bulk of the next largest.
pub spec fn most_bulk(stones: [Stone], count: Int, allowance: Size) -> Int {
  count * allowance + stones.sum(stone => stone.bulk_over(allowance))
}

// This is none if the puzzle would break one of the claims above.
pub fn checked(pitcher: Space, mark: Span, water: Size, plan: [Seat], spares: [Stone]) -> Puzzle? {
  // The bank is in order of size, so that it doesn't give the plan away.
  stones = (plan.map(seat => seat.stone) + spares).sorted_by(stone => -Int(stone))
  if not pitcher.open.all(cell => 0 <= cell.y < pitcher.rim) { return none }
  if not stones.all(stone => stones.count(other => other == stone) == 1) { return none }
  if water == 0 or water + stones.sum(stone => stone.bulk()) > pitcher.open.size { return none }

  bulks = stones.map(stone => stone.bulk()).sorted().reversed()
  allowance = try bulks.get(plan.size - 1)
  most = (plan.size - 1) * allowance + stones.sum(stone => stone.bulk_over(allowance))
  if most >= pitcher.room_below(mark) - water { return none }
  Puzzle { pitcher, mark, water, stones, plan, allowance }
}

// Reads a puzzle from a drawing of the finished pitcher. "#" is clay, "~" is water, "." is the air
// above the mark, and each stone is drawn in its letter. `order` has those letters in the order
// that the stones go in, and `spares` has the letters of the stones that stay on the bank.
pub fn drawn(drawing: Str, order: Str, spares: Str) -> Puzzle? {
  rows = drawing.lines()
  water = grid.cells_drawn(rows, sign => sign == '~')
  mark = (try water.last()).y + 1

  var plan = List<Seat>()
  for stone in stones_lettered(order) {
    plan.push(try seat_covering(stone, grid.cells_drawn(rows, sign => sign == stone.letter)))
  }

  checked(try pitcher_drawn(rows), try Span.of(mark), water.size, plan, stones_lettered(spares))
}

// The empty pitcher that's inside a drawing's clay.
pub fn pitcher_drawn(rows: [Str]) -> Space? {
  hollow = grid.cells_drawn(rows, sign => sign != '#' and sign != ' ')
  opening = hollow.filter(cell => cell.y == rows.size - 1)
  mouth = (try opening.get(opening.size / 2)).x
  Space { rim: try Span.of(rows.size), mouth: try Span.of(mouth), open: Set.of(hollow) }
}

fn stones_lettered(letters: Str) -> List<Stone> {
  letters.bytes.map(
    letter => Stone.all.first_where(stone => stone.letter == letter)
      else panic("no stone has that letter")
  )
}

fn seat_covering(stone: Stone, cells: [Cell]) -> Seat? {
  for at in cells {
    for turns in 0..4 {
      seat = Seat { stone, pose: Pose { at, turns } }
      if seat.covers_just(cells) { return seat }
    }
  }

  none
}

pub fn Seat.cells(self) -> List<Cell> { @stone.cells(@pose) }

// Several poses can cover the same cells, so a seat is known by its cells and not by its pose.
pub fn Seat.covers_just(self, cells: [Cell]) -> Bool {
  cells.size == @stone.bulk() and @cells().all(cell => cells.has(cell))
}

// Whether this is the same stone in the same cells, however it was turned to get there.
pub fn Seat.is_same_as(self, other: Seat) -> Bool {
  @stone == other.stone and @covers_just(other.cells())
}
