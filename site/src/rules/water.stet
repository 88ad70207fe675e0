// Where the water stands. It seeps round the stones, so it has one level throughout the pitcher.
import ./grid { Cell, Span }
import ./space { Space }

// The rows below `row` are full. That row has `room` open cells, and holds `wet` cells of water.
pub data Surface { row: Span, wet: Size, room: Size } where 0 < wet <= room

// The open cells are filled from the floor up, until all of the water has a place.
pub fn surface(space: Space, water: Int) -> Surface {
  proved require 0 < water <= space.open.size
  proved require every cell in space.open { 0 <= cell.y < space.rim }

  // The room under the surface is exactly the amount of water, and the surface is below the rim.
  claim space.room_below(result.row) + result.wet == water
  claim space.room_below(result.row) + result.room == space.room_below(result.row + 1)
  claim 0 <= result.row < space.rim

  var row = 0
  while space.room_below(row + 1) < water { row += 1 }
  full = space.room_below(row)
  Surface { row, wet: water - full, room: space.room_below(row + 1) - full }
}

// Whether the water stands at least `height` rows deep.
pub fn Surface.reaches(self, height: Int) -> Bool {
  // Its depth is row + wet / room.
  claim result == (@row * @room + @wet >= height * @room)

  @row >= height or (@row + 1 == height and @wet == @room)
}

// How many rows deep the water is drawn.
pub fn Surface.height(self) -> F64 {
  // That's in its own row, and covers the share of that row that's wet.
  claim F64(@row) <= result <= F64(@row) + 1.0
  claim (result - F64(@row) - F64(@wet) / F64(@room)).abs() <= 1e-12
  claim if @wet == @room { result == F64(@row) + 1.0 }

  F64(@row) + F64(@wet) / F64(@room)
}

// How much of these cells is under the surface.
pub fn Surface.submerged(self, cells: [Cell]) -> F64 {
  // That's what is drawn under water, to within rounding. No pitcher has 10,000 cells.
  spec drawn = count_in(cells, @row) * (@height() - F64(@row)) + F64(cells.count(it => it.y < @row))
  claim if cells.size <= 10_000 { (result - drawn).abs() <= 1e-6 }
  claim (result == 0.0) == every cell in cells { cell.y > @row }

  crossed = cells.count(cell => cell.y == @row)
  F64(cells.count(cell => cell.y < @row)) + F64(crossed) * (F64(@wet) / F64(@room))
}

// How much of these cells is above the surface.
pub fn Surface.dry(self, cells: [Cell]) -> F64 {
  // That's what is drawn above the water, and rounding never makes it negative.
  spec drawn =
    count_in(cells, @row) * (F64(@row) + 1.0 - @height()) + F64(cells.count(it => it.y > @row))
  claim if cells.size <= 10_000 { (result - drawn).abs() <= 1e-6 }
  claim result >= 0.0

  crossed = cells.count(cell => cell.y == @row)
  F64(cells.count(cell => cell.y > @row)) + F64(crossed) * (F64(@room - @wet) / F64(@room))
}

spec fn count_in(cells: [Cell], row: Int) -> F64 { F64(cells.count(cell => cell.y == row)) }

// Whether the water went from `before` to `after` as it should when these cells of stone went in:
// up if any of them was under it, and nowhere if none was.
pub spec fn is_lifted_by(stone: [Cell], before: Surface, after: Surface) -> Bool {
  if any cell in stone { cell.y <= before.row } { is_lower(before, after) } else { after == before }
}

spec fn is_lower(a: Surface, b: Surface) -> Bool {
  a.row < b.row or (a.row == b.row and a.wet * b.room < b.wet * a.room)
}

// Only the submerged part of a stone lifts the water. One that's wholly above the surface changes
// nothing, and one with any part under it raises it.
pub proof fn only_what_is_submerged_lifts(space: Space, water: Int, stone: [Cell]) {
  require 0 < water <= space.open.size - stone.size
  require every cell in space.open { 0 <= cell.y < space.rim }

  spec before = surface(space, water)
  spec after = surface(space.without(stone), water)
  spec is_wet = any cell in stone { cell.y <= before.row and space.open.has(cell) }
  claim if is_wet { is_lower(before, after) } else { after == before }

  spec rest = space.without(stone)
  room_grows_upward(space, after.row + 1, before.row)
  room_grows_upward(rest, before.row + 1, after.row)
  prove is_wet == (rest.room_below(before.row + 1) < space.room_below(before.row + 1))
  prove if not is_wet { rest.room_below(before.row) == space.room_below(before.row) }
}

proof fn room_grows_upward(space: Space, low: Int, high: Int) {
  claim if low <= high { space.room_below(low) <= space.room_below(high) }
}
