// Where the water stands. It seeps round the stones, so it has one level throughout the pitcher.
import ./grid { Cell }
import ./space { Space }

// The rows below `row` are full. That row has `room` open cells, and holds `wet` cells of water.
pub data Surface { row: Int, wet: Int, room: Int } where 0 < wet <= room

// The open cells are filled from the floor up, until all of the water has a place.
pub fn surface(space: Space, water: Int) -> Surface {
  proved require 0 < water <= space.open.size
  proved require every cell in space.open { 0 <= cell.y < space.rim }

  // The room under the surface is exactly the amount of water, and the surface is below the rim.
  claim space.room_below(result.row) + result.wet == water
  claim space.room_below(result.row) + result.room == space.room_below(result.row + 1)
  claim 0 <= result.row < space.rim

  var row = 0
  while space.room_below(row + 1) < water { row += 1 }
  full = space.room_below(row)
  Surface { row, wet: water - full, room: space.room_below(row + 1) - full }
}

// Whether the water stands at least `height` rows deep.
pub fn Surface.reaches(self, height: Int) -> Bool {
  // Its depth is row + wet / room.
  claim result == (@row * @room + @wet >= height * @room)

  @row >= height or (@row + 1 == height and @wet == @room)
}

pub fn Surface.height(self) -> F64 { F64(@row) + F64(@wet) / F64(@room) }

// How much of these cells is under the surface.
pub fn Surface.submerged(self, cells: [Cell]) -> F64 {
  cells.sum(cell => (@height() - F64(cell.y)).clamp(0.0, 1.0))
}

spec fn is_lower(a: Surface, b: Surface) -> Bool {
  a.row < b.row or (a.row == b.row and a.wet * b.room < b.wet * a.room)
}

// Only the submerged part of a stone lifts the water. One that's wholly above the surface changes
// nothing, and one with any part under it raises it.
pub proof fn only_what_is_submerged_lifts(space: Space, water: Int, stone: [Cell]) {
  require 0 < water <= space.open.size - stone.size
  require every cell in space.open { 0 <= cell.y < space.rim }

  spec before = surface(space, water)
  spec after = surface(space.without(stone), water)
  spec is_wet = any cell in stone { cell.y <= before.row and space.open.has(cell) }
  claim if is_wet { is_lower(before, after) } else { after == before }

  spec rest = space.without(stone)
  room_grows_upward(space, after.row + 1, before.row)
  room_grows_upward(rest, before.row + 1, after.row)
  prove rest.room_below(before.row) <= space.room_below(before.row)
  prove is_wet == (rest.room_below(before.row + 1) < space.room_below(before.row + 1))
  prove if not is_wet { rest.room_below(before.row) == space.room_below(before.row) }
}

proof fn room_grows_upward(space: Space, low: Int, high: Int) {
  claim if low <= high { space.room_below(low) <= space.room_below(high) }
}
