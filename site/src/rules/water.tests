// A pitcher whose rows hold 4, 4, 2 and 2 cells, from the floor up.
fn jug() -> Space {
  rows = ["#..#", "#..#", "....", "...."]
  Space { rim: 4, mouth: 1, open: Set.of(grid.cells_drawn(rows, mark => mark == '.')) }
}

fn height_of(water: Int, stone: [Cell]) -> F64 {
  space = jug().without(stone)
  if not (0 < water <= space.open.size) { panic("the water doesn't fit") }
  if not space.open.all(cell => 0 <= cell.y < space.rim) { panic("the jug is misdrawn") }
  surface(space, water).height()
}

fn column(x: Int, from: Int, to: Int) -> List<Cell> {
  List.filled_by(to - from, i => Cell { x, y: from + i })
}

test "the water fills the rows from the floor up, and rises faster where they're narrow" {
  expect height_of(1, []) == 0.25
  expect height_of(4, []) == 1.0
  expect height_of(6, []) == 1.5
  expect height_of(9, []) == 2.5
  expect height_of(12, []) == 4.0
}

test "the part of a stone that sticks up does nothing" {
  expect height_of(3, column(1, 0, 1)) == 1.0
  expect height_of(3, column(1, 0, 4)) == 1.0
}

test "a stone that plugs the neck just above the water doesn't lift it" {
  expect height_of(8, column(1, 2, 3) + column(2, 2, 3)) == 2.0
}

test "the water reaches a height only once the row below it is full" {
  expect Surface { row: 2, wet: 2, room: 2 }.reaches(3)
  expect Surface { row: 3, wet: 1, room: 2 }.reaches(3)
  expect not Surface { row: 2, wet: 1, room: 2 }.reaches(3)
  expect not Surface { row: 1, wet: 2, room: 2 }.reaches(3)
}

test "a cell that the surface crosses is partly submerged" {
  expect Surface { row: 1, wet: 1, room: 4 }.submerged(column(1, 0, 4)) == 1.25
  expect Surface { row: 1, wet: 1, room: 4 }.dry(column(1, 0, 4)) == 2.75
}
