fn block(width: Int, height: Int) -> List<Cell> {
  List.filled_by(width * height, i => Cell { x: i % width, y: i / width })
}

test "an outline has a point at each corner of the grid, with the floor at zero" {
  corners = loops(block(2, 1))[0].map(point => point.text()).sorted()
  expect corners.size == 6 and corners.has("2.00 -1.00") and corners.has("1.00 -1.00")
}

test "a hole has a loop of its own" {
  ring = block(3, 3).filter(cell => cell != Cell { x: 1, y: 1 })
  expect loops(ring).map(points => points.size).sorted() == [4, 12]
}

test "an inset loop lies inside its cells" {
  for point in inset(loops(block(1, 1))[0], 0.25) {
    expect (point.x - 0.5).abs() == 0.25 and (point.y + 0.5).abs() == 0.25
  }
}
