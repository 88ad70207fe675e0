const pivot = Cell { x: 7, y: 3 }

test "a cell beside the pivot swings through the corner between where it starts and ends" {
  beside = Cell { x: 8, y: 3 }
  expect beside.swing(pivot, :left) == [Cell { x: 8, y: 4 }, Cell { x: 7, y: 4 }]
  expect beside.swing(pivot, :right) == [Cell { x: 8, y: 2 }, Cell { x: 7, y: 2 }]
  expect pivot.swing(pivot, :left).is_empty()
}

// No two cells of a stone are more than four apart, so these two tests try every swing there is.
test "a swing skips no cell, and ends a quarter turn on" {
  offset = Cell { x: each(-4..=4), y: each(-4..=4) }
  turn = each(Turn.left, Turn.right)
  var at = pivot.plus(offset)
  for next in pivot.plus(offset).swing(pivot, turn) {
    expect (next.x - at.x).abs() + (next.y - at.y).abs() == 1
    at = next
  }

  expect at == pivot.plus(offset.turned(quarters(turn)))
}

test "swinging back passes the same cells" {
  start = pivot.plus(Cell { x: each(-4..=4), y: each(-4..=4) })
  there = [start] + start.swing(pivot, :left)
  end = there[there.size - 1]
  expect [end] + end.swing(pivot, :right) == there.reversed()
}

test "a drawing is read from its last row up" {
  expect cells_drawn(["#.", ".#"], mark => mark == '#')
    == [Cell { x: 1, y: 0 }, Cell { x: 0, y: 1 }]
}
