const origin = Pose { at: Cell { x: 0, y: 0 } }

// The cells as pairs, in order, and moved so that the first is at the origin.
fn outline(cells: [Cell]) -> List<(Int, Int)> {
  pairs = cells.map(cell => (cell.x, cell.y)).sorted()
  pairs.map(((x, y)) => (x - pairs[0].0, y - pairs[0].1))
}

test "a stone covers the cells of its sketch, turned about where it's held" {
  flat = Stone.boot.cells(Pose { at: Cell { x: 5, y: 5 } })
  expect flat.map(cell => (cell.x, cell.y)) == [(4, 5), (5, 5), (6, 5), (6, 6)]

  upright = Stone.boot.cells(Pose { at: Cell { x: 5, y: 5 }, turns: 1 })
  expect upright.map(cell => (cell.x, cell.y)) == [(5, 4), (5, 5), (5, 6), (4, 6)]
}

test "each stone has a letter and a shape of its own" {
  for stone in Stone.all {
    for other in Stone.all.filter(other => other != stone) {
      expect other.letter != stone.letter
      for turns in 0..4 {
        expect outline(other.cells(Pose { ..origin, turns })) != outline(stone.cells(origin))
      }
    }
  }
}

test "a turn carries each cell of a stone to the end of its swing" {
  stone = Stone.all[each(0..Stone.all.size)]
  pose = Pose { at: Cell { x: 3, y: 9 }, turns: each(-1, 0, 2) }
  turn = each(Turn.left, Turn.right)
  for pivot in stone.cells(pose) {
    landed = stone.cells(pose).map(cell => cell.swing(pivot, turn).last() else cell)
    expect stone.cells(pose.turned_about(pivot, turn)) == landed
  }
}
