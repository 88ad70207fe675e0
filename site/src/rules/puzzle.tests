import ./fixtures { seat }

const cup = """
  #..#
  #..#
  #e~#
  #ee#
  """

test "a drawing gives the pitcher, the water, the mark and the plan" {
  puzzle = drawn(cup, "e", "bi") else panic("the cup is misdrawn")
  expect puzzle.pitcher.open.size == 8 and puzzle.pitcher.rim == 4 and puzzle.pitcher.mouth == 2
  expect puzzle.water == 1 and puzzle.mark == 2
  expect puzzle.stones == [:elbow, :bean, :pip]
  expect puzzle.plan == [Seat { stone: :elbow, pose: Pose { at: Cell { x: 1, y: 0 } } }]
}

test "a puzzle is refused if its stones could spill the water" {
  expect drawn(cup, "e", "o") is not none
  expect drawn(cup, "e", "oi") is none
}

test "a puzzle is refused if it has a stone twice, a misdrawn stone or no water" {
  expect drawn(cup, "e", "e") is none
  expect drawn(cup.replace("e", "t"), "t", "") is none
  expect drawn(cup.replace("~", "."), "e", "") is none
}

test "a puzzle is refused if a spare stone might win it with fewer than its plan" {
  tall = "#..#\n#..#\n#..#\n#i~#\n#bb#"
  expect drawn(tall, "bi", "") is not none
  expect drawn(tall, "bi", "e") is none
}

test "a seat is the same as another if it has the same stone in the same cells" {
  flat = seat(:twig, 3, 0)
  expect flat.is_same_as(flat) and flat.is_same_as(seat(:twig, 3, 0, turns: 2))
  expect not flat.is_same_as(seat(:twig, 3, 0, turns: 1)) and not flat.is_same_as(seat(:twig, 4, 0))
  expect seat(:bean, 3, 0).is_same_as(seat(:bean, 4, 0, turns: 2))
  expect not seat(:pip, 3, 0).is_same_as(flat) and not flat.is_same_as(seat(:pip, 3, 0))
}
