import ./fixtures { jar_with, seat }

test "a hollow is a pocket under the mark with no way to the neck" {
  expect hollows(jar_with("t", []).space, 3).is_empty()
  expect hollows(jar_with("t", [seat(:twig, 1, 1, turns: 1)]).space, 3).is_empty()
  expect hollows(jar_with("t", [seat(:loaf, 1, 0)]).space, 3)
    == [[Cell { x: 3, y: 0 }, Cell { x: 3, y: 1 }]]

  split = jar_with("b", [seat(:bean, 2, 0, turns: 1), seat(:loaf, 1, 2)])
  expect hollows(split.space, 3).map(pocket => pocket.size) == [2, 2]
}

test "each stone over the fewest costs a feather, but a win always earns one" {
  expect [5, 6, 7, 8].map(used => feathers(used, 5)) == [3, 2, 1, 1]
}
