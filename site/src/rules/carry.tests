fn space_of(rows: [Str], mouth: Int) -> Space {
  Space { rim: rows.size, mouth, open: Set.of(grid.cells_drawn(rows, mark => mark == '.')) }
}

fn flask() -> Space { space_of(["##.##", "##.##", "#...#", "#...#", "#...#"], 2) }

fn places(carry: Carry) -> List<(Int, Int)> { carry.cells().map(cell => (cell.x, cell.y)).sorted() }

test "a stone that's wider than the neck stops on the rim" {
  var twig = Carry(:twig, flask())
  twig.sink()
  expect places(twig) == [(1, 5), (2, 5), (3, 5)]
  expect not twig.move(:slide(:down))
}

test "a stone is turned to pass the neck, and turned back where there's room" {
  var twig = Carry(:twig, flask())
  expect twig.move(:turn(:left))
  for _ in 0..4 { expect twig.move(:slide(:down)) }
  expect places(twig) == [(2, 2), (2, 3), (2, 4)]
  expect not twig.move(:turn(:left)) and not twig.move(:slide(:left))

  for _ in 0..2 { expect twig.move(:slide(:down)) }
  expect twig.move(:turn(:right))
  twig.sink()
  expect places(twig) == [(1, 0), (2, 0), (3, 0)]
}

test "a stone can't turn into a spot that fits it unless it has room to swing there" {
  var twig = Carry(:twig, space_of(["##.##", "#...#", "##.##"], 2))
  expect twig.move(:turn(:left))
  twig.sink()
  expect places(twig) == [(2, 0), (2, 1), (2, 2)]
  expect not twig.move(:turn(:left)) and not twig.move(:turn(:right))
}

test "a stone against a wall turns about another of its cells" {
  var twig = Carry(:twig, space_of(["#...#", "#...#", "#...#"], 1))
  expect twig.move(:turn(:left))
  twig.sink()
  expect twig.move(:turn(:right))
  expect places(twig) == [(1, 0), (2, 0), (3, 0)]
}

test "the crow keeps near the mouth" {
  var pip = Carry(:pip, flask())
  expect not pip.move(:slide(:up))
  for _ in 0..3 { expect pip.move(:slide(:right)) }
  expect not pip.move(:slide(:right))
}
