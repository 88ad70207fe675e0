import ./carry { Move }
import ./fixtures { bent_game, seat }
import ./grid { Cell }
import ./levels
import ./stones { Stone }

test "a seat is taken only if there's a path to it and something to rest on" {
  expect one_seat(bent_game(), seat(:bean, 1, 0))?.seated.size == 1
  expect one_seat(bent_game(), seat(:bean, 1, 0, turns: 1))?.seated.size == 1
  expect one_seat(bent_game(), seat(:bean, 1, 1)) is none
  expect one_seat(bent_game(), seat(:bean, 6, 3)) is none
  expect one_seat(bent_game(), seat(:loaf, 1, 0)) is none
}

test "a stone can't pass one that's already seated" {
  jar = puzzle.drawn("#..#\n#..#\n#..#\n#~##\n#i##", "i", "b") else panic("the jar is misdrawn")
  lid = seat(:bean, 1, 2)
  expect one_seat(Game(jar), lid) is not none
  expect one_seat(Game(jar), seat(:pip, 1, 0)) is not none
  expect all_or_none(Game(jar), [lid, seat(:pip, 1, 0)]) is none
}

test "a replay stops at the first seat that can't be taken, though a later one could be" {
  seats = [seat(:bean, 1, 0), seat(:twig, 6, 3), seat(:loaf, 3, 5)]
  expect until_blocked(bent_game().puzzle, seats).seats() == seats[..1]
  expect until_blocked(bent_game().puzzle, [seats[0], seats[2]]).seated.size == 2
}

// A stone is turned in the sky, led toward a cell, jiggled there and let go.
data Drop { which: u8, turns: u8, x: u8, y: u8, jiggles: [Move; 3] }

fn cells_of(game: Game) -> List<(Stone, Set<Cell>)> {
  game.seated.map(it => (it.stone, Set.of(it.cells())))
}

// The claims say where a replayed stone goes, but not that the search always finds the way there.
test "any game that was really played is replayed in full" (pitcher: u8, drops: [Drop; 5]) {
  set_time_limit(120s)
  puzzle = levels.all[Int(pitcher) % levels.all.size].puzzle
  var game = Game(puzzle)
  for drop in drops {
    game.put_back()
    if not game.pick_up(game.bank[Int(drop.which) % game.bank.size]) { break }
    for _ in 0..drop.turns % 7 { _ = game.move(:turn(:right)) }
    held = game.beak else panic("the stone was picked up")
    target = Cell { x: Int(drop.x) % 12, y: Int(drop.y) % 8 }
    for move in route.toward(held, target) + drop.jiggles { _ = game.move(move) }
    _ = game.let_go()
  }

  expect cells_of(until_blocked(puzzle, game.seats())) == cells_of(game)
}
