import ./fixtures { seat }
import ./levels
import ./plain
import ./puzzle { Seat }
import ./replay
import ./route
import ./stones { Stone }

// From the floor up, the rows hold 3, 3, 2, 2, 2, 2 and 2 cells. The mark is 3 rows up.
const jar = """
  #..##
  #..##
  #..##
  #..##
  #~~##
  #oo~#
  #oo~#
  """

fn jar_with(spares: Str, seats: [Seat]) -> Game {
  plain.after(Game(puzzle.drawn(jar, "o", spares) else panic("the jar is misdrawn")), seats)
}

test "the shortfall is the stone that has yet to go under the mark" {
  expect shortfall(jar_with("t", [])) == 4
  expect shortfall(jar_with("t", [seat(:twig, 1, 1, turns: 1)])) == 1
  expect shortfall(jar_with("t", [seat(:loaf, 1, 0)])) == 0
}

test "the crow drinks at the mark" {
  expect verdict(jar_with("t", [])) == :thirsty
  expect verdict(jar_with("t", [seat(:loaf, 1, 0)])) == :drinking
}

test "there's no hope once the stones that are left can't get in" {
  expect verdict(jar_with("t", [seat(:twig, 2, 1, turns: 1)])) == :no_way_in
}

test "there's hope while the stones can get to just enough room" {
  snug = puzzle.drawn("#..##\n#..##\n#oo~#\n#oo##", "o", "") else panic("it's misdrawn")
  expect verdict(Game(snug)) == :thirsty
}

test "there's no hope once too much stone is above the mark" {
  game = jar_with("t", [seat(:twig, 1, 1, turns: 1), seat(:loaf, 1, 3)])
  expect shortfall(game) == 1 and verdict(game) == :too_little_stone
}

test "there's no hope once a dry plug has caught the water, whatever is left on the bank" {
  game = jar_with(each("b", "bi"), [seat(:bean, 1, 0, turns: 1), seat(:loaf, 1, 2)])
  expect shortfall(game) == 1 and verdict(game) == :plugged
  expect not can_reach(game, 1)
}

test "a hollow is a pocket under the mark with no way to the neck" {
  expect hollows(jar_with("t", []).space, 3).is_empty()
  expect hollows(jar_with("t", [seat(:twig, 1, 1, turns: 1)]).space, 3).is_empty()
  expect hollows(jar_with("t", [seat(:loaf, 1, 0)]).space, 3)
    == [[Cell { x: 3, y: 0 }, Cell { x: 3, y: 1 }]]

  split = jar_with("b", [seat(:bean, 2, 0, turns: 1), seat(:loaf, 1, 2)])
  expect hollows(split.space, 3).map(pocket => pocket.size) == [2, 2]
}

test "a cell is out of reach if it's open to the neck, but no stone that's left can get to it" {
  // The twig stands in the middle column, and leaves a shaft to its left and a hollow to its right.
  seats = [seat(:twig, 2, 1, turns: 1)]
  expect Set.of(out_of_reach(jar_with("t", seats))) == Set.of([0, 1, 2].map(y => Cell { x: 1, y }))
  expect out_of_reach(jar_with("ti", seats)).is_empty()
}

test "a cell that a stone can still be seated in isn't out of reach, though the game is lost" {
  game = replay.until_blocked(levels.numbered(11).puzzle, [seat(:stair, 2, 3, turns: 1)])
  expect verdict(game) == :no_way_in and not out_of_reach(game).has(Cell { x: 1, y: 3 })
  expect replay.one_seat(game, seat(:bean, 1, 3, turns: 1)) is not none
}

// The game after each choice of a stone, and of one of the eight lowest poses that it can get to.
// Unlike `plain.played`, it plays on once the game is lost.
fn games_from_choices(number: Int, choices: [(u8, u8)]) -> List<Game> {
  var game = Game(levels.numbered(number).puzzle), games = List<Game>()
  for (which, where_to) in choices {
    if game.bank.is_empty() or game.is_won() { break }
    stone = game.bank[Int(which) % game.bank.size]
    lowest_first = route.poses(game.space, stone).sorted_by(pose => pose.at.y)
    game =
      replay.one_seat(game, Seat { stone, pose: lowest_first[Int(where_to) % 8] }) else continue
    games.push(game)
  }

  games
}

test "what's out of reach is judged as the loss is, and no stone can get to any of it" (
  choices: [(u8, u8); 3],
) {
  for game in games_from_choices(1, choices) {
    if verdict(game) != :no_way_in { continue }
    marked = out_of_reach(game)
    within_reach = game.space.room_below(game.puzzle.mark) - waste(game).hollow_cells - marked.size
    expect 0 <= within_reach < shortfall(game)
    expect within_reach == 0 or can_reach(game, within_reach)
    expect not can_reach(game, within_reach + 1)

    // This is the search by real moves, which shares none of leeway.stet.
    for stone in game.bank {
      for pose in route.poses(game.space, stone) {
        cells = stone.cells(pose)
        expect cells.any(cell => cell.y >= game.space.rim) or not cells.any(it => marked.has(it))
      }
    }
  }
}

test "a game that follows the plan is never called hopeless" {
  puzzle = levels.all[each(0..levels.all.size)].puzzle
  var game = Game(puzzle)
  for planned in puzzle.plan {
    expect verdict(game) == :thirsty
    game = plain.after(game, [planned])
  }

  expect verdict(game) == :drinking
}

test "a game that's called hopeless is never won afterward" (choices: [(u8, u8); 6]) {
  var is_hopeless = false
  for game in games_from_choices(2, choices) {
    expect not (is_hopeless and game.is_won())
    is_hopeless = is_hopeless or verdict(game) is not :thirsty | :drinking
  }
}

// A stone only turns about another of its cells when it's blocked, so a later stone can open a way.
test "a game isn't called hopeless when one more stone would let the next turn into place" {
  set_time_limit(120s)
  (number, seats) = each((264, win_at_264), (1620, win_at_1620))
  var game = Game(levels.numbered(number).puzzle)
  for (stone, x, y, turns) in seats {
    expect verdict(game) == :thirsty
    game = plain.after(game, [seat(stone, x, y, turns: turns)])
  }

  expect game.is_won()
}

const win_at_264: List<(Stone, Int, Int, Int)> = [
  (:swan, 5, 1, 1), (:bean, 3, 2, 0), (:anvil, 2, 3, 0), (:elbow, 7, 3, 3),
  (:boot, 7, 4, 2), (:crook, 2, 6, 1), (:brick, 4, 4, 3), (:whale, 3, 6, 3),
]

const win_at_1620: List<(Stone, Int, Int, Int)> = [
  (:bean, 8, 0, 2), (:elbow, 9, 1, 2), (:clog, 4, 0, 0), (:gnarl, 6, 1, 0),
  (:boot, 5, 3, 2), (:crook, 6, 5, 1), (:brick, 8, 3, 3), (:whale, 7, 5, 3),
]

test "each stone over the fewest costs a feather, but a win always earns one" {
  expect [5, 6, 7, 8].map(used => feathers(used, 5)) == [3, 2, 1, 1]
}
