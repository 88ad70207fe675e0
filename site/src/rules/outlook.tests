import ./fixtures { games_from_choices, jar_with, seat }
import ./levels
import ./plain
import ./puzzle
import ./stones { Stone }

test "the shortfall is the stone that has yet to go under the mark" {
  expect shortfall(jar_with("t", [])) == 4
  expect shortfall(jar_with("t", [seat(:twig, 1, 1, turns: 1)])) == 1
  expect shortfall(jar_with("t", [seat(:loaf, 1, 0)])) == 0
}

test "the crow drinks at the mark" {
  expect verdict(jar_with("t", [])) == :thirsty
  expect verdict(jar_with("t", [seat(:loaf, 1, 0)])) == :drinking
}

test "there's no hope once the stones that are left can't get in" {
  expect verdict(jar_with("t", [seat(:twig, 2, 1, turns: 1)])) == :no_way_in
}

test "there's hope while the stones can get to just enough room" {
  snug = puzzle.drawn("#..##\n#..##\n#oo~#\n#oo##", "o", "") else panic("it's misdrawn")
  expect verdict(Game(snug)) == :thirsty
}

test "there's no hope once too much stone is above the mark" {
  game = jar_with("t", [seat(:twig, 1, 1, turns: 1), seat(:loaf, 1, 3)])
  expect shortfall(game) == 1 and verdict(game) == :too_little_stone
}

test "there's no hope once a dry plug has caught the water, whatever is left on the bank" {
  game = jar_with(each("b", "bi"), [seat(:bean, 1, 0, turns: 1), seat(:loaf, 1, 2)])
  expect shortfall(game) == 1 and verdict(game) == :plugged
  expect not reach.can_reach(game, 1)
}

test "a game that follows the plan is never called hopeless" {
  puzzle = levels.all[each(0..levels.all.size)].puzzle
  var game = Game(puzzle)
  for planned in puzzle.plan {
    expect verdict(game) == :thirsty
    game = plain.after(game, [planned])
  }

  expect verdict(game) == :drinking
}

test "a game that's called hopeless is never won afterward" (choices: [(u8, u8); 6]) {
  var is_hopeless = false
  for game in games_from_choices(2, choices) {
    expect not (is_hopeless and game.is_won())
    is_hopeless = is_hopeless or verdict(game) is not :thirsty | :drinking
  }
}

// A stone only turns about another of its cells when it's blocked, so a later stone can open a way.
test "a game isn't called hopeless when one more stone would let the next turn into place" {
  set_time_limit(120s)
  (number, seats) = each((264, win_at_264), (1620, win_at_1620))
  var game = Game(levels.numbered(number).puzzle)
  for (stone, x, y, turns) in seats {
    expect verdict(game) == :thirsty
    game = plain.after(game, [seat(stone, x, y, turns: turns)])
  }

  expect game.is_won()
}

const win_at_264: List<(Stone, Int, Int, Int)> = [
  (:swan, 5, 1, 1), (:bean, 3, 2, 0), (:anvil, 2, 3, 0), (:elbow, 7, 3, 3),
  (:boot, 7, 4, 2), (:crook, 2, 6, 1), (:brick, 4, 4, 3), (:whale, 3, 6, 3),
]

const win_at_1620: List<(Stone, Int, Int, Int)> = [
  (:bean, 8, 0, 2), (:elbow, 9, 1, 2), (:clog, 4, 0, 0), (:gnarl, 6, 1, 0),
  (:boot, 5, 3, 2), (:crook, 6, 5, 1), (:brick, 8, 3, 3), (:whale, 7, 5, 3),
]
