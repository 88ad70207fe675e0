import ./fixtures { game_at, seat }
import ./levels
import ./outlook
import ./plain

// Asks afresh before each stone, and holds her to every count that she gives.
fn followed(start: Game) -> Game {
  var game = copy start
  var promised = game.bank.size
  while not game.is_won() {
    expect outlook.verdict(game) == :thirsty
    :win(seats) = advice(game) else panic("she lost her way")
    expect seats.size <= promised
    promised = seats.size - 1
    game = plain.after(game, seats[..1])
  }

  game
}

test "following the hints wins every pitcher with its fewest stones" {
  empty = game_at(each(1..=13), [])
  expect advice(empty) == :win(empty.puzzle.plan)
  expect followed(empty).seated.size == empty.puzzle.plan.size
}

test "from any game, the hints win, after just the Undos that she asks for" (
  pitcher: u8,
  seed: Int,
) {
  set_time_limit(120s)
  games = plain.played(levels.numbered(1 + Int(pitcher) % 20).puzzle, seed)
  var game = copy games.last() else return
  if advice(game) is :no_win(stones) | :gave_up(stones) {
    for _ in 0..stones {
      expect advice(game) is not :win(_)
      game.undo()
    }
  }

  expect followed(game).is_won()
}

test "a hint keeps stones that left the plan, unless they leave no win" {
  plan = levels.all[0].puzzle.plan
  pip = seat(:pip, 5, 1)
  expect advice(game_at(1, [plan[0], plan[1], pip])) is :win([_])
  expect advice(game_at(1, [pip, plan[0], plan[1]])) is :win([_])
  expect advice(game_at(1, [seat(:bean, 3, 0, turns: 1), seat(:pip, 2, 0)])) == :no_win(2)
}

test "the plan's seats may be taken in another order, unless that blocks the way" {
  // The spindle and the boot lie on different sides of the hump.
  saddle = levels.all[5].puzzle.plan
  expect advice(game_at(6, [saddle[1]])) == :win([saddle[0]] + saddle[2..])

  // The twig stands in the middle, and leaves the loaf no way in.
  jug = levels.all[0].puzzle.plan
  expect advice(game_at(1, [jug[0], jug[2]])) == :no_win(1)
}

test "a stone in the beak counts as on the bank" {
  var game = game_at(1, [seat(:twig, 3, 0)])
  before = advice(game)
  expect before is :win([_, _]) and game.pick_up(:loaf)
  for _ in 0..6 { _ = game.move(:slide(:down)) }
  expect advice(game) == before
}
