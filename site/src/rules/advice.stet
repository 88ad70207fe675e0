// Hints: a win from the stones that are seated, or else how far back there is one.
import ./game { Game }
import ./levels
import ./puzzle { Seat }
import ./replay
import ./search { Finding }

// A win has the seats that are still to be made, in order.
pub type Advice = win(List<Seat>) | no_win(undo: Int) | gave_up(undo: Int)

// The page runs this as Wasm. A Game can't be passed to that, so it's played again from its seats.
export fn advice_at(pitcher: Int, seats: [Seat]) -> Advice {
  advice(replay.until_blocked(levels.numbered(pitcher).puzzle, seats))
}

// A stone in the beak counts as on the bank.
pub fn advice(game: Game) -> Advice {
  // A win that she offers can be played by the rules, with no Undo, and ends with her drinking.
  claim if result is :win(seats) { is_win(game, seats) }

  // The number to undo is the fewest that leaves a game where she finds a win.
  claim if result is :no_win(stones) | :gave_up(stones) {
    1 <= stones <= game.seated.size
      and finding(undone(game, stones)) is :win(_)
      and every fewer in 0..stones { finding(undone(game, fewer)) is not :win(_) }
  }

  claim if game.bank.size + Int(game.beak is not none) <= 5 { result is not :gave_up(_) }

  match finding(undone(game, 0)) {
    :win(seats) => if is_win(game, seats) { :win(seats) } else { panic("the search was wrong") }
    :no_win => :no_win(fewest_to_undo(game))
    :gave_up => :gave_up(fewest_to_undo(game))
  }
}

fn fewest_to_undo(game: Game) -> Int {
  for stones in 1..=game.seated.size {
    if finding(undone(game, stones)) is :win(_) { return stones }
  }

  panic("a puzzle's plan wins from the empty pitcher")
}

fn undone(game: Game, stones: Int) -> Game {
  require 0 <= stones <= game.seated.size

  claim identical(result.puzzle, game.puzzle) and result.beak is none
  claim identical(result.seated, game.seated[..game.seated.size - stones])

  var earlier = copy game
  earlier.put_back()
  for _ in 0..stones { earlier.undo() }
  earlier
}

// No win is shorter than the plan, so that comes first.
fn finding(game: Game) -> Finding {
  if rest_of_plan(game) is some(seats) { :win(seats) } else { search.find(game) }
}

// What's left of the puzzle's own plan, if the player has kept to it. They may take its seats in
// another order, as long as that leaves a way in for the rest. This is quick.
pub fn rest_of_plan(game: Game) -> List<Seat>? {
  claim if result is some(seats) {
    is_win(game, seats) and game.seated.size + seats.size == game.puzzle.plan.size
  }

  made = game.seats()
  rest = game.puzzle.plan.filter(planned => not made.any(seat => seat.is_same_as(planned)))
  if made.size + rest.size == game.puzzle.plan.size and is_win(game, rest) { rest } else { none }
}

fn is_win(game: Game, seats: [Seat]) -> Bool { replay.all_or_none(game, seats)?.is_won() == true }
