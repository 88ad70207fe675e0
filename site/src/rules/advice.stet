// Hints, which follow the puzzle's own plan. There may be other ways to win that they don't know
// of.
import ./game { Game }
import ./puzzle { Puzzle, Seat }
import ./route

pub type Advice = seat(Seat) | undo(stones: Int)

// The next seat of the plan, or else how many stones to undo to get back to it. It's none once the
// plan is finished.
pub fn advice(game: Game) -> Advice? {
  made = game.seats()
  var kept = made.size
  while kept > 0 and not can_finish(game.puzzle, made[..kept]) { kept -= 1 }
  if kept < made.size { return :undo(made.size - kept) }
  :seat(try left_to_make(game.puzzle, made).first())
}

fn left_to_make(puzzle: Puzzle, made: [Seat]) -> List<Seat> {
  puzzle.plan.filter(
    planned => not made.any(
      seat => seat.stone == planned.stone and seat.covers_just(planned.cells())
    )
  )
}

// A player may take the plan's seats in another order, as long as that leaves a way in for the
// rest.
fn can_finish(puzzle: Puzzle, made: [Seat]) -> Bool {
  rest = left_to_make(puzzle, made)
  made.size + rest.size == puzzle.plan.size
    and route.all_seated(Game(puzzle), made + rest) is not none
}
