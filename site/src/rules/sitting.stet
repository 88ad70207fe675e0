// A stay at one pitcher: the game that's being played, and any that Start over has just wiped.
import ./carry { Carry, Move }
import ./game { Game }
import ./route
import ./stones { Stone }

pub type Sitting { pub readonly game: Game, wiped: Game? }
  // A wiped game is only kept while the same pitcher is empty, so bringing it back costs no seat.
  claim if @wiped is some(wiped) {
    identical(wiped.puzzle, @game.puzzle)
      and wiped.beak is none
      and not wiped.seated.is_empty()
      and @game.seated.is_empty()
  }
  claim every method { identical(@game.puzzle, old @game.puzzle) }
  // It's kept just as it was, until it's brought back or a stone is seated.
  claim every method except [undo] {
    if old @wiped is not none and @game.seated.is_empty() { identical(@wiped, old @wiped) }
  }

pub fn Sitting.new(take game: Game) -> Sitting {
  claim identical(result.game, game) and result.wiped is none

  Sitting { game, wiped: none }
}

pub fn Sitting.pick_up(edit self, stone: Stone) -> Bool { @game.pick_up(stone) }
pub fn Sitting.put_back(edit self) { @game.put_back() }
pub fn Sitting.move(edit self, move: Move) -> Bool { @game.move(move) }

// Swaps the stone in the beak for one from the bank, held at the same spot. The new one is carried
// there unseen, so it never gets anywhere that the player couldn't have taken it. Returns false,
// and leaves it above the mouth, if there's no way.
pub fn Sitting.swap(edit self, stone: Stone) -> Bool {
  require @game.beak is not none and @game.bank.has(stone)

  claim @game.is_exchanged_from(old @game, stone)
  claim if not result { @game.beak?.pose == @game.space.entry() }

  // Undo still does what it would have done.
  claim identical(@wiped, old @wiped)

  spot = @game.beak?.pose.at else panic("there's a stone in the beak")
  @game.exchange(stone)
  moves = route.way_to_spot(Carry(stone, @game.space), spot) else return false
  for move in moves { _ = @game.move(move) }
  true
}

pub fn Sitting.let_go(edit self) -> Bool {
  if not @game.let_go() { return false }
  @wiped = none
  true
}

// Any stone in the beak goes back first, so it's on the bank if the game is brought back.
pub fn Sitting.start_over(edit self) {
  claim @game.seated.is_empty() and @game.beak is none

  // The game that's kept for `undo` has the same stones in the same seats and order.
  claim if not old @game.seated.is_empty() {
    @wiped is some(wiped) and identical(wiped.seated, old @game.seated)
  }

  @game.put_back()
  if @game.seated.is_empty() { return }
  @wiped = replace(edit @game, Game(copy @game.puzzle))
}

pub fn Sitting.can_undo(self) -> Bool { @wiped is not none or not @game.seated.is_empty() }

// Brings back a wiped game if there is one, and otherwise takes out the last stone.
pub fn Sitting.undo(edit self) {
  claim @wiped is none
  claim if old @wiped is some(wiped) {
    identical(@game, wiped)
  } else {
    identical(@game.seated, (old @game.seated)[..max(old @game.seated.size - 1, 0)])
  }

  if @wiped.take() is some(wiped) { @game = wiped } else { @game.undo() }
}
