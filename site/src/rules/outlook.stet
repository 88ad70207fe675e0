// How a game is going: what's left to fill, and whether there's still hope.
import ./game { Game }
import ./reach

pub type Verdict = thirsty | drinking | plugged | too_little_stone | no_way_in

// How many more cells of stone have to go under the mark. A stone in the beak counts as far as it
// has been dipped. Water that's caught under a dry plug has no air left to fill, and counts as 1.
pub fn shortfall(game: Game) -> Int {
  // It's 0 exactly when the water is at the mark or above, which is when an empty beak can drink.
  claim (result == 0) == game.surface().reaches(game.puzzle.mark)
  claim if game.beak is none { (result == 0) == game.is_won() }

  // Otherwise it's the room under the mark that the water leaves, or 1 if there's none.
  spec air = game.room().room_below(game.puzzle.mark) - game.puzzle.water
  claim if air > 0 { result == air } else { 0 <= result <= 1 }

  if game.surface().reaches(game.puzzle.mark) { 0 } else { max(air_under_mark(game), 1) }
}

// This is negative once some of the water is above the mark.
fn air_under_mark(game: Game) -> Int {
  game.room().room_below(game.puzzle.mark) - game.puzzle.water
}

// The verdict on the stones that are seated. One in the beak counts as being on the bank.
pub fn verdict(game: Game) -> Verdict {
  claim if game.beak is none { (result == :drinking) == game.is_won() }

  // The bank is never blamed, nor the player kept playing, unless there's air left to fill.
  claim if result is :thirsty | :too_little_stone | :no_way_in {
    game.space.room_below(game.puzzle.mark) > game.puzzle.water
  }

  // It's plugged exactly when the water fills all the room under the mark, and the row just under
  // the mark has none of that room.
  claim (result == :plugged)
    == (game.space.room_below(game.puzzle.mark) == game.puzzle.water
      and game.space.room_below(game.puzzle.mark - 1) == game.puzzle.water)

  claim (result == :too_little_stone) == game.has_too_little_stone()

  // The stones are never said to have no way in while some way of playing on would win.
  claim if result == :no_way_in {
    every later: Game { not (game.can_become(later) and later.is_won()) }
  }

  var settled = copy game
  settled.put_back()
  if settled.is_won() { return :drinking }

  needed = air_under_mark(settled)
  if needed == 0 { return :plugged }
  if settled.bank.sum(stone => stone.bulk()) < needed { return :too_little_stone }
  if reach.can_reach(settled, needed) { :thirsty } else { :no_way_in }
}
