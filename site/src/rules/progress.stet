// What's kept between visits. Only seats are saved, and they're played again by the rules when
// they're read, so nothing in storage can put a stone where it couldn't go.
import json { Json }
import ./game { Game }
import ./levels
import ./puzzle { Puzzle, Seat }
import ./replay

// `pitcher` counts from 1, as it does on the page.
pub data Attempt { pitcher: Int = 1, seats: List<Seat> = [] }

// `wins` has the best win at each pitcher on the shelf, and `set_aside` has the stones in each
// pitcher that was left for another.
pub data Progress {
  latest: Attempt = Attempt {},
  wins: List<Attempt> = [],
  set_aside: Map<Int, List<Seat>> = Map(),
}

pub Progress is Json

// The stones in a pitcher as the player left it.
pub fn Progress.seats_at(self, pitcher: Int) -> List<Seat> {
  if pitcher == @latest.pitcher { @latest.seats } else { @set_aside.get(pitcher) else [] }
}

// The game that's kept at a pitcher, played again from those seats.
pub fn Progress.game_at(self, pitcher: Int, puzzle: Puzzle) -> Game {
  replay.until_blocked(puzzle, @seats_at(pitcher))
}

// Whether this is the game that's kept at a pitcher. A stone that's carried in again may be turned
// another way to cover the same cells, and that's still the same seat.
pub fn Progress.keeps(self, pitcher: Int, game: Game) -> Bool {
  spec resumed = replay.until_blocked(game.puzzle, @seats_at(pitcher)).seats()
  claim result
    == (@seats_at(pitcher) == game.seats()
      or (resumed.size == game.seated.size and replay.follows(game, resumed)))

  // A tab that saved last finds its own poses. That's the usual case, and it's spared the replay,
  // which takes a search for each stone.
  seats = game.seats()
  if @seats_at(pitcher) == seats { return true }

  kept = @game_at(pitcher, game.puzzle).seats()
  if kept.size != seats.size { return false }
  for i, seat in seats {
    if not kept[i].is_same_as(seat) { return false }
  }

  true
}

// The finished pitcher of the best win, if there has been one.
pub fn Progress.best(self, pitcher: Int) -> Game? {
  claim if result is some(game) { game.is_won() }

  // Its stones are where a saved win at that pitcher had them.
  claim if result is some(game) {
    any win in @wins { win.pitcher == pitcher and replay.follows(game, win.seats) }
  }

  win = try @wins.first_where(attempt => attempt.pitcher == pitcher)
  level = try levels.on_shelf(pitcher)
  game = replay.until_blocked(level.puzzle, win.seats)
  if game.seated.size == win.seats.size and game.is_won() { game } else { none }
}

// Another tab has changed the game since this one read it.
pub data Outdated {}

// Keeps `to`, which has been played on from `from`.
pub fn Progress.advance(edit self, pitcher: Int, from: Game, to: Game) {
  // A game only ever replaces the one that it came from.
  claim fails == not (old self).keeps(pitcher, from)
  claim if fails { identical(self, old self) } else { @seats_at(pitcher) == to.seats() }
  claim @is_same_elsewhere(old self, pitcher)

  if not @keeps(pitcher, from) { fail Outdated {} }
  @record(pitcher, to)
}

// Makes a pitcher the last one that was played, and returns the game that's kept there.
pub fn Progress.reopen(edit self, pitcher: Int, puzzle: Puzzle) -> Game {
  claim identical(result, replay.until_blocked(puzzle, old @seats_at(pitcher)))
  claim @latest.pitcher == pitcher and @seats_at(pitcher) == result.seats()
  claim @is_same_elsewhere(old self, pitcher)

  game = @game_at(pitcher, puzzle)
  @record(pitcher, game)
  game
}

// Whether every other pitcher has the game that it had before, and has lost no win.
spec fn Progress.is_same_elsewhere(self, before: Progress, pitcher: Int) -> Bool {
  (every other: Int {
    other == pitcher or @seats_at(other) == before.seats_at(other)
  }) and every win in before.wins { win.pitcher == pitcher or @wins.has(win) }
}

fn Progress.record(edit self, pitcher: Int, game: Game) {
  claim @latest.pitcher == pitcher and @latest.seats == game.seats()

  // Only a win replaces a win.
  claim if not game.is_won() { @wins == old @wins }

  @set_aside[@latest.pitcher] = @latest.seats
  @set_aside.retain((number, seats) => number != pitcher and not seats.is_empty())
  @latest = Attempt { pitcher, seats: game.seats() }
  if not game.is_won() or levels.on_shelf(pitcher) is none { return }
  if @best(pitcher) is some(best) and best.seated.size < game.seated.size { return }
  @wins.retain(win => win.pitcher != pitcher)
  @wins.push(@latest)
}
