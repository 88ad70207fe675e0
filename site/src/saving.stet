// Keeping each pitcher's game in the browser, and catching up with other tabs.
import storage
import ./play
import ./rules/game { Game }
import ./rules/levels { Level }
import ./rules/progress { Outdated, Progress }
import ./rules/sitting { Sitting }

live saved = storage.slot("progress", Progress {}, on.outside_change: catch_up())
pub live progress = @saved.value

tested claim @progress.keeps(play.level.number, play.game)

// Makes this the last pitcher that was played, and returns its game as it was left.
pub fn reopen(level: Level) -> Game { @saved.change(it => it.reopen(level.number, level.puzzle)) }

// Keeps `to` in place of `from`. If another tab has changed that game, the slot finds so as it
// saves and calls `catch_up`, and this saves nothing and returns false.
pub fn save(pitcher: Int, from: Game, to: Game) -> Bool {
  @saved.change(it => it.advance(pitcher, from, to)) catch Outdated(_) { return false }
  true
}

fn catch_up() {
  claim never uses Storage.set

  if @progress.keeps(play.level.number, play.game) { return }
  kept = @progress.game_at(play.level.number, play.level.puzzle)
  play.replace_sitting(Sitting(kept), :changed_elsewhere)
}

// A browser tells nothing to a tab that it has frozen, so this looks whenever the tab comes back.
task watch_for_return {
  loop {
    await Window.wait_for(["visibilitychange"])
    @saved.read_again()
  }
}
