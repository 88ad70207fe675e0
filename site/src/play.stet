// The game on the screen, and all that the player can do to it.
import ./rules/carry { Move }
import ./rules/game { Game }
import ./rules/levels { Level }
import ./rules/outlook { Verdict }
import ./rules/stones { Stone }
import ./words { News }

pub var level: Level = levels.all[0]
pub var game = Game(levels.all[0].puzzle)
pub var news = News.fresh_start

// This takes a search, so it's only worked out when the seated stones change.
pub var verdict = Verdict.thirsty

pub live held: Stone? = @game.beak?.stone

pub fn start(level: Level) {
  @level = level
  @game = Game(level.puzzle)
  @verdict = :thirsty
  @news = :fresh_start
}

// Any stone that's already in the beak goes back on the bank.
pub fn pick_up(stone: Stone) {
  if not @game.bank.has(stone) { return }
  @game.put_back()
  if @game.pick_up(stone) { @news = :picked_up(stone) }
}

// Picks up the next stone along the bank, and goes round to the first after the last.
pub fn pick_up_next() {
  stones = @game.puzzle.stones
  after = if @held is some(held) { (stones.find(held) else 0) + 1 } else { 0 }
  if (stones[after..] + stones[..after]).first_where(stone => @game.bank.has(stone)) is some(next) {
    pick_up(next)
  }
}

pub fn put_back() {
  stone = @held else return
  @game.put_back()
  @news = :put_back(stone)
}

pub fn move(how: Move) {
  stone = @held else return
  if @game.move(how) {
    @news = :picked_up(stone)
  } else if how is :turn(_) {
    @news = :no_room_to_turn(stone)
  }
}

pub fn let_go() {
  stone = @held else return
  if not @game.let_go() {
    @news = :would_stick_out(stone)
    return
  }

  @verdict = outlook.verdict(@game)
  @news = words.news_of_seating(@game)
}
