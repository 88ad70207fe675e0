// The game on the screen, and all that the player can do to it.
import router
import storage
import ./hint
import ./rules/carry { Move }
import ./rules/game { Game }
import ./rules/grid { Cell }
import ./rules/levels { Level }
import ./rules/outlook { Verdict }
import ./rules/progress { Outdated, Progress }
import ./rules/route
import ./rules/sitting { Sitting }
import ./rules/stones { Stone }
import ./slide
import ./sound
import ./words { News }

live saved = storage.slot("progress", Progress {}, on.outside_change: follow_other_tab())
pub live progress = @saved.value

pub var level: Level = levels.all[0]
var sitting = Sitting(Game(levels.all[0].puzzle))
pub live game = @sitting.game
pub var news = News.fresh_start

// This takes a search, so it's only worked out when the seated stones change.
pub var verdict = Verdict.thirsty

// This tells one pick-up from the next, even of the same stone.
pub var pick_ups = 0

// How far the last stone sank. It's none unless that stone has just been let go.
pub var fall: Int? = none

pub live is_over = @verdict != :thirsty
pub live can_undo = @sitting.can_undo()
pub live held: Stone? = @game.beak?.stone

// It's none unless the game was lost for want of a way in.
pub live out_of_reach: List<Cell>? = if @verdict == :no_way_in {
  outlook.out_of_reach(@game)
} else {
  none
}

// Whatever replaces or changes the game has to bring these along.
tested claim @game.puzzle == @level.puzzle
tested claim @progress.keeps(@level.number, @game)
tested claim @verdict == outlook.verdict(@game)

// The address may name a pitcher. Otherwise it's the last one that was played.
task resume {
  take_up(router.query("pitcher")?.to_int() else @progress.latest.pitcher)
}

pub fn open(number: Int) {
  @saved.read_again()
  take_up(number)

  // This makes it the last pitcher that was played.
  _ = go_on_to(copy @sitting)
}

// A pitcher is always found as it was left.
fn take_up(number: Int) {
  @level = levels.numbered(number)
  router.replace("?pitcher={@level.number}")
  @sitting = Sitting(kept_game())
  take_stock(words.news_of_seating(@game))
}

fn kept_game() -> Game {
  route.replayed(@level.puzzle, @progress.seats_at(@level.number))
}

fn follow_other_tab() {
  claim never uses Storage.set

  if @progress.keeps(@level.number, @game) { return }
  @sitting = Sitting(kept_game())
  take_stock(:changed_elsewhere)
}

// A browser tells nothing to a tab that it has frozen, so this looks whenever the tab comes back.
task watch_for_return {
  loop {
    await Window.wait_for(["visibilitychange"])
    @saved.read_again()
  }
}

// Saves a step, and only then takes it. If another tab has changed the game, the slot finds that as
// it saves and calls `follow_other_tab`, and this drops the step and returns false.
fn go_on_to(take next: Sitting) -> Bool {
  (number, shown) = (@level.number, copy @game)
  @saved.change(it => it.advance(number, shown, next.game)) catch Outdated(_) { return false }
  @sitting = next
  true
}

// Brings everything else up to date, after the seated stones have changed.
fn take_stock(news: News) {
  stop_stone()
  hint.forget()
  @verdict = outlook.verdict(@game)
  @fall = none
  @news = news
}

pub fn say(news: News) { @news = news }

pub fn start_over() {
  var next = copy @sitting
  next.start_over()
  if go_on_to(next) { take_stock(:started_over) }
}

// The stone starts above the mouth, and any that's already in the beak goes back on the bank.
pub fn pick_up(stone: Stone) {
  if @is_over or not @game.bank.has(stone) { return }
  stop_stone()
  @sitting.put_back()
  if not @sitting.pick_up(stone) { return }
  @pick_ups += 1
  @news = :picked_up(stone)
  sound.play(:pick)
}

// A stone that's chosen takes the place of one that's held inside the pitcher. Otherwise it's
// picked up as usual.
pub fn choose(stone: Stone) {
  // That never seats a stone, changes the game that's kept, or touches the verdict or the hint.
  claim never uses Game.let_go
  claim never uses Storage.set
  claim never uses take_stock
  claim never uses hint.forget

  if @is_over or not @game.bank.has(stone) { return }
  slide.finish()
  if @game.beak is some(beak) and beak.pose.at.y < @game.space.rim {
    swap(beak.stone, stone)
  } else {
    pick_up(stone)
  }
}

fn swap(first: Stone, second: Stone) {
  stop_stone()
  @news = if @sitting.swap(second) { :swapped(first, second) } else { :no_way_to_spot(second) }
  @pick_ups += 1
  sound.play(:pick)
}

// Chooses the next stone along the bank, and goes round to the first after the last.
pub fn pick_up_next() {
  stones = @game.puzzle.stones
  after = if @held is some(held) { (stones.find(held) else 0) + 1 } else { 0 }
  if (stones[after..] + stones[..after]).first_where(stone => @game.bank.has(stone)) is some(next) {
    choose(next)
  }
}

pub fn put_back() {
  stone = @held else return
  stop_stone()
  @sitting.put_back()
  @news = :put_back(stone)
}

// One move of the stone in the beak, with no news or sound. It's false if something is in the way.
pub fn nudge(how: Move) -> Bool { @sitting.move(how) }

pub fn move(how: Move) {
  stone = @held else return
  hint.stop_showing()
  slide.finish()
  if nudge(how) {
    @news = :picked_up(stone)
    if how is :turn(_) { sound.play(:turn) }
  } else if how is :turn(_) {
    refuse(:no_room_to_turn(stone))
  }

  // A turn in the middle of a drag may have opened the way.
  slide.find_path()
}

pub fn let_go() {
  stone = @held else return
  hint.stop_showing()
  slide.finish()
  rows = (@game.beak?.pose.at.y else 0) - (@game.landing()?.pose.at.y else 0)
  var next = copy @sitting
  if not next.let_go() { return refuse(:would_stick_out(stone)) }
  if not go_on_to(next) { return }

  take_stock(words.news_of_seating(@game))
  @fall = rows

  sound.play(if @news is :left_dry(_) { :knock } else { :plop })
  if @verdict == :drinking { sound.play(:drink) }
}

fn refuse(why: News) {
  @news = why
  sound.play(:refusal)
}

// A seated stone never moves, so this winds the whole game back to before it was picked up. Just
// after Start over, it brings back the game that was wiped.
pub fn undo() {
  if not @can_undo { return }
  last = @game.seated.last()?.stone
  var next = copy @sitting
  next.undo()
  if not go_on_to(next) { return }
  take_stock(if last is some(stone) { :put_back(stone) } else { words.news_of_seating(@game) })
}

// Stops the stone where it is, whether the crow or a pointer was moving it.
fn stop_stone() {
  hint.stop_showing()
  slide.cancel()
}
