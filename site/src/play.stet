// The game on the screen, and what the player does with its stones.
import router
import ./hint
import ./rules/carry { Move }
import ./rules/game { Game }
import ./rules/grid { Cell }
import ./rules/levels { Level }
import ./rules/outlook { Verdict }
import ./rules/reach
import ./rules/sitting { Sitting }
import ./rules/stones { Stone }
import ./saving
import ./slide
import ./sound
import ./words { News }

pub var level: Level = levels.all[0]
var sitting = Sitting(Game(levels.all[0].puzzle))
pub live game = @sitting.game
pub var news = News.fresh_start

// This takes a search, so it's only worked out when the seated stones change.
pub var verdict = Verdict.thirsty

// This tells one pick-up from the next, even of the same stone.
pub var pick_ups = 0

// How far the last stone sank. It's none unless that stone has just been let go.
pub var fall: Int? = none

pub live is_over = @verdict != :thirsty
pub live can_undo = @sitting.can_undo()
pub live held: Stone? = @game.beak?.stone

// It's none unless the game was lost for want of a way in.
pub live out_of_reach: List<Cell>? = if @verdict == :no_way_in {
  reach.out_of_reach(@game)
} else {
  none
}

// Whatever replaces or changes the game has to bring these along.
tested claim @game.puzzle == @level.puzzle
tested claim @verdict == outlook.verdict(@game)

// The address may name a pitcher. Otherwise it's the last one that was played.
task resume {
  found = levels.numbered(router.query("pitcher")?.to_int() else saving.progress.latest.pitcher)
  switch_to(found, saving.progress.game_at(found.number, found.puzzle))
}

pub fn open(number: Int) {
  chosen = levels.numbered(number)
  switch_to(chosen, saving.reopen(chosen))
}

fn switch_to(take pitcher: Level, kept: Game) {
  @level = pitcher
  router.replace("?pitcher={@level.number}")
  replace_sitting(Sitting(kept), words.news_of_seating(kept))
}

// The only way that other seats get onto the screen. It ends all that was about the old ones.
pub fn replace_sitting(take next: Sitting, news: News) {
  stop_stone()
  hint.forget()
  @sitting = next
  @verdict = outlook.verdict(@game)
  @fall = none
  @news = news
}

// Makes a change to a copy of the sitting, which is only shown once it's saved. If another tab has
// changed the game meanwhile, this drops the change and returns false.
fn change_seats(change: fn(edit Sitting) -> News) -> Bool {
  var next = copy @sitting
  outcome = change(edit next)
  if not saving.save(@level.number, @game, next.game) { return false }
  replace_sitting(next, outcome)
  true
}

// A seated stone never moves, so this winds the whole game back to before it was picked up. Just
// after Start over, it brings back the game that was wiped.
pub fn undo() {
  if not @can_undo { return }
  last = @game.seated.last()?.stone
  _ = change_seats(next => {
    next.undo()
    if last is some(stone) { :put_back(stone) } else { words.news_of_seating(next.game) }
  })
}

pub fn start_over() {
  _ = change_seats(next => {
    next.start_over()
    :started_over
  })
}

// The stone starts above the mouth, and any that's already in the beak goes back on the bank.
pub fn pick_up(stone: Stone) {
  if @is_over or not @game.bank.has(stone) { return }
  stop_stone()
  @sitting.put_back()
  if not @sitting.pick_up(stone) { return }
  @pick_ups += 1
  @news = :picked_up(stone)
  sound.play(:pick)
}

// A stone that's chosen takes the place of one that's held inside the pitcher. Otherwise it's
// picked up as usual.
pub fn choose(stone: Stone) {
  // That never seats a stone, changes the game that's kept, or touches the verdict or the hint.
  claim never uses Game.let_go
  claim never uses Storage.set
  claim never uses replace_sitting
  claim never uses hint.forget

  if @is_over or not @game.bank.has(stone) { return }
  slide.finish()
  if @game.beak is some(beak) and beak.pose.at.y < @game.space.rim {
    swap(beak.stone, stone)
  } else {
    pick_up(stone)
  }
}

fn swap(first: Stone, second: Stone) {
  stop_stone()
  @news = if @sitting.swap(second) { :swapped(first, second) } else { :no_way_to_spot(second) }
  @pick_ups += 1
  sound.play(:pick)
}

// Chooses the next stone along the bank, and goes round to the first after the last.
pub fn pick_up_next() {
  stones = @game.puzzle.stones
  after = if @held is some(held) { (stones.find(held) else 0) + 1 } else { 0 }
  if (stones[after..] + stones[..after]).first_where(stone => @game.bank.has(stone)) is some(next) {
    choose(next)
  }
}

pub fn put_back() {
  stone = @held else return
  stop_stone()
  @sitting.put_back()
  @news = :put_back(stone)
}

pub fn move(how: Move) {
  stone = @held else return
  hint.stop_showing()
  slide.finish()
  if nudge(how) {
    @news = :picked_up(stone)
    if how is :turn(_) { sound.play(:turn) }
  } else if how is :turn(_) {
    refuse(:no_room_to_turn(stone))
  }

  // A turn in the middle of a drag may have opened the way.
  slide.find_path()
}

pub fn let_go() {
  hint.stop_showing()
  slide.finish()
  beak = @game.beak else return
  landing = @game.landing() else return refuse(:would_stick_out(beak.stone))
  rows = beak.pose.at.y - landing.pose.at.y
  is_seated = change_seats(next => {
    _ = next.let_go()
    words.news_of_seating(next.game)
  })

  if not is_seated { return }
  @fall = rows
  sound.play(if @news is :left_dry(_) { :knock } else { :plop })
  if @verdict == :drinking { sound.play(:drink) }
}

fn refuse(why: News) {
  @news = why
  sound.play(:refusal)
}

// Stops the stone where it is, whether the crow or a pointer was moving it.
fn stop_stone() {
  hint.stop_showing()
  slide.cancel()
}

// Moves the stone in the beak with no news or sound, and returns false if something is in the way.
pub fn nudge(how: Move) -> Bool { @sitting.move(how) }

pub fn say(news: News) { @news = news }
