// Hint and Show me: asking the crow for a win, and watching her carry its next stone in.
import worker
import ./play
import ./rules/advice { Advice }
import ./rules/game { Game }
import ./rules/puzzle { Seat }
import ./rules/route
import ./sound

// The seat that she has pointed out.
pub var glowing: Seat? = none

tested claim if carry_in.running { play.held is not none and play.held == @glowing?.stone }

// While a place glows, she shows the way to it.
pub fn ask() {
  if play.is_over { return }
  if @glowing is some(seat) { return show_me(seat) }
  if advice.rest_of_plan(play.game) is some(seats) { advise(:win(seats)) } else { think() }
}

// This is called whenever the seated stones change, so an answer is always about those on the
// screen.
pub fn forget() {
  think.stop()
  @glowing = none
}

action think() {
  skip if running

  play.say(:thinking)
  (number, seats) = (play.level.number, play.game.seats())
  if await worker.run(() => advice.advice_at(number, seats)) is some(given) {
    advise(given)
  } else {
    play.say(:cannot_think)
  }
}

fn advise(given: Advice) {
  play.say(:advised(given))
  if given is :win(seats) { @glowing = seats[0] }
}

fn show_me(seat: Seat) {
  // She never seats a stone, or changes the game that's kept.
  claim never uses Game.let_go
  claim never uses Storage.set

  play.put_back()
  play.pick_up(seat.stone)
  carry_in(seat)
}

action carry_in(seat: Seat) {
  restart if running

  held = play.game.beak else panic("a hinted stone is on the bank")
  moves = route.way_to(held, seat) else panic("a hinted place can be reached")
  play.say(:showing(seat.stone))
  for how in moves {
    await sleep(250ms)
    if play.nudge(how) and how is :turn(_) { sound.play(:turn) }
  }

  play.say(:shown(seat.stone))
}

// If she's showing the way, she stops where she is and leaves the stone to the player.
pub fn stop_showing() {
  if carry_in.running and play.held is some(stone) { play.say(:picked_up(stone)) }
  carry_in.stop()
}
