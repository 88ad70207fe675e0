// Asks for a hint after each stone of many simulated games, and prints how often the crow gives up
// and how long she takes. It also follows every hint to the end, and checks her answers against
// trying every seat in every order. It takes about six minutes on four cores.
//
//     stet build slow/hints.stet && tmp/hints
//
// It asks only in games that are still in play. Each seat is the lowest of one, three or ten that
// are picked at random. These are its counts, and the slowest answer took 0.6 seconds in Chromium.
//
//     Pitchers              Games  Over five on the bank  Found a win  Sure of none  Gave up
//     The shelf's           3,404  2,332                  2,471        916           17 (0.5%)
//     1,200 of the wheel's  4,500  2,576                  3,637        862           1 (0.02%)
import parallel
import /site/src/rules/advice { Advice }
import /site/src/rules/game { Game }
import /site/src/rules/levels
import /site/src/rules/plain
import /site/src/rules/search

const players = 1200

// `took` is for the answer alone.
data Asked { pitcher: Int, game: Game, given: Advice, took: Duration }

fn main() -> u8 {
  on_shelf = ask_all(player => 1 + player % levels.all.size)
  off_wheel = ask_all(player => levels.all.size + 1 + player * 833)
  report("On the shelf", on_shelf)
  report("Off the wheel", off_wheel)

  faulty = parallel.filter(on_shelf + off_wheel, asked => not is_sound(asked.game, asked.given))
  for asked in faulty { Console.print("Faulty: {describe(asked)}") }
  if faulty.is_empty() { 0 } else { 1 }
}

fn ask_all(pitcher_for: fn(Int) -> Int) -> List<Asked> {
  var all = List<Asked>()
  for player in 0..players {
    pitcher = pitcher_for(player)
    for game in plain.played(levels.numbered(pitcher).puzzle, player) {
      start = Clock.monotonic()
      given = advice.advice_at(pitcher, game.seats())
      all.push(Asked { pitcher, game, given, took: Clock.monotonic() - start })
    }
  }

  all
}

fn report(title: Str, all: [Asked]) {
  wins = all.count(asked => asked.given is :win(_))
  gave_up = all.count(asked => asked.given is :gave_up(_))
  large = all.count(asked => asked.game.bank.size > search.few_stones)
  Console.print(
    "{title}: {all.size} games, {large} of them with more than five stones on the bank."
  )
  Console.print("  She found a win in {wins}, and gave up on {gave_up}.")

  by_time = all.sorted_by(asked => asked.took)
  Console.print("  Half took under {by_time[all.size / 2].took}. The slowest were:")
  for asked in by_time[all.size - 3..] { Console.print("  {asked.took}, {describe(asked)}") }
}

fn describe(asked: Asked) -> Text {
  seats = asked.game.seats()
    .map(seat => "{seat.stone.name} {seat.pose.at.x} {seat.pose.at.y} {seat.pose.turns}")

  "in pitcher {asked.pitcher} after {seats.join(", ")}"
}

fn is_sound(game: Game, given: Advice) -> Bool {
  is_small = game.bank.size <= search.few_stones
  match given {
    :win(seats) =>
      hints_win(game, seats.size) and (not is_small or plain.fewest_to_win(game) == seats.size)
    :no_win(_) => not is_small or plain.fewest_to_win(game) is none
    :gave_up(_) => not is_small
  }
}

fn hints_win(game: Game, promised: Int) -> Bool {
  if game.is_won() { return true }
  :win(seats) = advice.advice(game) else return false
  seats.size <= promised and hints_win(plain.after(game, seats[..1]), seats.size - 1)
}
