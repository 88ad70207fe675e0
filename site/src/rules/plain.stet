// Slow, plain ways to play, which go by the game's own moves. The tests and slow/hints.stet compare
// the hints with these, and the page doesn't use them.
import random { Rng }
import ./carry
import ./game { Game }
import ./outlook
import ./puzzle { Puzzle, Seat }
import ./replay
import ./route

// Every place where a stone on the bank could be let go and stay.
pub fn seats(game: Game) -> List<Seat> {
  space = game.space
  game.bank.flat_map(
    stone => route.poses(space, stone)
      .filter(pose => carry.after(space, stone, pose, :slide(:down)) is none)
      .map(pose => Seat { stone, pose })
      .filter(seat => seat.cells().all(cell => cell.y < space.rim))
  )
}

pub fn after(game: Game, made: [Seat]) -> Game {
  replay.all_or_none(game, made) else panic("a seat can't be reached")
}

// The game after each stone that a player seats, for as long as it's in play. Each seat is the
// lowest of a few that are picked at random, and some players look at more of them than others.
pub fn played(puzzle: Puzzle, seed: Int) -> List<Game> {
  var rng = random.new(seed)
  care = [1, 3, 10][rng.below(3)]
  var game = Game(puzzle)
  var games = List<Game>()
  while lowest_of(care, seats(game), edit rng) is some(seat) {
    game = after(game, [seat])
    if outlook.verdict(game) != :thirsty { break }
    games.push(game)
  }

  games
}

fn lowest_of(count: Int, choices: [Seat], edit rng: Rng) -> Seat? {
  if choices.is_empty() { return none }
  List
    .filled_by(count, _ => choices[rng.below(choices.size)])
    .min_by(seat => 60 * seat.cells().sum(cell => cell.y) / seat.stone.bulk())
}

// How many more stones the shortest win takes, or none if there's no win. It tries every seat in
// every order, and only leaves a game once the bank has too little stone.
pub fn fewest_to_win(game: Game) -> Int? {
  var games: List<Game> = [game]
  for stones in 1..=game.bank.size {
    var later = Map<(List<Text>, List<(Int, Int)>), Game>()
    for earlier in games.filter(has_enough_stone) {
      for seat in seats(earlier) {
        bank = earlier.bank.filter(it => it != seat.stone).map(it => "{it.name}").sorted()
        room = earlier.space.without(seat.cells()).open.map(cell => (cell.x, cell.y)).sorted()
        if later.has((bank, room)) { continue }
        next = after(earlier, [seat])
        if next.is_won() { return stones }
        later[(bank, room)] = next
      }
    }

    games = later.values()
  }

  none
}

fn has_enough_stone(game: Game) -> Bool {
  game.bank.sum(stone => stone.bulk()) + game.puzzle.water
    >= game.space.room_below(game.puzzle.mark)
}
