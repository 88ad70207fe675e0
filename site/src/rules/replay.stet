// Plays a game from its seats. Each stone is carried in by the rules, so a seat is only taken if a
// player could have taken it.
import ./carry { Carry }
import ./game { Game }
import ./puzzle { Puzzle, Seat }
import ./route

// The game after a stone is carried from the bank to a seat, or none if it can't get there and
// stay.
pub fn one_seat(game: Game, seat: Seat) -> Game? {
  // The stones that were in the pitcher stay where they are, and the new one is in that seat.
  claim if result is some(next) {
    identical(next.puzzle, game.puzzle)
      and next.beak is none
      and next.seated.size == game.seated.size + 1
      and identical(next.seated[..game.seated.size], game.seated)
      and is_in_seat(next.seated[game.seated.size], seat)
  }

  if not game.space.open.has(seat.pose.at) { return none }
  var next = copy game
  next.put_back()
  if not next.pick_up(seat.stone) { return none }

  moves = try route.way_to(try next.beak, seat)
  for move in moves {
    invariant identical(next.puzzle, game.puzzle) and identical(next.seated, game.seated)
    invariant next.beak?.stone == seat.stone

    _ = next.move(move)
  }

  if seat.covers_just((try next.landing()).cells()) and next.let_go() { next } else { none }
}

// A stone always covers the same number of cells, so this leaves it no others.
pub spec fn is_in_seat(stone: Carry, seat: Seat) -> Bool {
  stone.stone == seat.stone and every cell in seat.cells() { stone.cells().has(cell) }
}

// Whether the stones in the pitcher are in the first of these seats, in the same order.
pub spec fn follows(game: Game, seats: [Seat]) -> Bool {
  game.seated.size <= seats.size and every i, stone in game.seated { is_in_seat(stone, seats[i]) }
}

// A new game, played as far as the first of these seats that a stone can't get to.
pub fn until_blocked(puzzle: Puzzle, seats: [Seat]) -> Game {
  claim identical(result.puzzle, puzzle) and result.beak is none and follows(result, seats)
  claim if result.seated.size < seats.size { one_seat(result, seats[result.seated.size]) is none }

  var game = Game(puzzle)
  for done, seat in seats {
    invariant identical(game.puzzle, puzzle) and game.beak is none
    invariant game.seated.size == done and follows(game, seats)

    game = one_seat(game, seat) else break
  }

  game
}

// The game after every one of these seats is taken in turn, or none if any can't be.
pub fn all_or_none(game: Game, seats: [Seat]) -> Game? {
  var next = copy game
  for seat in seats { next = try one_seat(next, seat) }
  next
}
