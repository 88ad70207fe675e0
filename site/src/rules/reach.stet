// How much of the room under the mark the stones on the bank could ever get to, and the proof that
// the rest stays empty.
import ./carry { Carry }
import ./game { Game, came_from_bank }
import ./grid { Cell }
import ./leeway
import ./space { Space }
import ./stones { Stone }
import ./tally

// Whether the stones on the bank could ever get to this many cells under the mark, between them.
pub fn can_reach(game: Game, needed: Int) -> Bool {
  proved require game.beak is none and needed > 0

  // If not, then however the game goes on, fewer cells than that are ever filled.
  claim if not result {
    every later: Game {
      if game.can_become(later) {
        game.space.room_below(game.puzzle.mark) - later.space.room_below(game.puzzle.mark) < needed
      }
    }
  }

  mark = game.puzzle.mark
  :all_but(unreached) = search(game, needed) else return true
  prove every later: Game {
    if game.can_become(later) { later.space.room_below(mark) >= unreached.room_below(mark) }
  } by {
    space.part_has_less_room(unreached, later.space, mark)
  }

  false
}

// The cells under the mark that aren't shut in, but are beyond the leeway of every stone on the
// bank. Leeway is generous, so there may be other cells that no stone could get to.
pub fn out_of_reach(game: Game) -> List<Cell> {
  require game.beak is none

  // It has just those cells, each of them once.
  claim every i, cell in result { not result[..i].has(cell) }
  claim every cell: Cell {
    result.has(cell)
      == (game.space.open.has(cell)
        and cell.y < game.puzzle.mark
        and is_beyond(cell, game.space, game.bank)
        and not shut_in(game).has(cell))
  }

  // However the game goes on, no stone is ever seated in one of them.
  claim every later: Game {
    if game.can_become(later) {
      every cell in result { later.space.open.has(cell) }
    }
  }

  // If the stones can get to every cell under the mark, then none is out of reach.
  mark = game.puzzle.mark
  :all_but(unreached) = search(game, game.space.room_below(mark)) else return []
  unreached.without(shut_in(game)).open.keys().filter(cell => cell.y < mark)
}

fn shut_in(game: Game) -> List<Cell> {
  tally.hollows(game.space, game.puzzle.mark).flat_map(pocket => pocket)
}

// Either the stones can get to enough cells, or this has all of the room that's beyond the leeway
// of every one of them.
type Reach = enough | all_but(Space)

// Tries each stone on the bank, until between them they've got to `needed` cells under the mark.
fn search(game: Game, needed: Int) -> Reach {
  proved require game.beak is none

  // It's only enough if all that's beyond them fits in a room with that many fewer cells.
  spec mark = game.puzzle.mark
  claim if result is :enough {
    any room: Space {
      has_all_beyond(room, game) and room.room_below(mark) + needed <= game.space.room_below(mark)
    }
  }

  // Otherwise they fall short, and the room is just what's beyond them.
  claim if result is :all_but(room) and needed > 0 {
    room.room_below(mark) + needed > game.space.room_below(mark)
  }

  claim if result is :all_but(room) {
    has_all_beyond(room, game)
      and every cell in room.open { is_beyond(cell, game.space, game.bank) }
  }

  // All of that room is still open however the game goes on.
  claim if result is :all_but(room) {
    every later: Game {
      if game.can_become(later) { room.is_within(later.space) }
    }
  }

  most_left = game.space.room_below(game.puzzle.mark) - needed
  var unreached = copy game.space

  // The smallest stones reach the most, so trying them first usually ends the search at once.
  stones = game.bank.sorted_by(stone => stone.bulk())
  for done, stone in stones {
    invariant unreached.is_within(game.space)
    invariant every cell in game.space.open {
      unreached.open.has(cell) == is_beyond(cell, game.space, stones[..done])
    }

    // What's left is out of reach of every stone that has been tried.
    invariant every tried in stones[..done] { never_gets_into(unreached, game.space, tried) }

    reached = leeway.cells(game.space, stone).keys()
    spec before = unreached
    unreached = unreached.without(reached)
    if unreached.room_below(game.puzzle.mark) <= most_left {
      prove has_all_beyond(unreached, game)
      return :enough
    }

    // The proof is unsteady without these two steps.
    prove never_gets_into(unreached, game.space, stone)
    prove every tried in stones[..done] { never_gets_into(unreached, game.space, tried) } by {
      never_gets_into_less(unreached, before, game.space, tried)
    }
  }

  prove every later: Game {
    if game.can_become(later) { unreached.is_within(later.space) }
  } by {
    stays_open(unreached, game, later)
  }

  :all_but(unreached)
}

// Whether this is a part of the game's room, with every cell that's beyond the stones on the bank.
spec fn has_all_beyond(room: Space, game: Game) -> Bool {
  room.is_within(game.space) and every cell in game.space.open {
    if is_beyond(cell, game.space, game.bank) { room.open.has(cell) }
  }
}

spec fn is_beyond(cell: Cell, space: Space, stones: [Stone]) -> Bool {
  every stone in stones { not leeway.cells(space, stone).has(cell) }
}

spec fn never_gets_into(part: Space, whole: Space, stone: Stone) -> Bool {
  every held: Carry {
    if leeway.could_be_seated(held, whole, stone) {
      every cell in held.cells() { not part.open.has(cell) }
    }
  }
}

proof fn never_gets_into_less(less: Space, part: Space, whole: Space, stone: Stone) {
  require less.is_within(part) and never_gets_into(part, whole, stone)

  claim never_gets_into(less, whole, stone)
}

// A part of the room that no stone on the bank gets into is still open in any later game.
proof fn stays_open(part: Space, game: Game, later: Game) {
  require game.beak is none and game.can_become(later) and part.is_within(game.space)
  require every stone in game.bank { never_gets_into(part, game.space, stone) }

  claim part.is_within(later.space)

  prove every i, held in later.seated {
    every cell in held.cells() { not part.open.has(cell) }
  } by {
    if i >= game.seated.size {
      came_from_bank(game, later, i)
      prove leeway.could_be_seated(held, game.space, held.stone)
    } else {
      prove identical(held, game.seated[i])
    }
  }
}
