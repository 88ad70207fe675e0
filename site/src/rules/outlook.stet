// How a game is going: what's left to fill, what has gone to waste, and whether there's still hope.
import ./carry { Carry }
import ./game { Game, came_from_bank }
import ./grid { Cell }
import ./leeway
import ./space { Space }
import ./stones { Stone }

pub type Verdict = thirsty | drinking | plugged | too_little_stone | no_way_in

// How many more cells of stone have to go under the mark. A stone in the beak counts as far as it
// has been dipped. Water that's caught under a dry plug has no air left to fill, and counts as 1.
pub fn shortfall(game: Game) -> Int {
  // It's 0 exactly when the water is at the mark or above, which is when an empty beak can drink.
  claim (result == 0) == game.surface().reaches(game.puzzle.mark)
  claim if game.beak is none { (result == 0) == game.is_won() }

  // Otherwise it's the room under the mark that the water leaves, or 1 if there's none.
  spec air = game.room().room_below(game.puzzle.mark) - game.puzzle.water
  claim if air > 0 { result == air } else { 0 <= result <= 1 }

  if game.surface().reaches(game.puzzle.mark) { 0 } else { max(air_under_mark(game), 1) }
}

// This is negative once some of the water is above the mark.
fn air_under_mark(game: Game) -> Int {
  game.room().room_below(game.puzzle.mark) - game.puzzle.water
}

// The verdict on the stones that are seated. One in the beak counts as being on the bank.
pub fn verdict(game: Game) -> Verdict {
  claim if game.beak is none { (result == :drinking) == game.is_won() }

  // The bank is never blamed, nor the player kept playing, unless there's air left to fill.
  claim if result is :thirsty | :too_little_stone | :no_way_in {
    game.space.room_below(game.puzzle.mark) > game.puzzle.water
  }

  // It's plugged exactly when the water fills all the room under the mark, and the row just under
  // the mark has none of that room.
  claim (result == :plugged)
    == (game.space.room_below(game.puzzle.mark) == game.puzzle.water
      and game.space.room_below(game.puzzle.mark - 1) == game.puzzle.water)

  claim (result == :too_little_stone) == game.has_too_little_stone()

  // The stones are never said to have no way in while some way of playing on would win.
  claim if result == :no_way_in {
    every later: Game { not (game.can_become(later) and later.is_won()) }
  }

  var settled = copy game
  settled.put_back()
  if settled.is_won() { return :drinking }

  needed = air_under_mark(settled)
  if needed == 0 { return :plugged }
  if settled.bank.sum(stone => stone.bulk()) < needed { return :too_little_stone }
  if can_reach(settled, needed) { :thirsty } else { :no_way_in }
}

// Whether the stones on the bank could ever get to this many cells under the mark, between them.
fn can_reach(game: Game, needed: Int) -> Bool {
  proved require game.beak is none and needed > 0

  // If not, then however the game goes on, fewer cells than that are ever filled.
  claim if not result {
    every later: Game {
      if game.can_become(later) {
        game.space.room_below(game.puzzle.mark) - later.space.room_below(game.puzzle.mark) < needed
      }
    }
  }

  mark = game.puzzle.mark
  most_left = game.space.room_below(mark) - needed
  unreached = room_beyond_reach(game, most_left)
  if unreached.room_below(mark) <= most_left { return true }

  prove every later: Game {
    if game.can_become(later) { later.space.room_below(mark) >= unreached.room_below(mark) }
  } by {
    space.part_has_less_room(unreached, later.space, mark)
  }

  false
}

// The room that's beyond the leeway of every stone on the bank. The search stops early, with more
// room than that, once no more than `most_left` cells of it are under the mark.
fn room_beyond_reach(game: Game, most_left: Int) -> Space {
  proved require game.beak is none

  spec is_whole_search = result.room_below(game.puzzle.mark) > most_left
  claim result.is_within(game.space)
  claim every cell in game.space.open {
    if is_beyond(cell, game.space, game.bank) { result.open.has(cell) }
  }

  claim if is_whole_search {
    every cell in result.open { is_beyond(cell, game.space, game.bank) }
  }

  // All of it is still open however the game goes on.
  claim if is_whole_search {
    every later: Game {
      if game.can_become(later) { result.is_within(later.space) }
    }
  }

  var unreached = copy game.space

  // The smallest stones reach the most, so trying them first usually ends the search at once.
  stones = game.bank.sorted_by(stone => stone.bulk())
  for done, stone in stones {
    invariant unreached.is_within(game.space)
    invariant every cell in game.space.open {
      unreached.open.has(cell) == is_beyond(cell, game.space, stones[..done])
    }

    // What's left is out of reach of every stone that has been tried.
    invariant every tried in stones[..done] { never_gets_into(unreached, game.space, tried) }

    reached = leeway.cells(game.space, stone).keys()
    spec before = unreached
    unreached = unreached.without(reached)
    if unreached.room_below(game.puzzle.mark) <= most_left { return unreached }

    // The proof is unsteady without these two steps.
    prove never_gets_into(unreached, game.space, stone)
    prove every tried in stones[..done] { never_gets_into(unreached, game.space, tried) } by {
      never_gets_into_less(unreached, before, game.space, tried)
    }
  }

  prove every later: Game {
    if game.can_become(later) { unreached.is_within(later.space) }
  } by {
    stays_open(unreached, game, later)
  }

  unreached
}

spec fn is_beyond(cell: Cell, space: Space, stones: [Stone]) -> Bool {
  every stone in stones { not leeway.cells(space, stone).has(cell) }
}

spec fn never_gets_into(part: Space, whole: Space, stone: Stone) -> Bool {
  every held: Carry {
    if leeway.could_be_seated(held, whole, stone) {
      every cell in held.cells() { not part.open.has(cell) }
    }
  }
}

proof fn never_gets_into_less(less: Space, part: Space, whole: Space, stone: Stone) {
  require less.is_within(part) and never_gets_into(part, whole, stone)

  claim never_gets_into(less, whole, stone)
}

// A part of the room that no stone on the bank gets into is still open in any later game.
proof fn stays_open(part: Space, game: Game, later: Game) {
  require game.beak is none and game.can_become(later) and part.is_within(game.space)
  require every stone in game.bank { never_gets_into(part, game.space, stone) }

  claim part.is_within(later.space)

  prove every i, held in later.seated {
    every cell in held.cells() { not part.open.has(cell) }
  } by {
    if i >= game.seated.size {
      came_from_bank(game, later, i)
      prove leeway.could_be_seated(held, game.space, held.stone)
    } else {
      prove identical(held, game.seated[i])
    }
  }
}

// The pockets under the mark that the stones have shut off from the neck.
pub fn hollows(space: Space, mark: Int) -> List<List<Cell>> {
  var left = copy space.open
  for cell in space.open {
    if cell.y == space.rim - 1 { _ = take_pocket(edit left, cell) }
  }

  var pockets = List<List<Cell>>()
  for cell in space.open.keys().sorted_by(cell => (cell.y, cell.x)) {
    pocket = take_pocket(edit left, cell).filter(part => part.y < mark)
    if not pocket.is_empty() { pockets.push(pocket) }
  }

  pockets
}

// Removes `start` and all that's joined to it from the cells, and returns them.
fn take_pocket(edit cells: Set<Cell>, start: Cell) -> List<Cell> {
  var pocket = List<Cell>()
  var waiting: List<Cell> = [start]
  while waiting.pop() is some(cell) {
    if cells.swap_remove(cell) {
      pocket.push(cell)
      waiting.extend(cell.neighbors())
    }
  }

  pocket
}

// The cells under the mark that aren't shut in, but are beyond the leeway of every stone on the
// bank. Leeway is generous, so there may be other cells that no stone could get to.
pub fn out_of_reach(game: Game) -> List<Cell> {
  require game.beak is none

  // It has just those cells, each of them once.
  claim every i, cell in result { not result[..i].has(cell) }
  claim every cell: Cell {
    result.has(cell)
      == (game.space.open.has(cell)
        and cell.y < game.puzzle.mark
        and is_beyond(cell, game.space, game.bank)
        and not shut_in(game).has(cell))
  }

  // However the game goes on, no stone is ever seated in one of them.
  claim every later: Game {
    if game.can_become(later) {
      every cell in result { later.space.open.has(cell) }
    }
  }

  mark = game.puzzle.mark
  unreached = room_beyond_reach(game, 0)
  if unreached.room_below(mark) == 0 { return [] }
  unreached.without(shut_in(game)).open.keys().filter(cell => cell.y < mark)
}

fn shut_in(game: Game) -> List<Cell> {
  hollows(game.space, game.puzzle.mark).flat_map(pocket => pocket)
}

// `dry_stone` is how many cells of the seated stones are above the surface.
pub data Waste { dry_stone: F64, hollows: Size, hollow_cells: Int }

pub fn waste(game: Game) -> Waste {
  claim result.dry_stone == game.surface().dry(game.seated.flat_map(seated => seated.cells()))

  pockets = hollows(game.space, game.puzzle.mark)
  stone = game.seated.flat_map(seated => seated.cells())
  Waste {
    dry_stone: game.surface().dry(stone),
    hollows: pockets.size,
    hollow_cells: pockets.sum(pocket => pocket.size),
  }
}

pub type Feathers = Int where 1 <= it <= 3

// A win with as few stones as the plan has earns three feathers, and one stone more earns two.
pub fn feathers(stones_used: Size, fewest: Size) -> Feathers {
  (3 - (stones_used - fewest)).clamp(1, 3)
}
