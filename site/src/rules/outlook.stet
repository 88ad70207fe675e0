// How a game is going: what's left to fill, what has gone to waste, and whether there's still hope.
import ./game { Game }
import ./grid { Cell }
import ./route
import ./space { Space }

pub type Verdict = thirsty | drinking | plugged | too_little_stone | no_way_in

// How many more cells of stone have to go under the mark. A stone in the beak counts as far as it
// has been dipped. Water that's caught under a dry plug has no air left to fill, and counts as 1.
pub fn shortfall(game: Game) -> Int {
  // It's 0 exactly when the water is at the mark or above, which is when an empty beak can drink.
  claim (result == 0) == game.surface().reaches(game.puzzle.mark)
  claim if game.beak is none { (result == 0) == game.is_won() }

  // Otherwise it's the room under the mark that the water leaves, or 1 if there's none.
  spec air = game.room().room_below(game.puzzle.mark) - game.puzzle.water
  claim if air > 0 { result == air } else { 0 <= result <= 1 }

  if game.surface().reaches(game.puzzle.mark) { 0 } else { max(air_under_mark(game), 1) }
}

// This is negative once some of the water is above the mark.
fn air_under_mark(game: Game) -> Int {
  game.room().room_below(game.puzzle.mark) - game.puzzle.water
}

// The verdict on the stones that are seated. One in the beak counts as being on the bank.
pub fn verdict(game: Game) -> Verdict {
  claim if game.beak is none { (result == :drinking) == game.is_won() }

  // The bank is never blamed, nor the player kept playing, unless there's air left to fill.
  claim if result is :thirsty | :too_little_stone | :no_way_in {
    game.space.room_below(game.puzzle.mark) > game.puzzle.water
  }

  // It's plugged exactly when the water fills all the room under the mark, and the row just under
  // the mark has none of that room.
  claim (result == :plugged)
    == (game.space.room_below(game.puzzle.mark) == game.puzzle.water
      and game.space.room_below(game.puzzle.mark - 1) == game.puzzle.water)

  claim (result == :too_little_stone) == game.has_too_little_stone()

  // The stones are never said to have no way in while some way of playing on would win.
  claim if result == :no_way_in {
    every later: Game { not (game.can_become(later) and later.is_won()) }
  }

  var settled = copy game
  settled.put_back()
  if settled.is_won() { return :drinking }

  needed = air_under_mark(settled)
  if needed == 0 { return :plugged }
  if settled.bank.sum(stone => stone.bulk()) < needed { return :too_little_stone }
  if can_reach(settled, needed) { :thirsty } else { :no_way_in }
}

// Whether the stones on the bank can get to this many cells under the mark, between them. Seating a
// stone only takes room away, so a cell that's out of reach stays out of reach.
fn can_reach(game: Game, needed: Int) -> Bool {
  var reached = Set<Cell>()

  // The smallest stones reach the most, so trying them first usually ends the search at once.
  for stone in game.bank.sorted_by(stone => stone.bulk()) {
    for pose in route.poses(game.space, stone) {
      cells = stone.cells(pose)
      if cells.any(cell => cell.y >= game.space.rim) { continue }
      reached.extend(cells.filter(cell => cell.y < game.puzzle.mark))
    }

    if reached.size >= needed { return true }
  }

  false
}

// The pockets under the mark that the stones have shut off from the neck.
pub fn hollows(space: Space, mark: Int) -> List<List<Cell>> {
  var left = copy space.open
  for cell in space.open {
    if cell.y == space.rim - 1 { _ = take_pocket(edit left, cell) }
  }

  var pockets = List<List<Cell>>()
  for cell in space.open.keys().sorted_by(cell => (cell.y, cell.x)) {
    pocket = take_pocket(edit left, cell).filter(part => part.y < mark)
    if not pocket.is_empty() { pockets.push(pocket) }
  }

  pockets
}

// Removes `start` and all that's joined to it from the cells, and returns them.
fn take_pocket(edit cells: Set<Cell>, start: Cell) -> List<Cell> {
  var pocket = List<Cell>()
  var waiting: List<Cell> = [start]
  while waiting.pop() is some(cell) {
    if cells.swap_remove(cell) {
      pocket.push(cell)
      waiting.extend(cell.neighbors())
    }
  }

  pocket
}

// `dry_stone` is how many cells of the seated stones are above the surface.
pub data Waste { dry_stone: F64, hollows: Size, hollow_cells: Int }

pub fn waste(game: Game) -> Waste {
  claim result.dry_stone == game.surface().dry(game.seated.flat_map(seated => seated.cells()))

  pockets = hollows(game.space, game.puzzle.mark)
  stone = game.seated.flat_map(seated => seated.cells())
  Waste {
    dry_stone: game.surface().dry(stone),
    hollows: pockets.size,
    hollow_cells: pockets.sum(pocket => pocket.size),
  }
}

pub type Feathers = Int where 1 <= it <= 3

// A win with as few stones as the plan has earns three feathers, and one stone more earns two.
pub fn feathers(stones_used: Size, fewest: Size) -> Feathers {
  (3 - (stones_used - fewest)).clamp(1, 3)
}
