// What a game's report counts: the hollows, the dry stone and the feathers.
import ./game { Game }
import ./grid { Cell }
import ./space { Space }

// The pockets under the mark that the stones have shut off from the neck.
pub fn hollows(space: Space, mark: Int) -> List<List<Cell>> {
  var left = copy space.open
  for cell in space.open {
    if cell.y == space.rim - 1 { _ = take_pocket(edit left, cell) }
  }

  var pockets = List<List<Cell>>()
  for cell in space.open.keys().sorted_by(cell => (cell.y, cell.x)) {
    pocket = take_pocket(edit left, cell).filter(part => part.y < mark)
    if not pocket.is_empty() { pockets.push(pocket) }
  }

  pockets
}

// Removes `start` and all that's joined to it from the cells, and returns them.
fn take_pocket(edit cells: Set<Cell>, start: Cell) -> List<Cell> {
  var pocket = List<Cell>()
  var waiting: List<Cell> = [start]
  while waiting.pop() is some(cell) {
    if cells.swap_remove(cell) {
      pocket.push(cell)
      waiting.extend(cell.neighbors())
    }
  }

  pocket
}

// `dry_stone` is how many cells of the seated stones are above the surface.
pub data Waste { dry_stone: F64, hollows: Size, hollow_cells: Int }

pub fn waste(game: Game) -> Waste {
  claim result.dry_stone == game.surface().dry(game.seated.flat_map(seated => seated.cells()))

  pockets = hollows(game.space, game.puzzle.mark)
  stone = game.seated.flat_map(seated => seated.cells())
  Waste {
    dry_stone: game.surface().dry(stone),
    hollows: pockets.size,
    hollow_cells: pockets.sum(pocket => pocket.size),
  }
}

pub type Feathers = Int where 1 <= it <= 3

// A win with as few stones as the plan has earns three feathers, and one stone more earns two.
pub fn feathers(stones_used: Size, fewest: Size) -> Feathers {
  (3 - (stones_used - fewest)).clamp(1, 3)
}
