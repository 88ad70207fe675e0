// A stone on its way down from the neck. Only this file can make a Carry or move one, so every
// stone in a game has come by a clear path.
import ./grid { Cell, Turn }
import ./space { Space }
import ./stones { Pose, Stone }

pub table Direction | dx: Int | dy: Int {
  down              | 0       | -1
  left              | -1      | 0
  right             | 1       | 0
  up                | 0       | 1
}

pub type Move = slide(Direction) | turn(Turn)

// `trail` has each pose that the stone has been in. It's only there for the claims.
pub type Carry {
  pub readonly stone: Stone,
  pub readonly space: Space,
  pub readonly pose: Pose,
  trail: ProofOnly<List<Pose>>,
}
  // The stone began above the neck, and has got to where it is by clear moves alone.
  claim @trail.size > 0 and @trail[0] == @space.entry() and @trail[@trail.size - 1] == @pose
  claim every i in 1..@trail.size { is_clear_move(@space, @stone, @trail[i - 1], @trail[i]) }
  // No part of it is in the clay or in another stone.
  claim every cell in @stone.cells(@pose) { @space.is_clear(cell) }
  claim @space.is_in_range(@pose.at)

spec fn is_clear_move(space: Space, stone: Stone, from: Pose, to: Pose) -> Bool {
  (every cell in stone.cells(to) { space.is_clear(cell) })
    and (is_slide(from, to) or is_clear_turn(space, stone, from, to))
}

spec fn is_slide(from: Pose, to: Pose) -> Bool {
  to.turns == from.turns and (to.at.x - from.at.x).abs() + (to.at.y - from.at.y).abs() == 1
}

spec fn is_clear_turn(space: Space, stone: Stone, from: Pose, to: Pose) -> Bool {
  any pivot in stone.cells(from) {
    any turn: Turn {
      to == from.turned_about(pivot, turn) and every cell in stone.cells(from) {
        every passed in cell.swing(pivot, turn) { space.is_clear(passed) }
      }
    }
  }
}

pub fn Carry.new(stone: Stone, take space: Space) -> Carry {
  claim result.stone == stone and identical(result.space, space)

  pose = space.entry()
  Carry { stone, space, pose, trail: proof_only([pose]) }
}

pub fn Carry.cells(self) -> List<Cell> { @stone.cells(@pose) }

// Returns false, and leaves the stone where it was, if something is in the way.
pub fn Carry.move(edit self, move: Move) -> Bool {
  claim @stone == old @stone and identical(@space, old @space)
  claim result == (after(@space, @stone, old @pose, move) is not none)
  claim @pose == (after(@space, @stone, old @pose, move) else old @pose)

  pose = after(@space, @stone, @pose, move) else return false
  @pose = pose
  @trail = proof_only(@trail + [pose])
  true
}

// Lowers the stone straight down until something holds it up.
pub fn Carry.sink(edit self) {
  claim @stone == old @stone and identical(@space, old @space)
  claim @is_resting()
  claim @pose.turns == old @pose.turns and @pose.at.x == old @pose.at.x

  while @move(:slide(:down)) {}
}

pub spec fn Carry.is_resting(self) -> Bool {
  any cell in @stone.cells(@pose.shifted(Cell { x: 0, y: -1 })) { not @space.is_clear(cell) }
}

// Where a move would take a stone, or none if something is in the way.
pub fn after(space: Space, stone: Stone, pose: Pose, move: Move) -> Pose? {
  claim if result is some(to) {
    is_clear_move(space, stone, pose, to) and space.is_in_range(to.at)
  }

  // A slide is never refused without cause.
  claim if move is :slide(way) and result is none {
    to = pose.shifted(Cell { x: way.dx, y: way.dy })
    not space.is_in_range(to.at) or any cell in stone.cells(to) { not space.is_clear(cell) }
  }

  match move {
    :slide(direction) => {
      to = pose.shifted(Cell { x: direction.dx, y: direction.dy })
      if fits(space, stone, to) { to } else { none }
    }
    :turn(turn) => after_turn(space, stone, pose, turn)
  }
}

// A stone turns about the cell that it's held by if it can, and otherwise about another of its own.
fn after_turn(space: Space, stone: Stone, pose: Pose, turn: Turn) -> Pose? {
  claim if result is some(to) {
    is_clear_move(space, stone, pose, to) and space.is_in_range(to.at)
  }

  cells = stone.cells(pose)
  for pivot in cells.sorted_by(cell => cell != pose.at) {
    to = pose.turned_about(pivot, turn)
    if fits(space, stone, to) and can_swing(space, cells, pivot, turn) { return to }
  }

  none
}

fn fits(space: Space, stone: Stone, pose: Pose) -> Bool {
  space.is_in_range(pose.at) and stone.cells(pose).all(cell => space.is_clear(cell))
}

fn can_swing(space: Space, cells: [Cell], pivot: Cell, turn: Turn) -> Bool {
  cells.all(cell => cell.swing(pivot, turn).all(passed => space.is_clear(passed)))
}
