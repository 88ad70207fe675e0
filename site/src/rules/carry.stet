// A stone on its way down from the neck. Only this file can make a Carry or move one, so every
// stone in a game has come by a clear path.
import ./grid { Cell, Turn }
import ./space { Space }
import ./stones { Pose, Stone }

pub table Direction | dx: Int | dy: Int {
  down              | 0       | -1
  left              | -1      | 0
  right             | 1       | 0
  up                | 0       | 1
}

pub type Move = slide(Direction) | turn(Turn)

// `trail` has each pose that the stone has been in. It's only there for the claims.
pub type Carry {
  pub readonly stone: Stone,
  pub readonly space: Space,
  pub readonly pose: Pose,
  pub readonly trail: ProofOnly<List<Pose>>,
}
  // The stone began above the neck, and has got to where it is by clear moves alone.
  claim @trail.size > 0 and @trail[0] == @space.entry() and @trail[@trail.size - 1] == @pose
  claim every i in 1..@trail.size { is_clear_move(@space, @stone, @trail[i - 1], @trail[i]) }
  // No part of it is in the clay or in another stone.
  claim every cell in @stone.cells(@pose) { @space.is_clear(cell) }
  claim @space.is_in_range(@pose.at)
  // A search that ignores whole turns can follow the trail.
  claim every i in 1..@trail.size {
    is_step(@space, @stone, @trail[i - 1].wrapped(), @trail[i].wrapped())
  }

spec fn is_clear_move(space: Space, stone: Stone, from: Pose, to: Pose) -> Bool {
  is_clear_of(space, stone, to) and (is_slide(from, to) or is_clear_turn(space, stone, from, to))
}

spec fn is_clear_of(space: Space, stone: Stone, pose: Pose) -> Bool {
  every cell in stone.cells(pose) { space.is_clear(cell) }
}

pub spec fn is_slide(from: Pose, to: Pose) -> Bool {
  to.turns == from.turns and (to.at.x - from.at.x).abs() + (to.at.y - from.at.y).abs() == 1
}

spec fn is_clear_turn(space: Space, stone: Stone, from: Pose, to: Pose) -> Bool {
  any pivot in stone.cells(from) {
    any turn: Turn {
      to == from.turned_about(pivot, turn) and every cell in stone.cells(from) {
        every passed in cell.swing(pivot, turn) { space.is_clear(passed) }
      }
    }
  }
}

// A clear move between two poses that have no whole turns. leeway.stet searches by these.
pub spec fn is_step(space: Space, stone: Stone, from: Pose, to: Pose) -> Bool {
  opaque
  space.is_in_range(to.at)
    and is_clear_of(space, stone, to)
    and (is_slide(from, to) or any pivot in stone.cells(from) {
      any turn: Turn { is_swing(space, stone, from, to, pivot, turn) }
    })
}

pub spec fn is_swing(
  space: Space,
  stone: Stone,
  from: Pose,
  to: Pose,
  pivot: Cell,
  turn: Turn,
) -> Bool {
  grid.steps_to_landing(to.at, from.at, pivot, turn) == 0
    and to.turns == (from.turns + grid.quarters(turn)).floor_mod(4)
    and every cell in stone.cells(from) {
      every passed in cell.swing(pivot, turn) { space.is_clear(passed) }
    }
}

pub fn Carry.new(stone: Stone, take space: Space) -> Carry {
  claim result.stone == stone and identical(result.space, space)
  claim result.pose == space.entry()

  pose = space.entry()
  Carry { stone, space, pose, trail: proof_only([pose]) }
}

pub fn Carry.cells(self) -> List<Cell> { @stone.cells(@pose) }

// Returns false, and leaves the stone where it was, if something is in the way.
pub fn Carry.move(edit self, move: Move) -> Bool {
  claim @stone == old @stone and identical(@space, old @space)
  claim result == (after(@space, @stone, old @pose, move) is not none)
  claim if not result { identical(self, old self) }
  claim @pose == (after(@space, @stone, old @pose, move) else old @pose)

  pose = after(@space, @stone, @pose, move) else return false
  @pose = pose
  @trail = proof_only(@trail + [pose])
  true
}

// Lowers the stone straight down until something holds it up.
pub fn Carry.sink(edit self) {
  claim @stone == old @stone and identical(@space, old @space)
  claim @is_resting()
  claim (old self).sinks_to(@pose)

  while @move(:slide(:down)) {
    invariant (old self).can_drop_to(@pose)
  }
}

// Whether this is the first pose straight below the stone at which something holds it up.
pub spec fn Carry.sinks_to(self, pose: Pose) -> Bool {
  @can_drop_to(pose) and not is_clear_of(@space, @stone, pose.shifted(Cell { x: 0, y: -1 }))
}

spec fn Carry.can_drop_to(self, pose: Pose) -> Bool {
  pose.turns == @pose.turns
    and pose.at.x == @pose.at.x
    and pose.at.y <= @pose.at.y
    and every y in pose.at.y..=@pose.at.y {
      is_clear_of(@space, @stone, Pose { at: Cell { x: pose.at.x, y }, turns: pose.turns })
    }
}

pub spec fn Carry.is_resting(self) -> Bool {
  any cell in @stone.cells(@pose.shifted(Cell { x: 0, y: -1 })) { not @space.is_clear(cell) }
}

// Where a move would take a stone, or none if something is in the way.
pub fn after(space: Space, stone: Stone, pose: Pose, move: Move) -> Pose? {
  claim if result is some(to) {
    is_clear_move(space, stone, pose, to) and space.is_in_range(to.at)
  }

  claim if result is some(to) { is_step(space, stone, pose.wrapped(), to.wrapped()) }

  // A slide is never refused without cause.
  claim if move is :slide(way) and result is none {
    to = pose.shifted(Cell { x: way.dx, y: way.dy })
    not space.is_in_range(to.at) or any cell in stone.cells(to) { not space.is_clear(cell) }
  }

  // A slide goes one cell the way that was asked.
  claim if move is :slide(way) and result is some(to) { is_slid(pose, to, way) }

  // So does a turn, and it's only refused if there's no room to swing about any of the stone's
  // cells.
  claim if move is :turn(turn) { is_outcome_of_turn(result, space, stone, pose, turn) }

  match move {
    :slide(direction) => {
      to = pose.shifted(Cell { x: direction.dx, y: direction.dy })
      if fits(space, stone, to) { to } else { none }
    }
    :turn(turn) => after_turn(space, stone, pose, turn)
  }
}

// This spells the directions out again, so that a slip in their table can't go unnoticed.
spec fn is_slid(from: Pose, to: Pose, way: Direction) -> Bool {
  is_slide(from, to) and match way {
    :down => to.at.y < from.at.y
    :up => to.at.y > from.at.y
    :left => to.at.x < from.at.x
    :right => to.at.x > from.at.x
  }
}

spec fn is_outcome_of_turn(
  outcome: Pose?,
  space: Space,
  stone: Stone,
  from: Pose,
  turn: Turn,
) -> Bool {
  to = outcome else return every pivot in stone.cells(from) {
    not has_room_to_turn(space, stone, from, pivot, turn)
  }

  to.turns == from.turns + (if turn == :left { 1 } else { -1 })
    and (to.at == from.at or not has_room_to_turn(space, stone, from, from.at, turn))
    and any pivot in stone.cells(from) {
      to == from.turned_about(pivot, turn) and has_room_to_turn(space, stone, from, pivot, turn)
    }
}

spec fn has_room_to_turn(space: Space, stone: Stone, from: Pose, pivot: Cell, turn: Turn) -> Bool {
  to = from.turned_about(pivot, turn)
  space.is_in_range(to.at) and is_clear_of(space, stone, to) and every cell in stone.cells(from) {
    every passed in cell.swing(pivot, turn) { space.is_clear(passed) }
  }
}

// A stone turns about the cell that it's held by if it can, and otherwise about another of its own.
fn after_turn(space: Space, stone: Stone, pose: Pose, turn: Turn) -> Pose? {
  claim if result is some(to) {
    is_clear_move(space, stone, pose, to) and space.is_in_range(to.at)
  }

  claim if result is some(to) { is_step(space, stone, pose.wrapped(), to.wrapped()) }
  claim is_outcome_of_turn(result, space, stone, pose, turn)

  cells = stone.cells(pose)
  in_order = pivots(stone, pose)
  prove in_order[0] == pose.at
  for tried, pivot in in_order {
    invariant every other in in_order[..tried] {
      not has_room_to_turn(space, stone, pose, other, turn)
    }

    to = pose.turned_about(pivot, turn)
    if fits(space, stone, to) and can_swing(space, cells, pivot, turn) {
      proof stones.whole_turns_change_nothing(stone, pose, pose.wrapped())
      proof stones.whole_turns_change_nothing(stone, to, to.wrapped())
      prove is_swing(space, stone, pose.wrapped(), to.wrapped(), pivot, turn)
      prove stone.cells(pose.wrapped()).has(pivot)
      prove is_step(space, stone, pose.wrapped(), to.wrapped())
      return to
    }
  }

  none
}

// The cells that a stone may turn about, in the order that they're tried.
pub fn pivots(stone: Stone, pose: Pose) -> List<Cell> {
  stone.cells(pose).sorted_by(cell => cell != pose.at)
}

pub fn fits(space: Space, stone: Stone, pose: Pose) -> Bool {
  space.is_in_range(pose.at) and stone.cells(pose).all(cell => space.is_clear(cell))
}

pub fn can_swing(space: Space, cells: [Cell], pivot: Cell, turn: Turn) -> Bool {
  cells.all(cell => cell.swing(pivot, turn).all(passed => space.is_clear(passed)))
}
