// The cells that a stone could ever get to, whatever else is seated first. That's more than it can
// get to now: it only turns about another of its cells when the usual turn is blocked, so a later
// stone can open a way for it. Here it may turn about any of them.
import ./carry { Carry, is_step, is_swing }
import ./grid { Cell, Turn }
import ./space { Space }
import ./stones { Pose, Stone }

// The cells that the stone could cover while it's wholly inside the pitcher.
pub fn cells(space: Space, stone: Stone) -> Set<Cell> {
  claim every held: Carry {
    if could_be_seated(held, space, stone) {
      every cell in held.cells() { result.has(cell) }
    }
  }

  found = poses(space, stone)
  var covered = Set<Cell>()
  for done, pose in found {
    invariant every earlier in found[..done] {
      if is_inside(space, stone, earlier) {
        every cell in stone.cells(earlier) { covered.has(cell) }
      }
    }

    if is_inside(space, stone, pose) { covered.extend(stone.cells(pose)) }
  }

  prove every held: Carry {
    if could_be_seated(held, space, stone) {
      every cell in held.cells() { covered.has(cell) }
    }
  } by {
    if could_be_seated(held, space, stone) {
      prove has_no_way_out(found, space, held.stone)
      prove held.trail.size > 0
      stays_among(found, space, held, held.trail.size - 1)
      stones.whole_turns_change_nothing(stone, held.pose, held.pose.wrapped())
      prove is_inside(space, stone, held.pose.wrapped())
    }
  }

  covered
}

// Whether `held` is this stone, wholly inside the pitcher, in this room or in some part of it.
pub spec fn could_be_seated(held: Carry, space: Space, stone: Stone) -> Bool {
  opaque
  held.stone == stone
    and held.space.is_within(space)
    and every cell in held.cells() { cell.y < space.rim }
}

fn is_inside(space: Space, stone: Stone, pose: Pose) -> Bool {
  stone.cells(pose).all(cell => cell.y < space.rim)
}

// Every pose that some run of steps leads to from the neck.
pub fn poses(space: Space, stone: Stone) -> List<Pose> {
  claim result.has(space.entry()) and has_no_way_out(result, space, stone)

  var found: List<Pose> = [space.entry()]
  var seen = Set.of(found)
  var next = 0
  while next < found.size {
    invariant every pose in seen { found.has(pose) }

    // No step from a pose that has been tried leads anywhere new.
    invariant every from in found[..next] { leads_only_to(found, space, stone, from) }

    ways = steps(space, stone, found[next])
    for done, to in ways {
      invariant every pose in ways[..done] { found.has(pose) }

      if seen.add(to) { found.push(to) }
    }

    next += 1
  }

  found
}

fn steps(space: Space, stone: Stone, from: Pose) -> List<Pose> {
  claim every to: Pose {
    if is_step(space, stone, from, to) { result.has(to) }
  }

  var ways = from.at.neighbors().map(at => Pose { at, turns: from.turns })
  prove every to: Pose {
    if carry.is_slide(from, to) { ways.has(to) }
  } by {
    prove from.at.neighbors().has(to.at)
  }

  ways.append(swings(space, stone, from, :left))
  ways.append(swings(space, stone, from, :right))
  prove every to: Pose {
    if is_step(space, stone, from, to) { ways.has(to) }
  } by {
    cases carry.is_slide(from, to)
  }

  ways.filter(to => carry.fits(space, stone, to))
}

fn swings(space: Space, stone: Stone, from: Pose, turn: Turn) -> List<Pose> {
  claim every to: Pose {
    every pivot in stone.cells(from) {
      if is_swing(space, stone, from, to, pivot, turn) { result.has(to) }
    }
  }

  cells = stone.cells(from)
  var ways = List<Pose>()
  for done, pivot in cells {
    invariant every to: Pose {
      every tried in cells[..done] {
        if is_swing(space, stone, from, to, tried, turn) { ways.has(to) }
      }
    }

    if carry.can_swing(space, cells, pivot, turn) {
      ways.push(from.turned_about(pivot, turn).wrapped())
    }
  }

  ways
}

spec fn leads_only_to(poses: [Pose], space: Space, stone: Stone, from: Pose) -> Bool {
  every to: Pose {
    if is_step(space, stone, from, to) { poses.has(to) }
  }
}

spec fn has_no_way_out(poses: [Pose], space: Space, stone: Stone) -> Bool {
  every from in poses { leads_only_to(poses, space, stone, from) }
}

// A stone that starts among these poses, and can't step out of them, is still among them.
proof fn stays_among(poses: [Pose], space: Space, held: Carry, moves: Int) {
  require held.space.is_within(space) and 0 <= moves < held.trail.size
  require poses.has(space.entry()) and has_no_way_out(poses, space, held.stone)

  claim poses.has(held.trail[moves].wrapped())

  if moves > 0 {
    stays_among(poses, space, held, moves - 1)
    steps_among(
      poses,
      held.space,
      space,
      held.stone,
      held.trail[moves - 1].wrapped(),
      held.trail[moves].wrapped(),
    )
  }
}

// A step that's clear in less room is clear in more.
proof fn steps_among(poses: [Pose], less: Space, more: Space, stone: Stone, from: Pose, to: Pose) {
  require less.is_within(more) and is_step(less, stone, from, to)
  require poses.has(from) and has_no_way_out(poses, more, stone)

  claim poses.has(to)

  prove every cell: Cell {
    if less.is_clear(cell) { more.is_clear(cell) }
  }

  prove is_step(more, stone, from, to)
  prove leads_only_to(poses, more, stone, from)
}
