// Every move that a stone can make in an empty pitcher, and the cells that each one needs. A search
// can then tell where the stone gets to among any others by testing bits.
import ./carry { Direction, Move }
import ./grid { Cell, Turn }
import ./leeway
import ./space { Space }
import ./stones { Pose, Stone }

// Some of a pitcher's cells, with a bit for each. No pitcher has more than 60.
pub type Cells = u64

// The sky and the clay have no bits, since no stone is ever seated there.
pub fn bits(pitcher: Space, cells: [Cell]) -> Cells {
  require pitcher.open.size <= 64

  var set: Cells = 0
  for cell in cells {
    if pitcher.open.position(cell) is some(bit) { set |= u64(1) << bit }
  }

  set
}

// A move to the stop whose index is `to`. It can be made while no stone is in `needs`.
data Way { move: Move, to: Int, needs: Cells }

// A pose that the stone can be in. `around` has the cells that touch it there, and `beneath` has
// those that could hold it up. A turn has a way for each pivot, in the order that they're tried.
pub type Stop {
  pub readonly pose: Pose,
  pub readonly covers: Cells,
  pub readonly around: Cells,
  pub readonly is_inside: Bool,
  is_on_clay: Bool,
  beneath: Cells,
  ways: List<Way>,
}

// Whether the stone would stay here if it were let go.
pub fn Stop.is_seat(self, taken: Cells) -> Bool {
  @is_inside and (@is_on_clay or (@beneath & taken) != 0)
}

// A stone can always get to any stop that's wholly in the sky, by turning first and then sliding.
// `doors` has those from which one move leads into the pitcher.
pub type Chart {
  pub readonly stone: Stone,
  pub readonly stops: List<Stop>,
  is_in_sky: List<Bool>,
  doors: List<Int>,
}

pub fn Chart.new(pitcher: Space, stone: Stone) -> Chart {
  poses = Set.of(leeway.poses(pitcher, stone))
  stops = poses.map(pose => stop_at(pitcher, stone, pose, poses))
  is_in_sky = stops.map(stop => stop.covers == 0)
  doors = List
    .filled_by(stops.size, i => i)
    .filter(i => is_in_sky[i] and stops[i].ways.any(way => not is_in_sky[way.to]))
  Chart { stone, stops, is_in_sky, doors }
}

fn stop_at(pitcher: Space, stone: Stone, pose: Pose, poses: Set<Pose>) -> Stop {
  cells = stone.cells(pose)
  var ways = List<Way>()
  for direction in Direction.all {
    to = pose.shifted(Cell { x: direction.dx, y: direction.dy })
    index = poses.position(to) else continue
    ways.push(Way { move: :slide(direction), to: index, needs: bits(pitcher, stone.cells(to)) })
  }

  for turn in Turn.all {
    for pivot in carry.pivots(stone, pose) {
      index = poses.position(pose.turned_about(pivot, turn).wrapped()) else continue
      swept = cells.flat_map(cell => cell.swing(pivot, turn))
      if swept.all(cell => pitcher.is_clear(cell)) {
        ways.push(Way { move: :turn(turn), to: index, needs: bits(pitcher, swept) })
      }
    }
  }

  lowered = stone.cells(pose.shifted(Cell { x: 0, y: -1 }))
  covers = bits(pitcher, cells)
  Stop {
    pose,
    covers,
    around: bits(pitcher, cells.flat_map(cell => cell.neighbors())) & ~covers,
    is_inside: cells.all(cell => cell.y < pitcher.rim),
    is_on_clay: not lowered.all(cell => pitcher.is_clear(cell)),
    beneath: bits(pitcher, lowered),
    ways,
  }
}

// `now` goes by the moves that a player can make. `ever` allows a turn about any pivot, as
// leeway.stet does, so it has all that the stone could get to once more stones are seated.
pub type When = now | ever

// The index of each stop in the pitcher that the stone can get to while these cells are taken, and
// of some in the sky.
pub fn Chart.reached(self, taken: Cells, when: When) -> List<Int> {
  var found = copy @doors
  found.reserve(@stops.size)
  var is_found = copy @is_in_sky
  var next = 0
  while next < found.size {
    var made: Move? = none
    for way in @stops[found[next]].ways {
      if (way.needs & taken) != 0 or (when == :now and made == way.move) { continue }
      made = way.move
      if not replace(edit is_found[way.to], true) { found.push(way.to) }
    }

    next += 1
  }

  found
}
