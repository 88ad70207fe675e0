// Searches for the ways that a stone can go. A search only proposes moves, and Carry checks each
// one again as it's made.
import ./carry { Carry, Move }
import ./grid { Cell }
import ./puzzle { Seat }
import ./space { Space }
import ./stones { Pose, Stone }

const slides: List<Move> = carry.Direction.all.map(direction => Move.slide(direction))
const all_moves: List<Move> = slides + [Move.turn(:left), Move.turn(:right)]

// A pose that a search has found. `way_in` has the index of the one before it, and the move
// between.
data Found { pose: Pose, way_in: (Int, Move)? = none }

// Every pose that these moves can bring a stone to, with the nearest first.
fn explore(start: Carry, moves: [Move]) -> List<Found> {
  var found: List<Found> = [Found { pose: start.pose }]
  var seen = Set.of([start.pose.wrapped()])
  var next = 0
  while next < found.size {
    for move in moves {
      pose = carry.after(start.space, start.stone, found[next].pose, move) else continue
      if seen.add(pose.wrapped()) { found.push(Found { pose, way_in: (next, move) }) }
    }

    next += 1
  }

  found
}

fn moves_to(found: [Found], end: Int) -> List<Move> {
  var moves = List<Move>()
  var at = end
  while found[at].way_in is some((previous, move)) {
    moves.push(move)
    at = previous
  }

  moves.reversed()
}

// Every pose that a stone can be brought to from the neck.
pub fn poses(space: Space, stone: Stone) -> List<Pose> {
  explore(Carry(stone, space), all_moves).map(found => found.pose)
}

// The slides that bring a stone as near to a cell as it can get without turning.
pub fn toward(stone: Carry, target: Cell) -> List<Move> {
  found = explore(stone, slides)
  distance = (found.map(it => it.pose.at.minus(target))).map(gap => gap.x * gap.x + gap.y * gap.y)
  nearest = distance.find(distance.min() else 0) else panic("a search finds at least its start")
  moves_to(found, nearest)
}

// The fewest slides and turns that bring a stone to a seat, or none if it can't get there.
pub fn way_to(stone: Carry, seat: Seat) -> List<Move>? {
  cells = seat.cells()
  found = explore(stone, all_moves)
  end = try found.find_where(it => Seat { stone: stone.stone, pose: it.pose }.covers_just(cells))
  moves_to(found, end)
}

// The moves that bring a stone to be held at a cell, or none if it can't get there. It ends up
// turned right from how it lay on the bank as few times as it can be.
pub fn way_to_spot(stone: Carry, spot: Cell) -> List<Move>? {
  found = explore(stone, all_moves)
  for right_turns in 0..4 {
    wanted = Pose { at: spot, turns: -right_turns }.wrapped()
    if found.find_where(it => it.pose.wrapped() == wanted) is some(end) {
      return moves_to(found, end)
    }
  }

  none
}
