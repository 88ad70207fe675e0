// Makes a new puzzle from a number. It throws a pitcher, packs stones into it by real routes, and
// pours in just enough water for those stones to lift to the mark. So there's always a way to win.
import random { Rng }
import ./carry
import ./grid { Span }
import ./puzzle { Puzzle, Seat }
import ./replay
import ./route
import ./space { Space }
import ./stones { Stone }
import ./tally

const spares: List<Stone> = [:elbow, :bean]
const width = 11

// How many rows the mark is below the rim.
const beak_length = 2

// The water takes up about this many hundredths of the room under the mark.
const tightest = 16
const loosest = 28

// How many stones are weighed against each other for each seat.
const handful = 3

// How many pitchers the potter tries before giving up. slow/wheel.stet shows that it's enough.
const patience = 200

pub fn throw(seed: Int, tries: Int = patience) -> Puzzle? {
  claim if result is some(puzzle) { plan_wins(puzzle) }

  var rng = random.new(seed)
  for _ in 0..tries {
    pitcher = shape(edit rng)
    if packed(pitcher, edit rng) is some(puzzle) and passes_trial(puzzle) { return puzzle }
  }

  none
}

// Whether the crow drinks when the whole plan is played by the rules.
pub spec fn plan_wins(puzzle: Puzzle) -> Bool {
  game = replay.until_blocked(puzzle, puzzle.plan)
  game.is_won() and game.seated.size == puzzle.plan.size
}

// The packing only proposes a puzzle. It has to be won in a real game before anyone is offered it.
fn passes_trial(puzzle: Puzzle) -> Bool {
  trial = replay.until_blocked(puzzle, puzzle.plan)
  trial.seated.size == puzzle.plan.size and trial.is_won()
}

// Each row is one run of cells that overlaps the row above, so the water is always one pool.
fn shape(edit rng: Rng) -> Space {
  var left = rng.between(2, 6)
  var right = left + rng.between(2, 3)
  lip = if right - left == 2 { row(left - 1, right + 1) } else { row(left, right) }
  var rows: List<Text> = [lip, row(left, right), row(left, right)]

  depth = rng.between(5, 6)
  for down in 0..depth {
    // The shoulders spread, the belly wanders, and the foot draws in.
    (least, most) = if down < 2 { (0, 2) } else if down < depth - 1 { (-1, 1) } else { (-1, 0) }
    left = (left - rng.between(least, most)).clamp(1, right - 3 + Int(down == 0))
    right = (right + rng.between(least, most)).clamp(left + 3, width - 1)
    rows.push(row(left, right))
  }

  puzzle.pitcher_drawn(rows.map(text => text[..])) else panic("a thrown pitcher has a mouth")
}

fn row(left: Int, right: Int) -> Text { "#".repeat(left) + ".".repeat(right - left) + "#" }

// This is none if the stones leave too much room, or too little at the mark for the crow to sip
// from.
fn packed(pitcher: Space, edit rng: Rng) -> Puzzle? {
  mark = try Span.of(pitcher.rim - beak_length)
  room = pitcher.room_below(mark)
  if not (32 <= room <= 48) { return none }

  var heap = Stone.all.filter(stone => stone.bulk() >= 4)
  rng.shuffle(edit heap)
  var space = copy pitcher
  var plan = List<Seat>()
  while (space.room_below(mark) - 5) * 100 >= room * tightest {
    seat = next_seat(space, mark, edit heap) else break
    space = space.without(seat.cells())
    plan.push(seat)
  }

  water = space.room_below(mark)
  if water * 100 > room * loosest or water == space.room_below(mark - 1) { return none }
  puzzle.checked(pitcher, mark, try Size.of(water), plan, spares)
}

// Takes the stone that sits best out of the first few in the heap that can be seated at all.
fn next_seat(space: Space, mark: Int, edit heap: List<Stone>) -> Seat? {
  var choices = List<Seat>()
  var tried = 0
  while tried < min(handful, heap.size) {
    seats =
      resting_seats(space, heap[tried]).filter(seat => seat.cells().all(cell => cell.y < mark))
    choices.extend(seats)
    if seats.is_empty() { _ = heap.remove(tried) } else { tried += 1 }
  }

  best = try choices.min_by(seat => awkwardness(space, mark, seat))
  heap.retain(stone => stone != best.stone)
  best
}

fn resting_seats(space: Space, stone: Stone) -> List<Seat> {
  route.poses(space, stone)
    .filter(pose => carry.after(space, stone, pose, :slide(:down)) is none)
    .map(pose => Seat { stone, pose })
}

// A good seat is low and snug, and shuts nothing in.
fn awkwardness(space: Space, mark: Int, seat: Seat) -> Int {
  cells = seat.cells()
  rest = space.without(cells)
  height = 10 * cells.sum(cell => cell.y) / cells.size
  gaps = cells.sum(cell => cell.neighbors().count(it => it.y <= cell.y and rest.open.has(it)))
  shut_in = tally.hollows(rest, mark).sum(pocket => pocket.size)
  height + 7 * gaps + 12 * shut_in
}
