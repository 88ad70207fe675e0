import ./levels
import ./plain

// The neck bends to the left, and a chamber on the right is cut off from it by clay.
const bent = """
  ###..###
  #....###
  #..###..
  #..###..
  #~~#####
  #oo#####
  #oo#####
  """

fn new_game() -> Game {
  Game(puzzle.drawn(bent, "o", "tb") else panic("the pitcher is misdrawn"))
}

fn seat(stone: Stone, x: Int, y: Int, turns: Int = 0) -> Seat {
  Seat { stone, pose: Pose { at: Cell { x, y }, turns } }
}

fn led_to(stone: Stone, x: Int, y: Int) -> (Int, Int) {
  var held = Carry(stone, new_game().space)
  for move in toward(held, Cell { x, y }) { expect held.move(move) }
  (held.pose.at.x, held.pose.at.y)
}

test "a stone is led round a bend, and as near as it can get to a cell that it can't reach" {
  expect led_to(:bean, 1, 0) == (1, 0)
  expect led_to(:pip, 7, 3) == (4, 5)
  expect led_to(:twig, 2, 0) == (2, 7)
}

test "a seat is taken only if there's a path to it and something to rest on" {
  expect seated(new_game(), seat(:bean, 1, 0))?.seated.size == 1
  expect seated(new_game(), seat(:bean, 1, 0, turns: 1))?.seated.size == 1
  expect seated(new_game(), seat(:bean, 1, 1)) is none
  expect seated(new_game(), seat(:bean, 6, 3)) is none
  expect seated(new_game(), seat(:loaf, 1, 0)) is none
}

test "a stone can't pass one that's already seated" {
  jar = puzzle.drawn("#..#\n#..#\n#..#\n#~##\n#i##", "i", "b") else panic("the jar is misdrawn")
  lid = seat(:bean, 1, 2)
  expect seated(Game(jar), lid) is not none
  expect seated(Game(jar), seat(:pip, 1, 0)) is not none
  expect all_seated(Game(jar), [lid, seat(:pip, 1, 0)]) is none
}

test "a replay stops at the first seat that can't be taken, though a later one could be" {
  seats = [seat(:bean, 1, 0), seat(:twig, 6, 3), seat(:loaf, 3, 5)]
  expect replayed(new_game().puzzle, seats).seats() == seats[..1]
  expect replayed(new_game().puzzle, [seats[0], seats[2]]).seated.size == 2
}

// How few moves bring a stone to a seat, counted by rings of poses round the entry.
fn fewest_moves(space: Space, to: Seat) -> Int {
  var poses = Set.of([space.entry()])
  var moves = 0
  while not poses.any(pose => Seat { ..to, pose }.covers_just(to.cells())) {
    for pose in poses.keys() {
      poses.extend(all_moves.filter_map(it => carry.after(space, to.stone, pose, it)?.wrapped()))
    }

    moves += 1
  }

  moves
}

test "the way to each seat of a plan has no detours, and ends in that seat" {
  set_time_limit(120s)
  puzzle = levels.numbered(each(1..=13)).puzzle
  var game = Game(puzzle)
  for planned in puzzle.plan {
    var held = Carry(planned.stone, game.space)
    moves = way_to(held, planned) else panic("the plan can be played")
    for move in moves { expect held.move(move) }
    expect planned.covers_just(held.cells()) and moves.size == fewest_moves(game.space, planned)
    game = plain.after(game, [planned])
  }
}

// A stone is turned in the sky, led toward a cell, jiggled there and let go.
data Drop { which: u8, turns: u8, x: u8, y: u8, jiggles: [Move; 3] }

fn cells_of(game: Game) -> List<(Stone, Set<Cell>)> {
  game.seated.map(it => (it.stone, Set.of(it.cells())))
}

// The claims say where a replayed stone goes, but not that the search always finds the way there.
test "any game that was really played is replayed in full" (pitcher: u8, drops: [Drop; 5]) {
  set_time_limit(120s)
  puzzle = levels.all[Int(pitcher) % levels.all.size].puzzle
  var game = Game(puzzle)
  for drop in drops {
    game.put_back()
    if not game.pick_up(game.bank[Int(drop.which) % game.bank.size]) { break }
    for _ in 0..drop.turns % 7 { _ = game.move(:turn(:right)) }
    held = game.beak else panic("the stone was picked up")
    target = Cell { x: Int(drop.x) % 12, y: Int(drop.y) % 8 }
    for move in toward(held, target) + drop.jiggles { _ = game.move(move) }
    _ = game.let_go()
  }

  expect cells_of(replayed(puzzle, game.seats())) == cells_of(game)
}
