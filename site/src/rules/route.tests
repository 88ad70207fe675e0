import ./fixtures { bent_game }
import ./game { Game }
import ./levels
import ./plain

fn led_to(stone: Stone, x: Int, y: Int) -> (Int, Int) {
  var held = Carry(stone, bent_game().space)
  for move in toward(held, Cell { x, y }) { expect held.move(move) }
  (held.pose.at.x, held.pose.at.y)
}

test "a stone is led round a bend, and as near as it can get to a cell that it can't reach" {
  expect led_to(:bean, 1, 0) == (1, 0)
  expect led_to(:pip, 7, 3) == (4, 5)
  expect led_to(:twig, 2, 0) == (2, 7)
}

// How few moves bring a stone to a seat, counted by rings of poses round the entry.
fn fewest_moves(space: Space, to: Seat) -> Int {
  var poses = Set.of([space.entry()])
  var moves = 0
  while not poses.any(pose => Seat { ..to, pose }.covers_just(to.cells())) {
    for pose in poses.keys() {
      poses.extend(all_moves.filter_map(it => carry.after(space, to.stone, pose, it)?.wrapped()))
    }

    moves += 1
  }

  moves
}

test "the way to each seat of a plan has no detours, and ends in that seat" {
  set_time_limit(120s)
  puzzle = levels.numbered(each(1..=13)).puzzle
  var game = Game(puzzle)
  for planned in puzzle.plan {
    var held = Carry(planned.stone, game.space)
    moves = way_to(held, planned) else panic("the plan can be played")
    for move in moves { expect held.move(move) }
    expect planned.covers_just(held.cells()) and moves.size == fewest_moves(game.space, planned)
    game = plain.after(game, [planned])
  }
}
