// What every puzzle has to be like, whether it was drawn by hand or made by chance.
import ./game { Game }
import ./grid { Cell }
import ./puzzle { Puzzle }
import ./replay

pub fn expect_fair(puzzle: Puzzle) {
  expect_plan_wins(puzzle)
  expect_no_shorter_plan(puzzle)
  expect_one_pool(puzzle)

  // The picture has the crow reach just this far down.
  expect puzzle.mark == puzzle.pitcher.rim - 2

  // A hint's search has a bit for each cell.
  expect puzzle.pitcher.open.size <= 64
}

fn expect_plan_wins(puzzle: Puzzle) {
  expect replay.all_or_none(Game(puzzle), puzzle.plan)?.is_won() == true
}

// With one stone fewer than the plan has, even the largest stones haven't enough bulk.
fn expect_no_shorter_plan(puzzle: Puzzle) {
  bulks = puzzle.stones.map(stone => stone.bulk()).sorted().reversed()
  expect bulks[..puzzle.plan.size - 1].sum() + puzzle.water < puzzle.pitcher.room_below(puzzle.mark)
}

// The rules give the water one level. That's only natural if, at every height that it can stand at,
// no wall of clay parts one pool from another.
fn expect_one_pool(puzzle: Puzzle) {
  for top in Game(puzzle).surface().row..puzzle.pitcher.rim {
    flooded = puzzle.pitcher.open.keys().filter(cell => cell.y <= top)
    var pool: List<Cell> = [flooded[0]]
    while flooded.first_where(
      cell => not pool.has(cell) and cell.neighbors().any(it => pool.has(it))
    ) is some(cell) {
      pool.push(cell)
    }

    expect pool.size == flooded.size
  }
}
