import ./fixtures { games_from_choices, jar_with, seat }
import ./levels
import ./outlook { shortfall, verdict }
import ./replay
import ./route

test "a cell is out of reach if it's open to the neck, but no stone that's left can get to it" {
  // The twig stands in the middle column, and leaves a shaft to its left and a hollow to its right.
  seats = [seat(:twig, 2, 1, turns: 1)]
  expect Set.of(out_of_reach(jar_with("t", seats))) == Set.of([0, 1, 2].map(y => Cell { x: 1, y }))
  expect out_of_reach(jar_with("ti", seats)).is_empty()
}

test "a cell that a stone can still be seated in isn't out of reach, though the game is lost" {
  game = replay.until_blocked(levels.numbered(11).puzzle, [seat(:stair, 2, 3, turns: 1)])
  expect verdict(game) == :no_way_in and not out_of_reach(game).has(Cell { x: 1, y: 3 })
  expect replay.one_seat(game, seat(:bean, 1, 3, turns: 1)) is not none
}

test "what's out of reach is judged as the loss is, and no stone can get to any of it" (
  choices: [(u8, u8); 3],
) {
  for game in games_from_choices(1, choices) {
    if verdict(game) != :no_way_in { continue }
    marked = out_of_reach(game)
    within_reach =
      game.space.room_below(game.puzzle.mark) - tally.waste(game).hollow_cells - marked.size
    expect 0 <= within_reach < shortfall(game)
    expect within_reach == 0 or can_reach(game, within_reach)
    expect not can_reach(game, within_reach + 1)

    // This is the search by real moves, which shares none of leeway.stet.
    for stone in game.bank {
      for pose in route.poses(game.space, stone) {
        cells = stone.cells(pose)
        expect cells.any(cell => cell.y >= game.space.rim) or not cells.any(it => marked.has(it))
      }
    }
  }
}
