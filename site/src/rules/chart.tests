import ./game { Game }
import ./levels
import ./plain
import ./route

fn taken_in(game: Game) -> Cells {
  bits(game.puzzle.pitcher, game.seated.flat_map(it => it.cells()))
}

fn stops_reached(chart: Chart, game: Game, when: When) -> List<Stop> {
  chart.reached(taken_in(game), when).map(index => chart.stops[index])
}

fn poses_in_pitcher(chart: Chart, game: Game, when: When) -> Set<Pose> {
  Set.of(stops_reached(chart, game, when).filter(stop => stop.covers != 0).map(stop => stop.pose))
}

fn expect_true_to_the_rules(chart: Chart, game: Game) {
  (space, stone) = (game.space, chart.stone)
  for (when, poses) in [
    (When.now, route.poses(space, stone)),
    (When.ever, leeway.poses(space, stone)),
  ] {
    dipped = poses.filter(pose => stone.cells(pose).any(cell => cell.y < space.rim))
    expect poses_in_pitcher(chart, game, when) == Set.of(dipped.map(pose => pose.wrapped()))
  }
}

test "a chart has just the poses and the seats that the rules allow" (pitcher: u8, seed: Int) {
  set_time_limit(120s)
  puzzle = levels.numbered(1 + Int(pitcher) % 20).puzzle
  charts = puzzle.stones.map(stone => Chart(puzzle.pitcher, stone))
  for game in [Game(puzzle)] + plain.played(puzzle, seed) {
    seats = plain.seats(game)
    for chart in charts.filter(it => game.bank.has(it.stone)) {
      expect_true_to_the_rules(chart, game)
      charted = stops_reached(chart, game, :now).filter(stop => stop.is_seat(taken_in(game)))
      real = seats.filter(seat => seat.stone == chart.stone)
      expect Set.of(charted.map(stop => stop.pose)) == Set.of(real.map(seat => seat.pose.wrapped()))
    }
  }
}

test "every stone is charted truly in every pitcher on the shelf" {
  set_time_limit(120s)
  puzzle = levels.all[each(0..levels.all.size)].puzzle
  for stone in Stone.all {
    expect_true_to_the_rules(Chart(puzzle.pitcher, stone), Game(puzzle))
  }
}
