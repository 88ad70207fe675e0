import json
import ./fixtures { game_at }

fn long_win() -> Game {
  plan = levels.all[0].puzzle.plan
  game_at(1, [fixtures.seat(:pip, 4, 5)] + plan)
}

// Saves a game as a tab does that's showing the one that's kept.
fn Progress.play_on(edit self, pitcher: Int, to: Game) {
  @advance(pitcher, @game_at(pitcher, to.puzzle), to)
}

test "the win with the fewest stones is kept" {
  var progress = Progress {}
  progress.play_on(1, game_at(1, levels.all[0].puzzle.plan[..2]))
  expect progress.best(1) is none and progress.latest.seats.size == 2
  progress.play_on(1, long_win())
  expect progress.best(1)?.seated.size == 4
  progress.play_on(1, game_at(1, levels.all[0].puzzle.plan))
  progress.play_on(1, long_win())
  expect progress.best(1)?.seated.size == 3 and progress.best(2) is none
}

test "a saved win that doesn't hold up is ignored, and gives way to a real one" {
  var progress = Progress { wins: [Attempt { pitcher: 1, seats: levels.all[0].puzzle.plan[..1] }] }
  expect progress.best(1) is none
  progress.play_on(1, long_win())
  expect progress.best(1)?.seated.size == 4
}

test "each pitcher's game is read back, starting from a save that has none set aside" {
  boot = `{"stone":"boot","pose":{"at":{"x":3,"y":0},"turns":0}}`
  var progress = json.decode<Progress>(`{"latest":{"pitcher":1,"seats":[` + boot + `]},"wins":[]}`)
  flask = levels.all[1].puzzle
  progress.play_on(2, replay.until_blocked(flask, flask.plan[..2]))
  progress.play_on(3, Game(levels.all[2].puzzle))
  progress.play_on(4, Game(levels.all[3].puzzle))
  progress = json.decode<Progress>(json.encode(progress))
  expect [1, 2, 3, 4].map(number => progress.seats_at(number).size) == [1, 2, 0, 0]
  expect progress.set_aside.size == 2
}

test "a pitcher that's opened again is the last one played, and each game is as it was left" {
  plan = levels.all[0].puzzle.plan
  flask = levels.all[1].puzzle
  var progress = Progress { latest: Attempt { seats: plan[..2] } }
  expect progress.reopen(2, flask).seated.is_empty() and progress.latest.pitcher == 2
  game = progress.reopen(1, levels.all[0].puzzle)
  expect game.seated.map(it => it.stone) == [:boot, :loaf]
  expect progress.latest == Attempt { pitcher: 1, seats: game.seats() }
}

test "any saved wins can be read" (progress: Progress) {
  for win in progress.wins { _ = progress.best(win.pitcher) }
}

test "any saved seat can be tried" (seat: Seat) {
  _ = Progress { wins: [Attempt { pitcher: 1, seats: [seat] }] }.best(1)
}

test "a saved seat that's absurdly far away is refused" {
  seat = fixtures.seat(:twig, 0, Int.max_value(), turns: -13)
  expect Progress { wins: [Attempt { pitcher: 1, seats: [seat] }] }.best(1) is none
}

test "a game is only kept in place of the one that it came from" {
  plan = levels.all[0].puzzle.plan
  pip = fixtures.seat(:pip, 4, 5)
  moved_pip = fixtures.seat(:pip, 1, 5)
  var progress = Progress { latest: Attempt { seats: [pip, plan[0]] } }
  others: List<List<Seat>> = [[], [pip], [plan[0], pip], [moved_pip, plan[0]], [pip] + plan[..2]]
  for other in others {
    expect progress.advance(1, game_at(1, other), long_win()) fails Outdated {}
  }

  expect progress.latest.seats == [pip, plan[0]] and progress.wins.is_empty()
  progress.advance(1, game_at(1, [pip, plan[0]]), long_win())
  expect progress.keeps(1, long_win()) and progress.best(1) is not none
}

test "whatever is saved, the game that it opens is the one that's kept" (seats: List<Seat>) {
  expect Progress { latest: Attempt { seats } }.keeps(
    1,
    replay.until_blocked(levels.all[0].puzzle, seats),
  )
}
