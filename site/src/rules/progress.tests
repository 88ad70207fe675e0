import json
import ./grid { Cell }
import ./stones { Pose }

fn jug_with(seats: [Seat]) -> Game {
  route.all_seated(Game(levels.all[0].puzzle), seats) else panic("a seat can't be reached")
}

fn long_win() -> Game {
  plan = levels.all[0].puzzle.plan
  jug_with([Seat { stone: :pip, pose: Pose { at: Cell { x: 4, y: 5 } } }] + plan)
}

test "the win with the fewest stones is kept" {
  var progress = Progress {}
  progress.record(1, jug_with(levels.all[0].puzzle.plan[..2]))
  expect progress.best(1) is none and progress.latest.seats.size == 2
  progress.record(1, long_win())
  expect progress.best(1)?.seated.size == 4
  progress.record(1, jug_with(levels.all[0].puzzle.plan))
  progress.record(1, long_win())
  expect progress.best(1)?.seated.size == 3 and progress.best(2) is none
}

test "a saved win that doesn't hold up is ignored, and gives way to a real one" {
  var progress = Progress { wins: [Attempt { pitcher: 1, seats: levels.all[0].puzzle.plan[..1] }] }
  expect progress.best(1) is none
  progress.record(1, long_win())
  expect progress.best(1)?.seated.size == 4
}

test "each pitcher's game is read back, starting from a save that has none set aside" {
  boot = `{"stone":"boot","pose":{"at":{"x":3,"y":0},"turns":0}}`
  var progress = json.decode<Progress>(`{"latest":{"pitcher":1,"seats":[` + boot + `]},"wins":[]}`)
  flask = levels.all[1].puzzle
  progress.record(2, route.replayed(flask, flask.plan[..2]))
  progress.record(3, Game(levels.all[2].puzzle))
  progress.record(4, Game(levels.all[3].puzzle))
  progress = json.decode<Progress>(json.encode(progress))
  expect [1, 2, 3, 4].map(number => progress.seats_at(number).size) == [1, 2, 0, 0]
  expect progress.set_aside.size == 2
}

test "any saved wins can be read" (progress: Progress) {
  for win in progress.wins { _ = progress.best(win.pitcher) }
}

test "any saved seat can be tried" (seat: Seat) {
  _ = Progress { wins: [Attempt { pitcher: 1, seats: [seat] }] }.best(1)
}

test "a saved seat that's absurdly far away is refused" {
  seat = Seat { stone: :twig, pose: Pose { at: Cell { x: 0, y: Int.max_value() }, turns: -13 } }
  expect Progress { wins: [Attempt { pitcher: 1, seats: [seat] }] }.best(1) is none
}
