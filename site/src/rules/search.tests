import random
import ./grid { Cell, Span }
import ./levels
import ./plain
import ./stones { Pose }

fn stones_to_go(game: Game) -> Int? {
  match find(game) {
    :win(seats) => {
      expect plain.after(game, seats).is_won()
      seats.size
    }
    :no_win => none
    :gave_up => panic("she gave up")
  }
}

test "with few stones, she agrees with trying every seat in every order" (pitcher: u8, seed: Int) {
  set_time_limit(120s)
  for game in plain.played(levels.numbered(1 + Int(pitcher) % 20).puzzle, seed) {
    if game.bank.size <= 4 { expect stones_to_go(game) == plain.fewest_to_win(game) }
  }
}

test "she agrees with it after every first stone in the Milk Jug" {
  set_time_limit(120s)
  empty = Game(levels.all[0].puzzle)
  stone = empty.bank[each(0..5)]
  for seat in plain.seats(empty).filter(it => it.stone == stone) {
    game = plain.after(empty, [seat])
    expect stones_to_go(game) == plain.fewest_to_win(game)
  }
}

// The plan is only there because a puzzle has to have one.
fn small_game(rows: [Text], water: Size, bank: [Stone]) -> Game? {
  pitcher = try puzzle.pitcher_drawn(rows.map(row => row[..]))
  plan = [Seat { stone: bank[0], pose: Pose { at: Cell { x: 0, y: 0 } } }]
  Game(try puzzle.checked(pitcher, try Span.of(rows.size - 2), water, plan, bank[1..]))
}

test "she agrees with it in small pitchers that are full of ledges" (seed: Int) {
  set_time_limit(120s)
  var rng = random.new(seed)
  rows = List.filled_by(5, _ => List.filled_by(5, _ => ["#", ".", ".", "."][rng.below(4)]).join(""))
  var stones = Stone.all.filter(stone => stone.bulk() <= 4)
  rng.shuffle(edit stones)
  game = small_game(rows, 3 + rng.below(5), stones[..3]) else return
  expect stones_to_go(game) == plain.fewest_to_win(game)
}

test "she finds a win that needs a dry stone, to hang another from" {
  rows: List<Text> = ["#.....#", "#....##", "##....#", "#...#.#", "#...#.#", "##...##"]
  game = small_game(rows, 6, [:brick, :club, :pip]) else panic("the pitcher is misdrawn")
  :win(seats) = find(game) else panic("there's a win")
  expect seats.any(seat => seat.cells().all(cell => cell.y >= game.puzzle.mark))
  expect stones_to_go(game) == 3
}

test "a dry plug isn't taken for a win" {
  rows: List<Text> = ["#..#", "#..#", "#..#", "#.##"]
  expect find(small_game(rows, 1, [:bean]) else panic("the pitcher is misdrawn")) is :win(_)

  // The loaf can only lie across the row under the mark, with the water caught beneath it.
  expect find(small_game(rows, 1, [:loaf]) else panic("the pitcher is misdrawn")) == :no_win
}

// A plan is a win that the search had no part in finding.
test "she never rules out a game that a pitcher's own plan goes on to win" {
  set_time_limit(120s)
  puzzle = levels.numbered(each(1..=20)).puzzle
  var game = Game(puzzle)
  for done, seat in puzzle.plan {
    expect find(game, patience: 300) is not :no_win
    if game.bank.size <= few_stones { expect stones_to_go(game) == puzzle.plan.size - done }
    game = plain.after(game, [seat])
  }
}

// The plain way is too slow for a full bank, but a win that it finds late in a game was there all
// along.
test "she never rules out a game that a player goes on to leave winnable" (pitcher: u8, seed: Int) {
  set_time_limit(120s)
  games = plain.played(levels.numbered(2 + Int(pitcher) % 19).puzzle, seed)
  late = games.find_where(game => game.bank.size <= 4) else return
  if plain.fewest_to_win(games[late]) is none { return }
  for game in games[..late] { expect find(game, patience: 2000) is not :no_win }
}

// The least patience with which she finds a win, if it's no more than `most`.
fn least_patience(game: Game, most: Int) -> Int? {
  if find(game, patience: most) is not :win(_) { return none }
  List.filled_by(most, i => i).partition_point(it => find(game, patience: it) is :gave_up)
}

test "a win that she only just found is found again at each stone" (pitcher: u8, seed: Int) {
  set_time_limit(120s)
  games = plain.played(levels.numbered(4 + Int(pitcher) % 16).puzzle, seed)
  var game = games.first() else return
  patience = least_patience(game, 1000) else return
  var promised = game.bank.size
  while not game.is_won() {
    :win(seats) = find(game, patience: patience) else panic("she lost her way")
    expect seats.size <= promised
    promised = seats.size - 1
    game = plain.after(game, seats[..1])
  }
}

test "the order of the bank makes no difference" {
  var game = Game(levels.all[3].puzzle)
  before = find(game)
  expect before is :win(_) and game.pick_up(game.bank[0])
  game.put_back()
  expect find(game) == before
}

test "patience only runs out with more than five stones on the bank" {
  flask = levels.all[1].puzzle
  expect flask.stones.size == 6 and find(Game(flask), patience: 1) == :gave_up
  expect find(plain.after(Game(flask), flask.plan[..1]), patience: 1) is :win(_)
}
