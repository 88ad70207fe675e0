import ./fixtures { carried_everywhere, pose_in }
import ./grid { Cell }
import ./levels
import ./plain
import ./puzzle { Seat }
import ./stones { Pose }

type Choice = Int where 0 <= it < 5

type Step =
  | pick_up(Choice)
  | swap(Choice)
  | put_back
  | move(Move)
  | let_go
  | drop(Choice)
  | start_over
  | undo

test "Undo takes back the last seat or the Start over since, whatever else was done" (
  steps: List<Step>,
) {
  var sitting = Sitting(Game(levels.all[0].puzzle))
  var seats = List<Seat>(), on_offer = List<Seat>()
  for step in steps {
    match step {
      :pick_up(choice) => _ = sitting.pick_up(sitting.game.puzzle.stones[choice])
      :swap(choice) => {
        stone = sitting.game.puzzle.stones[choice]
        if sitting.game.beak is not none and sitting.game.bank.has(stone) {
          _ = sitting.swap(stone)
        }
      }
      :put_back => sitting.put_back()
      :move(move) => _ = sitting.move(move)
      :let_go | :drop(_) => {
        if step is :drop(choice) { _ = sitting.pick_up(sitting.game.puzzle.stones[choice]) }
        landing = sitting.game.landing()
        expect sitting.let_go() == (landing is not none)
        if landing is some(it) {
          seats.push(Seat { stone: it.stone, pose: it.pose })
          on_offer.clear()
        }
      }
      :start_over => {
        sitting.start_over()
        if not seats.is_empty() { on_offer = replace(edit seats, []) }
      }
      :undo => {
        could_undo = sitting.can_undo()
        sitting.undo()
        if on_offer.is_empty() { _ = seats.pop() } else { seats = replace(edit on_offer, []) }
        expect sitting.game.beak is none or not could_undo
      }
    }

    expect sitting.game.seats() == seats
    expect sitting.can_undo() == not (seats.is_empty() and on_offer.is_empty())
  }
}

// Swaps `first` for `second` at each spot in the pitcher that it can get to. It returns at how many
// the first way that fits has no path.
fn expect_swaps_by_the_rules(game: Game, first: Stone, second: Stone) -> Int {
  by_hand = carried_everywhere(game, second)
  var spots = Set<Cell>(), blocked = 0
  for pose, before in carried_everywhere(game, first) {
    if pose.at.y >= game.space.rim or not spots.add(pose.at) { continue }

    // A pose counts its turns to the left.
    fitting = [0, 3, 2, 1]
      .map(turns => Pose { at: pose.at, turns })
      .filter(way => second.cells(way).all(cell => game.space.is_clear(cell)))
    expected = fitting.first_where(way => by_hand.has(way))
    if expected != fitting.first() { blocked += 1 }

    var sitting = Sitting(before)
    expect sitting.swap(second) == (expected is not none)
    expect pose_in(sitting.game) == (expected else game.space.entry())
    expect sitting.game.beak?.stone == second and sitting.game.seats() == game.seats()
  }

  blocked
}

test "in the empty Milk Jug, a stone is swapped in wherever it fits, the first way that it does" {
  set_time_limit(120s)
  second = each(Stone.boot, Stone.loaf, Stone.twig, Stone.bean)
  expect expect_swaps_by_the_rules(Game(levels.all[0].puzzle), :pip, second) == 0
}

test "a swap never takes a stone past clay that it couldn't be carried past" {
  set_time_limit(120s)
  (pitcher, second) = each((8, Stone.whale), (11, Stone.brick), (12, Stone.gnarl))
  game = Game(levels.numbered(pitcher).puzzle)
  first = game.bank.min_by(stone => stone.bulk()) else panic("the bank is empty")
  expect expect_swaps_by_the_rules(game, first, second) > 0
}

test "among seated stones, a swap gives the first way that the player could have carried it to" {
  set_time_limit(120s)
  pitcher = each(1..=13)
  for game in plain.played(levels.numbered(pitcher).puzzle, seed: pitcher) {
    stones = game.bank.sorted_by(stone => stone.bulk())
    for second in stones[1..] { _ = expect_swaps_by_the_rules(game, stones[0], second) }
  }
}
