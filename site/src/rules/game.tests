// From the floor up, this pitcher's rows hold 4, 4, 3, 2, 2, 2 and 2 cells. The mark is 3 rows up.
const crock = """
  ###..#
  ###..#
  ###..#
  ###..#
  ##~~~#
  #e~oo#
  #eeoo#
  """

fn new_game() -> Game {
  Game(puzzle.drawn(crock, "eo", "ti") else panic("the crock is misdrawn"))
}

fn Game.slide(edit self, direction: carry.Direction, times: Int) {
  for _ in 0..times { expect @move(:slide(direction)) }
}

test "a stone lifts the water as it dips in, and the water falls back when it's taken out" {
  var game = new_game()
  expect game.surface().height() == 1.0
  expect game.pick_up(:loaf)
  game.slide(:left, 1)
  game.slide(:down, 8)
  expect game.surface().height() == 1.0
  game.slide(:down, 1)
  expect game.surface().height() == 2.0
  game.put_back()
  expect game.surface().height() == 1.0 and game.bank.size == 4
}

test "the crow drinks once the stones have lifted the water to the mark" {
  var game = new_game()
  expect game.pick_up(:elbow)
  game.slide(:left, 1)
  game.slide(:down, 9)
  game.slide(:left, 2)
  expect game.let_go() and not game.is_won()

  expect game.pick_up(:loaf)
  game.slide(:left, 1)
  game.slide(:down, 9)
  expect not game.is_won()
  expect game.let_go() and game.is_won()
  expect game.bank == [:twig, :pip] and not game.pick_up(:pip)
}

test "a stone that would stick out of the pitcher stays in the beak" {
  var game = new_game()
  expect game.pick_up(:twig)
  expect not game.let_go()
  expect game.beak?.stone == Stone.twig and game.seated.is_empty()
}

test "the beak holds one stone, and a seated stone can't be picked up" {
  var game = new_game()
  expect game.pick_up(:pip) and not game.pick_up(:twig)
  expect game.let_go() and not game.let_go()
  expect not game.pick_up(:pip) and not game.pick_up(:whale)
}

test "an undone stone goes back on the bank with the one in the beak, and gives its room back" {
  var game = new_game()
  expect game.pick_up(:pip) and game.let_go()
  before = copy game
  expect game.pick_up(:loaf)
  game.slide(:left, 1)
  expect game.let_go() and game.pick_up(:twig)
  game.undo()
  expect game.seats() == before.seats() and game.space == before.space and game.beak is none
  expect Set.of(game.bank) == Set.of(before.bank)
}

type Choice = Int where 0 <= it < 4
type Step = pick_up(Choice) | put_back | move(Move) | lower(Choice) | let_go | undo

// This measures the water as it's drawn, by its height, and reads the clay from the drawing.
fn water_under_surface(game: Game) -> F64 {
  stones = game.seated.flat_map(stone => stone.cells()) + (game.beak?.cells() else [])
  height = game.surface().height()
  var water = 0.0
  for y, row in crock.lines().reversed() {
    for x, sign in row.bytes {
      if sign != '#' and not stones.has(Cell { x, y }) {
        water += (height - F64(y)).clamp(0.0, 1.0)
      }
    }
  }

  water
}

test "whatever the crow does, the water is all there and every stone rests on something" (
  steps: List<Step>,
) {
  var game = new_game()
  for step in steps {
    match step {
      :pick_up(choice) => _ = game.pick_up(game.puzzle.stones[choice])
      :put_back => game.put_back()
      :move(move) => _ = game.move(move)
      :lower(choice) => for _ in 0..6 + choice { _ = game.move(:slide(:down)) }
      :let_go => _ = game.let_go()
      :undo => game.undo()
    }

    expect (water_under_surface(game) - 4.0).abs() < 0.000001
    for stone in game.seated {
      expect stone.cells().any(cell => not stone.space.is_clear(Cell { x: cell.x, y: cell.y - 1 }))
    }
  }
}
