import ./grid { Cell }
import ./levels
import ./stones { Pose }

fn after(puzzle: Puzzle, seats: [Seat]) -> Game {
  route.all_seated(Game(puzzle), seats) else panic("a seat can't be reached")
}

test "following the hints wins every pitcher" {
  var game = Game(levels.all[each(0..levels.all.size)].puzzle)
  while advice(game) is some(:seat(seat)) {
    game = route.seated(game, seat) else panic("the hint can't be followed")
  }

  expect game.is_won()
}

test "a hint goes back to the first stone that left the plan" {
  jug = levels.all[0].puzzle
  (boot, loaf) = (jug.plan[0], jug.plan[1])
  pip = Seat { stone: :pip, pose: Pose { at: Cell { x: 5, y: 1 } } }
  expect advice(after(jug, [boot, loaf, pip])) == :undo(1)
  expect advice(after(jug, [pip, boot, loaf])) == :undo(3)
}

test "the plan's seats may be taken in another order, unless that blocks the way" {
  // The spindle and the boot lie on different sides of the hump.
  saddle = levels.all[5].puzzle
  expect advice(after(saddle, [saddle.plan[1]])) == :seat(saddle.plan[0])

  // The twig stands in the middle, and leaves the loaf no way in.
  jug = levels.all[0].puzzle
  expect advice(after(jug, [jug.plan[0], jug.plan[2]])) == :undo(1)
}
