import ../rules/fixtures
import ../rules/levels

// How far she reaches from her feet as she hovers, measured in Chromium with her wings up.
const to_wing_tip = 3.85
const to_tail_tip = 2.72
const to_beak_tip = 2.45

// The page keeps its words above the frame or to its left, and its buttons outside it.
fn expect_in_frame(game: Game, frame: Frame) {
  for cell in game.beak?.cells() else [] {
    expect frame.left <= F64(cell.x) and F64(cell.x + 1) <= frame.left + frame.width
    expect frame.top <= -F64(cell.y + 1)
  }

  her = bird(game, frame)
  expect frame.top <= her.feet.y - to_wing_tip
  expect frame.left <= her.feet.x - (if her.tail == :left { to_tail_tip } else { to_beak_tip })
}

// Takes each stone to every pose that it can get to in the empty pitcher.
fn expect_always_in_frame(number: Int) {
  puzzle = levels.numbered(number).puzzle
  frame = Frame.for_play(puzzle)
  for stone in puzzle.stones {
    for _, game in fixtures.carried_everywhere(Game(puzzle), stone) { expect_in_frame(game, frame) }
  }
}

test "the frame holds the stone wherever it's carried, and she never passes its top or its left" {
  set_time_limit(120s)
  expect_always_in_frame(each(1..=40))
}
