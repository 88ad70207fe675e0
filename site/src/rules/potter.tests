import ./fairness
import ./levels

fn thrown(seed: Int) -> Puzzle { throw(seed) else panic("the potter gave up") }

test "the first pitchers off the wheel can be won, and by no fewer stones" {
  set_time_limit(120s)
  fairness.expect_fair(thrown(each(13..43)))
}

test "a number always gives the same pitcher, and the next number gives another" {
  expect thrown(20).plan == thrown(20).plan
  expect thrown(20).plan != thrown(21).plan
}

test "a number near either end of the range, or between, gives its own fair pitcher" (number: Int) {
  set_time_limit(120s)
  offered = 13 + number.floor_mod(999_987)
  for chosen in [offered, 1_000_012 - offered] {
    level = levels.numbered(chosen)
    expect level.number == chosen
    fairness.expect_fair(level.puzzle)
  }
}

test "the potter gives up when the tries run out, and there's no pitcher after the last" {
  expect throw(13, tries: 1) is none and throw(13) is not none
  expect levels.numbered(1_000_000).number == 1
}

// A link that has been shared, or a game that has been saved, has only the number.
test "a number gives the pitcher that it always has" {
  (number, stones, water, room) = each(
    (13, "crook clog newt mitten snake spindle", 9, 41),
    (9012, "spindle newt boot gnarl clog mitten snake", 9, 45),
    (999_999, "whale mitten spindle brick bolt corner", 11, 48),
  )

  made = levels.numbered(number).puzzle
  expect made.plan.map(seat => seat.stone.name).join(" ") == stones
  expect made.water == water and made.pitcher.open.size == room
}
