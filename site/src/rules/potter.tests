import ./fairness

test "the first pitchers off the wheel can be won, and by no fewer stones" {
  set_time_limit(120s)
  fairness.expect_fair(throw(each(13..43)))
}

test "a number always gives the same pitcher, and the next number gives another" {
  expect throw(20).plan == throw(20).plan
  expect throw(20).plan != throw(21).plan
}
