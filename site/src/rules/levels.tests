import ./fairness

test "each pitcher can be won by its plan, and by no fewer stones" {
  fairness.expect_fair(all[each(0..all.size)].puzzle)
}
