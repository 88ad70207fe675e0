// Swapping the stone in the beak for another, on the page. All of these are in the Milk Jug.
import test_tabs { BrowserTab, becomes_true, css, open_tab, wait }
import ./player {
  button_for, carry, depth, extent, gauge, held, jug_with_flat_twig, keys, news, pick, pose, tap,
  whereabouts,
}

with test_tabs

const above_the_mouth = (3, 9, 0)

const loaf_picked_up =
  "Drag the loaf down the neck, tap it to turn it, and let go when it's in place."

fn is_on_bank(tab: BrowserTab, stone: Str) -> Bool { whereabouts(tab, stone) == [1, 0, 0] }

test "the loaf takes the pip's place, and can be seated there for good" {
  tab = open_tab("/")
  carry(tab, "pip", "vvvvvvvv")
  kept = tab.stored(:local, "progress")
  pick(tab, "loaf")
  expect held(tab, "loaf") == (3, 1, 0) and extent(tab, ".landing") == (3, 1, 2, 2)
  expect news(tab) == "The loaf takes the pip's place." and is_on_bank(tab, "pip")
  expect gauge(tab) == ["7 squares", "0", "3"] and depth(tab) == 2.0
  expect tab.stored(:local, "progress") == kept

  keys(tab, ".")
  tab.reload()
  expect whereabouts(tab, "loaf") == [0, 0, 1] and pose(tab, "loaf") == (3, 1, 0)
}

test "a stone is turned right until it fits, and starts above the mouth if it never does" {
  tab = open_tab("/")
  carry(tab, "pip", "vvvvvvvv>")
  pick(tab, "loaf")
  expect held(tab, "loaf") == (4, 1, 3) and extent(tab, ".landing") == (3, 1, 2, 2)

  keys(tab, "n")
  expect held(tab, "twig") == above_the_mouth and is_on_bank(tab, "loaf")
  expect news(tab) == "The twig won't go there, so it starts above the mouth."
  expect gauge(tab)[0] == "11 squares" and depth(tab) == 1.2
}

test "N tries each stone at the spot, however the last was turned" {
  tab = open_tab("/")
  carry(tab, "pip", "vvvvv")
  for (stone, turns, to_fill) in [("boot", 1, 8), ("loaf", 2, 7), ("twig", 1, 9)] {
    keys(tab, "n")
    expect held(tab, stone) == (3, 4, turns)
    expect gauge(tab)[0] == "{to_fill} squares" and depth(tab) == 1.2
  }

  expect news(tab) == "The twig takes the loaf's place."
}

test "there's no swap until the spot is under the rim" {
  tab = open_tab("/")
  carry(tab, "pip", each("<v", "<vv"))
  pick(tab, "loaf")
  expect held(tab, "loaf") == above_the_mouth and news(tab) == loaf_picked_up

  carry(tab, "pip", "<vvv")
  pick(tab, "loaf")
  expect held(tab, "loaf") == (2, 6, 0) and news(tab) == "The loaf takes the pip's place."
}

test "a swap that makes a dry plug doesn't end the game until it's let go" {
  tab = jug_with_flat_twig()
  carry(tab, "pip", "vvvvvvv>")
  carry(tab, "loaf", ".")
  expect whereabouts(tab, "loaf") == [0, 0, 1] and pose(tab, "loaf") == (4, 2, 0)
  carry(tab, "pip", "vvvvvv")
  pick(tab, "boot")
  expect held(tab, "boot") == (3, 3, 3) and gauge(tab) == ["1 square", "2", "3"]
  expect tab.count(css(".report")) == 0

  keys(tab, ".")
  expect tab.count(css(".report")) == 1 and news(tab).starts_with("Dry stone plugs the pitcher")
}

test "Show me begins above the mouth, and its place goes on glowing after a swap" {
  set_time_limit(120s)
  tab = jug_with_flat_twig()
  carry(tab, "bean", "zvvvvvv")
  tab.click("Hint")
  wait(1s)
  tab.click("Show me")
  expect held(tab, "loaf") == above_the_mouth
  expect becomes_true(15s, () => news(tab).starts_with("Let go, and the "))
  expect held(tab, "loaf") == (4, 2, 0)

  pick(tab, "bean")
  expect held(tab, "bean") == (4, 2, 0) and extent(tab, ".landing") == (4, 2, 2, 1)
  expect gauge(tab)[0] == "6 squares"
  expect extent(tab, ".hint") == (4, 2, 2, 2) and tab.is_visible("Show me")
}

test "Undo still takes back Start over after a swap" {
  tab = jug_with_flat_twig()
  tab.click("Start over")
  carry(tab, "pip", "vvvvvvvv")
  carry(tab, "loaf", "u")
  expect whereabouts(tab, "twig") == [0, 0, 1] and pose(tab, "twig") == (3, 1, -2)
  expect ["boot", "loaf", "bean", "pip"].all(stone => is_on_bank(tab, stone))
  expect gauge(tab)[0] == "8 squares"
}

// The twig stands on the floor, under the left half of the neck.
fn jug_with_upright_twig() -> BrowserTab {
  tab = open_tab("/")
  carry(tab, "twig", "z<.")
  expect pose(tab, "twig") == (2, 2, -1)
  tab
}

test "a stone that would fit, but can't get past a seated one, starts above the mouth" {
  tab = jug_with_upright_twig()
  carry(tab, "pip", "vvvvvvvv")
  pick(tab, "loaf")
  expect held(tab, "loaf") == above_the_mouth and is_on_bank(tab, "pip")
  expect news(tab) == "The loaf won't go there, so it starts above the mouth."
}

test "a way of lying that has no path is passed over for a later one that has" {
  tab = jug_with_upright_twig()
  carry(tab, "pip", "vvvvvv")

  // Turned right once, the boot would fit, but its foot can't get past the twig.
  pick(tab, "boot")
  expect held(tab, "boot") == (3, 3, 3) and news(tab) == "The boot takes the pip's place."
}

test "a stone that's still sliding is swapped where it was sent, in the pitcher or out of it" {
  tab = open_tab("/")
  pick(tab, "pip")
  tap(tab, 4, 2)
  expect held(tab, "pip") != (4, 2, 0)
  keys(tab, "n")
  wait(1s)
  expect held(tab, "boot") == (4, 2, 0)

  pick(tab, "pip")
  tap(tab, 2, 8)
  expect held(tab, "pip").1 < 7
  pick(tab, "loaf")
  wait(1s)
  expect held(tab, "loaf") == above_the_mouth and news(tab) == loaf_picked_up
}

test "a stone that's dragged from the bank starts above the mouth" {
  tab = open_tab("/")
  carry(tab, "pip", "vvvvvvvv")
  tab.drag(button_for("loaf"), button_for("twig"))
  wait(1s)
  expect held(tab, "loaf") == above_the_mouth and is_on_bank(tab, "pip")
}

test "a double click swaps the stone, and doesn't put it straight back" {
  tab = open_tab("/")
  carry(tab, "pip", "vvvvvvvv")
  tab.double_click(button_for("loaf"))
  expect held(tab, "loaf") == (3, 1, 0)
}

test "a swap while she thinks doesn't drop the question" {
  set_time_limit(120s)
  tab = jug_with_flat_twig()
  carry(tab, "pip", "vvvvvvv>h")
  expect news(tab) == "The crow is thinking."
  keys(tab, "n")
  wait(1s)
  expect held(tab, "boot") == (4, 2, 0) and extent(tab, ".hint") == (4, 2, 2, 2)
}
