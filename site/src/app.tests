// The page in ordinary play: the stones, the water, the help and the sound.
import test_tabs { css, open_tab, role, wait }
import ./player { carry, depth, gauge, keys, news, pick, pose, tally, whereabouts }

with test_tabs

// From the floor up, the first pitcher's rows hold 3, 5, 5, 2, 2 and 4 cells. It has 4 of water.
test "the page opens on the first pitcher, with the crow on its rim" {
  tab = open_tab("/")
  expect tab.is_visible(
    role(:img, "The Milk Jug holds 0 stones, and its water is 1.2 rows deep of the 4 needed.")
  )
  expect tab.count(css(".crow.perched")) == 1
  expect tab.texts(css(".bank button")) == ["boot", "loaf", "twig", "bean", "pip"]
  expect gauge(tab) == ["11 squares", "0", "3"] and depth(tab) == 1.2
  expect tab.attribute(css("#scene .mark"), "d") == "M -1 -4 h 16"
  expect tab.is_disabled("Let go")
}

test "the game in README.md is won by the keys alone" {
  tab = open_tab("/")
  keys(tab, "nzvvvvvvvx.")
  expect gauge(tab)[0] == "7 squares"
  keys(tab, "n<vvvvvvv<.")
  expect gauge(tab)[0] == "3 squares"
  keys(tab, "nz.")
  expect tab.is_visible("She drinks!") and tab.is_visible(role(:img, "3 of 3 feathers"))
  expect tally(tab)[1] == "3 of 5" and tally(tab)[4..] == ["1 hollow shut in", "3 squares"]
}

test "a stone goes from the bank to the beak to the pitcher, and is drawn in just one" {
  tab = open_tab("/")
  expect whereabouts(tab, "loaf") == [1, 0, 0]
  pick(tab, "loaf")
  expect whereabouts(tab, "loaf") == [0, 1, 0] and tab.count(css(".crow.hovering")) == 1
  tab.press("left")
  tab.click("Let go")
  expect whereabouts(tab, "loaf") == [0, 0, 1] and pose(tab, "loaf") == (2, 1, 0)
  expect tab.is_disabled("The loaf, 4 squares")
  expect news(tab) == "The loaf is right under, and all of it lifts the water."
  expect gauge(tab) == ["7 squares", "1", "3"] and depth(tab) == 2.0
}

test "a second stone takes the first one's place in the beak, and a second click puts it back" {
  tab = open_tab("/")
  carry(tab, "loaf", "<vvvvvvvv")
  pick(tab, "twig")
  expect whereabouts(tab, "loaf") == [1, 0, 0] and whereabouts(tab, "twig") == [0, 1, 0]
  expect depth(tab) == 1.2
  pick(tab, "twig")
  expect whereabouts(tab, "twig") == [1, 0, 0] and news(tab) == "The twig is back on the bank."
}

test "the water rises round a stone as it's lowered, and only for the part that's under" {
  tab = open_tab("/")
  pick(tab, "twig")
  tab.click("Turn left")
  keys(tab, "<vvvvv")
  expect pose(tab, "twig") == (2, 4, -1) and depth(tab) == 1.2
  keys(tab, "v")
  expect depth(tab) == 1.25
  keys(tab, "v.")
  expect depth(tab) == 1.5
  expect news(tab) == "Only the wet part of the twig lifts the water, so far."
}

test "a stone that's seated on the neck's ledge lifts nothing" {
  tab = open_tab("/")
  carry(tab, "pip", ">.")
  expect pose(tab, "pip") == (4, 6, 0) and depth(tab) == 1.2
  expect news(tab) == "The pip is high and dry, and lifts nothing."
}

test "the crow keeps hold of a stone that would stick out, and says why" {
  tab = open_tab("/")
  pick(tab, "boot")
  expect tab.count(css(".landing")) == 0
  keys(tab, ".")
  expect news(tab) == "The boot would stick out. Turn it, or lead it further in."
  expect whereabouts(tab, "boot") == [0, 1, 0]
  keys(tab, "z")
  expect player.extent(tab, ".landing") == (2, 1, 2, 3)
}

test "a stone can't be turned in the neck, or pushed into its wall" {
  tab = open_tab("/")
  carry(tab, "boot", "zvvvvv")
  expect tab.count(css(".thread")) == 1
  keys(tab, "<>>")
  tab.click("Turn right")
  expect pose(tab, "boot") == (3, 4, -1)
  expect news(tab) == "There's no room here to swing the boot round."
}

test "N goes through the stones that are left, and Escape puts one back" {
  tab = open_tab("/")
  player.seat(tab, :boot)
  for stone in ["loaf", "twig", "bean", "pip", "loaf"] {
    tab.press("n")
    expect whereabouts(tab, stone) == [0, 1, 0]
  }

  tab.press("escape")
  expect whereabouts(tab, "loaf") == [1, 0, 0]
}

test "the crow drinks once the water is at the line" {
  tab = open_tab("/")
  player.seat(tab, :boot)
  player.seat(tab, :loaf)
  expect tab.count(css(".crow.drinking")) == 0
  player.seat(tab, :twig)
  expect tab.count(css(".crow.drinking")) == 1
  expect depth(tab) == 4.0 and gauge(tab) == ["0 squares", "3", "3"]
}

test "the keys leave the stone alone while the help is open" {
  tab = open_tab("/")
  pick(tab, "pip")
  tab.click("How to play")
  expect tab.is_visible("Pick up the next stone")
  keys(tab, "vn")
  tab.press("escape")
  expect not tab.is_visible("Pick up the next stone")
  expect pose(tab, "pip") == (3, 9, 0)
}

test "the help explains the swap, the dry plug, Hint and Show me" {
  tab = open_tab("/")
  tab.click("How to play")
  topics = tab.texts(css("dialog li b"))
  expect topics[2] == "Swap it" and topics[5..8] == ["A dry plug", "Hint", "Show me"]
}

test "the help can be opened and closed with the keyboard alone" {
  tab = open_tab("/")
  tab.press_in("How to play", "enter")
  tab.press("tab")
  expect tab.is_focused("Back to the pitcher")
  tab.press("enter")
  expect tab.count(css("dialog")) == 0 and tab.is_focused("How to play")
}

test "clicking and typing at random never breaks the page" {
  set_time_limit(120s)
  open_tab("/").run_random_steps(80)
}

test "the sound stays off once it's turned off" {
  tab = open_tab("/")
  expect tab.attribute("Sound", "aria-pressed") == "true"
  tab.click("Sound")
  tab.reload()
  expect tab.attribute("Sound", "aria-pressed") == "false"
}

test "the thread runs from the beak to the stone, and bends round the shoulder" {
  tab = open_tab("/")
  carry(tab, "pip", "vvvvvv>>")
  expect tab.attribute(css(".thread"), "d") == "M 3.50 -6.85 L 3.50 -2.50 L 5.50 -2.50"
}
