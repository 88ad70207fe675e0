import test_tabs { BrowserTab, css, open_tab, role }
import ./player { keys, pick, whereabouts }

with test_tabs

fn tally(tab: BrowserTab) -> List<Text> { tab.texts(css(".tally dt, .tally dd")) }

// The finished pitcher is the one that's drawn in levels.stet. Three cells are shut in on the
// right.
test "a win with the fewest stones earns three feathers, and shows its hollow" {
  tab = open_tab("/")
  player.seat_boot(tab)
  player.seat_loaf(tab)
  expect not tab.is_visible("She drinks!") and tab.count(css("#scene .hollow")) == 0
  expect tab.count(css("#scene .dry")) == 0
  player.seat_twig(tab)
  expect tab.is_visible("She drinks!") and tab.is_visible(role(:img, "3 of 3 feathers"))
  expect tally(tab) == [
    "Stones used",
    "3 of 5",
    "Left above the water",
    "0 squares",
    "1 hollow shut in",
    "3 squares",
  ]
  expect player.extent(tab, ".hollow") == (4, 1, 2, 2)
}

test "a win with a stone more earns two feathers" {
  tab = open_tab("/")
  player.seat_boot(tab)
  player.seat_loaf(tab)
  pick(tab, "pip")
  keys(tab, ".")
  pick(tab, "twig")
  keys(tab, "z.")
  expect tab.is_visible(role(:img, "2 of 3 feathers"))
  expect tab.is_visible("Little by little does the trick. It can be done with 1 stone fewer.")
  expect tally(tab)[..4] == ["Stones used", "4 of 5", "Left above the water", "1 square"]
  expect tab.attribute(css("#above-water rect"), "y") == "-20"
    and tab.count(css("#scene .dry")) == 4
}

test "a stone across the neck ends the game, with the whole belly gone to waste" {
  tab = open_tab("/")
  pick(tab, "twig")
  keys(tab, ".")
  expect tab.is_visible("Still thirsty") and tab.count(css(".feathers")) == 0
  expect tab.is_visible("The stones that are left can't get to enough of the room under the line.")
  expect tally(tab) == [
    "Stones used",
    "1 of 5",
    "Left above the water",
    "3 squares",
    "1 hollow shut in",
    "15 squares",
  ]

  tab.press("n")
  expect whereabouts(tab, "boot") == [1, 0, 0]
  tab.click("Start over")
  expect whereabouts(tab, "twig") == [1, 0, 0] and player.gauge(tab) == ["11 squares", "0", "3"]
}

// The boot hangs from the ledge by its toe, with one cell under the line. That leaves 10 to fill,
// which is just what the bank has, until the pip is wasted on the other ledge.
test "the game ends when too much stone has been left above the line" {
  tab = open_tab("/")
  pick(tab, "boot")
  keys(tab, "z<.")
  expect player.gauge(tab)[0] == "10 squares" and not tab.is_visible("Still thirsty")
  pick(tab, "pip")
  keys(tab, ">.")
  expect tab.is_visible("There isn't enough stone left on the bank to lift the water to the line.")
}

// These were counted from the drawing in levels.stet. Only the two cells at the mark are left open.
test "the last pitcher's report counts each hollow, and leads on to the potter's wheel" {
  tab = player.resumed(12, 9)
  expect tally(tab) == [
    "Stones used",
    "9 of 11",
    "Left above the water",
    "0 squares",
    "6 hollows shut in",
    "9 squares",
  ]
  expect tab.count(css("#scene .hollow")) == 6 and player.depth(tab) == 8.0
  tab.click("Next pitcher")
  expect tab.texts(css(".brief h2")) == ["Pitcher No. 13"]
}
