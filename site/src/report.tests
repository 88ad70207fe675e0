// How a game ends, and what its report counts and marks.
import test_tabs { BrowserTab, css, open_tab, role, wait }
import ./player { carry, crosses, keys, pick, tally, whereabouts }

with test_tabs

// The finished pitcher is the one that's drawn in levels.stet. Three cells are shut in on the
// right.
test "a win with the fewest stones earns three feathers, and shows its hollow" {
  tab = open_tab("/")
  player.seat(tab, :boot)
  player.seat(tab, :loaf)
  expect not tab.is_visible("She drinks!") and tab.count(css("#scene .hollow")) == 0
  expect tab.count(css("#scene .dry")) == 0
  player.seat(tab, :twig)
  expect tab.is_visible("She drinks!") and tab.is_visible(role(:img, "3 of 3 feathers"))
  expect tally(tab) == [
    "Stones used",
    "3 of 5",
    "Left above the water",
    "0 squares",
    "1 hollow shut in",
    "3 squares",
  ]
  expect player.extent(tab, ".hollow") == (4, 2, 2, 2)
}

test "a win with a stone more earns two feathers" {
  tab = open_tab("/")
  player.seat(tab, :boot)
  player.seat(tab, :loaf)
  carry(tab, "pip", ".")
  player.seat(tab, :twig)
  expect tab.is_visible(role(:img, "2 of 3 feathers"))
  expect tab.is_visible("Little by little does the trick. It can be done with 1 stone fewer.")
  expect tally(tab)[..4] == ["Stones used", "4 of 5", "Left above the water", "1 square"]
  expect tab.attribute(css("#above-water rect"), "y") == "-20"
    and tab.count(css("#scene .dry")) == 4
}

test "a win with every stone earns one feather, and N leaves the last stone where it's held" {
  set_time_limit(120s)
  tab = open_tab("/")
  carry(tab, "pip", ">.")
  player.seat(tab, :boot)
  player.seat(tab, :loaf)
  carry(tab, "bean", "<<.")
  carry(tab, "twig", "zvvvn")
  expect player.held(tab, "twig") == (3, 6, 3)
  keys(tab, ".")
  expect tab.is_visible("She drinks!") and tab.is_visible(role(:img, "1 of 3 feathers"))
  expect tally(tab)[..4] == ["Stones used", "5 of 5", "Left above the water", "3 squares"]
  expect tab.is_visible("Little by little does the trick. It can be done with 2 stones fewer.")
  tab.click("Pitchers")
  expect tab.is_visible("The Milk Jug, 1 of 3 feathers")
}

test "a stone across the neck ends the game, with the whole belly gone to waste" {
  tab = open_tab("/")
  carry(tab, "twig", ".")
  expect tab.is_visible("Still thirsty") and tab.count(css(".feathers")) == 0
  expect tab.is_visible("The stones that are left can't get to enough of the room under the line.")
  expect tally(tab) == [
    "Stones used",
    "1 of 5",
    "Left above the water",
    "3 squares",
    "1 hollow shut in",
    "15 squares",
    "Out of reach",
    "0 squares",
  ]

  expect crosses(tab) == []
  tab.press("n")
  expect whereabouts(tab, "boot") == [1, 0, 0]
  tab.click("Start over")
  expect whereabouts(tab, "twig") == [1, 0, 0] and player.gauge(tab) == ["11 squares", "0", "3"]
}

test "pressing again where the report's Undo was doesn't throw the game away" {
  set_time_limit(120s)
  tab = open_tab("/")
  player.seat(tab, :boot)
  player.seat(tab, :loaf)
  carry(tab, "twig", ".")
  expect tab.is_visible("Still thirsty")
  wait(1s)
  tab.hover("Undo")
  for _ in 0..2 {
    tab.pointer_down()
    tab.pointer_up()
    wait(1s)
  }

  expect whereabouts(tab, "twig") == [1, 0, 0] and whereabouts(tab, "boot") == [0, 0, 1]
}

// The boot hangs from the ledge by its toe, with one cell under the line. That leaves 10 to fill,
// which is just what the bank has, until the pip is wasted on the other ledge.
test "the game ends when too much stone has been left above the line" {
  tab = open_tab("/")
  carry(tab, "boot", "z<.")
  expect player.gauge(tab)[0] == "10 squares" and not tab.is_visible("Still thirsty")
  carry(tab, "pip", ">.")
  expect tab.is_visible("There isn't enough stone left on the bank to lift the water to the line.")
}

// These were counted from the drawing in levels.stet. Only the two cells at the mark are left open.
test "the last pitcher's report counts each hollow, and leads on to the potter's wheel" {
  tab = player.resumed(12, 9)
  expect tally(tab) == [
    "Stones used",
    "9 of 11",
    "Left above the water",
    "0 squares",
    "6 hollows shut in",
    "9 squares",
  ]
  expect tab.count(css("#scene .hollow")) == 6 and player.depth(tab) == 8.0
  tab.click("Next pitcher")
  expect player.title(tab) == "Pitcher No. 13"
}

const plugged =
  "Dry stone plugs the pitcher just under the line, and the water is caught beneath it."

// The heading and the reason that the report shows, and then what a screen reader is told.
fn ending(tab: BrowserTab) -> List<Text> {
  tab.texts(css(".verdict h3, .verdict p")) + tab.texts(css(".panel [role=status]"))
}

// The boot would now come to rest across the neck, with its foot just under the line.
fn jug_ready_to_plug() -> BrowserTab {
  tab = open_tab("/")
  carry(tab, "loaf", "<vvvvvvv>>.")
  carry(tab, "twig", "<x.")
  tab
}

test "a dry plug leaves 1 square to fill, and is given as the reason, even after a reload" {
  tab = jug_ready_to_plug()
  carry(tab, "boot", "z.")
  for _ in 0..2 {
    expect player.gauge(tab) == ["1 square", "3", "3"] and player.depth(tab) == 3.0
    expect ending(tab) == ["Still thirsty", plugged, plugged]
    expect tally(tab) == [
      "Stones used",
      "3 of 5",
      "Left above the water",
      "2 squares",
      "2 hollows shut in",
      "4 squares",
    ]
    tab.reload()
  }
}

test "play goes on once a dry plug is undone" {
  tab = jug_ready_to_plug()
  carry(tab, "boot", "z.")
  tab.click("Undo")
  expect player.gauge(tab)[0] == "4 squares" and player.depth(tab) == 2.0
  expect tab.count(css(".report")) == 0
  pick(tab, "pip")
  expect whereabouts(tab, "pip") == [0, 1, 0]
}

test "a dry plug that's still in the beak leaves 1 square to fill, and doesn't end the game" {
  tab = jug_ready_to_plug()
  carry(tab, "boot", "zvvvvvv")
  expect player.gauge(tab)[0] == "1 square" and player.depth(tab) == 3.0
  expect tab.count(css(".report")) == 0
  tab.press("escape")
  expect player.gauge(tab)[0] == "4 squares"
}

test "a dry plug is the reason when the bank is empty, too" {
  set_time_limit(120s)
  tab = open_tab("/?pitcher=2")
  carry(tab, "spindle", "xvvvvvvv>z.")
  carry(tab, "bean", "<vvvvvvvv<.")
  carry(tab, "clog", "zvvvvv<x>>.")
  carry(tab, "pip", "vvvvvv<v<<.")
  carry(tab, "newt", "zvvvvvv<.")
  carry(tab, "anvil", "z.")
  expect tally(tab)[1] == "6 of 6" and player.depth(tab) == 4.0
  expect player.gauge(tab)[0] == "1 square"
  expect ending(tab) == ["Still thirsty", plugged, plugged]
}

test "she drinks when the water has risen past a stone that fills the neck" {
  tab = open_tab("/")
  carry(tab, "loaf", "<vvvvvvv<.")
  carry(tab, "twig", "zvvvvvvv>.")
  carry(tab, "pip", ".")
  carry(tab, "boot", "z.")
  expect player.gauge(tab)[0] == "0 squares" and player.depth(tab) == 4.5
  expect tab.is_visible("She drinks!") and tab.is_visible(role(:img, "2 of 3 feathers"))
}

test "a stone that fills the neck with air beneath it leaves that air to fill" {
  tab = open_tab("/")
  carry(tab, "boot", "<x.")
  carry(tab, "loaf", "<.")
  reason = "The stones that are left can't get to enough of the room under the line."
  expect player.gauge(tab)[0] == "5 squares" and ending(tab) == ["Still thirsty", reason, reason]
}

test "room that's open to the neck but out of reach is counted and marked, even after a reload" {
  tab = open_tab("/")
  carry(tab, "pip", "vvvvvvvv<.")
  expect crosses(tab) == []
  carry(tab, "bean", "vvv<vvvv.")
  for _ in 0..2 {
    expect player.gauge(tab)[0] == "8 squares"
    expect tally(tab)[4..] == ["0 hollows shut in", "0 squares", "Out of reach", "7 squares"]
    expect crosses(tab) == [(3, 1), (4, 1), (1, 2), (4, 2), (5, 2), (1, 3), (5, 3)]
    expect tab.count(css(".tally .key.out-of-reach")) == 1
    tab.reload()
  }
}

test "a square that's shut in isn't marked out of reach as well" {
  tab = open_tab("/")
  carry(tab, "loaf", "<vvvvvvvv.")
  carry(tab, "pip", ".")
  expect player.gauge(tab)[0] == "6 squares"
  expect tally(tab)[4..] == ["1 hollow shut in", "5 squares", "Out of reach", "2 squares"]
  expect crosses(tab) == [(1, 2), (1, 3)] and player.extent(tab, ".hollow") == (4, 1, 2, 3)
}

// The left end of row 4 is empty too, but it's above the stair's foot, and the bean can drop into
// it.
test "one stone can put the slipper's whole toe out of reach, until it's undone" {
  tab = open_tab("/?pitcher=11")
  carry(tab, "stair", "vvvvvvvvz.")
  expect player.gauge(tab)[0] == "28 squares"
  expect tally(tab)[4..] == ["0 hollows shut in", "0 squares", "Out of reach", "27 squares"]
  rows = [(1, 3, 8), (2, 2, 9), (3, 3, 9), (4, 4, 6), (4, 8, 9), (5, 4, 4)]
  expect crosses(tab) == rows.flat_map(
    ((row, first, last)) => List.filled_by(last - first + 1, i => (first + i, row))
  )
  tab.click("Undo")
  expect crosses(tab) == [] and not tab.is_visible("Out of reach")
}

test "no other ending has anything out of reach, and nor does a game in play" {
  tab = open_tab("/")
  carry(tab, "twig", ".")
  expect tab.is_visible("Out of reach")
  tab.click("Undo")
  carry(tab, "boot", "vv>zz.")
  expect tab.is_visible("There isn't enough stone left on the bank to lift the water to the line.")
  expect not tab.is_visible("Out of reach") and crosses(tab) == []
  tab.click("Undo")
  player.seat(tab, :boot)
  player.seat(tab, :loaf)
  expect crosses(tab) == []
  player.seat(tab, :twig)
  expect tab.is_visible("She drinks!") and not tab.is_visible("Out of reach") and crosses(tab) == []
}

// No stone could ever cover column 7, row 3, but one could if it turned about any of its squares.
test "a square is only marked if it's out of reach as the loss is judged" {
  tab = open_tab("/?pitcher=3")
  carry(tab, "bean", "vvv<vvvvvv<<x.")
  carry(tab, "elbow", "vvv<vvvzvz.")
  carry(tab, "snake", "vvvvzvvx<v<.")
  expect tab.is_visible("Still thirsty") and player.gauge(tab)[0] == "13 squares"
  expect tally(tab)[4..] == ["3 hollows shut in", "10 squares", "Out of reach", "0 squares"]
  expect crosses(tab) == []
}
