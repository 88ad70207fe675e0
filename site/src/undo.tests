// Undo, Start over, and the offer to undo Start over.
import test_tabs { BrowserTab, css, open_tab, role }
import ./player { carry, choose, depth, gauge, keys, pick, whereabouts }

with test_tabs

test "Undo takes back one stone at a time, along with any that's in the beak" {
  tab = open_tab("/")
  expect tab.is_disabled("Undo")
  player.seat(tab, :boot)
  player.seat(tab, :loaf)
  pick(tab, "pip")
  tab.click("Undo")
  expect whereabouts(tab, "loaf") == [1, 0, 0] and whereabouts(tab, "pip") == [1, 0, 0]
  expect whereabouts(tab, "boot") == [0, 0, 1] and gauge(tab) == ["7 squares", "1", "3"]
  keys(tab, "uu")
  expect whereabouts(tab, "boot") == [1, 0, 0] and depth(tab) == 1.2
}

test "Undo brings a hopeless game back, and a refused stone isn't a step to undo" {
  tab = open_tab("/")
  player.seat(tab, :boot)
  carry(tab, "twig", "<<<.>>>.")
  expect tab.is_visible("Still thirsty")
  tab.click("Undo")
  expect not tab.is_visible("Still thirsty") and gauge(tab) == ["7 squares", "1", "3"]
  tab.click("Undo")
  expect gauge(tab) == ["11 squares", "0", "3"]
}

test "the stones that remain are drawn where they were seated, after Undo, a reload or Start over" {
  set_time_limit(120s)
  tab = open_tab("/")
  carry(tab, "pip", ">.")
  player.seat(tab, :boot)
  player.seat(tab, :loaf)
  carry(tab, "bean", "<.")
  expect whereabouts(tab, "bean") == [0, 0, 1]
  seats = [(4, 6, 0), (3, 1, 0), (1, 2, 0)]
  for step in ["undo", "reload"] {
    if step == "undo" { tab.click("Undo") } else { tab.reload() }
    expect ["pip", "boot", "loaf"].map(stone => player.pose(tab, stone)) == seats
    expect whereabouts(tab, "bean") == [1, 0, 0]
  }

  tab.click("Start over")
  expect tab.count(css("#scene .pebble")) == 0 and tab.count(css(".bank .pebble")) == 5
  keys(tab, "u")
  expect ["pip", "boot", "loaf"].map(stone => player.pose(tab, stone)) == seats
}

fn wiped_jug() -> BrowserTab {
  tab = open_tab("/")
  player.seat(tab, :boot)
  player.seat(tab, :loaf)
  tab.click("Start over")
  tab
}

test "Undo takes back Start over, and that game is the one that's kept" {
  set_time_limit(120s)
  tab = wiped_jug()
  expect gauge(tab) == ["11 squares", "0", "3"] and tab.is_disabled("Start over")
  expect player.news(tab) == "The pitcher is empty again. Undo brings your stones back."
  carry(tab, "boot", "u")
  for is_reloaded in [false, true] {
    if is_reloaded { tab.reload() }
    expect ["boot", "loaf"].all(stone => whereabouts(tab, stone) == [0, 0, 1])
    expect ["twig", "bean", "pip"].all(stone => whereabouts(tab, stone) == [1, 0, 0])
    expect ["boot", "loaf"].map(stone => player.pose(tab, stone)) == [(3, 1, 0), (1, 2, 0)]
    expect gauge(tab) == ["3 squares", "2", "3"]
  }

  tab.click("Undo")
  expect whereabouts(tab, "loaf") == [1, 0, 0] and gauge(tab) == ["7 squares", "1", "3"]
}

test "Undo brings back a win with its report, and the shelf keeps its feathers throughout" {
  set_time_limit(120s)
  tab = open_tab("/")
  player.win_first(tab)
  for button in ["Start over", "Undo"] {
    tab.click(button)
    tab.click("Pitchers")
    expect tab.is_visible("The Milk Jug, 3 of 3 feathers")
    tab.click("Close")
  }

  expect tab.is_visible("She drinks!") and tab.is_visible(role(:img, "3 of 3 feathers"))
  expect tab.texts(css(".tally dd"))[0] == "3 of 5"
}

test "U brings back a loss with its marks, though the button that had the focus has gone" {
  set_time_limit(120s)
  tab = open_tab("/?pitcher=11")
  carry(tab, "stair", "vvvvvvvvz.")
  tab.click("Start over")
  expect tab.count(css("#scene .out-of-reach")) == 0
  keys(tab, "u")
  expect tab.is_visible("Out of reach") and tab.count(css("#scene .out-of-reach")) == 27
}

test "a wiped game can still be brought back after anything that seats no stone" {
  set_time_limit(120s)
  tab = wiped_jug()
  carry(tab, "boot", ".")
  tab.press("escape")
  tab.click("Hint")
  choose(tab, "The Milk Jug")
  tab.click("Undo")
  expect gauge(tab) == ["3 squares", "2", "3"] and tab.count(css(".hint")) == 0
  tab.click("Undo")
  expect gauge(tab) == ["7 squares", "1", "3"]
}

test "a wiped game is gone once a stone is seated, the page is reloaded or the pitcher is left" {
  set_time_limit(120s)
  tab = wiped_jug()
  match each("seated", "reloaded", "left") {
    "seated" => {
      carry(tab, "pip", ".")
      tab.click("Undo")
    }
    "reloaded" => tab.reload()
    else => {
      choose(tab, "The Oil Flask")
      expect tab.is_disabled("Undo")
      choose(tab, "The Milk Jug")
    }
  }

  expect tab.is_disabled("Undo")
  keys(tab, "u")
  expect gauge(tab) == ["11 squares", "0", "3"]
}
