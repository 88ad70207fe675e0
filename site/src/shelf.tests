import test_tabs { BrowserTab, css, open_blank_tab, open_tab, role }
import ./player { carry, choose, gauge, keys, pick, whereabouts }

with test_tabs

fn name(tab: BrowserTab) -> Text { tab.texts(css(".brief h2")).join("") }

test "a win leads on to the next pitcher, and stands on the shelf after a reload" {
  tab = open_tab("/")
  player.win_first(tab)
  tab.click("Next pitcher")
  expect name(tab) == "The Oil Flask" and gauge(tab) == ["16 squares", "0", "4"]
  tab.reload()
  tab.click("Pitchers")
  expect tab.is_visible("The Milk Jug, 3 of 3 feathers")
    and tab.is_visible("The Oil Flask, 0 of 3 feathers")
  expect tab.count(css(".choice")) == 12 and tab.count(css(".choice .pebble")) == 3
}

test "the shelf keeps a win's own feathers, even after starting over" {
  tab = open_tab("/")
  carry(tab, "pip", ">.")
  player.win_first(tab)
  tab.click("Start over")
  tab.reload()
  expect gauge(tab) == ["11 squares", "0", "3"]
  tab.click("Pitchers")
  expect tab.is_visible("The Milk Jug, 2 of 3 feathers")
}

test "another pitcher starts afresh, with nothing to undo, but the same one carries on" {
  tab = open_tab("/")
  player.seat(tab, :boot)
  pick(tab, "pip")
  tab.click("Pitchers")
  tab.click("The Milk Jug, 0 of 3 feathers")
  expect whereabouts(tab, "boot") == [0, 0, 1]

  tab.click("Pitchers")
  tab.click("The Amphora, 0 of 3 feathers")
  keys(tab, "u")
  expect name(tab) == "The Amphora" and tab.address() == "/?pitcher=4"
  expect gauge(tab) == ["25 squares", "0", "6"] and tab.count(css("#scene .pebble")) == 0
}

test "a game is taken up again after a reload, and can still be undone" {
  tab = open_tab("/")
  player.seat(tab, :boot)
  player.seat(tab, :loaf)
  pick(tab, "pip")
  tab.reload()
  expect gauge(tab) == ["3 squares", "2", "3"] and whereabouts(tab, "pip") == [1, 0, 0]
  tab.click("Undo")
  tab.reload()
  expect gauge(tab) == ["7 squares", "1", "3"]
}

test "the stones that remain are drawn where they were seated, after Undo, a reload or Start over" {
  set_time_limit(120s)
  tab = open_tab("/")
  carry(tab, "pip", ">.")
  player.seat(tab, :boot)
  player.seat(tab, :loaf)
  carry(tab, "bean", "<.")
  expect whereabouts(tab, "bean") == [0, 0, 1]
  seats = [(4, 6, 0), (3, 1, 0), (1, 2, 0)]
  for step in ["undo", "reload"] {
    if step == "undo" { tab.click("Undo") } else { tab.reload() }
    expect ["pip", "boot", "loaf"].map(stone => player.pose(tab, stone)) == seats
    expect whereabouts(tab, "bean") == [1, 0, 0]
  }

  tab.click("Start over")
  expect tab.count(css("#scene .pebble")) == 0 and tab.count(css(".bank .pebble")) == 5
  keys(tab, "u")
  expect ["pip", "boot", "loaf"].map(stone => player.pose(tab, stone)) == seats
}

test "a link opens its own pitcher, and a bad one opens the first" {
  set_time_limit(120s)
  tab = open_tab("/")
  player.seat(tab, :boot)
  tab.visit("/?pitcher=3")
  expect name(tab) == "The Leaning Ewer" and gauge(tab)[1] == "0"
  tab.visit("/?pitcher={each("0", "-4", "jug", "9223372036854775807")}")
  expect name(tab) == "The Milk Jug"
}

test "a game is still there after a look at another pitcher" {
  set_time_limit(120s)
  tab = open_tab("/")
  player.seat(tab, :boot)
  if each("by a link", "on the shelf") == "by a link" {
    tab.visit("/?pitcher=4")
  } else {
    choose(tab, "The Amphora")
  }

  choose(tab, "The Milk Jug")
  expect whereabouts(tab, "boot") == [0, 0, 1] and gauge(tab) == ["7 squares", "1", "3"]
}

test "a finished pitcher is found as it was left, until Start over empties it for good" {
  set_time_limit(120s)
  tab = open_tab("/")
  player.win_first(tab)
  tab.click("Next pitcher")
  choose(tab, "The Milk Jug")
  expect tab.is_visible("She drinks!")
  tab.click("Start over")
  choose(tab, "The Amphora")
  choose(tab, "The Milk Jug")
  expect gauge(tab) == ["11 squares", "0", "3"]
}

fn wiped_jug() -> BrowserTab {
  tab = open_tab("/")
  player.seat(tab, :boot)
  player.seat(tab, :loaf)
  tab.click("Start over")
  tab
}

test "Undo takes back Start over, and that game is the one that's kept" {
  set_time_limit(120s)
  tab = wiped_jug()
  expect gauge(tab) == ["11 squares", "0", "3"] and tab.is_disabled("Start over")
  expect player.news(tab) == "The pitcher is empty again. Undo brings your stones back."
  carry(tab, "boot", "u")
  for is_reloaded in [false, true] {
    if is_reloaded { tab.reload() }
    expect ["boot", "loaf"].all(stone => whereabouts(tab, stone) == [0, 0, 1])
    expect ["twig", "bean", "pip"].all(stone => whereabouts(tab, stone) == [1, 0, 0])
    expect ["boot", "loaf"].map(stone => player.pose(tab, stone)) == [(3, 1, 0), (1, 2, 0)]
    expect gauge(tab) == ["3 squares", "2", "3"]
  }

  tab.click("Undo")
  expect whereabouts(tab, "loaf") == [1, 0, 0] and gauge(tab) == ["7 squares", "1", "3"]
}

test "Undo brings back a win with its report, and the shelf keeps its feathers throughout" {
  set_time_limit(120s)
  tab = open_tab("/")
  player.win_first(tab)
  for button in ["Start over", "Undo"] {
    tab.click(button)
    tab.click("Pitchers")
    expect tab.is_visible("The Milk Jug, 3 of 3 feathers")
    tab.click("Close")
  }

  expect tab.is_visible("She drinks!") and tab.is_visible(role(:img, "3 of 3 feathers"))
  expect tab.texts(css(".tally dd"))[0] == "3 of 5"
}

test "U brings back a loss with its marks, though the button that had the focus has gone" {
  set_time_limit(120s)
  tab = open_tab("/?pitcher=11")
  carry(tab, "stair", "vvvvvvvvz.")
  tab.click("Start over")
  expect tab.count(css("#scene .out-of-reach")) == 0
  keys(tab, "u")
  expect tab.is_visible("Out of reach") and tab.count(css("#scene .out-of-reach")) == 27
}

test "a wiped game can still be brought back after anything that seats no stone" {
  set_time_limit(120s)
  tab = wiped_jug()
  carry(tab, "boot", ".")
  tab.press("escape")
  tab.click("Hint")
  choose(tab, "The Milk Jug")
  tab.click("Undo")
  expect gauge(tab) == ["3 squares", "2", "3"] and tab.count(css(".hint")) == 0
  tab.click("Undo")
  expect gauge(tab) == ["7 squares", "1", "3"]
}

test "a wiped game is gone once a stone is seated, the page is reloaded or the pitcher is left" {
  set_time_limit(120s)
  tab = wiped_jug()
  match each("seated", "reloaded", "left") {
    "seated" => {
      carry(tab, "pip", ".")
      tab.click("Undo")
    }
    "reloaded" => tab.reload()
    else => {
      choose(tab, "The Oil Flask")
      expect tab.is_disabled("Undo")
      choose(tab, "The Milk Jug")
    }
  }

  expect tab.is_disabled("Undo")
  keys(tab, "u")
  expect gauge(tab) == ["11 squares", "0", "3"]
}

test "a link to no pitcher doesn't lose the game at the first" {
  tab = open_tab("/")
  player.seat(tab, :boot)
  tab.visit("/?pitcher=0")
  expect whereabouts(tab, "boot") == [0, 0, 1]
}

test "a game in one tab outlasts a reload, though another tab has played another pitcher" {
  set_time_limit(120s)
  first = open_tab("/")
  player.seat(first, :boot)
  second = open_tab("/?pitcher=2")
  carry(second, "pip", ".")
  first.reload()
  expect whereabouts(first, "boot") == [0, 0, 1]
}

test "a win in one tab isn't lost when another tab saves" {
  set_time_limit(120s)
  first = open_tab("/")
  second = open_tab("/?pitcher=2")
  player.win_first(first)
  carry(second, "pip", ".")
  second.click("Pitchers")
  expect second.is_visible("The Milk Jug, 3 of 3 feathers") and name(second) == "The Oil Flask"
}

test "a saved stone that couldn't have got to its seat is left on the bank" {
  tab = open_tab("/")
  floating = `{"stone":"pip","pose":{"at":{"x":3,"y":2}}}`
  tab.store(
    :local,
    "progress",
    each("rubbish", `{"latest":{"pitcher":1,"seats":[` + floating + "]}}"),
  )
  tab.reload()
  expect whereabouts(tab, "pip") == [1, 0, 0]
}

test "the game goes on when nothing can be saved" {
  tab = open_blank_tab()
  tab.set_storage_full(true)
  tab.visit("/")
  player.win_first(tab)
  expect tab.is_visible("She drinks!")
}

test "the wheel throws a pitcher that its link brings back" {
  tab = open_tab("/")
  tab.click("Pitchers")
  tab.click("Throw a new pitcher")
  expect name(tab).starts_with("Pitcher No. ")

  friend = open_tab(tab.address(), browser: "phone")
  expect name(friend) == name(tab) and gauge(friend) == gauge(tab)
  expect friend.attribute(css("#scene .inside"), "d") == tab.attribute(css("#scene .inside"), "d")
}
