// The shelf, links to a pitcher, and the game that's kept at each.
import test_tabs { BrowserTab, css, open_blank_tab, open_tab, role }
import ./player { carry, choose, gauge, keys, pick, title, whereabouts }

with test_tabs

test "a win leads on to the next pitcher, and stands on the shelf after a reload" {
  tab = open_tab("/")
  player.win_first(tab)
  tab.click("Next pitcher")
  expect title(tab) == "The Oil Flask" and gauge(tab) == ["16 squares", "0", "4"]
  tab.reload()
  tab.click("Pitchers")
  expect tab.is_visible("The Milk Jug, 3 of 3 feathers")
    and tab.is_visible("The Oil Flask, 0 of 3 feathers")
  expect tab.count(css(".choice")) == 12 and tab.count(css(".choice .pebble")) == 3
}

test "the shelf keeps a win's own feathers, even after starting over" {
  tab = open_tab("/")
  carry(tab, "pip", ">.")
  player.win_first(tab)
  tab.click("Start over")
  tab.reload()
  expect gauge(tab) == ["11 squares", "0", "3"]
  tab.click("Pitchers")
  expect tab.is_visible("The Milk Jug, 2 of 3 feathers")
}

test "another pitcher starts afresh, with nothing to undo, but the same one carries on" {
  tab = open_tab("/")
  player.seat(tab, :boot)
  pick(tab, "pip")
  tab.click("Pitchers")
  tab.click("The Milk Jug, 0 of 3 feathers")
  expect whereabouts(tab, "boot") == [0, 0, 1]

  tab.click("Pitchers")
  tab.click("The Amphora, 0 of 3 feathers")
  keys(tab, "u")
  expect title(tab) == "The Amphora" and tab.address() == "/?pitcher=4"
  expect gauge(tab) == ["25 squares", "0", "6"] and tab.count(css("#scene .pebble")) == 0
}

test "a game is taken up again after a reload, and can still be undone" {
  tab = open_tab("/")
  player.seat(tab, :boot)
  player.seat(tab, :loaf)
  pick(tab, "pip")
  tab.reload()
  expect gauge(tab) == ["3 squares", "2", "3"] and whereabouts(tab, "pip") == [1, 0, 0]
  tab.click("Undo")
  tab.reload()
  expect gauge(tab) == ["7 squares", "1", "3"]
}

test "a link opens its own pitcher, and a bad one opens the first" {
  set_time_limit(120s)
  tab = open_tab("/")
  player.seat(tab, :boot)
  tab.visit("/?pitcher=3")
  expect title(tab) == "The Leaning Ewer" and gauge(tab)[1] == "0"
  tab.visit("/?pitcher={each("0", "-4", "jug", "9223372036854775807")}")
  expect title(tab) == "The Milk Jug"
}

test "a pitcher is remembered once it's chosen or played, but not for following its link" {
  set_time_limit(120s)
  tab = open_tab("/")
  choose(tab, "The Amphora")
  for address in ["/", "/?pitcher=3"] {
    tab.visit(address)
    tab.visit("/")
    expect title(tab) == "The Amphora"
  }

  tab.visit("/?pitcher=3")
  carry(tab, "bean", "vvv<vvvvvv<<x.")
  tab.visit("/")
  expect title(tab) == "The Leaning Ewer" and gauge(tab)[..2] == ["20 squares", "1"]
}

test "a game is still there after a look at another pitcher" {
  set_time_limit(120s)
  tab = open_tab("/")
  player.seat(tab, :boot)
  if each("by a link", "on the shelf") == "by a link" {
    tab.visit("/?pitcher=4")
  } else {
    choose(tab, "The Amphora")
  }

  choose(tab, "The Milk Jug")
  expect whereabouts(tab, "boot") == [0, 0, 1] and gauge(tab) == ["7 squares", "1", "3"]
}

test "a finished pitcher is found as it was left, until Start over empties it for good" {
  set_time_limit(120s)
  tab = open_tab("/")
  player.win_first(tab)
  tab.click("Next pitcher")
  choose(tab, "The Milk Jug")
  expect tab.is_visible("She drinks!")
  tab.click("Start over")
  choose(tab, "The Amphora")
  choose(tab, "The Milk Jug")
  expect gauge(tab) == ["11 squares", "0", "3"]
}

test "a link to no pitcher doesn't lose the game at the first" {
  tab = open_tab("/")
  player.seat(tab, :boot)
  tab.visit("/?pitcher=0")
  expect whereabouts(tab, "boot") == [0, 0, 1]
}

test "a saved stone that couldn't have got to its seat is left on the bank" {
  tab = open_tab("/")
  floating = `{"stone":"pip","pose":{"at":{"x":3,"y":2}}}`
  tab.store(
    :local,
    "progress",
    each("rubbish", `{"latest":{"pitcher":1,"seats":[` + floating + "]}}"),
  )
  tab.reload()
  expect whereabouts(tab, "pip") == [1, 0, 0]
}

test "the game goes on when nothing can be saved" {
  tab = open_blank_tab()
  tab.set_storage_full(true)
  tab.visit("/")
  player.win_first(tab)
  expect tab.is_visible("She drinks!")
}

test "the wheel throws a pitcher that its link brings back" {
  tab = open_tab("/")
  tab.click("Pitchers")
  tab.click("Throw a new pitcher")
  expect title(tab).starts_with("Pitcher No. ")

  friend = open_tab(tab.address(), browser: "phone")
  expect title(friend) == title(tab) and gauge(friend) == gauge(tab)
  expect friend.attribute(css("#scene .inside"), "d") == tab.attribute(css("#scene .inside"), "d")
}
