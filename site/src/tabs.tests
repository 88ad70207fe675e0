// One pitcher, open in more than one tab.
import test_tabs { BrowserTab, css, open_tab, role }
import ./player { choose, gauge, keys, news, pick, pose, whereabouts }

with test_tabs

const changed = "This game was changed in another tab."

// The stones in the pitcher, in the order that they went in.
fn seated(tab: BrowserTab) -> List<Text> {
  List.filled_by(tab.count(css("#scene .seated .pebble")), i => {
    tab.attribute(css("#scene .seated > :nth-child({i + 1}) .pebble"), "data-stone")
      else panic("it isn't a stone")
  })
}

test "a tab shows the stones that another has seated, and adds its own to them" {
  set_time_limit(120s)
  (first, second) = (open_tab("/"), open_tab("/"))
  pick(second, "loaf")
  player.seat_boot(first)
  player.seat_loaf(first)
  expect second.count(css("#scene .held")) == 0 and gauge(second) == ["3 squares", "2", "3"]
  expect news(second) == changed
  pick(second, "pip")
  keys(second, ".")
  for tab in [first, second] {
    for _ in 0..2 {
      expect seated(tab) == ["boot", "loaf", "pip"] and gauge(tab) == ["2 squares", "3", "3"]
      tab.reload()
    }
  }
}

test "a tab follows another's Start over, its Undo and its win" {
  set_time_limit(120s)
  (first, second) = (player.resumed(1, 2), open_tab("/"))
  first.click("Start over")
  expect seated(second) == [] and second.is_disabled("Undo")
  first.click("Undo")
  expect [first, second].all(tab => seated(tab) == ["boot", "loaf"])
  player.seat_twig(first)
  for tab in [first, second] {
    expect tab.is_visible("She drinks!") and tab.is_visible(role(:img, "3 of 3 feathers"))
    expect tab.texts(css(".tally dd"))[0] == "3 of 5"
  }
}

test "play at another pitcher, or a look at this one, disturbs nothing" {
  set_time_limit(120s)
  first = open_tab("/")
  player.seat_boot(first)
  first.click("Start over")
  pick(first, "pip")
  keys(first, "vvv")
  said = news(first)

  second = open_tab("/")
  choose(second, "The Oil Flask")
  pick(second, "pip")
  keys(second, ".")
  choose(second, "The Milk Jug")
  expect whereabouts(first, "pip") == [0, 1, 0] and pose(first, "pip") == (3.0, 5.0, 0.0)
  expect news(first) == said
  keys(first, "u")
  expect seated(first) == ["boot"]
}
