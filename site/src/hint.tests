// Hint and Show me, on the page.
import test_tabs { BrowserTab, css, open_tab, wait }
import ./player { extent, gauge, keys, news, pick, pose, whereabouts }

with test_tabs

const thinking = "The crow is thinking."
const loaf_hint = "The crow has her eye on the loaf, for the place that glows. 2 stones to go."

// The twig lies flat on the floor of the Milk Jug, which isn't where the plan has it.
fn jug_with_twig() -> BrowserTab {
  tab = open_tab("/")
  pick(tab, "twig")
  keys(tab, "vvvzvvvz.")
  expect pose(tab, "twig") == (3.0, 0.0, -180.0)
  expect gauge(tab) == ["8 squares", "1", "3"]
  tab
}

fn hint(tab: BrowserTab) -> Text {
  tab.click("Hint")
  wait(1s)
  news(tab)
}

fn glows(tab: BrowserTab) -> Bool { tab.count(css("#scene .hint")) > 0 }

test "a game that can't be won goes on, and has a hint again after the Undo" {
  set_time_limit(120s)
  tab = jug_with_twig()
  pick(tab, "pip")
  keys(tab, ".")
  expect hint(tab) == "This can't be won as it stands. Undo 1 stone."
  expect not glows(tab) and tab.is_visible("Hint") and tab.count(css(".report")) == 0
  tab.click("Undo")
  expect hint(tab) == loaf_hint and extent(tab, ".hint") == (4, 1, 2, 2)
}

test "she says how many stones to undo" {
  set_time_limit(120s)
  tab = open_tab("/")
  pick(tab, "bean")
  keys(tab, "z.")
  pick(tab, "pip")
  keys(tab, "<.")
  expect hint(tab) == "This can't be won as it stands. Undo 2 stones."

  tab.visit("/?pitcher=2")
  pick(tab, "newt")
  keys(tab, "z.")
  expect tab.count(css(".bank button:enabled")) == 5
  expect hint(tab) == "This can't be won as it stands. Undo 1 stone."
}

test "the stone in the beak can be moved while she thinks, and asking again does nothing" {
  set_time_limit(120s)
  tab = jug_with_twig()
  pick(tab, "bean")
  tab.click("Hint")
  expect news(tab) == thinking and not glows(tab)
  keys(tab, "v")
  moved = news(tab)
  keys(tab, "h")
  expect news(tab) == moved and moved != thinking
  wait(1s)
  expect news(tab) == loaf_hint and glows(tab)
  expect whereabouts(tab, "bean") == [0, 1, 0] and pose(tab, "bean") == (3.0, 7.0, 0.0)
}

test "seating a stone, Undo, Start over or another pitcher drops the question" {
  set_time_limit(120s)
  tab = jug_with_twig()
  pick(tab, "pip")
  keys(tab, "<<h")
  expect news(tab) == thinking
  match each("Let go", "Undo", "Start over", "Pitchers") {
    "Pitchers" => player.choose(tab, "The Oil Flask")
    button => tab.click(button)
  }

  said = news(tab)
  wait(5s)
  expect news(tab) == said and said != thinking and not glows(tab)
  expect hint(tab).starts_with("The crow has her eye on") and glows(tab)
}
