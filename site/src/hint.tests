// Hint and Show me, on the page.
import test_tabs { BrowserTab, becomes_true, css, open_tab, role, wait }
import ./player {
  carry, extent, gauge, jug_with_flat_twig, keys, news, pick, pose, tally, whereabouts,
}
import ./rules/grid { Cell }
import ./rules/puzzle { Seat }
import ./rules/stones { Pose }

with test_tabs

const thinking = "The crow is thinking."
const loaf_hint = "The crow has her eye on the loaf, for the place that glows. 2 stones to go."

fn hint(tab: BrowserTab) -> Text {
  tab.click("Hint")
  wait(1s)
  news(tab)
}

fn glows(tab: BrowserTab) -> Bool { tab.count(css("#scene .hint")) > 0 }

test "a hint outlines the next seat until a stone goes in, and the next starts from there" {
  tab = open_tab("/")
  player.seat(tab, :boot)
  tab.click("Hint")
  expect news(tab) == "The crow has her eye on the loaf, for the place that glows. 2 stones to go."
  expect extent(tab, ".hint") == (1, 2, 2, 2)
  carry(tab, "pip", ".")
  expect tab.count(css(".hint")) == 0
  tab.press("h")
  wait(1s)
  expect news(tab) == "The crow has her eye on the twig, for the place that glows. 3 stones to go."
}

test "a game that can't be won goes on, and has a hint again after the Undo" {
  set_time_limit(120s)
  tab = jug_with_flat_twig()
  carry(tab, "pip", ".")
  expect hint(tab) == "This can't be won as it stands. Undo 1 stone."
  expect not glows(tab) and tab.is_visible("Hint") and tab.count(css(".report")) == 0
  tab.click("Undo")
  expect hint(tab) == loaf_hint and extent(tab, ".hint") == (4, 2, 2, 2)
}

test "she says how many stones to undo" {
  set_time_limit(120s)
  tab = open_tab("/")
  carry(tab, "bean", "z.")
  carry(tab, "pip", "<.")
  expect hint(tab) == "This can't be won as it stands. Undo 2 stones."

  tab.visit("/?pitcher=2")
  carry(tab, "newt", "z.")
  expect tab.count(css(".bank button:enabled")) == 5
  expect hint(tab) == "This can't be won as it stands. Undo 1 stone."
}

// slow/hints.stet found this game.
test "when she gives up, she says how far back she finds a win" {
  set_time_limit(120s)
  tab = player.resumed_with(12, [
    Seat { stone: :hammer, pose: Pose { at: Cell { x: 8, y: 4 } } },
    Seat { stone: :bolt, pose: Pose { at: Cell { x: 2, y: 0 } } },
  ])

  expect hint(tab) == "Your way may yet work. To follow hers, undo 2 stones." and not glows(tab)
  tab.click("Undo")
  expect hint(tab).ends_with("ndo 1 stone.") and not glows(tab)
  tab.click("Undo")
  expect stones_to_go(hint(tab)) == 9 and glows(tab)
}

test "the stone in the beak can be moved while she thinks, and asking again does nothing" {
  set_time_limit(120s)
  tab = jug_with_flat_twig()
  pick(tab, "bean")
  tab.click("Hint")
  expect news(tab) == thinking and not glows(tab)
  keys(tab, "v")
  moved = news(tab)
  keys(tab, "h")
  expect news(tab) == moved and moved != thinking
  wait(1s)
  expect news(tab) == loaf_hint and glows(tab)
  expect whereabouts(tab, "bean") == [0, 1, 0] and pose(tab, "bean") == (3, 8, 0)
}

test "seating a stone, Undo, Start over or another pitcher drops the question" {
  set_time_limit(120s)
  tab = jug_with_flat_twig()
  carry(tab, "pip", "<<h")
  expect news(tab) == thinking
  match each("Let go", "Undo", "Start over", "Pitchers") {
    "Pitchers" => player.choose(tab, "The Oil Flask")
    button => tab.click(button)
  }

  said = news(tab)
  wait(5s)
  expect news(tab) == said and said != thinking and not glows(tab)
  expect hint(tab).starts_with("The crow has her eye on") and glows(tab)
}

test "a question that's asked just after another was dropped gets its own answer" {
  set_time_limit(120s)
  tab = jug_with_flat_twig()
  carry(tab, "pip", ".huh")
  expect news(tab) == thinking
  wait(1s)
  expect news(tab) == loaf_hint
}

// Waits until she holds still.
fn show(tab: BrowserTab) {
  tab.click("Show me")
  expect becomes_true(15s, () => news(tab).starts_with("Let go, and the "))
}

fn stones_to_go(said: Str) -> Int {
  said.cut_text("that glows. ").1?.cut(' ').0.to_int() else panic("she has no win: {said}")
}

// Follows her hints to the end, and holds her to each count. It returns the first.
fn follow_hints(tab: BrowserTab) -> Int {
  var counts = List<Int>()
  while tab.count(css(".report")) == 0 {
    count = stones_to_go(hint(tab))
    expect counts.all(earlier => count < earlier)
    counts.push(count)
    show(tab)
    keys(tab, ".")
  }

  expect tab.is_visible("She drinks!") and counts.last() == 1
  counts[0]
}

test "she shows the way from my own stones, and only I let go" {
  set_time_limit(120s)
  tab = jug_with_flat_twig()
  expect hint(tab) == loaf_hint and extent(tab, ".hint") == (4, 2, 2, 2)
  show(tab)
  wait(10s)
  expect pose(tab, "loaf") == (4, 2, 0) and whereabouts(tab, "loaf") == [0, 1, 0]
  expect gauge(tab) == ["4 squares", "1", "3"]
  expect news(tab) == "Let go, and the loaf is in its place."
  keys(tab, ".")
  expect whereabouts(tab, "loaf") == [0, 0, 1] and not tab.is_visible("Show me")

  expect hint(tab) == "The crow has her eye on the boot, for the place that glows. 1 stone to go."
  show(tab)
  wait(10s)
  expect gauge(tab) == ["0 squares", "2", "3"] and tab.count(css(".crow.drinking, .report")) == 0
  keys(tab, ".")
  expect tab.is_visible("She drinks!") and tab.is_visible(role(:img, "3 of 3 feathers"))
}

test "she wins round a stone that was left dry" {
  set_time_limit(120s)
  tab = open_tab("/")
  carry(tab, "pip", "<<.")
  expect pose(tab, "pip") == (1, 6, 0) and follow_hints(tab) == 3
  expect tab.texts(css(".tally dd"))[0] == "4 of 5"
    and tab.is_visible(role(:img, "2 of 3 feathers"))
  expect whereabouts(tab, "bean") == [1, 0, 0]
}

test "she finds a win with seven stones on the bank, and leaves mine where it is" {
  set_time_limit(120s)
  tab = open_tab("/?pitcher=4")
  carry(tab, "mitten", "z.")
  seated = pose(tab, "mitten")
  expect tab.count(css(".bank button:enabled")) == 7
  expect 5 <= follow_hints(tab) <= 7
  expect pose(tab, "mitten") == seated and whereabouts(tab, "mitten") == [0, 0, 1]
}

test "from an empty pitcher, her count is the fewest possible and earns three feathers" {
  set_time_limit(5m)
  tab = open_tab("/?pitcher={each(1..=13)}")
  fewest = gauge(tab)[2]
  expect "{follow_hints(tab)}" == fewest and tab.is_visible(role(:img, "3 of 3 feathers"))
}

test "her win at one of the wheel's pitchers leads on to the next, and is kept" {
  set_time_limit(120s)
  tab = open_tab("/?pitcher=13")
  expect follow_hints(tab) == 6
  expect tally(tab)[1] == "6 of 8" and tab.is_visible(role(:img, "3 of 3 feathers"))
  report = tab.texts(css(".report"))
  tab.click("Next pitcher")
  expect player.title(tab) == "Pitcher No. 14" and tab.address() == "/?pitcher=14"
  expect gauge(tab) == ["37 squares", "0", "8"]
  tab.visit("/?pitcher=13")
  expect tab.texts(css(".report")) == report and tab.is_visible(role(:img, "3 of 3 feathers"))
}

test "Show me takes over the beak, can be stopped and begun again, and saves nothing" {
  set_time_limit(120s)
  tab = jug_with_flat_twig()
  kept = tab.stored(:local, "progress")
  carry(tab, "bean", "zvvvvvv")
  dipped = pose(tab, "bean")
  expect hint(tab) == loaf_hint and extent(tab, ".hint") == (4, 2, 2, 2)
  expect whereabouts(tab, "bean") == [0, 1, 0] and pose(tab, "bean") == dipped

  tab.click("Show me")
  expect whereabouts(tab, "bean") == [1, 0, 0] and whereabouts(tab, "loaf") == [0, 1, 0]
  wait(1s)
  tab.press("escape")
  wait(10s)
  expect tab.count(css("#scene .held")) == 0 and gauge(tab) == ["8 squares", "1", "3"]
  expect glows(tab) and tab.is_visible("Show me")

  for _ in 0..2 {
    keys(tab, "h")
    expect pose(tab, "loaf") == (3, 9, 0)
    wait(10s)
    expect pose(tab, "loaf") == (4, 2, 0)
  }

  expect tab.stored(:local, "progress") == kept
  tab.reload()
  expect tab.count(css("#scene .pebble")) == 1 and whereabouts(tab, "twig") == [0, 0, 1]
  expect not glows(tab) and tab.is_visible("Hint")
}

test "Undo still takes back Start over while she's carrying" {
  set_time_limit(120s)
  tab = jug_with_flat_twig()
  tab.click("Start over")
  _ = hint(tab)
  tab.click("Show me")
  wait(600ms)
  expect whereabouts(tab, "boot") == [0, 1, 0]
  keys(tab, "u")
  wait(10s)
  expect whereabouts(tab, "twig") == [0, 0, 1] and pose(tab, "twig") == (3, 1, -2)
  expect ["boot", "loaf", "bean", "pip"].all(stone => whereabouts(tab, stone) == [1, 0, 0])
  expect not glows(tab) and tab.is_visible("Hint")
}

test "she makes four moves a second, and the water follows the stone" {
  set_time_limit(120s)
  tab = jug_with_flat_twig()
  _ = hint(tab)
  tab.click("Show me")
  wait(100ms)
  var seen = List<Text>()
  for _ in 0..11 {
    (column, row, _) = pose(tab, "loaf")
    seen.push("{column} {row}, {gauge(tab)[0].cut(' ').0}")
    wait(250ms)
  }

  expect seen[..6] == ["3 9, 8", "3 8, 8", "3 7, 8", "3 6, 8", "2 6, 8", "2 5, 8"]
  expect seen[6..] == ["2 4, 6", "2 3, 4", "2 2, 4", "3 2, 4", "4 2, 4"]
}

// The loaf's way is ten slides, and she has made six. It's at the foot of the neck.
fn jug_with_loaf_on_its_way() -> BrowserTab {
  tab = jug_with_flat_twig()
  _ = hint(tab)
  tab.click("Show me")
  wait(1600ms)
  expect pose(tab, "loaf") == (2, 4, 0)
  expect news(tab) == "Watch how the crow takes the loaf in."
  tab
}

test "a key stops her where she is, and then acts as usual" {
  set_time_limit(120s)
  tab = jug_with_loaf_on_its_way()
  (key, end) = each(("^", (2, 5, 0)), ("<", (2, 4, 0)), ("z", (3, 3, -1)), (".", (2, 2, 0)))

  keys(tab, key)
  wait(10s)
  expect pose(tab, "loaf") == end and gauge(tab)[1] == (if key == "." { "2" } else { "1" })
  expect not news(tab).starts_with("Watch") and not news(tab).starts_with("Let go")
  expect glows(tab) == (key != ".")
}

test "taking hold of the stone stops her, and so does a tap that leads it elsewhere" {
  set_time_limit(120s)
  tab = jug_with_loaf_on_its_way()
  (column, row, is_tap) = each((2, 4, false), (1, 2, true))
  player.point(tab, column, row)
  tab.pointer_down()
  if is_tap { tab.pointer_up() }
  wait(10s)
  expect pose(tab, "loaf") == (column, row, 0)
  expect news(tab).starts_with("Drag the loaf") and glows(tab)
}

test "another stone, Undo, Start over or another pitcher stops her too" {
  set_time_limit(120s)
  tab = jug_with_loaf_on_its_way()
  button = each(player.button_for("pip"), "Undo", "Start over", "Pitchers")
  if button == "Pitchers" { player.choose(tab, "The Oil Flask") } else { tab.click(button) }
  said = news(tab)
  wait(10s)
  expect news(tab) == said and tab.count(css("#scene [data-stone=loaf]")) == 0
  expect glows(tab) == (button == player.button_for("pip"))
  if glows(tab) { expect pose(tab, "pip") == (2, 4, 0) }
}
