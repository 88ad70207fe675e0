// Steps that a player takes, and ways to read the picture back, for the page's tests. They count
// squares as the picture's description does: columns from 1 at the left of the belly, and rows from
// 1 at the bottom.
import json
import test_tabs { BrowserTab, css, open_tab }
import ./rules/levels
import ./rules/progress { Attempt, Progress }
import ./rules/puzzle { Seat }

pub fn button_for(stone: Str) -> Text { css(".bank [aria-label^=\"The {stone},\"]") }
pub fn pick(tab: BrowserTab, stone: Str) { tab.click(button_for(stone)) }

// Presses keys, one for each letter: < > ^ v for the arrows, z and x to turn, and . to let go.
pub fn keys(tab: BrowserTab, letters: Str) {
  for letter in letters.chars {
    tab.press(match letter {
      '<' => "left"
      '>' => "right"
      '^' => "up"
      'v' => "down"
      '.' => "space"
      else => "{letter}"
    })
  }
}

// Points at the middle of a square. The browser works out where that is on the screen.
pub fn point(tab: BrowserTab, column: Int, row: Int) {
  tab.point_at(css("#scene"), F64(column) + 0.5, 0.5 - F64(row))
}

pub fn tap(tab: BrowserTab, column: Int, row: Int) {
  point(tab, column, row)
  tab.pointer_down()
  tab.pointer_up()
}

pub fn carry(tab: BrowserTab, stone: Str, letters: Str) {
  pick(tab, stone)
  keys(tab, letters)
}

// Each of these has keys that seat it in the empty Milk Jug.
pub table JugStone | letters: Str {
  boot             | "zvvvvvvvx."
  loaf             | "<vvvvvvv<."
  twig             | "z."
  bean             | "zz."
  pip              | ">."
}

pub fn seat(tab: BrowserTab, stone: JugStone) { carry(tab, stone.name, stone.letters) }

// Wins the Milk Jug by its plan.
pub fn win_first(tab: BrowserTab) {
  seat(tab, :boot)
  seat(tab, :loaf)
  seat(tab, :twig)
}

// The twig lies flat on the floor of the Milk Jug after a half turn. That isn't where the plan has
// it, so a hint takes a search.
pub fn lay_twig_flat(tab: BrowserTab) {
  carry(tab, "twig", "vvvzvvvz.")
  expect pose(tab, "twig") == (3, 1, -2)
  expect gauge(tab) == ["8 squares", "1", "3"]
}

pub fn jug_with_flat_twig() -> BrowserTab {
  tab = open_tab("/")
  lay_twig_flat(tab)
  tab
}

// Opens a pitcher with the first stones of its plan already seated, as if from an earlier visit.
pub fn resumed(pitcher: Int, stones: Int) -> BrowserTab {
  resumed_with(pitcher, levels.numbered(pitcher).puzzle.plan[..stones])
}

pub fn resumed_with(pitcher: Int, seats: [Seat]) -> BrowserTab {
  tab = open_tab("/")
  tab.store(:local, "progress", json.encode(Progress { latest: Attempt { pitcher, seats } }))
  tab.visit("/")
  tab
}

pub fn choose(tab: BrowserTab, pitcher: Str) {
  tab.click("Pitchers")
  tab.click(css(".choice[aria-label^=\"{pitcher},\"]"))
}

pub fn title(tab: BrowserTab) -> Text { tab.texts(css(".brief h2")).join("") }
pub fn news(tab: BrowserTab) -> Text { tab.texts(css(".news")).join("") }
pub fn gauge(tab: BrowserTab) -> List<Text> { tab.texts(css(".gauge dd")) }
pub fn tally(tab: BrowserTab) -> List<Text> { tab.texts(css(".tally dt, .tally dd")) }

// The numbers in an element's transform.
fn transform(tab: BrowserTab, selector: Str) -> List<F64> {
  style = tab.attribute(css(selector), "style") else panic("it has no transform")
  inside = (style.cut('(').1 else "").cut(')').0
  inside
    .replace("px", "")
    .replace("deg", "")
    .split(',')
    .list()
    .filter_map(part => part.trim().to_float())
}

// How many rows deep the water is drawn.
pub fn depth(tab: BrowserTab) -> F64 { -transform(tab, "#scene .over .tide")[0] }

// The column and the row at which a stone is drawn, and how many times it's turned right. Each turn
// to the left counts as -1.
pub fn pose(tab: BrowserTab, stone: Str) -> (Int, Int, Int) {
  at = transform(tab, "#scene [data-stone={stone}]")
  degrees = transform(tab, "#scene [data-stone={stone}] .edge")[0]
  (whole(at[0] - 0.5), whole(0.5 - at[1]), whole(degrees / 90.0))
}

fn whole(number: F64) -> Int {
  expect number == number.round()
  number.to_int() else panic("it isn't a number")
}

// The pose of a stone that has to be in the beak, where the picture's description says that it is.
// Its turns run from 0 to 3, for a test that doesn't mind which way round it was turned.
pub fn held(tab: BrowserTab, stone: Str) -> (Int, Int, Int) {
  expect whereabouts(tab, stone) == [0, 1, 0]
  (column, row, turns) = pose(tab, stone)
  description = tab.attribute(css("#scene"), "aria-label") else panic("it has no description")
  expect description.ends_with("The {stone} is at column {column}, row {row}.")
  (column, row, turns.floor_mod(4))
}

// How many times a stone is drawn on the bank, in the beak and in the pitcher.
pub fn whereabouts(tab: BrowserTab, stone: Str) -> List<Int> {
  [".bank", "#scene .held", "#scene .seated"].map(
    place => tab.count(css("{place} [data-stone={stone}]"))
  )
}

// The column and row of the bottom left square that an outline spans, and its width and height.
pub fn extent(tab: BrowserTab, selector: Str) -> (Int, Int, Int, Int) {
  path = tab.attribute(css("#scene {selector}"), "d") else panic("it isn't a path")
  numbers = path.split(' ').list().filter_map(word => word.to_float()?.round().to_int())
  xs = List.filled_by(numbers.size / 2, i => numbers[2 * i]).sorted()
  ys = List.filled_by(numbers.size / 2, i => -numbers[2 * i + 1]).sorted()
  (xs[0], ys[0] + 1, xs[xs.size - 1] - xs[0], ys[ys.size - 1] - ys[0])
}

// The column and the row of each square that's marked out of reach, from the bottom row up.
pub fn crosses(tab: BrowserTab) -> List<(Int, Int)> {
  found = List.filled_by(tab.count(css("#scene .out-of-reach")), i => {
    path = tab.attribute(css("#scene :nth-child({i + 1} of .out-of-reach)"), "d")
      else panic("it isn't a path")
    middle = path.split(' ').list().filter_map(word => word.to_float()?.floor().to_int())
    (middle[0], -middle[1])
  })

  found.sorted_by(((column, row)) => (row, column))
}
