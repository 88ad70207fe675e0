// Whether the page fits its window. These run in Chromium, mostly with the biggest pitcher.
import test_tabs { BoundingBox, BrowserTab, css, open_tab, wait }
import ./player { carry, keys, pick }
import ./rules/levels

with test_tabs

// Common screens, and the windows on each side of where the layout changes.
const windows: List<(Int, Int)> = [
  (320, 568), (360, 640), (390, 800), (820, 1100), (896, 544),
  (568, 320), (667, 375), (740, 360), (844, 390), (932, 430), (1280, 480),
  (897, 544), (900, 1200), (1024, 768), (1100, 700), (1280, 720), (1920, 1080),
]

// The bank is also tried in this one, where it once hid "Fewest possible" at some of the wheel's
// pitchers.
const bank_windows: List<(Int, Int)> = windows + [(667, 331)]

const words = ".masthead h1, .brief h2, .story, .gauge dt, .gauge dd"
const in_panel = ".panel :is(.news:not(.sr-only), button, h3, .verdict p, .feathers, dt, dd)"

fn is_inside(box: BoundingBox, outer: BoundingBox) -> Bool {
  outer.x <= box.x
    and box.x + box.width <= outer.x + outer.width
    and outer.y <= box.y
    and box.y + box.height <= outer.y + outer.height
}

// Resizes the tab to each window in turn, and gathers what `check` finds there. That's given the
// window's own box.
fn faults_in(
  tab: BrowserTab,
  sizes: [(Int, Int)],
  check: fn(BrowserTab, BoundingBox) -> List<Text>,
) -> List<Text> {
  sizes.flat_map(((width, height)) => {
    tab.resize(width, height)
    window = BoundingBox { x: 0.0, y: 0.0, width: F64(width), height: F64(height) }
    check(tab, window).map(fault => "{width} by {height}: {fault}")
  })
}

fn page_faults(tab: BrowserTab, window: BoundingBox) -> List<Text> {
  panel = tab.bounding_box(css(".panel"))
  var faults = List<Text>()
  if not tab.bounding_boxes(css(in_panel)).all(box => is_inside(box, panel))
      or tab.overflows_horizontally(css(".panel, .panel button")) {
    faults.push("something sticks out of the panel")
  }

  var earlier = List<(Text, List<BoundingBox>)>()
  for part in [".panel", "#scene .clay", ".tools > button", ".bank button", words] {
    // A phone hides the bank once the game is over.
    if part == ".bank button" and not tab.is_visible(css(part)) { continue }
    boxes = tab.bounding_boxes(css(part))
    if not boxes.all(box => is_inside(box, window)) { faults.push("{part} is off the screen") }
    for (other, others) in earlier {
      if any_overlap(boxes, others) { faults.push("{part} overlaps {other}") }
    }

    earlier.push((part, boxes))
  }

  if any_overlap(tab.bounding_boxes(css(".ground")), tab.bounding_boxes(css(words))) {
    faults.push("the bank is over the words")
  }

  // In dark mode it's the moon, which is as pale as the words.
  if any_overlap(tab.bounding_boxes(css(".sun")), tab.bounding_boxes(css(words))) {
    faults.push("the sun is behind the words")
  }

  faults
}

fn any_overlap(boxes: [BoundingBox], others: [BoundingBox]) -> Bool {
  boxes.any(box => others.any(other => box.overlaps(other)))
}

fn faults(tab: BrowserTab) -> List<Text> {
  wait(1s)
  faults_in(tab, windows, page_faults)
}

test "everything fits on the screen, with the biggest pitcher" {
  set_time_limit(120s)
  tab = open_tab("/?pitcher=12")
  (width, height) = each((360, 640), (390, 800), (820, 1100), (844, 390), (1280, 720))
  tab.resize(width, height)
  for box in tab.bounding_boxes(css("button, #scene .clay")) {
    expect box.x >= 0.0 and box.x + box.width <= F64(width)
    expect box.y >= 0.0 and box.y + box.height <= F64(height)
  }

  expect not tab.bounding_box(css(".panel")).overlaps(tab.bounding_box(css("#scene .clay")))
}

test "everything fits while a stone is in the beak, which has the longest news" {
  set_time_limit(120s)
  tab = open_tab("/?pitcher=12")
  pick(tab, "hammer")
  expect faults(tab) == []
}

// The hammer has the longest name in this pitcher, and it's the last stone of the plan but one.
test "everything fits while a place glows, and no button moves to another row" {
  set_time_limit(120s)
  tab = player.resumed(12, 7)
  before = places(tab, "Start over")
  tab.click("Hint")
  expect player.news(tab).contains("hammer") and tab.is_visible("Show me")
  expect faults(tab) == []
  expect places(tab, "Start over") == before
  (undo, show) = (places(tab, "Undo"), places(tab, "Show me"))
  for i, box in show {
    expect box.y == undo[i].y and not any_overlap([box], [undo[i], before[i]])
  }

  tab.click("Show me")
  wait(15s)
  expect player.news(tab).starts_with("Let go") and faults(tab) == []
}

test "everything fits once the game is won" {
  set_time_limit(120s)
  tab = player.resumed(12, 9)
  expect tab.is_visible("She drinks!") and faults(tab) == []
}

test "everything fits once the game is lost, in dark mode" {
  set_time_limit(120s)
  tab = open_tab("/?pitcher=12")
  tab.set_dark_mode(true)
  carry(tab, "brick", ".")
  expect tab.is_visible("Out of reach") and faults(tab) == []
}

// In the narrowest panel, a figure with tenths makes its label wrap.
test "everything fits when the report has its fourth line, and another line wraps" {
  set_time_limit(120s)
  tab = open_tab("/")
  carry(tab, "pip", "<.")
  carry(tab, "bean", "vvv<.")
  expect tab.texts(css(".tally dd"))[1] == "0.7 squares"
  expect tab.is_visible("Out of reach") and faults(tab) == []
}

// The crow's own box is far larger than she is, since her parts are turned inside it.
const carried = "#scene .held .edge, .crow :is(.spread .wing, .tail, .plumage, .bill, .legs)"

test "she doesn't cover the figures on an upright phone" {
  set_time_limit(120s)
  (pitcher, width, height, stone, moves) =
    each((3, 390, 800, "snail", ""), (9, 360, 640, "brick", "z^^"))
  tab = open_tab("/?pitcher={pitcher}")
  tab.resize(width, height)
  pick(tab, stone)
  for done in 0..=moves.size {
    if done > 0 { keys(tab, moves[done - 1..done]) }
    wait(1s)
    figures = tab.bounding_boxes(css(".gauge dt, .gauge dd"))
    expect figures.size == 6 and not any_overlap(tab.bounding_boxes(css(carried)), figures)
    expect is_inside(tab.bounding_box(css("#scene .held .edge")), tab.bounding_box(css(".game")))
  }
}

fn carrying_faults(tab: BrowserTab, window: BoundingBox) -> List<Text> {
  stone = tab.bounding_box(css("#scene .held .edge"))
  var faults = List<Text>()
  if tab.bounding_boxes(css(".gauge dt, .gauge dd")).size != 6 { faults.push("a figure is hidden") }
  if any_overlap(tab.bounding_boxes(css(carried)), tab.bounding_boxes(css(words))) {
    faults.push("words are covered")
  }

  if not is_inside(stone, window)
      or any_overlap([stone], tab.bounding_boxes(css(".panel, .tools"))) {
    faults.push("the stone is out of view")
  }

  faults
}

// These are the smallest pitchers, the biggest, the narrowest, and those whose mouths are furthest
// to each side, each with its longest stone. picture/stage.tests tries every pose, and other
// pitchers.
test "wherever she carries a stone, the words can be read and the stone can be seen" {
  set_time_limit(5m)
  (pitcher, stone) =
    each((1, "boot"), (2, "spindle"), (3, "spindle"), (9, "crook"), (12, "bolt"), (1619, "spindle"))
  tab = open_tab("/?pitcher={pitcher}")
  pick(tab, stone)
  var found = List<Text>()

  // She goes round the edge of her range, with the stone's long end outward.
  for moves in [">>>vv", "^^z", "<<<<<<", "z", "vv"] {
    keys(tab, moves)
    wait(1s)
    found.append(faults_in(tab, windows, carrying_faults))
  }

  expect found == []
}

// Pointing fails if anything is in front of the picture there.
test "a stone at the top corner of her range takes a tap and a drag in every window" {
  set_time_limit(120s)
  tab = open_tab("/?pitcher=9")
  carry(tab, "crook", "z<<<")
  for (width, height) in windows {
    tab.resize(width, height)
    wait(1s)
    player.tap(tab, -1, 15)
    expect player.pose(tab, "crook") == (-1, 13, 0)
    keys(tab, "z")
    wait(1s)
    tab.pointer_down()
    player.point(tab, 2, 15)
    tab.pointer_up()
    wait(1s)
    expect player.pose(tab, "crook") == (2, 13, -1)
    keys(tab, "<<<")
  }
}

const measured_pitchers: List<Int> = [1, 3, 1619]

// How wide each of those pitchers is in a window, if no room is kept for the crow.
table full_widths(width: Int, height: Int) -> List<F64> {
  320  | 568  => [152.8, 141.3, 100.2]
  360  | 640  => [198.4, 189.7, 134.6]
  390  | 800  => [283.5, 278.1, 200.7]
  820  | 1100 => [443.2, 489.2, 347.1]
  896  | 544  => [136.1, 150.3, 106.6]
  568  | 320  => [101.2, 107.1, 101.3]
  667  | 375  => [160.2, 169.6, 160.3]
  740  | 360  => [188.7, 199.7, 156.1]
  844  | 390  => [216.3, 235.9, 169.4]
  932  | 430  => [238.8, 260.5, 187.0]
  1280 | 480  => [267.0, 294.7, 209.1]
  897  | 544  => [239.1, 264.0, 187.3]
  900  | 1200 => [259.0, 274.1, 259.1]
  1024 | 768  => [351.3, 371.7, 278.3]
  1100 | 700  => [318.5, 351.6, 249.4]
  1280 | 720  => [328.5, 362.6, 257.2]
  1920 | 1080 => [508.1, 560.9, 397.9]
  else        => panic("nothing was measured in that window")
}

test "the room that she needs makes a pitcher smaller by a tenth at most" {
  set_time_limit(120s)
  which = each(0..measured_pitchers.size)
  tab = open_tab("/?pitcher={measured_pitchers[which]}")
  for i, box in places(tab, css("#scene .clay")) {
    (width, height) = windows[i]
    expect box.width >= 0.9 * full_widths(width, height)[which]
  }
}

// Where something is in each window.
fn places(tab: BrowserTab, target: Str) -> List<BoundingBox> {
  wait(1s)
  windows.map(((width, height)) => {
    tab.resize(width, height)
    tab.bounding_box(target)
  })
}

// The panel's buttons change under the pointer, and Start over is the one that empties the pitcher.
test "Start over is never where Undo or Next pitcher is at another point in the game" {
  set_time_limit(120s)
  tab = player.resumed(1, 3)
  var start_over: List<List<BoundingBox>> = [places(tab, "Start over")]
  var others: List<List<BoundingBox>> = [places(tab, "Next pitcher")]

  // The first of these goes back to play, and the second loses.
  for letters in ["u", "n."] {
    keys(tab, letters)
    start_over.push(places(tab, "Start over"))
    others.push(places(tab, "Undo"))
  }

  expect tab.is_visible("Still thirsty")
  var clashes = List<(Int, Int)>()
  for i, window in windows {
    if any_overlap(start_over.map(it => it[i]), others.map(it => it[i])) { clashes.push(window) }
  }

  expect clashes == []
}

test "each dialog fits every window, and opens where the player needs to start" {
  set_time_limit(120s)
  (button, start) = each(("How to play", "dialog h2"), ("Pitchers", "[aria-current=true] .name"))
  tab = open_tab("/?pitcher=12")
  var misfits = List<(Int, Int)>()
  for (width, height) in windows {
    tab.resize(width, height)
    tab.click(button)
    wait(1s)
    dialog = tab.bounding_box(css("dialog"))
    if not is_inside(dialog, BoundingBox { x: 0.0, y: 0.0, width: F64(width), height: F64(height) })
        or not is_inside(tab.bounding_box(css(start)), dialog)
        or tab.overflows_horizontally(css("dialog")) {
      misfits.push((width, height))
    }

    tab.press("escape")
  }

  expect misfits == []
}

// A window that's too short scrolls, but whatever is outside the game's own box is cut off.
test "a window of any shape shows every button, and a pitcher that's wide enough to play" {
  set_time_limit(120s)
  tab = player.resumed(12, each(3, 9))
  wait(1s)
  var misfits = List<(Int, Int)>()
  for width in [320, 390, 480, 544, 545, 700, 896, 897, 1400] {
    for height in [280, 400, 480, 481, 560, 900] {
      tab.resize(width, height)
      game = tab.bounding_box(css(".game"))
      parts = tab.bounding_boxes(css("button, #scene .clay"))
      if game.width > F64(width)
          or not parts.all(box => is_inside(box, game))
          or tab.bounding_box(css("#scene .clay")).width < 80.0 {
        misfits.push((width, height))
      }
    }
  }

  expect misfits == []
}

test "on a small phone on its side, the bank leaves the figures clear and each stone takes a tap" {
  set_time_limit(120s)
  (pitcher, width, height) = each((76, 568, 320), (232, 568, 320), (232, 667, 331))
  (figures, count): (List<Text>, Int) = if pitcher == 76 {
    (["36 squares", "0", "8"], 10)
  } else {
    (["30 squares", "0", "6"], 8)
  }

  tab = open_tab("/?pitcher={pitcher}")
  expect faults_in(tab, [(width, height)], page_faults) == [] and player.gauge(tab) == figures
  stones = levels.numbered(pitcher).puzzle.stones
  expect stones.size == count
  for stone in stones {
    tab.tap(player.button_for(stone.name))
    expect player.whereabouts(tab, stone.name) == [0, 1, 0]
  }
}

fn bank_faults(tab: BrowserTab, window: BoundingBox) -> List<Text> {
  var faults = page_faults(tab, window)
  buttons = tab.bounding_boxes(css(".bank button"))
  for i, stone in tab.bounding_boxes(css(".bank svg")) {
    if not is_inside(stone, buttons[i]) or min(buttons[i].width, buttons[i].height) < 44.0 {
      faults.push("stone {i + 1} is hard to tap")
    }
  }

  faults
}

// The wheel gives from seven stones to eleven. For each count, these are the widest bank and the
// tallest of its first 30,000.
const crowded_banks: List<Int> = [688, 27554, 12004, 9102, 19859, 29443, 27299, 12044, 6057, 5078]

test "whichever stones are on the bank, they all fit and the figures can be read" {
  set_time_limit(120s)
  pitchers = levels.all.map(level => level.number) + crowded_banks + [levels.last_number]
  tab = open_tab("/?pitcher={pitchers[each(0..pitchers.size)]}")
  expect faults_in(tab, bank_windows, bank_faults) == []
}
