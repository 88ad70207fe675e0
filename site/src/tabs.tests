// The page, open in more than one tab.
import json
import random
import test_tabs { BrowserTab, becomes_true, css, open_blank_tab, open_tab, role, wait }
import ./player {
  JugStone, carry, choose, crosses, gauge, keys, news, pick, pose, title, whereabouts,
}
import ./rules/levels
import ./rules/progress { Attempt, Progress }

with test_tabs

const changed = "This game was changed in another tab."

// The stones in the pitcher, in the order that they went in.
fn seated(tab: BrowserTab) -> List<Text> {
  List.filled_by(tab.count(css("#scene .seated .pebble")), i => {
    tab.attribute(css("#scene .seated > :nth-child({i + 1}) .pebble"), "data-stone")
      else panic("it isn't a stone")
  })
}

test "a tab shows the stones that another has seated, and adds its own to them" {
  set_time_limit(120s)
  (first, second) = (open_tab("/"), open_tab("/"))
  pick(second, "loaf")
  player.seat(first, :boot)
  player.seat(first, :loaf)
  expect second.count(css("#scene .held")) == 0 and gauge(second) == ["3 squares", "2", "3"]
  expect news(second) == changed
  carry(second, "pip", ".")
  for tab in [first, second] {
    for _ in 0..2 {
      expect seated(tab) == ["boot", "loaf", "pip"] and gauge(tab) == ["2 squares", "3", "3"]
      tab.reload()
    }
  }
}

test "a tab follows another's Start over, its Undo and its win" {
  set_time_limit(120s)
  (first, second) = (player.resumed(1, 2), open_tab("/"))
  first.click("Start over")
  expect seated(second) == [] and second.is_disabled("Undo")
  first.click("Undo")
  expect [first, second].all(tab => seated(tab) == ["boot", "loaf"])
  player.seat(first, :twig)
  for tab in [first, second] {
    expect tab.is_visible("She drinks!") and tab.is_visible(role(:img, "3 of 3 feathers"))
    expect tab.texts(css(".tally dd"))[0] == "3 of 5"
  }
}

test "a tab shows another's loss, and can undo it for both" {
  set_time_limit(120s)
  (first, second) = (open_tab("/"), open_tab("/"))
  carry(first, "pip", "vvvvvvvv<.")
  carry(first, "bean", "vvv<vvvv.")
  expect second.is_visible("Still thirsty") and gauge(second)[0] == "8 squares"
  expect player.tally(second)[6..] == ["Out of reach", "7 squares"] and crosses(second).size == 7
  second.click("Undo")
  for tab in [first, second] {
    expect tab.count(css(".report")) == 0 and seated(tab) == ["pip"]
    expect gauge(tab)[0] == "10 squares" and crosses(tab) == []
  }

  expect news(first) == changed and news(second) == "The bean is back on the bank."
}

test "a drag from the bank that another tab interrupts leaves its stone on the bank" {
  set_time_limit(120s)
  (first, second) = (open_tab("/"), open_tab("/"))
  second.hover(player.button_for("bean"))
  second.pointer_down()
  player.point(second, 3, 8)
  expect whereabouts(second, "bean") == [0, 1, 0]
  player.seat(first, :boot)
  player.point(second, 3, 5)
  second.pointer_up()
  wait(1s)
  expect second.count(css("#scene .held")) == 0 and whereabouts(second, "bean") == [1, 0, 0]
  expect gauge(second)[0] == "7 squares" and news(second) == changed
  pick(second, "bean")
  expect player.held(second, "bean") == (3, 9, 0)
}

test "play at another pitcher, or a look at this one, disturbs nothing" {
  set_time_limit(120s)
  first = open_tab("/")
  player.seat(first, :boot)
  first.click("Start over")
  carry(first, "pip", "vvv")
  said = news(first)

  second = open_tab("/")
  choose(second, "The Oil Flask")
  carry(second, "pip", ".")
  choose(second, "The Milk Jug")
  expect whereabouts(first, "pip") == [0, 1, 0] and pose(first, "pip") == (3, 6, 0)
  expect news(first) == said
  keys(first, "u")
  expect seated(first) == ["boot"]
}

test "a game in one tab outlasts a reload, though another tab has played another pitcher" {
  set_time_limit(120s)
  first = open_tab("/")
  player.seat(first, :boot)
  second = open_tab("/?pitcher=2")
  carry(second, "pip", ".")
  first.reload()
  expect whereabouts(first, "boot") == [0, 0, 1]
}

test "a win in one tab isn't lost when another tab saves" {
  set_time_limit(120s)
  first = open_tab("/")
  second = open_tab("/?pitcher=2")
  player.win_first(first)
  carry(second, "pip", ".")
  second.click("Pitchers")
  expect second.is_visible("The Milk Jug, 3 of 3 feathers") and title(second) == "The Oil Flask"
}

fn kept(tab: BrowserTab) -> List<Text> {
  saved = tab.stored(:local, "progress") else return []
  json.decode<Progress>(saved).seats_at(1).map(seat => "{seat.stone.name}")
}

// Without sound, a test can stay in the simulated browser, which is much quicker.
fn quiet_tab() -> BrowserTab {
  tab = open_blank_tab()
  tab.store(:local, "muted", "true")
  tab.visit("/")
  tab
}

type Step = seat(JugStone) | hold(JugStone) | undo | start_over | look_away | reload

// A seat comes up more often than the rest, so that some games get to their end.
const steps: List<Step> = JugStone.all.map(stone => Step.seat(stone)) + [
  Step.hold(:loaf),
  Step.hold(:pip),
  Step.undo,
  Step.undo,
  Step.start_over,
  Step.look_away,
  Step.reload,
]

test "whichever tab plays, it plays the game that's kept, and every tab shows that" {
  set_time_limit(120s)
  var rng = random.new(each(0..8))
  tabs = [quiet_tab(), quiet_tab(), quiet_tab()]
  var on_offer = List.filled(tabs.size, List<Text>())
  for _ in 0..25 {
    (which, step) = (rng.below(tabs.size), steps[rng.below(steps.size)])
    tab = tabs[which]
    var expected = kept(tab)
    (before, screens) = (kept(tab), tabs.map(it => it.screen()))
    match step {
      :seat(stone) | :hold(stone) => {
        if tab.is_disabled(player.button_for(stone.name)) { continue }
        tab.press("escape")
        pick(tab, stone.name)
        if step is :seat(_) { keys(tab, stone.letters) }
        if whereabouts(tab, stone.name) == [0, 0, 1] {
          expected.push(stone.name)
          on_offer[which].clear()
        }
      }
      :undo => {
        keys(tab, "u")
        if on_offer[which].is_empty() {
          _ = expected.pop()
        } else {
          expected = replace(edit on_offer[which], [])
        }
      }
      :start_over => {
        if before.is_empty() { continue }
        tab.click("Start over")
        on_offer[which] = replace(edit expected, [])
      }
      :look_away => {
        choose(tab, "The Oil Flask")
        choose(tab, "The Milk Jug")
        on_offer[which].clear()
      }
      :reload => {
        tab.reload()
        on_offer[which].clear()
      }
    }

    expect kept(tab) == expected
    for i, other in tabs {
      expect seated(other) == expected
      expect JugStone.all.all(stone => whereabouts(other, stone.name).sum(it => it) == 1)
      if i == which { continue }
      if expected == before {
        expect other.screen() == screens[i]
      } else {
        expect other.count(css("#scene .held")) == 0
        expect news(other) == changed or other.count(css(".report")) == 1
        on_offer[i].clear()
      }
    }
  }
}

// A browser tells nothing to a tab that it has frozen.
fn save_unheard(tab: BrowserTab, progress: Progress) {
  tab.store(:local, "progress", json.encode(progress), is_heard: false)
}

const boot_and_loaf = Attempt { pitcher: 1, seats: levels.all[0].puzzle.plan[..2] }

test "a tab that hasn't heard of a newer game never saves over it, and shows it instead" {
  tab = quiet_tab()
  carry(tab, "bean", "z.")
  step = each("seat", "undo", "start over", "bring back", "leave", "return")
  if step == "bring back" { tab.click("Start over") }
  if step == "return" { choose(tab, "The Oil Flask") }
  save_unheard(tab, Progress { latest: boot_and_loaf })
  match step {
    "seat" => keys(tab, "nz.")
    "undo" | "bring back" => keys(tab, "u")
    "start over" => tab.click("Start over")
    "leave" => choose(tab, "The Oil Flask")
    else => {}
  }

  if step is "leave" | "return" { choose(tab, "The Milk Jug") }
  expect kept(tab) == ["boot", "loaf"] and seated(tab) == ["boot", "loaf"]
  expect (news(tab) == changed) == (step is not "leave" | "return")
}

test "a hidden tab catches up without saving, even if it was told nothing" {
  tab = quiet_tab()
  pick(tab, "loaf")
  tab.hide()
  saved = json.encode(Progress {
    latest: Attempt { pitcher: 2 },
    set_aside: Map.of([boot_and_loaf], it => (it.pitcher, it.seats)),
  })

  tab.store(:local, "progress", saved, is_heard: each(true, false))
  tab.show()
  expect seated(tab) == ["boot", "loaf"] and news(tab) == changed
  expect tab.stored(:local, "progress") == saved
}

test "a save at another pitcher that a tab hasn't heard of costs neither of them a stone" {
  tab = quiet_tab()
  flask = Attempt { pitcher: 2, seats: levels.all[1].puzzle.plan[..1] }
  pick(tab, "pip")
  save_unheard(tab, Progress { latest: flask })
  keys(tab, ".")
  expect kept(tab) == ["pip"] and seated(tab) == ["pip"] and news(tab) != changed
  choose(tab, "The Oil Flask")
  expect seated(tab).size == 1
}

test "catching up ends a glow, a question, Show me and a slide" {
  set_time_limit(120s)
  (first, second) = (open_tab("/"), open_tab("/"))
  player.lay_twig_flat(first)
  busy = each("thinking", "glowing", "showing", "sliding")
  keys(second, "h")
  expect news(second) == "The crow is thinking."
  if busy != "thinking" { expect becomes_true(5s, () => second.is_visible("Show me")) }
  if busy == "showing" { keys(second, "h") }
  if busy == "sliding" {
    pick(second, "pip")
    player.tap(second, 5, 3)
  }

  keys(first, "u")
  wait(5s)
  expect news(second) == changed and second.is_visible("Hint")
  expect second.count(css("#scene :is(.hint, .pebble)")) == 0
}

// The twig is seated after a half turn, and the second tab carries it in again without one.
test "the same seats are the same game, however the stones were turned to get there" {
  set_time_limit(120s)
  first = open_tab("/")
  player.lay_twig_flat(first)
  pick(first, "pip")
  (before, said) = (first.stored(:local, "progress"), news(first))
  second = open_tab("/?pitcher=2")
  choose(second, "The Milk Jug")
  expect first.stored(:local, "progress") != before
  expect whereabouts(first, "pip") == [0, 1, 0] and news(first) == said
  keys(first, ".")
  expect kept(first) == ["twig", "pip"] and seated(second) == ["twig", "pip"]
}

test "a tab whose save has failed keeps its stones, and doesn't save them over a newer game" {
  tab = quiet_tab()
  tab.set_storage_full(true)
  player.seat(tab, :boot)
  tab.set_storage_full(false)
  newer = json.encode(Progress { latest: boot_and_loaf })
  tab.store(:local, "progress", newer)
  carry(tab, "pip", ".")
  expect seated(tab) == ["boot", "pip"] and tab.stored(:local, "progress") == newer
  expect tab.is_visible("Your changes couldn't be saved on this device.")
}
