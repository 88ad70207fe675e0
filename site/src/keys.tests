// Keys that are held down, and Space, which the browser has a use for too.
import test_tabs { BrowserTab, open_tab, wait }
import ./player { button_for, carry, gauge, keys, pick, point, pose, whereabouts }

with test_tabs

fn hold(tab: BrowserTab, key: Str, repeats: Int) {
  tab.key_down(key)
  for _ in 0..repeats { tab.key_repeat(key) }
  tab.key_up(key)
}

test "holding U takes out just one stone, but an arrow goes on repeating" {
  tab = open_tab("/")
  player.seat(tab, :boot)
  player.seat(tab, :loaf)
  hold(tab, "u", 3)
  for _ in 0..2 {
    expect gauge(tab) == ["7 squares", "1", "3"] and whereabouts(tab, "loaf") == [1, 0, 0]
    tab.reload()
  }

  pick(tab, "pip")
  hold(tab, "down", 2)
  expect pose(tab, "pip") == (3, 6, 0)
}

test "holding U after Start over brings the game back, and takes nothing out of it" {
  tab = open_tab("/")
  player.seat(tab, :boot)
  player.seat(tab, :loaf)
  tab.click("Start over")
  hold(tab, "u", 3)
  expect gauge(tab) == ["3 squares", "2", "3"]
  tab.press("u")
  expect whereabouts(tab, "boot") == [0, 0, 1] and whereabouts(tab, "loaf") == [1, 0, 0]
}

// The browser presses the button that has the focus for Enter and Space, so those can undo too.
test "however long a key is held, it's just one Undo" {
  set_time_limit(120s)
  key = each("u", "enter", "space")
  (state, before, after) = each(("in play", "2", "1"), ("wiped", "0", "2"), ("lost", "3", "2"))
  tab = player.resumed(1, 2)
  if state == "wiped" { tab.click("Start over") }
  if state == "lost" { keys(tab, "n.") }
  expect gauge(tab)[1] == before
  tab.focus("Undo")
  hold(tab, key, 4)
  expect gauge(tab)[1] == after
}

// The pip is seated, so that Undo and Start over have something to do. The boot would stick out,
// and the bean goes in.
test "with a stone in the beak, Space lets go and presses no button" {
  set_time_limit(120s)
  stone = each("boot", "bean")
  button = each(button_for(stone), button_for("loaf"), "Undo", "Start over", "Hint")
  is_mouse_down = each(false, true)
  tab = open_tab("/")
  carry(tab, "pip", "<<.")
  pick(tab, stone)
  if is_mouse_down {
    tab.hover(button)
    tab.pointer_down()
  } else {
    tab.focus(button)
  }

  tab.key_down("space")
  after_letting_go = tab.screen()
  expect whereabouts(tab, stone) == (if stone == "boot" { [0, 1, 0] } else { [0, 0, 1] })
  for _ in 0..2 { tab.key_repeat("space") }
  tab.key_up("space")
  expect tab.screen() == after_letting_go
}

test "once Space has let go and come up, it presses the button that has the focus again" {
  tab = open_tab("/")
  pick(tab, "pip")
  tab.focus("Hint")
  keys(tab, ".")
  tab.focus("Undo")
  keys(tab, ".")
  expect gauge(tab)[1] == "0"
  tab.press_in(button_for("loaf"), "space")
  expect whereabouts(tab, "loaf") == [0, 1, 0]
}

test "Space pressed twice doesn't press the button that was last clicked" {
  tab = open_tab("/")
  player.seat(tab, :boot)
  player.seat(tab, :loaf)
  tab.click("Undo")
  keys(tab, "nnnn..")
  expect whereabouts(tab, "pip") == [0, 0, 1]
}

test "Space pressed twice after H doesn't press the button that was last clicked" {
  set_time_limit(120s)
  tab = open_tab("/")
  player.seat(tab, :boot)
  player.seat(tab, :loaf)
  tab.click("Undo")
  keys(tab, "hh")
  wait(10s)
  keys(tab, "..")
  expect whereabouts(tab, "loaf") == [0, 0, 1]
}

test "Space in the middle of a drag from the bank only lets go" {
  tab = open_tab("/")
  tab.hover(button_for("boot"))
  tab.pointer_down()
  point(tab, 3, 8)
  tab.press("space")
  tab.pointer_up()
  wait(1s)
  expect whereabouts(tab, "boot") == [0, 1, 0] and pose(tab, "boot") == (3, 8, 0)
  expect player.news(tab) == "The boot would stick out. Turn it, or lead it further in."

  tab.press("escape")
  tab.hover(button_for("pip"))
  tab.pointer_down()
  point(tab, 3, 2)
  tab.press("space")
  tab.pointer_up()
  expect whereabouts(tab, "pip") == [0, 0, 1] and pose(tab, "pip") == (3, 1, 0)
  expect gauge(tab)[0] == "10 squares"
}

test "a drag from the bank that ends with Space doesn't leave the pointer pulling" {
  tab = open_tab("/")
  tab.hover(button_for("bean"))
  tab.pointer_down()
  point(tab, 2, 1)
  tab.press("space")
  tab.pointer_up()
  tab.press("n")
  point(tab, 1, 8)
  wait(1s)
  expect pose(tab, "bean") == (2, 1, 0) and pose(tab, "boot") == (3, 9, 0)
}
