// Leading a stone with a mouse or a finger.
import test_tabs { css, open_blank_tab, open_tab, wait }
import ./player { button_for, gauge, held, pick, point, pose, tap, whereabouts }

with test_tabs

test "a tap leads the stone round the shoulder to a cell, whatever the window's shape" {
  set_time_limit(120s)
  tab = open_tab("/")
  (width, height) = each((1280, 800), (1000, 1100), (390, 800))
  tab.resize(width, height)
  pick(tab, "pip")
  tap(tab, 5, 3)
  wait(1s)
  expect pose(tab, "pip") == (5, 3, 0) and whereabouts(tab, "pip") == [0, 1, 0]
}

test "a tap on the stone turns it, and so does a right click" {
  tab = open_tab("/")
  pick(tab, "twig")
  tap(tab, 4, 9)
  expect pose(tab, "twig") == (3, 9, 1)
  tab.right_click(css("#scene"))
  wait(1s)
  expect pose(tab, "twig") == (3, 9, 2)
}

test "a dragged stone keeps its place under the pointer" {
  tab = open_tab("/")
  pick(tab, "loaf")
  point(tab, 4, 10)
  tab.pointer_down()
  point(tab, 5, 3)
  tab.pointer_up()
  wait(1s)
  expect pose(tab, "loaf") == (4, 2, 0)
}

test "a stone that catches in the neck goes on to the pointer once it's turned" {
  tab = open_tab("/")
  pick(tab, "twig")
  point(tab, 3, 9)
  tab.pointer_down()
  point(tab, 3, 2)
  wait(1s)
  expect pose(tab, "twig") == (3, 6, 0)
  tab.press("x")
  wait(1s)
  expect pose(tab, "twig") == (3, 2, 1)
}

test "a stone can be dragged straight from the bank, and stays in the beak afterward" {
  tab = open_tab("/")
  tab.hover(button_for("bean"))
  tab.pointer_down()
  point(tab, 1, 2)
  tab.pointer_up()
  wait(1s)
  expect pose(tab, "bean") == (1, 2, 0) and whereabouts(tab, "bean") == [0, 1, 0]
  pick(tab, "bean")
  expect whereabouts(tab, "bean") == [1, 0, 0]
}

test "after a drag from the bank, U leaves the stone alone and Enter on its dent puts it back" {
  tab = open_tab("/")
  tab.hover(button_for("bean"))
  tab.pointer_down()
  point(tab, 3, 2)
  tab.pointer_up()
  wait(1s)
  expect held(tab, "bean") == (3, 2, 0) and gauge(tab)[0] == "9 squares"
  before = tab.screen()
  tab.press("u")
  expect tab.screen() == before and held(tab, "bean") == (3, 2, 0)
  tab.press_in(button_for("bean"), "enter")
  expect whereabouts(tab, "bean") == [1, 0, 0] and gauge(tab)[0] == "11 squares"
  tab.press("enter")
  expect held(tab, "bean") == (3, 9, 0)
}

test "a stone that's let go on its way is seated where it was sent" {
  tab = open_tab("/")
  pick(tab, "pip")
  tap(tab, 5, 3)
  tab.press("space")
  expect pose(tab, "pip") == (5, 2, 0) and whereabouts(tab, "pip") == [0, 0, 1]
}

test "a stone that's picked up doesn't follow the last one's path" {
  tab = open_tab("/")
  pick(tab, "pip")
  tap(tab, 5, 3)
  tab.press("n")
  wait(1s)
  expect pose(tab, "boot") == (3, 9, 0)
}

test "a touch that's canceled leaves the stone in the beak, and no longer pulls it" {
  tab = open_blank_tab()
  tab.add_touch_screen()
  tab.visit("/")
  tab.tap(button_for("twig"))
  tab.finger_down(css("#scene"), 3.5, -8.5)
  tab.finger_move(css("#scene"), 3.5, -1.5)
  tab.cancel_touch()
  tab.tap("Turn right")
  wait(1s)

  // It was lying on the ledge, so it has turned about its right end.
  expect pose(tab, "twig") == (4, 7, 1) and whereabouts(tab, "twig") == [0, 1, 0]
}

test "a double click on the bank picks the stone up, and doesn't put it straight back" {
  tab = open_tab("/")
  tab.double_click(button_for("loaf"))
  expect whereabouts(tab, "loaf") == [0, 1, 0]
}
