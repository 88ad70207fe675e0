// Picking a stone and leading it, with a mouse or a finger.
import page
import extra/gestures
import ./hint
import ./picture/outline
import ./picture/stage { Frame }
import ./play
import ./rules/grid { Cell }
import ./rules/stones { Stone }
import ./slide

const main_button = 0
const no_offset = Cell { x: 0, y: 0 }

var pointers = gestures.Pointers.new()

// From the part of the stone that was pressed to the cell that it's held by. It's none if the press
// missed the stone.
var grab: Cell? = none

// Whether the last press on the bank turned into a drag. It stays set until the next press there.
var was_dragged = false

fn cell_under(event: PointerEvent) -> Cell? {
  box = try page.rect("#scene")
  frame = Frame.for_play(play.game.puzzle)
  point = frame.point_at(event.client_x - box.x, event.client_y - box.y, box.width, box.height)
  outline.cell_at(point)
}

pub fn press(event: PointerEvent) {
  if event.button != main_button { return }
  @pointers.press(event)
  @grab = grab_at(event)
  if @grab is not none { hint.stop_showing() }
}

fn grab_at(event: PointerEvent) -> Cell? {
  held = try play.game.beak
  cell = try cell_under(event)
  if held.cells().has(cell) { held.pose.at.minus(cell) } else { none }
}

pub fn drag(event: PointerEvent) {
  if @pointers.move(event) is none { return }
  if cell_under(event) is some(cell) { slide.pull_toward(cell.plus(@grab else no_offset)) }
}

pub fn press_on_bank(event: PointerEvent) {
  if event.button != main_button { return }
  @pointers.press(event)
  @was_dragged = false
}

// A drag that starts on the bank picks its stone up, and leads it once the pointer has left the
// bank.
pub fn drag_from_bank(event: PointerEvent, stone: Stone) {
  if @pointers.move(event) is none { return }
  if not @was_dragged { play.pick_up(stone) }
  @was_dragged = true
  if cell_under(event) is some(cell) and cell.x >= 0 and cell.y >= 0 { slide.pull_toward(cell) }
}

// A click on a stone chooses it, and a click on the held stone's dent puts it back.
pub fn click_on_bank(event: PointerEvent, stone: Stone) {
  // A browser ends a drag from a button with a click, which mustn't put the stone back. A click by
  // Enter or Space has a count of 0, and is never the end of a drag.
  is_by_key = event.click_count == 0
  if @was_dragged and not is_by_key { return }

  // The first click of a double click has picked the stone up, so the second leaves it there.
  is_repeat = event.click_count >= 2
  if play.held != stone { play.choose(stone) } else if not is_repeat { play.put_back() }
}

// A tap on the stone turns it, and a tap anywhere else leads it there.
pub fn lift(event: PointerEvent) {
  if @pointers.lift(event) {
    if @grab is not none {
      play.move(:turn(:right))
    } else if cell_under(event) is some(cell) {
      slide.pull_toward(cell)
    }
  }

  slide.stop_pulling()
}

pub fn cancel(event: PointerEvent) {
  @pointers.cancel(event)
  slide.stop_pulling()
}
