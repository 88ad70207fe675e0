// The stone's slide to where a pointer has sent it, a square at a time.
import ./hint
import ./play
import ./rules/carry { Move }
import ./rules/grid { Cell }
import ./rules/route

// The cell that a pointer is pulling the stone toward, and the moves that it has yet to make.
var pull: Cell? = none
var path: List<Move> = []

tested claim if play.held is none { @path.is_empty() and @pull is none }

// Sends the stone as near to a cell as it can slide.
pub fn pull_toward(cell: Cell) {
  stone = play.held else return
  if @pull == cell { return }
  hint.stop_showing()
  @pull = cell
  play.say(:picked_up(stone))
  find_path()
}

// The stone goes on to the end of its path, but a later turn won't send it any further.
pub fn stop_pulling() { @pull = none }

pub fn find_path() {
  if play.game.beak is some(stone) and @pull is some(target) { @path = route.toward(stone, target) }
}

task follow_path {
  run while not @path.is_empty()

  while not @path.is_empty() {
    await sleep(30ms)
    if not @path.is_empty() { _ = play.nudge(@path.remove(0)) }
  }
}

// Takes the stone to the end of its path at once. A quick player turns a stone, swaps it or lets it
// go while it's still on its way, and they mean to do that where they sent it.
pub fn finish() {
  for step in replace(edit @path, []) { _ = play.nudge(step) }
}

// Leaves the stone where it has got to.
pub fn cancel() {
  @pull = none
  @path = []
}
