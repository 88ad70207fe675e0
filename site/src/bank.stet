// The stones that lie on the bank. One that has been taken leaves its dent in the sand.
import ./hint
import ./picture/outline
import ./picture/pebble { Pebble }
import ./play
import ./pointing
import ./rules/grid { Cell }
import ./rules/stones { Pose, Stone }

const lying = Pose { at: Cell { x: 0, y: 0 } }

// Under the figures of a phone on its side, there's room for this many rows of buttons.
const most_rows = 4

pub view Bank() {
  live count = play.game.puzzle.stones.size
  live columns = @count.ceil_div(most_rows)

  <div
    class="bank"
    role="group"
    aria-label="The bank"
    style.--stones={@count}
    style.--columns={@columns}
    style.--rows={@count.ceil_div(@columns)}
  >
    for stone in play.game.puzzle.stones { <Place stone={stone}/> }
  </div>
}

view Place(stone: Stone) {
  live is_here = play.game.bank.has(stone)
  live is_held = play.held == stone

  <button
    id="bank-{stone.name}"
    class="plain"
    class.hinted={hint.glowing?.stone == stone}
    aria-label="The {stone.name}, {stone.bulk().with_noun("square", "squares")}"
    aria-pressed={@is_held}
    disabled={play.is_over or not (@is_here or @is_held)}
    on.pointerdown={pointing.press_on_bank(event)}
    on.pointermove={pointing.drag_from_bank(event, stone)}
    on.pointerup={pointing.cancel(event)}
    on.pointercancel={pointing.cancel(event)}
    on.click={pointing.click_on_bank(event, stone)}
  >
    <Lying stone={stone} is_here={@is_here}/>
    <span>{stone.name}</span>
  </button>
}

view Lying(stone: Stone, is_here: Bool) {
  cells = stone.cells(lying)
  left = cells.map(cell => cell.x).min() else 0
  top = cells.map(cell => cell.y).max() else 0
  width = (cells.map(cell => cell.x).max() else 0) - left + 1
  height = top - (cells.map(cell => cell.y).min() else 0) + 1

  <svg
    viewBox="{left} {-top - 1} {width} {height}"
    style.width="{width}em"
    style.height="{height}em"
    aria-hidden="true"
  >
    <path class="dent" d={outline.rounded(cells, depth: 0.04)} transform="translate(0.06 0.1)"/>
    if is_here { <Pebble stone={stone} pose={lying}/> }
  </svg>
}
