// The buttons and the keys.
import icons { Icon }
import widgets/shortcuts { Command }
import ./hint
import ./play
import ./rules/carry { Move }

pub type Order = next_stone | move(Move) | let_go | put_back | undo | hint

const with_stone: List<Command<Order>> = [
  Command { id: :move(:slide(:down)), label: "Lower the stone", keys: "down" },
  Command { id: :move(:slide(:up)), label: "Lift it", keys: "up" },
  Command { id: :move(:slide(:left)), label: "Move it left", keys: "left" },
  Command { id: :move(:slide(:right)), label: "Move it right", keys: "right" },
  Command { id: :move(:turn(:left)), label: "Turn it left", keys: "z" },
  Command { id: :move(:turn(:right)), label: "Turn it right", keys: "x" },
  Command { id: :let_go, label: "Let go", keys: "space" },
  Command { id: :put_back, label: "Put it back", keys: "escape" },
]

const at_any_time: List<Command<Order>> = [
  Command { id: :next_stone, label: "Pick up the next stone", keys: "n" },
  Command { id: :undo, label: "Undo", keys: "u" },
  Command { id: :hint, label: "Hint, or Show me", keys: "h" },
]

pub const all: List<Command<Order>> = at_any_time + with_stone

var listener = shortcuts.Listener()

// Whether Space has let go, and hasn't yet come up. The browser gets none of the rest of that
// press, or it would click a button as the key came up.
var is_space_taken = false

// While the beak is empty, Space and the arrows are left to the browser.
pub fn press(key: KeyEvent) {
  if key.key == " " and @is_space_taken {
    if key.repeat { key.prevent_default() } else { @is_space_taken = false }
  }

  commands = if play.held is none { at_any_time } else { all }
  order = @listener.press(key, commands) else return
  match order {
    :next_stone => pick_up_next()
    :move(how) => play.move(how)
    :let_go => {
      @is_space_taken = true
      play.let_go()
    }
    :put_back => play.put_back()
    // There's no redo, so a key that's held down only undoes once.
    :undo => if not key.repeat { play.undo() }
    :hint => give_hint()
  }
}

pub fn release(key: KeyEvent) {
  if key.key == " " and @is_space_taken {
    key.prevent_default()
    @is_space_taken = false
  }
}

fn pick_up_next() {
  play.pick_up_next()
  focus_on_held()
}

fn give_hint() {
  hint.ask()
  focus_on_held()
}

// The focus follows the stone, so that a second Space doesn't press whatever was clicked before.
fn focus_on_held() {
  if play.held is some(stone) { Window.focus("bank-{stone.name}") }
}

pub view StoneButtons() {
  live is_empty = play.held is none

  <div class="stone-buttons">
    <button aria-label="Turn left" disabled={@is_empty} on.click={play.move(:turn(:left))}>
      <Icon name={icons.rotate_ccw}/><shortcuts.KeyCaps keys="z"/>
    </button>
    <button class="primary" aria-label="Let go" disabled={@is_empty} on.click={play.let_go()}>
      "Let go" <shortcuts.KeyCaps keys="space"/>
    </button>
    <button aria-label="Turn right" disabled={@is_empty} on.click={play.move(:turn(:right))}>
      <Icon name={icons.rotate_cw}/><shortcuts.KeyCaps keys="x"/>
    </button>
  </div>
}

pub view GameButtons() {
  <div class="game-buttons">
    <button class="ghost small" disabled={not play.can_undo} on.click={play.undo()}>
      <Icon name={icons.undo_2}/>"Undo"
    </button>
    <button class="ghost small" on.click={hint.ask()}>
      <Icon name={icons.lightbulb}/>
      if hint.glowing is none { "Hint" } else { "Show me" }
    </button>
    <button class="ghost small" disabled={play.game.seated.is_empty()} on.click={play.start_over()}>
      <Icon name={icons.refresh_cw}/>"Start over"
    </button>
  </div>
}
