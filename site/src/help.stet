// How to play.
import widgets/dialog
import widgets/shortcuts
import ./controls

pub view Help(on.close) {
  <dialog.Dialog class="help" aria-label="How to play" on.close={on.close()}>
    // With the focus on the button at the end, a small window would open scrolled down to it.
    <h2 tabindex="-1" autofocus>"How to play"</h2>
    <p>
      "The crow can only reach down to the gold line. Seat stones in the pitcher until the water rises that far."
    </p>
    <div class="parts">
      <ul>
        <li>
          <b>"Pick a stone "</b>
          "from the bank, and drag it down the neck, or tap where it should go."
        </li>
        <li>
          <b>"Tap the stone "</b>
          "to turn it. It needs room to swing, so it can't turn in a tight spot."
        </li>
        <li>
          <b>"Swap it "</b>
          "while it's in the pitcher, by tapping another on the bank or pressing N. The new stone takes its place, turned to fit, if it could be carried there."
        </li>
        <li>
          <b>"Let go, "</b> "and it sinks straight down to the dashed outline. There it stays."
        </li>
        <li>
          <b>"Only what's under water "</b>
          "lifts the water. Water seeps round stones, but a stone can't get past another, so fill the side chambers first."
        </li>
        <li>
          <b>"A dry plug "</b>
          "loses the game. If stone fills the row just under the line, and the water only comes up to its underside, nothing can lift it further."
        </li>
        <li>
          <b>"Hint "</b>
          "looks for a win from your stones, and makes the next place glow. If she finds none, she says how many stones to undo."
        </li>
        <li>
          <b>"Show me "</b>
          "has her carry the stone to the place that glows, and hold it there until you let go. Move it to take over."
        </li>
        <li>
          <b>"Three feathers "</b>
          "are for the fewest stones possible. Undo, Hint and Show me cost nothing."
        </li>
      </ul>
      <shortcuts.Sheet commands={controls.all}/>
    </div>
    <button class="primary" on.click={on.close()}>"Back to the pitcher"</button>
  </dialog.Dialog>
}
