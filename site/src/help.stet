// How to play.
import widgets/dialog
import widgets/shortcuts
import ./controls

pub view Help(on.close) {
  <dialog.Dialog class="help" aria-label="How to play" on.close={on.close()}>
    // With the focus on the button at the end, a small window would open scrolled down to it.
    <h2 tabindex="-1" autofocus>"How to play"</h2>
    <p>
      "The crow can only reach down to the gold line. Seat stones in the pitcher until the water rises that far."
    </p>
    <div class="parts">
      <ul>
        <li>
          <b>"Pick a stone "</b>
          "from the bank, and drag it down the neck, or tap where it should go."
        </li>
        <li>
          <b>"Tap the stone "</b>
          "to turn it. It needs room to swing, so it can't turn in a tight spot."
        </li>
        <li>
          <b>"Let go, "</b> "and it sinks straight down to the dashed outline. There it stays."
        </li>
        <li>
          <b>"Only what's under water "</b>
          "lifts the water. Water seeps round stones, but a stone can't get past another, so fill the side chambers first."
        </li>
        <li>
          <b>"Three feathers "</b>
          "are for the fewest stones possible. Undo and hints cost nothing."
        </li>
      </ul>
      <shortcuts.Sheet commands={controls.all}/>
    </div>
    <button class="primary" on.click={on.close()}>"Back to the pitcher"</button>
  </dialog.Dialog>
}
