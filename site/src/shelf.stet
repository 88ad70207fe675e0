// The shelf of pitchers to choose from. One that has been won stands there as it was finished.
import widgets/dialog
import ./picture/pitcher { Pitcher }
import ./picture/stage { Frame }
import ./play
import ./report { Feathers }
import ./rules/game { Game }
import ./rules/levels { Level }
import ./rules/tally
import ./saving

pub view Shelf(on.close) {
  fn choose(number: Int) {
    if number != play.level.number { play.open(number) }
    on.close()
  }

  <dialog.Dialog class="shelf" aria-label="The shelf" on.close={on.close()}>
    <header>
      <h2>"The shelf"</h2>
      <button on.click={on.close()}>"Close"</button>
    </header>
    <div class="pitchers">
      for level in levels.all key level.number {
        <Choice level={level} on.choose={choose(level.number)}/>
      }
    </div>
    <footer>
      <p>"When these are done, the potter has thousands more."</p>
      <button on.click={choose(levels.all.size + 1 + Random.below(9000))}>
        "Throw a new pitcher"
      </button>
    </footer>
  </dialog.Dialog>
}

view Choice(level: Level, on.choose) {
  live best = saving.progress.best(level.number)
  live feathers = if @best is some(game) {
    tally.feathers(game.seated.size, level.puzzle.plan.size)
  } else {
    0
  }

  live is_current = level.number == play.level.number

  <button
    class="plain choice"
    aria-label="{level.name}, {@feathers} of 3 feathers"
    aria-current={@is_current}
    autofocus={@is_current}
    on.click={on.choose()}
  >
    <svg
      viewBox={Frame.around(level.puzzle.pitcher, 0.4).view_box()}
      preserveAspectRatio="xMidYMax meet"
      aria-hidden="true"
    >
      <Pitcher game={@best else Game(level.puzzle)} id={level.number}></Pitcher>
    </svg>
    <span class="name">{level.name}</span>
    <Feathers count={@feathers}/>
  </button>
}
