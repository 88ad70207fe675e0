import icons { Icon }
import site
import widgets/tooltips { Tooltips }
import ./bank { Bank }
import ./controls { GameButtons, StoneButtons }
import ./help { Help }
import ./picture/landscape { Landscape }
import ./play
import ./report { Report }
import ./rules/outlook
import ./scene { Scene }
import ./shelf { Shelf }
import ./sound
import ./words

const config = site.Config { wasm: ["site/src/rules/advice"] }

view Page() {
  <main class="game" on.keydown={controls.press(event)} on.keyup={controls.release(event)}>
    <div class="backdrop"><div class="sun"></div><Landscape/></div>
    <header class="masthead"><h1>"The Crow's Pitcher"</h1></header>
    <Tools/>
    <Brief/>
    <div class="stage">
      <Scene
        key={play.level.number}
        game={play.game}
        label={words.description(play.level.name, play.game)}
      />
    </div>
    // The shore is all the room that the bank may take, and the ground is what it does take.
    <div class="shore"><div class="ground"><Bank/></div></div>
    <Panel/>
  </main>
}

view Tools() {
  var shows_shelf = false
  var shows_help = false

  <nav class="tools">
    <button on.click={@shows_shelf = true}><Icon name={icons.amphora}/>"Pitchers"</button>
    <button
      class="icon"
      aria-label="Sound"
      aria-pressed={sound.is_on}
      data-tip="Sound"
      on.click={sound.toggle()}
    >
      <Icon name={if sound.is_on { icons.volume_2 } else { icons.volume_x }}/>
    </button>
    <button
      class="icon"
      aria-label="How to play"
      data-tip="How to play"
      on.click={@shows_help = true}
    >
      <Icon name={icons.circle_question_mark}/>
    </button>
    <Tooltips/>
  </nav>
  if @shows_shelf { <Shelf on.close={@shows_shelf = false}/> }
  if @shows_help { <Help on.close={@shows_help = false}/> }
}

view Brief() {
  <div class="brief">
    <h2>{play.level.name}</h2>
    <p class="story">{play.level.story}</p>
    <dl class="gauge">
      <div>
        <dt>"Still to fill"</dt>
        <dd>{outlook.shortfall(play.game).with_noun("square", "squares")}</dd>
      </div>
      <div><dt>"Stones used"</dt><dd>{play.game.seated.size}</dd></div>
      <div><dt>"Fewest possible"</dt><dd>{play.game.puzzle.plan.size}</dd></div>
    </dl>
  </div>
}

view Panel() {
  <div class="panel">
    // This stays in the page when the game ends, so that a screen reader goes on announcing it.
    <p
      class="news"
      class.refusal={play.news.is_refusal()}
      class.sr-only={play.is_over}
      role="status"
    >
      if play.is_over { {words.moral(play.verdict, play.game)} } else { {play.news.sentence()} }
    </p>
    if play.is_over {
      <Report/>
    } else {
      <StoneButtons/>
      <GameButtons/>
    }
  </div>
}
