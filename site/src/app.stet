import icons { Icon }
import widgets/tooltips { Tooltips }
import ./bank { Bank }
import ./controls { GameButtons, StoneButtons }
import ./help { Help }
import ./picture/landscape { Landscape }
import ./play
import ./report { Report }
import ./rules/outlook
import ./scene { Scene }
import ./words

view Page() {
  <main class="game" on.keydown={controls.press(event)}>
    <div class="backdrop"><Landscape/></div>
    <header class="masthead"><h1>"The Crow's Pitcher"</h1></header>
    <Tools/>
    <Brief/>
    <div class="stage">
      <Scene game={play.game} label={words.description(play.level.name, play.game)}/>
    </div>
    <div class="ground"><Bank/></div>
    <Panel/>
  </main>
}

view Tools() {
  var shows_help = false

  <nav class="tools">
    <button
      class="icon"
      aria-label="How to play"
      data-tip="How to play"
      on.click={@shows_help = true}
    >
      <Icon name={icons.circle_question_mark}/>
    </button>
    <Tooltips/>
  </nav>
  if @shows_help { <Help on.close={@shows_help = false}/> }
}

view Brief() {
  <div class="brief">
    <h2>{play.level.name}</h2>
    <p class="story">{play.level.story}</p>
    <dl class="gauge">
      <div>
        <dt>"Still to fill"</dt>
        <dd>{outlook.shortfall(play.game).with_noun("square", "squares")}</dd>
      </div>
      <div><dt>"Stones used"</dt><dd>{play.game.seated.size}</dd></div>
      <div><dt>"Fewest possible"</dt><dd>{play.game.puzzle.plan.size}</dd></div>
    </dl>
  </div>
}

view Panel() {
  <div class="panel">
    if play.is_over {
      <Report>
        <button on.click={play.start_over()}>"Start over"</button>
        if play.verdict != :drinking {
          <button class="primary" on.click={play.undo_seat()}>"Undo"</button>
        }
      </Report>
    } else {
      <p class="news" class.refusal={play.news.is_refusal()} role="status">
        {play.news.sentence()}
      </p>
      <StoneButtons/>
      <GameButtons/>
    }
  </div>
}
