// What became of the stones and the hollows, once a game is won or can't be.
import icons { Icon }
import ./play
import ./rules/game { Game }
import ./rules/tally
import ./words

pub view Report() {
  live game = play.game
  live is_won = play.verdict == :drinking

  <section class="report" aria-label="The finished pitcher">
    <div class="verdict">
      <h3>
        if @is_won { "She drinks!" } else { "Still thirsty" }
      </h3>
      if @is_won {
        <Feathers count={tally.feathers(@game.seated.size, @game.puzzle.plan.size)}/>
      }
      <p>{words.moral(play.verdict, @game)}</p>
    </div>
    <Tally game={@game} out_of_reach={play.out_of_reach?.size}/>
    <div class="next">
      if @is_won {
        <button class="primary" on.click={play.open(play.level.number + 1)}>"Next pitcher"</button>
      } else {
        <button class="primary" on.click={play.undo()}>"Undo"</button>
      }
      // It's on the right during play too, so a press that's meant for another button can't land on
      // it.
      <button on.click={play.start_over()}>"Start over"</button>
    </div>
  </section>
}

view Tally(game: Game, out_of_reach: Size?) {
  live waste = tally.waste(game)

  <dl class="tally">
    <div>
      <dt><i class="key stone"></i>"Stones used"</dt>
      <dd>"{game.seated.size} of {game.puzzle.stones.size}"</dd>
    </div>
    <div>
      <dt><i class="key dry"></i>"Left above the water"</dt>
      <dd>{words.squares(@waste.dry_stone)}</dd>
    </div>
    <div>
      <dt><i class="key hollow"></i>{@waste.hollows.with_noun("hollow", "hollows")} " shut in"</dt>
      <dd>{words.squares(F64(@waste.hollow_cells))}</dd>
    </div>
    if out_of_reach is some(count) {
      <div>
        <dt><i class="key out-of-reach"></i>"Out of reach"</dt>
        <dd>{words.squares(F64(count))}</dd>
      </div>
    }
  </dl>
}

pub view Feathers(count: Int) {
  <span class="feathers" role="img" aria-label="{count} of 3 feathers">
    for i in 0..3 {
      <span class.earned={i < count}><Icon name={icons.feather}/></span>
    }
  </span>
}
