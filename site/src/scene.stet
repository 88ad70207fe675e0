// The picture of the game that's being played.
import ./hint
import ./picture/bubbles { Bubbles }
import ./picture/crow { Crow }
import ./picture/outline
import ./picture/pebble { Pebble }
import ./picture/pitcher { Pitcher }
import ./picture/stage { Frame }
import ./picture/waste { Waste }
import ./play
import ./pointing
import ./rules/game { Game }

pub view Scene(game: Game, label: Str) {
  live puzzle = game.puzzle
  live frame = Frame.for_play(@puzzle)
  live bird = stage.bird(game, @frame)

  <svg
    id="scene"
    viewBox={@frame.view_box()}
    preserveAspectRatio="xMidYMax meet"
    role="img"
    aria-label={label}
    class.leading={game.beak is not none}
    on.pointerdown={pointing.press(event)}
    on.pointermove={pointing.drag(event)}
    on.pointerup={pointing.lift(event)}
    on.pointercancel={pointing.cancel(event)}
    on.contextmenu={
      if game.beak is none { return }
      event.prevent_default()
      if event.button == 2 { play.move(:turn(:right)) }
    }
  >
    <Pitcher game={game} id={0} fall={play.fall else 0}>
      if play.fall is not none { <Bubbles key={game.seated.size} game={game}/> }
      <Waste game={game} is_finished={play.is_over} out_of_reach={play.out_of_reach else []}/>
      if hint.glowing is some(seat) {
        <path class="hint" d={outline.rounded(seat.cells(), depth: 0.06)}/>
      }
      if game.landing() is some(landing) {
        <path class="landing" d={outline.rounded(landing.cells(), depth: 0.1)}/>
      }
      <Crow stance={@bird.stance} feet={@bird.feet} tail={@bird.tail}/>
      if game.beak is some(held) {
        if stage.thread(held) is some(thread) { <path class="thread" d={thread}/> }
        <g class="held" key={play.pick_ups}><Pebble stone={held.stone} pose={held.pose}/></g>
      }
    </Pitcher>
  </svg>
}
