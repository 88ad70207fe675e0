// Hatching over what has gone to waste in a pitcher.
import ../rules/game { Game }
import ../rules/outlook
import ./outline

// The hollows show as soon as they're shut in. Dry stone only shows at the end, since until then
// the water may still rise over it.
pub view Waste(game: Game, is_finished: Bool) {
  live hollows = outlook.hollows(game.space, game.puzzle.mark)

  <g class="waste">
    <Hatching id="hollow-hatching" degrees={45}/>
    <Hatching id="dry-hatching" degrees={-45}/>
    for hollow in @hollows key hollow[0] {
      <path class="hollow" fill="url(#hollow-hatching)" d={outline.rounded(hollow, depth: 0.1)}/>
    }
    if is_finished {
      <clipPath id="above-water">
        <rect x="-1" y={-game.surface().height() - 16.0} width="16" height="16"/>
      </clipPath>
      for seated in game.seated key seated.stone {
        <path
          class="dry"
          fill="url(#dry-hatching)"
          clip-path="url(#above-water)"
          d={outline.rounded(seated.cells(), depth: 0.1)}
        />
      }
    }
  </g>
}

view Hatching(id: Literal, degrees: Int) {
  <pattern
    id={id}
    width="0.24"
    height="0.24"
    patternUnits="userSpaceOnUse"
    patternTransform="rotate({degrees})"
  >
    <rect width="0.06" height="0.24"/>
  </pattern>
}
