// Marks on what has gone to waste in a pitcher.
import ../rules/game { Game }
import ../rules/grid { Cell }
import ../rules/tally
import ./outline

// The hollows show as soon as they're shut in. Dry stone only shows at the end, since until then
// the water may still rise over it.
pub view Waste(game: Game, is_finished: Bool, out_of_reach: [Cell]) {
  live hollows = tally.hollows(game.space, game.puzzle.mark)

  <g class="waste">
    <Hatching id="hollow-hatching" degrees={45}/>
    <Hatching id="dry-hatching" degrees={-45}/>
    for hollow in @hollows key hollow[0] {
      <path class="hollow" fill="url(#hollow-hatching)" d={outline.rounded(hollow, depth: 0.1)}/>
    }
    for cell in out_of_reach key cell { <Cross cell={cell}/> }
    if is_finished {
      <clipPath id="above-water">
        <rect x="-1" y={-game.surface().height() - 16.0} width="16" height="16"/>
      </clipPath>
      for seated in game.seated key seated.stone {
        <path
          class="dry"
          fill="url(#dry-hatching)"
          clip-path="url(#above-water)"
          d={outline.rounded(seated.cells(), depth: 0.1)}
        />
      }
    }
  </g>
}

view Cross(cell: Cell) {
  live at = outline.center(cell)

  <path class="out-of-reach" d="M {@at.text()} m -0.24 -0.24 l 0.48 0.48 m 0 -0.48 l -0.48 0.48"/>
}

view Hatching(id: Literal, degrees: Int) {
  <pattern
    id={id}
    width="0.24"
    height="0.24"
    patternUnits="userSpaceOnUse"
    patternTransform="rotate({degrees})"
  >
    <rect width="0.06" height="0.24"/>
  </pattern>
}
