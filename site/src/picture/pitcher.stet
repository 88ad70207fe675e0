// A pitcher, cut open to show its water and its stones.
import ../rules/game { Game }
import ../rules/puzzle { Puzzle }
import ./outline
import ./pebble { Pebble }
import ./pot { Pot }

// `id` keeps this picture's clips apart from another's. The children are drawn among the stones, so
// that the water tints whatever part of them it covers. The last stone is seen to fall `fall` rows.
pub view Pitcher(game: Game, id: Int, fall: Int = 0, children: view()) {
  live puzzle = game.puzzle
  live shape = Pot(@puzzle.pitcher)
  live dots = dots_in(@puzzle)
  live level = game.surface().height()

  <g class="pitcher">
    <Clay puzzle={@puzzle} shape={@shape} id={id}/>
    <g clip-path="url(#hollow-{id})">
      <g class="tide" style.transform="translateY({-@level}px)">
        <rect class="deep" x="-1" width="16" height="16"/>
      </g>
    </g>
    <path class="dots" d={@dots}/>
    <g class="seated">
      for i, seated in game.seated key seated.stone {
        <g class.falling={fall > 0 and i == game.seated.size - 1} style.--fall={fall}>
          <Pebble stone={seated.stone} pose={seated.pose}/>
        </g>
      }
    </g>
    children()
    <g class="over" clip-path="url(#hollow-{id})">
      <g class="tide" style.transform="translateY({-@level}px)">
        <rect class="water" x="-1" width="16" height="16"/>
        <path class="surface" d="M -2 0 q 0.5 -0.07 1 0{" t 1 0".repeat(17)}"/>
      </g>
      <path class="mark" d="M -1 {-@puzzle.mark} h 16"/>
    </g>
  </g>
}

view Clay(puzzle: Puzzle, shape: Pot, id: Int) {
  live rim = F64(puzzle.pitcher.rim)
  live body = shape.body()
  live cavity = pot.cavity(puzzle.pitcher)
  live middle = (shape.left[0].x + shape.right[0].x) / 2.0
  live foot = shape.right[0].x - shape.left[0].x

  <clipPath id="body-{id}"><path d={@body}/></clipPath>
  <clipPath id="hollow-{id}"><path d={@cavity}/></clipPath>
  <ellipse class="shadow" cx={@middle + 0.7} cy={pot.ground} rx={@foot / 2.0 + 2.0} ry="0.28"/>
  <path class="handle" d={shape.handle()}/>
  <path class="handle-light" d={shape.handle()}/>
  <rect
    class="foot"
    x={@middle - @foot / 2.0 - 0.45}
    y={pot.ground - 0.3}
    width={@foot + 0.9}
    height="0.38"
    rx="0.17"
  />
  <g clip-path="url(#body-{id})">
    <path class="clay" d={@body}/>
    <path class="clay-light" d={@body} transform="translate(-0.3 -0.12)"/>
    <Band y={0.6}/>
    <Band y={1.45 - @rim}/>
    <Band y={-(@rim * 0.42).floor()}/>
    <path class="glaze" d="M -2 {0.12 - @rim} h 18"/>
    <path class="clay-edge" d={@body}/>
    <path class="inside" d={@cavity}/>
  </g>
}

// A painted band of zigzags.
view Band(y: F64) {
  <path class="band" d="M -2 {y} h 18"/>
  <path class="zigzag" d="M -2 {y + 0.09}{" l 0.2 -0.18 l 0.2 0.18".repeat(45)}"/>
}

// A faint dot for each cell, by which to judge what will fit.
fn dots_in(puzzle: Puzzle) -> Text {
  puzzle.pitcher.open.map(cell => outline.rounded([cell], depth: 0.42)).join(" ")
}
