// The bubbles that a stone leaves as it settles under water.
import ../rules/game { Game }
import ./outline

pub view Bubbles(game: Game) {
  last = game.seated.last() else return
  level = game.surface().height()

  <g class="bubbles">
    for i, cell in last.cells() key i {
      from = outline.center(cell)
      rise = level + from.y
      if rise > 0.0 {
        <circle
          cx={from.x + F64(i % 3 - 1) * 0.25}
          cy={from.y}
          r={0.07 + F64(i % 2) * 0.05}
          style.--rise="{-rise}px"
          style.animation-delay="{250 + i * 90}ms"
        />
      }
    }
  </g>
}
