// A stone, drawn as a worn pebble that keeps to its cells.
import random
import ../rules/grid { Cell }
import ../rules/stones { Pose, Stone }
import ./outline { Point }

// The paths are drawn about the middle of the cell that the stone is held by.
data Look { edge: Text, face: Text, specks: Text }

const looks: List<Look> = Stone.all.map(look_of)
const tints = 7

fn look_of(stone: Stone) -> Look {
  var rng = random.new(Int(stone))
  grip = Cell { x: 0, y: 0 }
  cells = stone.cells(Pose { at: grip })
  var edge = List<Point>(), face = List<Point>()
  corners = outline.loops(cells)[0].map(corner => corner - outline.center(grip))
  for i, point in outline.inset(corners, 0.06) {
    wear = scatter(edit rng, 0.07)
    edge.push(point + wear)
    face.push(outline.inset(corners, 0.19)[i] + wear + scatter(edit rng, 0.04))
  }

  var specks = ""
  for cell in cells + cells + cells {
    speck = outline.center(cell) - outline.center(grip) + scatter(edit rng, 0.27)
    specks.add("M {speck.text()} l {scatter(edit rng, 0.04).text()} ")
  }

  Look { edge: outline.smooth_loop(edge), face: outline.smooth_loop(face), specks }
}

fn scatter(edit rng: random.Rng, most: F64) -> Point {
  Point { x: rng.float() * 2.0 - 1.0, y: rng.float() * 2.0 - 1.0 } * most
}

// The stone turns, but its lit face is always set off toward the sun.
pub view Pebble(stone: Stone, pose: Pose) {
  live at = outline.center(pose.at)
  live degrees = pose.turns * -90
  look = looks[Int(stone)]

  <g
    class="pebble tint-{Int(stone) % tints}"
    data-stone={stone.name}
    style.transform="translate({@at.x}px, {@at.y}px)"
  >
    <path class="edge" d={look.edge} style.transform="rotate({@degrees}deg)"/>
    <g transform="translate(-0.035 -0.055)">
      <g class="lit" style.transform="rotate({@degrees}deg)">
        <path class="face" d={look.face}/>
        <path class="specks" d={look.specks}/>
      </g>
    </g>
  </g>
}
