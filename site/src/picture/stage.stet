// Where things go in the picture of a game: its frame, the crow, and the thread that she holds.
import ../rules/carry { Carry }
import ../rules/game { Game }
import ../rules/grid { Cell }
import ../rules/puzzle { Puzzle }
import ../rules/route
import ../rules/space { Space }
import ../rules/stones { Pose, Stone }
import ./crow { Stance }
import ./outline { Point }
import ./pot { Pot, Side }

// The part of the picture that's on the screen.
pub data Frame { left: F64, top: F64, width: F64, height: F64 }

// `headroom` is how much sky there is above the rim.
pub fn Frame.around(pitcher: Space, headroom: F64) -> Frame {
  shape = Pot(pitcher)
  top = -F64(pitcher.rim) - headroom
  Frame {
    left: shape.min_x() - 1.2,
    top,
    width: shape.max_x() - shape.min_x() + 2.4,
    height: pot.ground - top,
  }
}

// How far above the rim her beak goes, at most.
const highest_beak = 3.85

// How far her beak is from the middle of a cell that she holds by its side.
const side_grip = 0.35

// The pitcher may be made a tenth smaller at most. For the wheel's narrowest, that lets a stone's
// tip pass the frame by about a quarter of a cell, and style.css leaves room for it.
const most_growth = 1.11

// This has room for the crow to hover, and for any of the stones wherever she carries it. The page
// keeps its words and its buttons out of it.
pub fn Frame.for_play(puzzle: Puzzle) -> Frame {
  pitcher = puzzle.pitcher
  shape = Pot(pitcher)
  spread = space.leash + (puzzle.stones.map(arm).max() else 0)
  left = min(shape.outermost(:left), F64(pitcher.mouth - spread))
  right = max(shape.outermost(:right), F64(pitcher.mouth + spread + 1))

  // It moves off center before it grows, since growing makes the pitcher smaller.
  centered = Frame.around(pitcher, highest_beak + crow.hovering_height)
  width = (right - left).clamp(centered.width, centered.width * most_growth)
  spare = width - (right - left)
  edge = if spare < 0.0 { left - spare / 2.0 } else { centered.left.clamp(left - spare, left) }
  Frame { ..centered, left: edge, width }
}

// How many cells a stone can stick out from the one that it's held by.
fn arm(stone: Stone) -> Int {
  cells = stone.cells(Pose { at: Cell { x: 0, y: 0 } })
  cells.map(cell => max(cell.x.abs(), cell.y.abs())).max() else 0
}

// The point that's drawn at a place in a box. The frame is as large as fits, and stands in the
// middle of the box's bottom edge.
pub fn Frame.point_at(self, x: F64, y: F64, box_width: F64, box_height: F64) -> Point {
  scale = min(box_width / @width, box_height / @height)
  Point {
    x: @left + @width / 2.0 + (x - box_width / 2.0) / scale,
    y: @top + @height + (y - box_height) / scale,
  }
}

pub fn Frame.view_box(self) -> Text { "{@left} {@top} {@width} {@height}" }

pub data Bird { stance: Stance, feet: Point, tail: Side }

pub fn bird(game: Game, frame: Frame) -> Bird {
  pitcher = game.puzzle.pitcher
  if game.beak is some(held) { return hovering(held, roomier_side(pitcher), frame) }

  tail = if game.is_won() { side_with_water(game) } else { roomier_side(pitcher) }
  feet = Point {
    x: mouth_middle(pitcher) + (F64(opening(pitcher).size) / 2.0 + 0.3) * tail.sign,
    y: -F64(pitcher.rim),
  }

  Bird { stance: if game.is_won() { :drinking } else { :perched }, feet, tail }
}

fn hovering(held: Carry, usual_tail: Side, frame: Frame) -> Bird {
  var beak = beak_over(held)

  // A wide window has its words to the left of the frame, so she turns round before she gets there.
  tail = if beak.x - side_grip - crow.hovering_length < frame.left {
    Side.right
  } else {
    usual_tail
  }

  // She takes a stone by its side if its top is a cell too high for her.
  highest = -F64(held.space.rim) - highest_beak
  if beak.y < highest - 0.5 {
    beak = Point { x: beak.x + side_grip * tail.sign, y: highest }
  }

  Bird { stance: :hovering, feet: crow.feet_for_beak(beak, tail), tail }
}

fn opening(pitcher: Space) -> List<Cell> {
  pitcher.open.keys().filter(cell => cell.y == pitcher.rim - 1)
}

fn mouth_middle(pitcher: Space) -> F64 { middle_of(opening(pitcher)) }
fn middle_of(cells: [Cell]) -> F64 { cells.sum(cell => outline.center(cell).x) / F64(cells.size) }

// She keeps her tail over the body of the pitcher, where the frame has room for it.
fn roomier_side(pitcher: Space) -> Side {
  if mouth_middle(pitcher) > middle_of(pitcher.open.keys()) + 0.1 { :left } else { :right }
}

fn side_with_water(game: Game) -> Side {
  pitcher = game.puzzle.pitcher
  pool = game.space.open.keys().filter(cell => cell.y == game.puzzle.mark - 1)
  if pool.is_empty() { return roomier_side(pitcher) }
  if middle_of(pool) < mouth_middle(pitcher) { :left } else { :right }
}

// She holds a stone by its top while it's in the open, and stays over the mouth once it has gone
// in.
fn beak_over(held: Carry) -> Point {
  grip = held.pose.at
  top = held.cells().filter(cell => cell.x == grip.x).max_by(cell => cell.y) else grip
  rim = held.space.rim
  x = if grip.y >= rim - 1 { grip.x } else { held.space.mouth }
  Point { x: F64(x) + 0.5, y: -F64(max(top.y, rim)) - 0.85 }
}

// SVG for the thread from her beak to a stone that she has lowered. It's none while she holds the
// stone itself.
pub fn thread(held: Carry) -> Text? {
  if held.cells().any(cell => cell.x == held.pose.at.x and cell.y >= held.space.rim) { return none }

  // The thread goes the way that the smallest stone would, and is then pulled tight.
  var lead = Carry(:pip, held.space)
  var points: List<Point> = [beak_over(held)]
  for move in route.toward(lead, held.pose.at) {
    _ = lead.move(move)
    if lead.pose.at.y < held.space.rim { points.push(outline.center(lead.pose.at)) }
  }

  "M " + pulled_tight(points, held.space).map(point => point.text()).join(" L ")
}

fn pulled_tight(points: [Point], space: Space) -> List<Point> {
  var bends: List<Point> = [points[0]]
  for i in 2..points.size {
    if not is_in_sight(bends[bends.size - 1], points[i], space) { bends.push(points[i - 1]) }
  }

  bends + [points[points.size - 1]]
}

fn is_in_sight(from: Point, to: Point, space: Space) -> Bool {
  samples = 60
  for i in 0..=samples {
    if not space.is_clear(outline.cell_at(from + (to - from) * (F64(i) / F64(samples)))) {
      return false
    }
  }

  true
}
