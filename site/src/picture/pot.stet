// The outside of a pitcher, which is worked out from the hollow inside it.
import ../rules/grid { Cell }
import ../rules/space { Space }
import ./outline { Point }

const wall = 0.85
const samples_a_row = 4

// As in pitcher.css.
const handle_width = 0.62

// How far the foot is below the floor of the hollow.
pub const ground = 1.0

// Which way something lies from the middle, as a sign for x.
pub table Side | sign: F64 {
  left         | -1.0
  right        | 1.0
}

// `left` and `right` trace the two sides, from the foot up to the rim.
pub data Pot { left: List<Point>, right: List<Point>, handle_side: Side }

pub fn Pot.new(pitcher: Space) -> Pot {
  left = profile(pitcher, :left)
  right = profile(pitcher, :right)

  // The handle goes where the belly sticks out furthest from the neck.
  is_left = bulge(left, :left) > bulge(right, :right) + 0.1
  Pot { left, right, handle_side: if is_left { :left } else { :right } }
}

fn bulge(side: [Point], which: Side) -> F64 {
  (side.map(point => point.x * which.sign).max() else 0.0) - side[side.size - 1].x * which.sign
}

// One side is smoothed again and again, as on a wheel, but is never let in too near to the hollow.
fn profile(pitcher: Space, side: Side) -> List<Point> {
  heights =
    List.filled_by((pitcher.rim + 1) * samples_a_row + 1, i => F64(i) / F64(samples_a_row) - ground)
  least = heights.map(height => clearance(pitcher, side, height))
  var reach = least.map(it => it + 0.2)
  for _ in 0..14 {
    reach = List.filled_by(reach.size, i => max(smoothed(reach, i), least[i] - 0.3))
  }

  List.filled_by(reach.size, i => {
    out = smoothed(reach, i) + flare(F64(pitcher.rim) - heights[i])
    Point { x: out * side.sign, y: -heights[i] }
  })
}

// The lip curls outward.
fn flare(below_rim: F64) -> F64 {
  curl = max(1.2 - below_rim, 0.0)
  curl * curl * 0.33
}

fn smoothed(values: [F64], i: Int) -> F64 {
  if i == 0 or i == values.size - 1 { return values[i] }
  (values[i - 1] + values[i] + values[i + 1]) / 3.0
}

// How far out the side has to be at this height, for the wall to be thick enough round every cell.
fn clearance(pitcher: Space, side: Side, height: F64) -> F64 {
  radius = wall + 0.5
  reaches = pitcher.open.filter_map(cell => {
    middle = outline.center(cell)
    rise = (height + middle.y).abs()
    if rise > radius + 0.2 { return none }
    some(middle.x * side.sign + max(radius * radius - rise * rise, 0.0).sqrt())
  })

  reaches.max() else panic("every row of a pitcher has some hollow")
}

pub fn Pot.min_x(self) -> F64 { @left.map(point => point.x).min() else 0.0 }
pub fn Pot.max_x(self) -> F64 { @right.map(point => point.x).max() else 0.0 }

pub fn Pot.side(self, side: Side) -> [Point] {
  if side == :left { @left } else { @right }
}

// Where a side meets the rim.
pub fn Pot.lip(self, side: Side) -> Point { @side(side)[@left.size - 1] }

pub fn Pot.body(self) -> Text { outline.smooth_loop(@left + @right.reversed()) }

// The handle runs from under the lip to the shoulder, and is drawn out toward `far`.
data Handle { top: Point, bottom: Point, far: F64 }

fn Pot.handle_curve(self) -> Handle {
  side = @side(@handle_side)
  out = Point { x: @handle_side.sign, y: 0.0 }
  top = side[side.size - 4] - out * 0.3
  bottom = side[side.size - 4 * samples_a_row - 2] - out * 0.3
  Handle { top, bottom, far: max(top.x * out.x + 2.6, bottom.x * out.x + 1.5) * out.x }
}

// How far out the pitcher goes on one side, with its handle, and a little to spare.
pub fn Pot.outermost(self, side: Side) -> F64 {
  var out = @side(side).map(point => point.x * side.sign).max() else 0.0
  if side == @handle_side {
    // A curve gets at most three quarters of the way to its control points.
    Handle { top, bottom, far } = @handle_curve()
    ends = max(top.x * side.sign, bottom.x * side.sign)
    out = max(out, 0.25 * ends + 0.75 * far * side.sign + handle_width / 2.0)
  }

  (out + 0.1) * side.sign
}

pub fn Pot.handle(self) -> Text {
  Handle { top, bottom, far } = @handle_curve()
  "M {top.text()} C {far} {top.y - 0.7} {far} {bottom.y - 1.0} {bottom.text()}"
}

// The hollow goes on above the rim, so that the mouth is open and not rounded off.
pub fn cavity(pitcher: Space) -> Text {
  opening = pitcher.open.keys().filter(cell => cell.y == pitcher.rim - 1)
  outline.rounded(
    pitcher.open.keys() + opening.map(cell => Cell { x: cell.x, y: pitcher.rim }),
    depth: -0.03,
  )
}
