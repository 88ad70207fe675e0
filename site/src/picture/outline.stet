// Turns cells into curves. In the picture a cell is one unit wide, and y points down from the
// floor.
import ../rules/grid { Cell }

pub data Point { x: F64, y: F64 }
pub Point is vector

pub fn Point.text(self) -> Text { "{@x.to_fixed(2)} {@y.to_fixed(2)}" }

pub fn center(cell: Cell) -> Point { Point { x: F64(cell.x) + 0.5, y: -F64(cell.y) - 0.5 } }

pub fn cell_at(point: Point) -> Cell {
  Cell { x: point.x.floor().to_int_clamped(-99, 99), y: (-point.y).floor().to_int_clamped(-99, 99) }
}

// The edges of a group of cells, as loops with a point at every corner of the grid that they pass.
pub fn loops(cells: [Cell]) -> List<List<Point>> {
  var edges = cells.flat_map(cell => outer_edges(cell, cells))
  var found = List<List<Point>>()
  while edges.pop() is some((start, second)) {
    var corners: List<Cell> = [start]
    var at = second
    while at != start {
      corners.push(at)
      next = edges.find_where(((from, _)) => from == at) else panic("an outline always closes")
      at = edges.swap_remove(next).1
    }

    found.push(corners.map(corner => Point { x: F64(corner.x), y: -F64(corner.y) }))
  }

  found
}

// A corner is named by the cell above it and to its right. The edges run counterclockwise.
fn outer_edges(cell: Cell, cells: [Cell]) -> List<(Cell, Cell)> {
  var edges = List<(Cell, Cell)>()
  var from = cell
  for side in 0..4 {
    to = from.plus(Cell { x: 1, y: 0 }.turned(side))
    if not cells.has(cell.plus(Cell { x: 0, y: -1 }.turned(side))) { edges.push((from, to)) }
    from = to
  }

  edges
}

// The loop with each of its edges moved inward.
pub fn inset(points: [Point], depth: F64) -> List<Point> {
  List.filled_by(points.size, i => {
    across = points[(i + 1) % points.size] - points[(i + points.size - 1) % points.size]
    points[i] + Point { x: across.y.clamp(-1.0, 1.0), y: -across.x.clamp(-1.0, 1.0) } * depth
  })
}

// SVG for a closed curve that rounds off each of the points.
pub fn smooth_loop(points: [Point]) -> Text {
  var path = "M {((points[points.size - 1] + points[0]) / 2.0).text()}"
  for i, point in points {
    path.add(" Q {point.text()} {((point + points[(i + 1) % points.size]) / 2.0).text()}")
  }

  path + " Z"
}

pub fn rounded(cells: [Cell], depth: F64 = 0.0) -> Text {
  loops(cells).map(points => smooth_loop(inset(points, depth))).join(" ")
}
