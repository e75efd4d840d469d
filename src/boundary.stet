// The property line, and which columns are far enough inside it to be dug.
import ./cone { Extent }
import ./input { BadInput, Table }
import ./model { Grid, length_text }

pub type Setback = F64 where 0.0 <= it <= 1e9

// A block may touch the setback. This keeps rounding from turning a touch into an overlap.
const tolerance = 1e-6

data Point { x: F64, y: F64 }
data Rectangle { low: Point, high: Point }
data Edge { from: Point, to: Point }

// A closed line that doesn't cross itself.
pub type Boundary { edges: List<Edge> }

pub type Reader { file: Table, corners: List<Point> = [] }

pub fn Reader.new() -> Reader { Reader { file: Table(["x", "y"]) } }

pub fn Reader.add_line(edit self, line: [u8]) {
  if @file.add_line(line) {
    @corners.push(Point { x: @file.coordinate(0), y: @file.coordinate(1) })
  }
}

pub fn Reader.finish(self) -> Boundary {
  @file.end()
  through(@corners)
}

fn through(corners: [Point]) -> Boundary {
  var edges = List.filled_by(corners.size, at => Edge {
    from: corners[at],
    to: corners[(at + 1) % corners.size],
  })

  if edges.all(edge => edge.side_of(corners[0]) == 0.0) {
    fail BadInput { message: "a boundary needs three corners that aren't in a line" }
  }

  // Corners that are out of order would otherwise describe a different property.
  edges.sort_by(edge => edge.bounds().low.x)
  for at, edge in edges {
    for other in edges[at + 1..] {
      if other.bounds().low.x > edge.bounds().high.x { break }
      if edge.separates_ends_of(other) and other.separates_ends_of(edge) {
        fail BadInput { message: "the side {edge.describe()} crosses the side {other.describe()}" }
      }
    }
  }

  if not winds_once(edges) {
    fail BadInput { message: "the boundary crosses itself at a corner, or goes around twice" }
  }

  Boundary { edges }
}

// Whether the line goes around all that it encloses once, and in the same direction. One that only
// touches itself does. Between two corners' rows, each stretch from west to east shows one region.
fn winds_once(edges: [Edge]) -> Bool {
  waiting = edges.sorted_by(edge => edge.bounds().low.y)
  rows = edges.map(edge => edge.from.y).sorted_by(y => y)
  var active = List<Edge>(), next = 0, least = 0, most = 0
  for row in 1..rows.size {
    y = (rows[row - 1] + rows[row]) / 2.0
    while waiting.get(next) is some(edge) and edge.bounds().low.y <= y {
      active.push(edge)
      next += 1
    }

    active.retain(edge => edge.passes(y))
    active.sort_by(edge => edge.x_at(y))
    var turns = 0
    for at in 1..active.size {
      turns += if active[at - 1].to.y > y { 1 } else { -1 }
      if active[at].x_at(y) - active[at - 1].x_at(y) > tolerance {
        (least, most) = (min(least, turns), max(most, turns))
      }
    }
  }

  most - least <= 1
}

// Whether the edge crosses a row. An end that's on the row counts as south of it.
fn Edge.passes(self, y: F64) -> Bool { (@from.y <= y) != (@to.y <= y) }

fn Edge.x_at(self, y: F64) -> F64 {
  @from.x + (y - @from.y) / (@to.y - @from.y) * (@to.x - @from.x)
}

fn Edge.describe(self) -> Text {
  [@from, @to].map(end => "({length_text(end.x)}, {length_text(end.y)})").join(" to ")
}

fn Edge.bounds(self) -> Rectangle {
  Rectangle {
    low: Point { x: min(@from.x, @to.x), y: min(@from.y, @to.y) },
    high: Point { x: max(@from.x, @to.x), y: max(@from.y, @to.y) },
  }
}

// This is positive to the left of the edge's line, and negative to its right.
fn Edge.side_of(self, point: Point) -> F64 {
  (@to.x - @from.x) * (point.y - @from.y) - (@to.y - @from.y) * (point.x - @from.x)
}

fn Edge.separates_ends_of(self, other: Edge) -> Bool {
  @side_of(other.from) * @side_of(other.to) < 0.0
}

fn Edge.distance_to(self, point: Point) -> F64 {
  (run_x, run_y) = (@to.x - @from.x, @to.y - @from.y)
  (x, y) = (point.x - @from.x, point.y - @from.y)
  squared = run_x * run_x + run_y * run_y
  share = if squared == 0.0 { 0.0 } else { ((x * run_x + y * run_y) / squared).clamp(0.0, 1.0) }
  (x - share * run_x).hypot(y - share * run_y)
}

fn Rectangle.distance_to(self, other: Rectangle) -> F64 {
  gap_x = max(max(other.low.x - @high.x, @low.x - other.high.x), 0.0)
  gap_y = max(max(other.low.y - @high.y, @low.y - other.high.y), 0.0)
  gap_x.hypot(gap_y)
}

// Unless they meet, a rectangle and an edge are nearest at a corner of one or an end of the other.
fn Rectangle.is_near(self, edge: Edge, setback: Setback) -> Bool {
  corners = [@low, Point { x: @high.x, y: @low.y }, @high, Point { x: @low.x, y: @high.y }]
  meets = @distance_to(edge.bounds()) == 0.0
    and corners.any(corner => edge.side_of(corner) <= 0.0)
    and corners.any(corner => edge.side_of(corner) >= 0.0)
  meets
    or corners.any(corner => edge.distance_to(corner) < setback)
    or [edge.from, edge.to].any(end => @distance_to(Rectangle { low: end, high: end }) < setback)
}

fn footprint(grid: Grid, across: Int, row: Int) -> Rectangle {
  (half_x, half_y) = (grid.size.x / 2.0 - tolerance, grid.size.y / 2.0 - tolerance)
  Rectangle {
    low: Point { x: grid.x_of(across) - half_x, y: grid.y_of(row) - half_y },
    high: Point { x: grid.x_of(across) + half_x, y: grid.y_of(row) + half_y },
  }
}

// A center is inside if the boundary crosses its row an odd number of times to the west of it.
fn Boundary.centers_inside(self, grid: Grid, extent: Extent) -> List<Bool> {
  var inside = List<Bool>()
  for row in 0..extent.length {
    y = grid.y_of(row)
    crossings = @edges.filter(edge => edge.passes(y)).map(edge => edge.x_at(y)).sorted_by(x => x)
    for across in 0..extent.width {
      inside.push(crossings.partition_point(x => x < grid.x_of(across)) % 2 == 1)
    }
  }

  inside
}

// Returns a range of places along an axis that includes all the cells between two distances from
// the first cell's center.
fn places_between(low: F64, high: F64, side: F64, count: Int) -> (Int, Int) {
  ((low / side - 1.0).to_int_clamped(0, count), (high / side + 2.0).to_int_clamped(0, count))
}

// Says of each column whether all of it is inside the boundary and at least `setback` from it.
pub fn Boundary.clear_columns(self, setback: Setback, grid: Grid, extent: Extent) -> List<Bool> {
  var is_clear = @centers_inside(grid, extent)
  for edge in @edges {
    Rectangle { low, high } = edge.bounds()
    (west, east) =
      places_between(low.x - setback - grid.x, high.x + setback - grid.x, grid.size.x, extent.width)
    (south, north) = places_between(
      low.y - setback - grid.y,
      high.y + setback - grid.y,
      grid.size.y,
      extent.length,
    )
    for row in south..north {
      for across in west..east {
        at = row * extent.width + across
        if is_clear[at] and footprint(grid, across, row).is_near(edge, setback) {
          is_clear[at] = false
        }
      }
    }
  }

  is_clear
}
