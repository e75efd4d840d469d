// The property's lines, and which columns are far enough inside them to be dug. parcels.stet
// decides whether the lines are valid.
part parcels

import ./cone { Extent }
import ./input { BadInput, Column, Table }
import ./model { Grid, length_text }

pub type Setback = F64 where 0.0 <= it <= 1e9

// A block may touch the setback, and the boundary may touch itself. This keeps rounding from
// turning a touch into an overlap.
const tolerance = 1e-6

data Point { x: F64, y: F64 }
data Rectangle { low: Point, high: Point }

// `line` is the number of the closed line that it's a side of.
data Edge { from: Point, to: Point, line: Size }

// The sides of one or more closed lines. The property is the ground inside an odd number of them.
pub type Boundary { edges: List<Edge> }

pub type Reader { file: Table, x: Column, y: Column, corners: List<Point> = [] }

pub fn Reader.new() -> Reader {
  var file = Table()
  (x, y) = (file.add_column("x"), file.add_column("y"))
  Reader { file, x, y }
}

pub fn Reader.add_line(edit self, line: [u8]) {
  if @file.add_line(line) {
    @corners.push(Point { x: @file.coordinate(@x), y: @file.coordinate(@y) })
  }
}

pub fn Reader.finish(self) -> Boundary {
  claim if succeeds { all_lines_close(@corners) }

  @file.end()
  through(@corners)
}

// Whether the edge crosses a row. An end that's on the row counts as south of it.
fn Edge.passes(self, y: F64) -> Bool { (@from.y <= y) != (@to.y <= y) }

fn Edge.x_at(self, y: F64) -> F64 {
  @from.x + (y - @from.y) / (@to.y - @from.y) * (@to.x - @from.x)
}

fn Edge.bounds(self) -> Rectangle {
  Rectangle {
    low: Point { x: min(@from.x, @to.x), y: min(@from.y, @to.y) },
    high: Point { x: max(@from.x, @to.x), y: max(@from.y, @to.y) },
  }
}

// This is positive to the left of the edge's line, and negative to its right.
fn Edge.side_of(self, point: Point) -> F64 {
  (@to.x - @from.x) * (point.y - @from.y) - (@to.y - @from.y) * (point.x - @from.x)
}

fn Edge.distance_to(self, point: Point) -> F64 {
  (run_x, run_y) = (@to.x - @from.x, @to.y - @from.y)
  (x, y) = (point.x - @from.x, point.y - @from.y)
  squared = run_x * run_x + run_y * run_y
  share = if squared == 0.0 { 0.0 } else { ((x * run_x + y * run_y) / squared).clamp(0.0, 1.0) }
  (x - share * run_x).hypot(y - share * run_y)
}

fn Rectangle.gap_x(self, other: Rectangle) -> F64 {
  max(max(other.low.x - @high.x, @low.x - other.high.x), 0.0)
}

fn Rectangle.gap_y(self, other: Rectangle) -> F64 {
  max(max(other.low.y - @high.y, @low.y - other.high.y), 0.0)
}

fn Rectangle.distance_to(self, other: Rectangle) -> F64 { @gap_x(other).hypot(@gap_y(other)) }

// Unless they meet, a rectangle and an edge are nearest at a corner of one or an end of the other.
fn Rectangle.is_near(self, edge: Edge, setback: Setback) -> Bool {
  corners = [@low, Point { x: @high.x, y: @low.y }, @high, Point { x: @low.x, y: @high.y }]
  meets = @distance_to(edge.bounds()) == 0.0
    and corners.any(corner => edge.side_of(corner) <= 0.0)
    and corners.any(corner => edge.side_of(corner) >= 0.0)
  meets
    or corners.any(corner => edge.distance_to(corner) < setback)
    or [edge.from, edge.to].any(end => @distance_to(Rectangle { low: end, high: end }) < setback)
}

fn footprint(grid: Grid, across: Int, row: Int) -> Rectangle {
  (half_x, half_y) = (grid.size.x / 2.0 - tolerance, grid.size.y / 2.0 - tolerance)
  Rectangle {
    low: Point { x: grid.x_of(across) - half_x, y: grid.y_of(row) - half_y },
    high: Point { x: grid.x_of(across) + half_x, y: grid.y_of(row) + half_y },
  }
}

// A center is inside if the lines cross its row an odd number of times to the west of it.
fn Boundary.centers_inside(self, grid: Grid, extent: Extent) -> List<Bool> {
  claim result.size == extent.width * extent.length

  var inside = List<Bool>()
  for row in 0..extent.length {
    y = grid.y_of(row)
    crossings = @edges.filter(edge => edge.passes(y)).map(edge => edge.x_at(y)).sorted_by(x => x)
    for across in 0..extent.width {
      inside.push(crossings.partition_point(x => x < grid.x_of(across)) % 2 == 1)
    }
  }

  inside
}

// Whether a side of the property comes within the setback of a column.
fn rules_out(edge: Edge, setback: Setback, grid: Grid, across: Int, row: Int) -> Bool {
  (column, bounds) = (footprint(grid, across, row), edge.bounds())
  column.gap_x(bounds) <= setback
    and column.gap_y(bounds) <= setback
    and column.is_near(edge, setback)
}

// Returns the range of places that a side could rule out, along one axis.
inline fn places_near(count: Size, is_near: fn(Int) -> Bool) -> (Int, Int) {
  var start = 0, end = Int(count)
  while start < end and not is_near(start) { start += 1 }
  while start < end and not is_near(end - 1) { end -= 1 }
  (start, end)
}

data Window { west: Int, east: Int, south: Int, north: Int }

fn window_around(edge: Edge, setback: Setback, grid: Grid, extent: Extent) -> Window {
  claim 0 <= result.west <= result.east <= extent.width
  claim 0 <= result.south <= result.north <= extent.length
  claim every row in 0..extent.length {
    every across in 0..extent.width {
      if rules_out(edge, setback, grid, across, row) {
        result.west <= across < result.east and result.south <= row < result.north
      }
    }
  }

  bounds = edge.bounds()
  (west, east) =
    places_near(extent.width, across => footprint(grid, across, 0).gap_x(bounds) <= setback)
  (south, north) =
    places_near(extent.length, row => footprint(grid, 0, row).gap_y(bounds) <= setback)
  Window { west, east, south, north }
}

fn rule_out(edit is_clear: [Bool], edge: Edge, setback: Setback, grid: Grid, extent: Extent) {
  require is_clear.size == extent.width * extent.length
  spec out = range_list(0, is_clear.size)
    .map(at => rules_out(edge, setback, grid, at % extent.width, at / extent.width))
  claim every at, is_left in is_clear { is_left == ((old is_clear)[at] and not out[at]) }

  width = extent.width
  Window { west, east, south, north } = window_around(edge, setback, grid, extent)

  for row in south..north {
    invariant every at, is_left in is_clear {
      is_left == ((old is_clear)[at] and not (at / width < row and out[at]))
    }

    for across in west..east {
      at = row * width + across
      if is_clear[at] and rules_out(edge, setback, grid, across, row) { is_clear[at] = false }
    }
  }
}

// Says of each column whether all of it is inside the boundary and at least `setback` from it.
pub fn Boundary.clear_columns(self, setback: Setback, grid: Grid, extent: Extent) -> List<Bool> {
  spec inside = @centers_inside(grid, extent)
  claim result.size == extent.width * extent.length

  // No side is overlooked, and no column is ruled out for any other reason.
  claim every at, is_clear in result {
    is_clear
      == (inside[at] and not any edge in @edges {
        rules_out(edge, setback, grid, at % extent.width, at / extent.width)
      })
  }

  var is_clear = @centers_inside(grid, extent)
  for done, edge in @edges {
    invariant every at, is_left in is_clear {
      is_left
        == (inside[at] and not any earlier in @edges[..done] {
          rules_out(earlier, setback, grid, at % extent.width, at / extent.width)
        })
    }

    rule_out(edit is_clear, edge, setback, grid, extent)
  }

  is_clear
}
