// The closed lines of a boundary file: where each ends, and which may go together.
part of boundary

fn Point.is_at(self, other: Point) -> Bool { (@x - other.x).hypot(@y - other.y) <= tolerance }

// Whether the rows from `start` to `end` leave their first corner, and end on it.
spec fn is_closed_line(corners: [Point], start: Int, end: Int) -> Bool {
  0 <= start < end <= corners.size
    and corners[end - 1].is_at(corners[start])
    and any at in start..end { not corners[at].is_at(corners[start]) }
}

// Whether the first `end` rows are one closed line after another.
spec fn are_closed_lines(corners: [Point], end: Int) -> Bool {
  decreases max(end, 0)

  end == 0 or any start in 0..end {
    is_closed_line(corners, start, end) and are_closed_lines(corners, start)
  }
}

// Whether each row is in a closed line, or else just repeats the last one's last corner.
spec fn all_lines_close(corners: [Point]) -> Bool {
  any end in 0..=corners.size {
    are_closed_lines(corners, end)
      and every at in end..corners.size { end > 0 and corners[at].is_at(corners[end - 1]) }
  }
}

// Each line has to come back to its first corner. The rows that are left over may only repeat the
// last one's last corner.
fn split_closed(corners: [Point]) -> List<List<Point>> {
  claim if succeeds { all_lines_close(corners) }

  var lines = List<List<Point>>(), start = 0, has_left = false
  for at, corner in corners {
    invariant are_closed_lines(corners, start) and 0 <= start <= at
    invariant not has_left or any other in start..at { not corners[other].is_at(corners[start]) }

    if not corner.is_at(corners[start]) {
      has_left = true
    } else if has_left {
      lines.push(copy corners[start..at + 1])
      (start, has_left) = (at + 1, false)
    }
  }

  if not corners[start..].all(corner => start > 0 and corner.is_at(corners[start - 1])) {
    after = if lines.is_empty() { "" } else { "after closed line {lines.size}, " }
    fail BadInput {
      message: "{after}the line that starts at {corners[start].describe()} "
        + "never comes back to that corner",
    }
  }

  lines
}

// One of several closed lines, which is a valid boundary by itself.
data Line { number: Size, name: Text, edges: List<Edge>, bounds: Rectangle }

fn Line.new(number: Size, corners: [Point]) -> Line {
  name = "closed line {number}, which starts at {corners[0].describe()}"
  edges = checked_edges(corners, number) catch e {
    fail BadInput { message: "in {name}, {e.message}" }
  }

  var low = corners[0], high = corners[0]
  for corner in corners {
    low = Point { x: min(low.x, corner.x), y: min(low.y, corner.y) }
    high = Point { x: max(high.x, corner.x), y: max(high.y, corner.y) }
  }

  Line { number, name, edges, bounds: Rectangle { low, high } }
}

fn Line.height(self) -> F64 { @bounds.high.y - @bounds.low.y }

// Whether some ground is inside both of two lines, just the first, or just the second.
data Overlay { both: Bool = false, only_first: Bool = false, only_second: Bool = false }

// Only looks at the rows that the first line spans.
fn overlay(first: Line, second: Line) -> Overlay {
  var edges = first.edges + second.edges.filter(edge => edge.bounds().gap_y(first.bounds) == 0.0)
  edges.sort_by(edge => edge.bounds().low.x)

  // A crossing doesn't settle it, since a side may be a spur that encloses nothing.
  var rows = edges.map(edge => edge.from.y)
  each_crossing(edges, (edge, other) => rows.push(edge.crossing_row(other)))
  rows.retain(y => first.bounds.low.y <= y <= first.bounds.high.y)

  var found = Overlay {}, is_in_first = false, is_in_second = false
  sweep(edges, rows, (edge, has_ground_beyond) => {
    if edge.line == first.number {
      is_in_first = not is_in_first
    } else {
      is_in_second = not is_in_second
    }

    if has_ground_beyond {
      if is_in_first and is_in_second { found.both = true }
      if is_in_first and not is_in_second { found.only_first = true }
      if is_in_second and not is_in_first { found.only_second = true }
    }
  })

  found
}

// The y at which another edge, whose ends are on opposite sides of this one, crosses it.
fn Edge.crossing_row(self, other: Edge) -> F64 {
  (before, after) = (@side_of(other.from), @side_of(other.to))
  other.from.y + before / (before - after) * (other.to.y - other.from.y)
}

fn check_pair(a: Line, b: Line) {
  // Starting with the shorter keeps each hole from costing as much as the long line around it.
  if a.height() > b.height() { return check_pair(b, a) }
  found = overlay(a, b)
  if not found.both { return }

  b_sticks_out = found.only_second or overlay(b, a).only_first
  if found.only_first != b_sticks_out { return }
  fault = if b_sticks_out {
    "overlap, and neither is wholly inside the other"
  } else {
    "enclose the same ground"
  }

  fail BadInput { message: "{a.name}, and {b.name}, {fault}" }
}

// Any two lines have to be apart, or else one has to be inside a larger one. They may touch.
fn check_nesting(edit lines: [Line]) {
  lines.sort_by(line => line.bounds.low.x)
  for at, line in lines {
    for other in lines[at + 1..] {
      if other.bounds.low.x >= line.bounds.high.x { break }
      if line.bounds.gap_y(other.bounds) == 0.0 { check_pair(line, other) }
    }
  }
}
