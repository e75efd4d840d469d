// Whether a boundary file's lines are valid: where each ends, whether it's sound by itself, and
// which may go together.
part of boundary

fn through(corners: [Point]) -> Boundary {
  closed = split_closed(corners)
  if closed.is_empty() { fail no_ground() }

  var lines = List<Line>()
  for at, rows in closed {
    line = Line(at + 1, rows)
    line.check() catch e {
      fail if closed.size == 1 { e } else { BadInput { message: "in {line.name}, {e.message}" } }
    }

    lines.push(line)
  }

  check_nesting(edit lines)
  Boundary { edges: lines.flat_map(line => line.edges) }
}

fn no_ground() -> BadInput {
  BadInput { message: "the boundary doesn't enclose any ground" }
}

fn Point.describe(self) -> Text { "({length_text(@x)}, {length_text(@y)})" }
fn Edge.describe(self) -> Text { "{@from.describe()} to {@to.describe()}" }

fn Point.is_at(self, other: Point) -> Bool { (@x - other.x).hypot(@y - other.y) <= tolerance }

// Whether the rows from `start` to `end` leave their first corner, and end on it.
spec fn is_closed_line(corners: [Point], start: Int, end: Int) -> Bool {
  0 <= start < end <= corners.size
    and corners[end - 1].is_at(corners[start])
    and any at in start..end { not corners[at].is_at(corners[start]) }
}

// Whether the first `end` rows are one closed line after another.
spec fn are_closed_lines(corners: [Point], end: Int) -> Bool {
  decreases max(end, 0)

  end == 0 or any start in 0..end {
    is_closed_line(corners, start, end) and are_closed_lines(corners, start)
  }
}

// Whether each row is in a closed line, or else just repeats the last one's last corner.
spec fn all_lines_close(corners: [Point]) -> Bool {
  any end in 0..=corners.size {
    are_closed_lines(corners, end)
      and every at in end..corners.size { end > 0 and corners[at].is_at(corners[end - 1]) }
  }
}

// Each line has to come back to its first corner. The rows that are left over may only repeat the
// last one's last corner.
fn split_closed(corners: [Point]) -> List<List<Point>> {
  claim if succeeds { all_lines_close(corners) }

  var lines = List<List<Point>>(), start = 0, has_left = false
  for at, corner in corners {
    invariant are_closed_lines(corners, start) and 0 <= start <= at
    invariant not has_left or any other in start..at { not corners[other].is_at(corners[start]) }

    if not corner.is_at(corners[start]) {
      has_left = true
    } else if has_left {
      lines.push(copy corners[start..at + 1])
      (start, has_left) = (at + 1, false)
    }
  }

  if not corners[start..].all(corner => start > 0 and corner.is_at(corners[start - 1])) {
    after = if lines.is_empty() { "" } else { "after closed line {lines.size}, " }
    fail BadInput {
      message: "{after}the line that starts at {corners[start].describe()} "
        + "never comes back to that corner",
    }
  }

  // A repeat may be a millionth off, which can decide a block at the very edge of the setback. It
  // counts as a corner if the file has just one line, so leaving it out would change some pits.
  if lines.size == 1 { lines[0].extend(corners[start..]) }
  lines
}

// A closed line. Its edges are in the order of their west ends.
data Line { number: Size, name: Text, edges: List<Edge>, bounds: Rectangle }

fn Line.new(number: Size, corners: [Point]) -> Line {
  name = "closed line {number}, which starts at {corners[0].describe()}"

  // The last corner may be a millionth from the first, so a last edge joins them. A row that passed
  // through that gap would have its inside and outside swapped.
  var edges = List.filled_by(corners.size, at => Edge {
    from: corners[at],
    to: corners[(at + 1) % corners.size],
    line: number,
  })

  edges.sort_by(edge => edge.bounds().low.x)

  var low = corners[0], high = corners[0]
  for corner in corners {
    low = Point { x: min(low.x, corner.x), y: min(low.y, corner.y) }
    high = Point { x: max(high.x, corner.x), y: max(high.y, corner.y) }
  }

  Line { number, name, edges, bounds: Rectangle { low, high } }
}

// A line has to enclose some ground and not cross itself. Corners that are out of order would
// otherwise describe a different property.
fn Line.check(self) {
  each_crossing(@edges, (edge, other) => {
    fail BadInput { message: "the side {edge.describe()} crosses the side {other.describe()}" }
  })

  match count_turns(@edges) {
    0 => fail no_ground()
    1 => {}
    else => fail BadInput {
      message: "the boundary crosses itself at a corner, or goes around twice",
    }
  }
}

fn Edge.touches(self, point: Point) -> Bool { @distance_to(point) <= tolerance }

fn Edge.separates_ends_of(self, other: Edge) -> Bool {
  @side_of(other.from) * @side_of(other.to) < 0.0
    and not @touches(other.from)
    and not @touches(other.to)
}

// The edges have to be in the order of their west ends.
fn each_crossing<E>(edges: [Edge], visit: fn(Edge, Edge) fails E) {
  for at, edge in edges {
    for other in edges[at + 1..] {
      if other.bounds().low.x > edge.bounds().high.x { break }
      if edge.separates_ends_of(other) and other.separates_ends_of(edge) { visit(edge, other) }
    }
  }
}

// The most times that the line goes around any region clockwise, plus the most the other way.
// That's 1 for a line that only touches itself.
fn count_turns(edges: [Edge]) -> Int {
  var turns = 0, least = 0, most = 0
  sweep(edges, edges.map(edge => edge.from.y), (edge, has_ground_beyond) => {
    turns += if edge.to.y > edge.from.y { 1 } else { -1 }
    if has_ground_beyond { (least, most) = (min(least, turns), max(most, turns)) }
  })

  most - least
}

// Goes from west to east, halfway between each of `rows` and the next. It visits each edge that it
// passes, and says whether there's ground between that one and the next. If no edges end or cross
// between the rows, that shows every region.
fn sweep(edges: [Edge], take rows: List<F64>, visit: fn(Edge, Bool)) {
  waiting = edges.sorted_by(edge => edge.bounds().low.y)
  rows.sort_by(y => y)
  var active = List<Edge>(), next = 0
  for row in 1..rows.size {
    // So thin a strip is only rounding, between sides that touch along a row.
    if rows[row] - rows[row - 1] <= tolerance { continue }
    y = (rows[row - 1] + rows[row]) / 2.0
    while waiting.get(next) is some(edge) and edge.bounds().low.y <= y {
      active.push(edge)
      next += 1
    }

    active.retain(edge => edge.passes(y))
    active.sort_by(edge => edge.x_at(y))
    for at, west in active {
      has_ground_beyond = active.get(at + 1) is some(east)
        and not west.touches(Point { x: east.x_at(y), y })
        and not east.touches(Point { x: west.x_at(y), y })
      visit(west, has_ground_beyond)
    }
  }
}

fn Line.height(self) -> F64 { @bounds.high.y - @bounds.low.y }

// Whether some ground is inside both of two lines, just the first, or just the second.
data Overlay { both: Bool = false, only_first: Bool = false, only_second: Bool = false }

// Only looks at the rows that the first line spans.
fn overlay(first: Line, second: Line) -> Overlay {
  var edges = first.edges + second.edges.filter(edge => edge.bounds().gap_y(first.bounds) == 0.0)
  edges.sort_by(edge => edge.bounds().low.x)

  // A crossing doesn't settle it, since a side may be a spur that encloses nothing.
  var rows = edges.map(edge => edge.from.y)
  each_crossing(edges, (edge, other) => rows.push(edge.crossing_row(other)))
  rows.retain(y => first.bounds.low.y <= y <= first.bounds.high.y)

  var found = Overlay {}, is_in_first = false, is_in_second = false
  sweep(edges, rows, (edge, has_ground_beyond) => {
    if edge.line == first.number {
      is_in_first = not is_in_first
    } else {
      is_in_second = not is_in_second
    }

    if has_ground_beyond {
      if is_in_first and is_in_second { found.both = true }
      if is_in_first and not is_in_second { found.only_first = true }
      if is_in_second and not is_in_first { found.only_second = true }
    }
  })

  found
}

// The y at which another edge, whose ends are on opposite sides of this one, crosses it.
fn Edge.crossing_row(self, other: Edge) -> F64 {
  (before, after) = (@side_of(other.from), @side_of(other.to))
  other.from.y + before / (before - after) * (other.to.y - other.from.y)
}

fn check_pair(a: Line, b: Line) {
  // Starting with the shorter keeps each hole from costing as much as the long line around it.
  if a.height() > b.height() { return check_pair(b, a) }
  found = overlay(a, b)
  if not found.both { return }

  b_sticks_out = found.only_second or overlay(b, a).only_first
  if found.only_first != b_sticks_out { return }
  fault = if b_sticks_out {
    "overlap, and neither is wholly inside the other"
  } else {
    "enclose the same ground"
  }

  fail BadInput { message: "{a.name}, and {b.name}, {fault}" }
}

// Any two lines have to be apart, or else one has to be inside a larger one. They may touch.
fn check_nesting(edit lines: [Line]) {
  lines.sort_by(line => line.bounds.low.x)
  for at, line in lines {
    for other in lines[at + 1..] {
      if other.bounds.low.x >= line.bounds.high.x { break }
      if line.bounds.gap_y(other.bounds) == 0.0 { check_pair(line, other) }
    }
  }
}
