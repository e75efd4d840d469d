// Testing a pit's walls, and finding how deep any pit can be. Both work on a whole row of columns
// at a time, in vector code.
part of site

// A floor for each column, by row and then from west to east.
type Rows = List<List<Depth>>

spec fn Site.fits(self, rows: Rows) -> Bool {
  rows.size == @cone.extent.length and every row in rows { row.size == @cone.extent.width }
}

fn Site.rows_of(self, floors: [Int]) -> Rows {
  proved require @is_in_bounds(floors)
  claim @fits(result)
  claim every y, row in result {
    every x, floor in row { floor == floors[@column_at(x, y)] }
  }

  List.filled_by(@cone.extent.length, y => {
    List.filled_by(@cone.extent.width, x => Depth(floors[@column_at(x, y)]))
  })
}

fn Site.column_at(self, x: Int, y: Int) -> Size {
  require 0 <= x < @cone.extent.width, 0 <= y < @cone.extent.length
  claim result < @columns.size
  claim result % @cone.extent.width == x, result / @cone.extent.width == y

  y * @cone.extent.width + x
}

// Whether the walls stand from each column of `row` to each of `others`, which is `north` of it.
spec fn stands_toward(cone: Cone, row: [Depth], others: [Depth], north: cone.Shift) -> Bool {
  row.size == cone.extent.width and others.size == row.size and every x, floor in row {
    every at, other in others { Int(floor) - other <= cone.rise(at - x, north) }
  }
}

spec fn row_stands(cone: Cone, rows: Rows, y: Int) -> Bool {
  0 <= y < rows.size <= cone.extent.length
    and every at, others in rows { stands_toward(cone, rows[y], others, at - y) }
}

proof fn rows_match_columns(site: Site, floors: [Int], rows: Rows) {
  require site.is_in_bounds(floors), site.fits(rows)
  require every y, row in rows {
    every x, floor in row { floor == floors[site.column_at(x, y)] }
  }

  claim site.allows(floors) == every y in 0..rows.size { row_stands(site.cone, rows, y) }

  width = site.cone.extent.width
  prove every at in 0..floors.size {
    0 <= at / width < rows.size
      and site.column_at(at % width, at / width) == at
      and rows[at / width][at % width] == floors[at]
  }
}

// Tests the pit against the whole cone, and not just the steps that the search follows.
pub fn Site.check_walls(self, floors: [Int]) -> Bool {
  claim result == @allows(floors)

  if floors.size != @columns.size { return false }
  for at, floor in floors {
    if not (0 <= floor <= @limits[at]) { return false }
  }

  rows = @rows_of(floors)
  proof rows_match_columns(self, floors, rows)
  parallel.filled_by(rows.size, y => @check_row(rows, y)).all(stands => stands)
}

// Only the rows within the cone's reach have to be looked at.
fn Site.check_row(self, rows: Rows, y: Int) -> Bool {
  proved require @fits(rows), 0 <= y < rows.size
  proved require every floor in rows[y] { floor <= @cone.extent.levels }
  claim result == row_stands(@cone, rows, y)

  spans = spans_below(rows[y])
  for at in max(y - @cone.reach_y, 0)..min(y + @cone.reach_y + 1, rows.size) {
    if not check_toward(@cone, rows[y], spans, rows[at], at - y) { return false }
  }

  true
}

data Span { first: Size, last: Size }

spec fn covers(spans: [Span], row: [Depth]) -> Bool {
  (every span in spans { span.last < row.size }) and every x, floor in row {
    floor <= spans.size and every level in 0..floor { spans[level].first <= x <= spans[level].last }
  }
}

// For each level that the row goes below, the first and the last column that do.
fn spans_below(row: [Depth]) -> List<Span> {
  claim covers(result, row)

  var spans = List<Span>()
  for x, floor in row {
    invariant covers(spans, row[..x]), every span in spans { span.first < x }

    spans.grow_to(floor, Span { first: x, last: x })
    for level in 0..floor { spans[level].last = x }
  }

  spans
}

simd fn check_toward(
  cone: Cone,
  row: [Depth],
  spans: [Span],
  others: [Depth],
  north: cone.Shift,
) -> Bool {
  proved require row.size == cone.extent.width, others.size == row.size, covers(spans, row)
  proved require north.abs() <= cone.reach_y, every floor in row { floor <= cone.extent.levels }
  claim result == stands_toward(cone, row, others, north)

  simd512.enable()
  for index, rise in cone.rises[north + cone.reach_y] {
    span = spans.get(rise) else continue
    east = index - cone.reach_x
    (start, end) = (max(span.first, -east), min(span.last + 1, row.size - east))
    if start < end and not is_supported(row, others, start, end, east, rise) { return false }
  }

  true
}

// Whether no floor from `start` to `end` is more than `rise` under the one of `others` `east` of
// it.
inline fn is_supported(
  row: [Depth],
  others: [Depth],
  start: Size,
  end: Size,
  east: cone.Shift,
  rise: Depth,
) -> Bool {
  require start <= end <= row.size, 0 <= start + east, end + east <= others.size
  claim result == every x in start..end { row[x] <= others[x + east] + rise }

  var unsupported: u32 = 0
  for x in start..end {
    unsupported = max(unsupported, u32(row[x] > others[x + east] + rise))
  }

  unsupported == 0
}

// Whether no allowed pit goes below `row` in the row `y`, and `row` is within the limits there.
spec fn Site.bounds_row(self, row: [Depth], y: Int) -> Bool {
  row.size == @cone.extent.width
    and 0 <= y < @cone.extent.length
    and (every x, floor in row { floor <= @limits[@column_at(x, y)] })
    and every floors: List<Int> {
      if @allows(floors) {
        every x, floor in row { floors[@column_at(x, y)] <= floor }
      }
    }
}

spec fn Site.bounds_rows(self, rows: Rows) -> Bool {
  rows.size == @cone.extent.length and every y, row in rows { @bounds_row(row, y) }
}

// Returns a floor for each column that no allowed pit goes below. Any cell under it has a cone that
// reaches something that can't be dug.
pub fn Site.deepest_floors(self) -> List<Int> {
  claim @is_in_bounds(result)
  claim every floors: List<Int> {
    if @allows(floors) { is_inside(floors, result) }
  }

  // Each sweep follows the steps that lead to rows it has already been through.
  var rows = @rows_of(@limits.map(limit => Int(limit)))
  loop {
    before = copy rows
    for y in 0..rows.size { rows[y] = @lifted_row(rows, y, -1) }

    for y in reverse 0..rows.size { rows[y] = @lifted_row(rows, y, 1) }

    if rows == before { break }
  }

  width = @cone.extent.width
  prove every at in 0..@columns.size {
    0 <= at / width < rows.size and @column_at(at % width, at / width) == at
  }

  List.filled_by(@columns.size, at => Int(rows[at / width][at % width]))
}

// Lifts a row's floors until its walls stand toward one side, north or south, and along the row.
simd fn Site.lifted_row(self, rows: Rows, y: Int, side: Int) -> List<Depth> {
  proved require @bounds_rows(rows), 0 <= y < rows.size, -1 <= side <= 1
  claim @bounds_row(result, y)

  simd512.enable()
  var row = copy rows[y]
  deepest = row.max() else 0
  for step in @cone.steps {
    if step.rise >= deepest { break }
    other = y + step.north
    if step.north * side > 0 and 0 <= other < rows.size {
      @lift(edit row, y, rows[other], other, step.east)
    }
  }

  unlifted = copy row
  for east in -@cone.reach_x..@cone.reach_x + 1 { @lift(edit row, y, unlifted, y, east) }

  row
}

// Makes the wall stand from each floor of `row` to the one of `others` that's `east` of it.
inline fn Site.lift(
  self,
  edit row: [Depth],
  y: Int,
  others: [Depth],
  other_y: Int,
  east: cone.Shift,
) {
  proved require @bounds_row(row, y), @bounds_row(others, other_y)
  claim @bounds_row(row, y)

  rise = Depth(@cone.rise(east, other_y - y))
  (start, end) = (max(-east, 0), min(row.size - east, row.size))

  for x in start..end { row[x] = min(row[x], others[x + east] + rise) }
}
