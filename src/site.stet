// What makes a pit allowed, and what it's worth.
//
// A pit is given by its floors: for each column, the number of cells that are gone from the top of
// the grid. So nothing can be undercut. A cell of air is like any other, and is worth nothing.
import parallel
import cpu/simd512
import ./cone { Cone, Depth }

// The columns go from west to east in rows, which go from south to north. Each lists the values of
// its cells from the top down, and its limit says how many of those may be dug.
pub data Site { cone: Cone, columns: Frozen<List<List<Int>>>, limits: List<Size> }
  where cone.extent.width > 0,
    columns.size == cone.extent.width * cone.extent.length,
    limits.size == columns.size,
    every at, limit in limits { limit <= columns[at].size <= cone.extent.levels }

// How much deeper a pit may be in one column than in another.
pub fn Site.rise(self, from: Size, to: Size) -> Int {
  require from < @columns.size, to < @columns.size

  width = @cone.extent.width
  @cone.rise(to % width - from % width, to / width - from / width)
}

// Whether the pit only takes cells that may be dug.
pub spec fn Site.is_in_bounds(self, floors: [Int]) -> Bool {
  floors.size == @columns.size and every at, floor in floors { 0 <= floor <= @limits[at] }
}

// Whether the pit is in bounds, and no two columns, however far apart, make too steep a wall.
pub spec fn Site.allows(self, floors: [Int]) -> Bool {
  @is_in_bounds(floors) and every from in 0..floors.size {
    every to in 0..floors.size { floors[from] - floors[to] <= @rise(from, to) }
  }
}

// The total value of the cells above the floors.
pub spec fn worth(columns: [List<Int>], floors: [Int]) -> Int {
  range_list(0, columns.size).sum(at => column_worth(columns[at], floors.get(at) else 0))
}

pub spec fn column_worth(column: [Int], floor: Int) -> Int {
  if 0 <= floor <= column.size { column[..floor].sum() } else { 0 }
}

pub fn Site.value_of(self, floors: [Int]) -> Int {
  proved require @is_in_bounds(floors)
  claim result == worth(@columns, floors)

  var total = 0
  for at, column in @columns {
    invariant total == range_list(0, at).sum(i => column_worth(@columns[i], floors.get(i) else 0))

    total += column[..floors[at]].sum()
  }

  total
}

// Tests the pit against the whole cone, and not just the steps that the search follows.
pub fn Site.check_walls(self, floors: [Int]) -> Bool {
  tested claim result == @allows(floors)

  if floors.size != @columns.size { return false }
  for at, floor in floors {
    if not (0 <= floor <= @limits[at]) { return false }
  }

  narrow = floors.map(floor => Depth(floor))
  parallel.filled_by(@cone.extent.length, y => @walls_stand_in_row(narrow, y)).all(stand => stand)
}

// Tests the whole row against one part of the cone at a time.
simd fn Site.walls_stand_in_row(self, floors: [Depth], y: Int) -> Bool {
  simd512.enable()
  (width, reach_x, reach_y) = (@cone.extent.width, @cone.reach_x, @cone.reach_y)
  row = floors[y * width..(y + 1) * width]
  spans = spans_below(row)
  for other in max(y - reach_y, 0)..min(y + reach_y + 1, @cone.extent.length) {
    others = floors[other * width..(other + 1) * width]
    for at, rise in @cone.rises[other - y + reach_y] {
      (first, last) = spans.get(rise) else continue
      east = at - reach_x
      (start, end) = (max(first, -east), min(last + 1, width - east))
      if start < end and not is_supported(row[start..end], others[start + east..end + east], rise) {
        return false
      }
    }
  }

  true
}

// For each level that the row goes below, the first and the last column that do.
fn spans_below(row: [Depth]) -> List<(Int, Int)> {
  var spans = List<(Int, Int)>()
  for x, floor in row {
    spans.grow_to(floor, (x, x))
    for edit span in spans[..floor] { span.1 = x }
  }

  spans
}

inline fn is_supported(floors: [Depth], others: [Depth], rise: Depth) -> Bool {
  require others.size == floors.size

  var unsupported: u32 = 0
  for at, floor in floors { unsupported |= u32(floor > others[at] + rise) }
  unsupported == 0
}

// Returns a floor for each column that no allowed pit goes below. Any cell under it has a cone that
// reaches something that can't be dug.
pub fn Site.deepest_floors(self) -> List<Int> {
  tested claim @is_in_bounds(result)
  tested claim every floors: List<Int> {
    if @allows(floors) { is_inside(floors, result) }
  }

  // Each sweep follows the steps that lead to rows it has already been through.
  var deepest = @limits.map(limit => Depth(limit))
  loop {
    before = copy deepest
    for y in 0..@cone.extent.length { @lift_row(edit deepest, y, -1) }
    for y in reverse 0..@cone.extent.length { @lift_row(edit deepest, y, 1) }
    if deepest == before { return deepest.map(floor => Int(floor)) }
  }
}

// Lifts a row's floors until its walls stand toward one side, north or south, and along the row.
simd fn Site.lift_row(self, edit floors: [Depth], y: Int, side: Int) {
  width = @cone.extent.width
  var row = copy floors[y * width..(y + 1) * width]
  deepest = row.max() else 0
  for step in @cone.steps {
    if step.rise >= deepest { break }
    other = y + step.north
    if step.north * side > 0 and 0 <= other < @cone.extent.length {
      lift(edit row, floors[other * width..(other + 1) * width], step.east, Depth(step.rise))
    }
  }

  floors[y * width..(y + 1) * width].copy_from(row)
  for east in -@cone.reach_x..=@cone.reach_x {
    lift(edit floors[y * width..(y + 1) * width], row, east, Depth(@cone.rise(east, 0)))
  }
}

// Leaves no floor more than `rise` deeper than the one of `others` that's `east` of it.
inline fn lift(edit floors: [Depth], others: [Depth], east: Int, rise: Depth) {
  (start, end) = (max(-east, 0), min(floors.size - east, floors.size))
  if start >= end { return }
  supports = others[start + east..end + east]
  for at, edit floor in floors[start..end] { floor = min(floor, supports[at] + rise) }
}

pub spec fn is_inside(floors: [Int], deeper: [Int]) -> Bool {
  floors.size == deeper.size and every at, floor in floors { floor <= deeper[at] }
}
