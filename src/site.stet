// What makes a pit allowed, and what it's worth.
//
// A pit is given by its floors: for each column, the number of cells that are gone from the top of
// the grid. So nothing can be undercut. A cell of air is like any other, and is worth nothing.
import ./cone { Cone, Count, Shift }

// The columns go from west to east in rows, which go from south to north. Each lists the values of
// its cells from the top down, and its limit says how many of those may be dug.
pub data Site { cone: Cone, columns: Frozen<List<List<Int>>>, limits: List<Size> }
  where cone.extent.width > 0,
    columns.size == cone.extent.width * cone.extent.length,
    limits.size == columns.size,
    every at, limit in limits { limit <= columns[at].size <= cone.extent.levels }

// How much deeper a pit may be in one column than in another.
pub fn Site.rise(self, from: Size, to: Size) -> Int {
  require from < @columns.size, to < @columns.size

  width = @cone.extent.width
  @cone.rise(to % width - from % width, to / width - from / width)
}

// Whether the pit only takes cells that may be dug.
pub spec fn Site.is_in_bounds(self, floors: [Int]) -> Bool {
  floors.size == @columns.size and every at, floor in floors { 0 <= floor <= @limits[at] }
}

// Whether the pit is in bounds, and no two columns, however far apart, make too steep a wall.
pub spec fn Site.allows(self, floors: [Int]) -> Bool {
  @is_in_bounds(floors) and every from in 0..floors.size {
    every to in 0..floors.size { floors[from] - floors[to] <= @rise(from, to) }
  }
}

// The total value of the cells above the floors.
pub spec fn worth(columns: [List<Int>], floors: [Int]) -> Int {
  range_list(0, columns.size).sum(at => column_worth(columns[at], floors.get(at) else 0))
}

pub spec fn column_worth(column: [Int], floor: Int) -> Int {
  if 0 <= floor <= column.size { column[..floor].sum() } else { 0 }
}

pub fn Site.value_of(self, floors: [Int]) -> Int {
  proved require @is_in_bounds(floors)
  claim result == worth(@columns, floors)

  var total = 0
  for at, column in @columns {
    invariant total == range_list(0, at).sum(i => column_worth(@columns[i], floors.get(i) else 0))

    total += column[..floors[at]].sum()
  }

  total
}

// Tests the pit against the whole cone, and not just the steps that the search follows.
pub fn Site.check_walls(self, floors: [Int]) -> Bool {
  claim result == @allows(floors)

  if floors.size != @columns.size { return false }
  for at, floor in floors {
    if not (0 <= floor <= @limits[at]) { return false }
  }

  for from, floor in floors {
    if floor > 0 and not @walls_stand_around(floors, from) { return false }
  }

  true
}

// Only the columns within the cone's reach have to be looked at.
fn Site.walls_stand_around(self, floors: [Int], from: Size) -> Bool {
  proved require @is_in_bounds(floors) and from < floors.size
  claim result == every to in 0..floors.size { floors[from] - floors[to] <= @rise(from, to) }

  width = @cone.extent.width
  (x, y) = (from % width, from / width)
  for row in max(y - @cone.reach_y, 0)..min(y + @cone.reach_y + 1, @cone.extent.length) {
    for across in max(x - @cone.reach_x, 0)..min(x + @cone.reach_x + 1, width) {
      if floors[from] - floors[row * width + across] > @cone.rise(across - x, row - y) {
        return false
      }
    }
  }

  true
}

// Returns a floor for each column that no allowed pit goes below. Any cell under it has a cone that
// reaches something that can't be dug.
pub fn Site.deepest_floors(self) -> List<Int> {
  claim @is_in_bounds(result)
  claim every floors: List<Int> {
    if @allows(floors) { is_inside(floors, result) }
  }

  var deepest = @limits.map(limit => Int(limit))
  var waiting = List.filled(@cone.extent.levels + 1, List<Size>())
  for at, floor in deepest { waiting[floor].push(at) }

  // This is Dijkstra's algorithm: a column is settled once all the shallower ones have been.
  steps = @cone.steps()
  for floor in 0..@cone.extent.levels {
    for to in replace(edit waiting[floor], []) {
      if deepest[to] < floor { continue }
      for step in steps {
        from = @shifted(to, -step.east, -step.north) else continue
        if floor + step.rise >= deepest[from] { continue }
        deepest[from] = min(deepest[from], deepest[to] + @rise(from, to))
        waiting[deepest[from]].push(from)
      }
    }
  }

  deepest
}

pub spec fn is_inside(floors: [Int], deeper: [Int]) -> Bool {
  floors.size == deeper.size and every at, floor in floors { floor <= deeper[at] }
}

// Returns the column that's this far from another, or none if that's off the grid.
pub fn Site.shifted(self, column: Size, east: Shift, north: Shift) -> Size? {
  width = @cone.extent.width
  (x, y) = (column % width + east, column / width + north)
  if 0 <= x < width and 0 <= y < @cone.extent.length { y * width + x } else { none }
}
