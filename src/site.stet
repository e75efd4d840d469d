// What makes a pit allowed, and what it's worth.
//
// A pit is given by its floors: for each column, the number of cells that are gone from the top of
// the grid. So nothing can be undercut. A cell of air is like any other, and is worth nothing.
import parallel

part walls

import cpu/simd512
import ./cone { Cone, Depth }

// The columns go from west to east in rows, which go from south to north. Each lists the values of
// its cells from the top down, and its limit says how many of those may be dug.
pub data Site { cone: Cone, columns: Frozen<List<List<Int>>>, limits: List<Size> }
  where cone.extent.width > 0,
    columns.size == cone.extent.width * cone.extent.length,
    limits.size == columns.size,
    every at, limit in limits { limit <= columns[at].size <= cone.extent.levels }

// How much deeper a pit may be in one column than in another.
pub fn Site.rise(self, from: Size, to: Size) -> Int {
  require from < @columns.size, to < @columns.size

  width = @cone.extent.width
  @cone.rise(to % width - from % width, to / width - from / width)
}

// Whether the pit only takes cells that may be dug.
pub spec fn Site.is_in_bounds(self, floors: [Int]) -> Bool {
  floors.size == @columns.size and every at, floor in floors { 0 <= floor <= @limits[at] }
}

// Whether the pit is in bounds, and no two columns, however far apart, make too steep a wall.
pub spec fn Site.allows(self, floors: [Int]) -> Bool {
  @is_in_bounds(floors) and every from in 0..floors.size {
    every to in 0..floors.size { floors[from] - floors[to] <= @rise(from, to) }
  }
}

// The total value of the cells above the floors.
pub spec fn worth(columns: [List<Int>], floors: [Int]) -> Int {
  range_list(0, columns.size).sum(at => column_worth(columns[at], floors.get(at) else 0))
}

pub spec fn column_worth(column: [Int], floor: Int) -> Int {
  if 0 <= floor <= column.size { column[..floor].sum() } else { 0 }
}

pub fn Site.value_of(self, floors: [Int]) -> Int {
  proved require @is_in_bounds(floors)
  claim result == worth(@columns, floors)

  var total = 0
  for at, column in @columns {
    invariant total == range_list(0, at).sum(i => column_worth(@columns[i], floors.get(i) else 0))

    total += column[..floors[at]].sum()
  }

  total
}

pub spec fn is_inside(floors: [Int], deeper: [Int]) -> Bool {
  floors.size == deeper.size and every at, floor in floors { floor <= deeper[at] }
}
