// Turns the planner's model into a site, and the site's best pit back into the planner's blocks.
import ./cone { Cone }
import ./model { Model, Money }
import ./outside
import ./pit
import ./site { Site, column_worth, worth }
import ./slopes { Slopes }

// `dug` has the number of blocks to dig from the top of each of the model's columns. `value` is
// their worth in the model that the plan was made for, and so at its own price factor.
pub data Plan { dug: List<Int>, value: Money }

// Whether `dug` has a count for each column, and takes only the model's blocks.
pub spec fn is_in_model(model: Model, dug: [Int]) -> Bool {
  dug.size == model.columns.size and every at, count in dug { 0 <= count <= model.blocks(at).size }
}

// Whether it takes only the model's blocks, and `value` is their sum.
pub spec fn is_worth(model: Model, dug: [Int], value: Money) -> Bool {
  is_in_model(model, dug)
    and value.units == range_list(0, dug.size).sum(at => column_worth(model.blocks(at), dug[at]))
}

pub spec fn Plan.is_for(self, model: Model) -> Bool { is_worth(model, @dug, @value) }

// What some blocks are worth. If they were chosen at another price, their loss may not fit in an
// Int.
pub fn worth_of(model: Model, dug: [Int]) -> i128 {
  require dug.size == model.columns.size,
    every at, count in dug { 0 <= count <= model.blocks(at).size }
  claim result == range_list(0, dug.size).sum(at => column_worth(model.blocks(at), dug[at]))

  var total: i128 = 0
  for at, count in dug {
    invariant total == range_list(0, at).sum(done => column_worth(model.blocks(done), dug[done]))

    total += wide_sum(model.blocks(at)[..count])
  }

  total
}

fn wide_sum(values: [Int]) -> i128 {
  claim result == values.sum()

  var total: i128 = 0
  for value in values { total += value }
  total
}

// Whether `floors` is a shell that the planner could dig down to, in cells from the top of the
// grid. It may take a clear column down to `room`, which is what the rock outside allows, and only
// the air of any other. Its walls stand everywhere.
pub spec fn is_shell(
  model: Model,
  cone: Cone,
  is_clear: [Bool],
  room: [Size],
  floors: [Int],
) -> Bool {
  floors.size == model.columns.size
    and is_clear.size == floors.size
    and room.size == floors.size
    and every from, floor in floors {
      0 <= floor <= room[from]
        and (is_clear[from] or floor <= model.grounds[from])
        and every to, other in floors { floor - other <= rise(model, cone, from, to) }
    }
}

// How many levels up the cone of a block in one column enters another.
pub spec fn rise(model: Model, cone: Cone, from: Int, to: Int) -> Int {
  width = model.extent.width
  cone.rise(to % width - from % width, to / width - from / width)
}

// The number of a column's blocks that are above a shell.
pub spec fn blocks_above(model: Model, floors: [Int], at: Int) -> Int {
  max((floors.get(at) else 0) - (model.grounds.get(at) else 0), 0)
}

pub spec fn value_above(model: Model, floors: [Int]) -> Int {
  range_list(0, model.columns.size)
    .sum(at => column_worth(model.blocks(at), blocks_above(model, floors, at)))
}

// `is_clear` says which columns may be dug.
pub fn make(model: Model, slopes: Slopes, is_clear: [Bool]) -> Plan {
  require is_clear.size == model.columns.size
  spec walls = Cone(slopes, model.grid.size, model.extent)
  spec room = outside.floors(model, walls)
  claim result.is_for(model)
  claim every at, count in result.dug { is_clear[at] or count == 0 }

  // The plan digs down to a shell, and no other shell is worth more.
  claim any floors: List<Int> {
    is_shell(model, walls, is_clear, room, floors)
      and every at, count in result.dug { count == blocks_above(model, floors, at) }
  }

  claim every floors: List<Int> {
    if is_shell(model, walls, is_clear, room, floors) {
      value_above(model, floors) <= result.value.units
    }
  }

  // Any shell that ties with it has all of its blocks.
  claim every floors: List<Int> {
    if is_shell(model, walls, is_clear, room, floors)
        and value_above(model, floors) == result.value.units {
      every at, count in result.dug { count <= blocks_above(model, floors, at) }
    }
  }

  // No rock is left standing in the cone of a block that's dug, and the plan never loses money.
  claim every from, count in result.dug {
    count == 0 or every to, other in result.dug {
      (model.grounds[from] + count) - (model.grounds[to] + other) <= rise(model, walls, from, to)
    }
  }

  claim result.value >= 0

  cone = Cone(slopes, model.grid.size, model.extent)
  deepest = outside.floors(model, cone)

  // A cone may pass through the air above any column, even one in the setback.
  limits = List.filled_by(model.columns.size, at => {
    if is_clear[at] { deepest[at] } else { model.grounds[at] }
  })

  site = Site { cone, columns: model.columns, limits }
  prove every floors: List<Int> {
    is_shell(model, walls, is_clear, room, floors) == site.allows(floors)
  } by {
    shells_are_pits(model, is_clear, room, site, floors)
  }

  prove every floors: List<Int> {
    if site.allows(floors) { value_above(model, floors) == worth(site.columns, floors) }
  }

  best = pit.best(site)
  dug = List.filled_by(model.columns.size, at => max(best.floors[at] - model.grounds[at], 0))
  prove is_shell(model, walls, is_clear, room, best.floors)
  prove every at, count in dug { count == blocks_above(model, best.floors, at) }
  Plan { dug, value: Money.units(best.value) }
}

// The site allows just the model's shells, and gives each its value.
proof fn shells_are_pits(model: Model, is_clear: [Bool], room: [Size], site: Site, floors: [Int]) {
  require site.columns == model.columns, site.cone.extent == model.extent
  require is_clear.size == model.columns.size, room.size == model.columns.size
  require every at, floor in room { model.grounds[at] <= floor }
  require every at, limit in site.limits {
    limit == if is_clear[at] { room[at] } else { model.grounds[at] }
  }

  claim is_shell(model, site.cone, is_clear, room, floors) == site.allows(floors)
  claim if site.allows(floors) { value_above(model, floors) == worth(site.columns, floors) }

  if site.allows(floors) {
    prove every at, floor in floors {
      column_worth(model.blocks(at), blocks_above(model, floors, at))
        == column_worth(model.columns[at], floor)
    }
  }
}
