// Turns the planner's model into a site, and the site's best pit back into the planner's blocks.
import ./cone { Cone }
import ./model { Model, Money }
import ./pit
import ./site { Site, column_worth }
import ./slopes { Slopes }

// `dug` has the number of blocks to dig from the top of each of the model's columns.
pub data Plan { dug: List<Int>, value: Money }

// `is_clear` says which columns may be dug.
pub fn make(model: Model, slopes: Slopes, is_clear: [Bool]) -> Plan {
  require is_clear.size == model.columns.size
  claim result.dug.size == model.columns.size
  claim every at, count in result.dug { 0 <= count <= model.blocks(at).size }
  claim every at, count in result.dug { is_clear[at] or count == 0 }
  claim result.value.units
    == range_list(0, model.columns.size).sum(at => column_worth(model.blocks(at), result.dug[at]))

  // A cone may pass through the air above any column, even one in the setback.
  limits = List.filled_by(model.columns.size, at => {
    if is_clear[at] { Size(model.columns[at].size) } else { model.grounds[at] }
  })

  cone = Cone(slopes, model.grid.size, model.extent)
  best = pit.best(Site { cone, columns: model.columns, limits })
  dug = List.filled_by(model.columns.size, at => max(best.floors[at] - model.grounds[at], 0))
  prove every at, count in dug {
    column_worth(model.blocks(at), count) == column_worth(model.columns[at], best.floors[at])
  } by {
    air_is_worthless(model.columns[at], model.grounds[at], best.floors[at])
  }

  Plan { dug, value: Money.units(best.value) }
}

proof fn air_is_worthless(column: [Int], ground: Size, floor: Int) {
  require ground <= column.size, 0 <= floor <= column.size
  require every level in 0..ground { column[level] == 0 }
  claim column_worth(column[ground..], max(floor - ground, 0)) == column_worth(column, floor)
  decreases floor

  if floor > 0 { air_is_worthless(column, ground, floor - 1) }
}
