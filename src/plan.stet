// Turns the planner's model into a site, and the site's best pit back into the planner's blocks.
import ./cone { Cone }
import ./model { Column, Model, Money }
import ./pit
import ./site { Site, column_worth }
import ./slopes { Slopes }

// `dug` has the number of blocks to dig from the top of each of the model's columns.
pub data Plan { dug: List<Int>, value: Money }

// `is_clear` says which columns may be dug.
pub fn make(model: Model, slopes: Slopes, is_clear: [Bool]) -> Plan {
  require is_clear.size == model.columns.size
  claim result.dug.size == model.columns.size
  claim every at, count in result.dug { 0 <= count <= model.columns[at].values.size }
  claim every at, count in result.dug { is_clear[at] or count == 0 }
  claim result.value.units == range_list(0, model.columns.size)
    .sum(at => column_worth(model.columns[at].values, result.dug[at]))

  site = Site {
    cone: Cone(slopes, model.grid.size, model.extent),
    columns: List.filled_by(model.columns.size, at => open_cells(model.columns[at], is_clear[at])),
  }

  best = pit.best(site)
  dug = List.filled_by(model.columns.size, at => max(best.floors[at] - model.columns[at].ground, 0))
  Plan { dug, value: Money.units(best.value) }
}

// A cone may pass through the air above any column, even one in the setback.
fn open_cells(column: Column, is_clear: Bool) -> List<Int> {
  claim result.size == column.ground + if is_clear { column.values.size } else { 0 }
  claim every floor in 0..=result.size {
    column_worth(result, floor) == column_worth(column.values, max(floor - column.ground, 0))
  }

  air = List.filled(column.ground, 0)
  if is_clear { air + column.values } else { air }
}
