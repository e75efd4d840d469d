// Writes a plan as a list of blocks, a depth map and a summary.
import ./model { Model, Money, length_text }
import ./plan { Plan }

// The depth map's value where the model has no blocks.
const no_data = "-9999"

fn money_text(amount: Money) -> Text { amount.text().without_trailing_zeros() }

// The blocks go a level at a time from the top, so each comes after all that it depends on.
pub fn write_blocks<E>(model: Model, plan: Plan, add: fn([u8]) fails E) {
  xs = List.filled_by(model.extent.width, across => length_text(model.grid.x_of(across)))
  ys = List.filled_by(model.extent.length, row => length_text(model.grid.y_of(row)))
  add("x,y,z,value\n")
  for level in 0..model.extent.levels {
    z = length_text(model.grid.z_of(level))
    for at, ground in model.grounds {
      below_ground = level - ground
      if not (0 <= below_ground < plan.dug[at]) { continue }
      value = money_text(Money.units(model.columns[at][level]))
      add("{xs[at % xs.size]},{ys[at / xs.size]},{z},{value}\n")
    }
  }
}

fn depth_text(model: Model, blocks: Int) -> Text { length_text(F64(blocks) * model.grid.size.z) }

// An Esri ASCII grid, north row first, without the ring around the model. Its `dx` and `dy` for
// cells that aren't square are GDAL's extension.
pub fn write_depths<E>(model: Model, plan: Plan, add: fn([u8]) fails E) {
  (width, length, size) = (model.extent.width, model.extent.length, model.grid.size)
  add("ncols {width - 2}\nnrows {length - 2}\n")
  add("xllcorner {length_text(model.grid.x + size.x / 2.0)}\n")
  add("yllcorner {length_text(model.grid.y + size.y / 2.0)}\n")
  add(if size.x == size.y { "cellsize {size.x}\n" } else { "dx {size.x}\ndy {size.y}\n" })
  add("NODATA_value {no_data}\n")
  for row in reverse 1..length - 1 {
    for across in 1..width - 1 {
      at = row * width + across
      if model.blocks(at).is_empty() { add(no_data) } else { add(depth_text(model, plan.dug[at])) }

      add(if across == width - 2 { "\n" } else { " " })
    }
  }
}

pub fn summary(model: Model, plan: Plan) -> Text {
  deepest = plan.dug.max() else panic("a model has columns")
  "blocks to dig: {plan.dug.sum()}\n"
    + "greatest depth: {depth_text(model, deepest)}\n"
    + "total value: {money_text(plan.value)}\n"
}
