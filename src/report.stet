// Writes a plan as a list of blocks, a depth map and a summary.
import parallel
import ./model { Model, Money, length_text }
import ./plan { Plan }

// The depth map's value where the model has no blocks.
const no_data = "-9999"

fn money_text(amount: Money) -> Text { amount.text().without_trailing_zeros() }

// Adds what `money_text` gives for this many of Money's units.
inline fn add_money(edit out: List<u8>, units: Int) {
  if units < 0 { out.push('-') }
  (whole, fraction) = (units.abs() / 10_000, units.abs() % 10_000)
  out.extend_number(whole, 10)
  if fraction == 0 { return }
  digits = [fraction / 1000, fraction / 100 % 10, fraction / 10 % 10, fraction % 10]
  out.extend([
    '.',
    '0' + u8(digits[0]),
    '0' + u8(digits[1]),
    '0' + u8(digits[2]),
    '0' + u8(digits[3]),
  ])
  out.truncate(
    out.size - Int(fraction % 10 == 0) - Int(fraction % 100 == 0) - Int(fraction % 1000 == 0)
  )
}

// The lines for one level's blocks. `xs` and `ys` have each coordinate with the comma after it.
fn level_lines(model: Model, plan: Plan, level: Int, xs: [Text], ys: [Text]) -> List<u8> {
  z = length_text(model.grid.z_of(level))
  var out = List<u8>(), acrosses = List<Int>(), values = List<Int>()
  for row, y in ys {
    // The values are far apart in memory, so they're fetched together.
    acrosses.clear()
    values.clear()
    for across in 0..xs.size {
      at = row * xs.size + across
      if not (0 <= level - model.grounds[at] < plan.dug[at]) { continue }
      acrosses.push(across)
      values.push(model.columns[at][level])
    }

    if values.is_empty() { continue }
    y_and_z = "{y}{z},"
    for at, value in values {
      out.extend(xs[acrosses[at]])
      out.extend(y_and_z)
      add_money(edit out, value)
      out.push('\n')
    }
  }

  out
}

// About this many cells are turned into text before it's written.
const cells_per_batch = 1 << 18

// The blocks go a level at a time from the top, so each comes after all that it depends on.
pub fn write_blocks<E>(model: Model, plan: Plan, add: fn([u8]) fails E) {
  xs = List.filled_by(model.extent.width, across => "{length_text(model.grid.x_of(across))},")
  ys = List.filled_by(model.extent.length, row => "{length_text(model.grid.y_of(row))},")
  add("x,y,z,value\n")
  batch = (cells_per_batch / model.columns.size + 1).round_up(4)
  for first in 0..model.extent.levels by batch {
    count = min(batch, model.extent.levels - first)
    for lines in parallel.filled_by(count, at => level_lines(model, plan, first + at, xs, ys)) {
      add(lines)
    }
  }
}

fn depth_text(model: Model, blocks: Int) -> Text { length_text(F64(blocks) * model.grid.size.z) }

// An Esri ASCII grid, north row first, without the ring around the model. Its `dx` and `dy` for
// cells that aren't square are GDAL's extension.
pub fn write_depths<E>(model: Model, plan: Plan, add: fn([u8]) fails E) {
  (width, length, size) = (model.extent.width, model.extent.length, model.grid.size)
  add("ncols {width - 2}\nnrows {length - 2}\n")
  add("xllcorner {length_text(model.grid.x + size.x / 2.0)}\n")
  add("yllcorner {length_text(model.grid.y + size.y / 2.0)}\n")
  add(if size.x == size.y { "cellsize {size.x}\n" } else { "dx {size.x}\ndy {size.y}\n" })
  add("NODATA_value {no_data}\n")
  depths = List.filled_by((plan.dug.max() else 0) + 1, blocks => depth_text(model, blocks))
  var line = ""
  for row in reverse 1..length - 1 {
    line.clear()
    for across in 1..width - 1 {
      at = row * width + across
      if model.blocks(at).is_empty() { line.add(no_data) } else { line.add(depths[plan.dug[at]]) }
      line.push(if across == width - 2 { '\n' } else { ' ' })
    }

    add(line)
  }
}

pub fn summary(model: Model, plan: Plan) -> Text {
  deepest = plan.dug.max() else panic("a model has columns")
  "blocks to dig: {plan.dug.sum()}\n"
    + "greatest depth: {depth_text(model, deepest)}\n"
    + "total value: {money_text(plan.value)}\n"
}
