// Writes a plan as a list of blocks, a depth map and a summary.
import parallel
import ./cone { Extent }
import ./model { Model, Money, length_text }
import ./plan { Plan }

// The depth map's value where the model has no blocks.
const no_data = "-9999"

fn money_text(amount: Money) -> Text { amount.text().without_trailing_zeros() }

// Adds what `money_text` gives for this many of Money's units.
inline fn add_money(edit out: List<u8>, units: Int) {
  if units < 0 { out.push('-') }
  (whole, fraction) = (units.abs() / 10_000, units.abs() % 10_000)
  out.extend_number(whole, 10)
  if fraction == 0 { return }
  digits = [fraction / 1000, fraction / 100 % 10, fraction / 10 % 10, fraction % 10]
  out.extend([
    '.',
    '0' + u8(digits[0]),
    '0' + u8(digits[1]),
    '0' + u8(digits[2]),
    '0' + u8(digits[3]),
  ])
  out.truncate(
    out.size - Int(fraction % 10 == 0) - Int(fraction % 100 == 0) - Int(fraction % 1000 == 0)
  )
}

// Returns each level's lines for some rows. `xs` and `zs` have each coordinate and the comma after
// it.
fn lines_by_level(
  model: Model,
  plan: Plan,
  south: Int,
  north: Int,
  xs: [Text],
  zs: [Text],
) -> List<List<u8>> {
  var levels = List.filled(zs.size, List<u8>())
  for row in south..north {
    y = "{length_text(model.grid.y_of(row))},"
    for across, x in xs {
      at = row * xs.size + across
      ground = model.grounds[at]
      for below, value in model.blocks(at)[..plan.dug[at]] {
        edit out = levels[ground + below]
        out.extend(x)
        out.extend(y)
        out.extend(zs[ground + below])
        add_money(edit out, value)
        out.push('\n')
      }
    }
  }

  levels
}

// The rows are turned into text in this many bands.
const band_count = 32

// The blocks go a level at a time from the top, so each comes after all that it depends on.
pub fn write_blocks<E>(model: Model, plan: Plan, add: fn([u8]) fails E) {
  Extent { width, length, levels } = model.extent
  xs = List.filled_by(width, across => "{length_text(model.grid.x_of(across))},")
  zs = List.filled_by(levels, level => "{length_text(model.grid.z_of(level))},")
  rows = length.ceil_div(band_count)
  bands = parallel.filled_by(length.ceil_div(rows), band => {
    lines_by_level(model, plan, band * rows, min((band + 1) * rows, length), xs, zs)
  })

  add("x,y,z,value\n")
  for level in 0..levels {
    for band in bands { add(band[level]) }
  }
}

fn depth_text(model: Model, blocks: Int) -> Text { length_text(F64(blocks) * model.grid.size.z) }

// An Esri ASCII grid, north row first, without the ring around the model. Its `dx` and `dy` for
// cells that aren't square are GDAL's extension.
pub fn write_depths<E>(model: Model, plan: Plan, add: fn([u8]) fails E) {
  (width, length, size) = (model.extent.width, model.extent.length, model.grid.size)
  add("ncols {width - 2}\nnrows {length - 2}\n")
  add("xllcorner {length_text(model.grid.x + size.x / 2.0)}\n")
  add("yllcorner {length_text(model.grid.y + size.y / 2.0)}\n")
  add(if size.x == size.y { "cellsize {size.x}\n" } else { "dx {size.x}\ndy {size.y}\n" })
  add("NODATA_value {no_data}\n")
  depths = List.filled_by((plan.dug.max() else 0) + 1, blocks => depth_text(model, blocks))
  var line = ""
  for row in reverse 1..length - 1 {
    line.clear()
    for across in 1..width - 1 {
      at = row * width + across
      if model.blocks(at).is_empty() { line.add(no_data) } else { line.add(depths[plan.dug[at]]) }
      line.push(if across == width - 2 { '\n' } else { ' ' })
    }

    add(line)
  }
}

pub fn summary(model: Model, plan: Plan) -> Text {
  deepest = plan.dug.max() else panic("a model has columns")
  "blocks to dig: {plan.dug.sum()}\n"
    + "greatest depth: {depth_text(model, deepest)}\n"
    + "total value: {money_text(plan.value)}\n"
}
