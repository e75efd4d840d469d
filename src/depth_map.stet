// The depth map, as an Esri ASCII grid.
part of report

// The value where the model has no blocks.
const no_data = "-9999"

// `dx` and `dy` for cells that aren't square are GDAL's extension.
fn map_header(model: Model) -> Text {
  size = model.grid.size
  "ncols {model.extent.width - 2}\nnrows {model.extent.length - 2}\n"
    + "xllcorner {length_text(model.grid.x + size.x / 2.0)}\n"
    + "yllcorner {length_text(model.grid.y + size.y / 2.0)}\n"
    + (if size.x == size.y { "cellsize {size.x}\n" } else { "dx {size.x}\ndy {size.y}\n" })
    + "NODATA_value {no_data}\n"
}

// A column's depth, and what comes after it.
spec fn map_cell(model: Model, dug: [Int], labels: Labels, across: Int, row: Int) -> [u8] {
  at = row * model.extent.width + across
  is_described = 0 <= at < model.columns.size and model.grounds[at] < model.columns[at].size
  depth = if is_described { label(labels.depths, dug.get(at) else 0) } else { no_data.bytes }
  depth + [if across == model.extent.width - 2 { '\n' } else { ' ' }]
}

// The first `count` rows from the north, without the ring around the model.
spec fn map_rows(model: Model, dug: [Int], labels: Labels, count: Int) -> [u8] {
  range_list(0, count).flat_map(n => {
    range_list(1, model.extent.width - 1)
      .flat_map(across => map_cell(model, dug, labels, across, model.extent.length - 2 - n))
  })
}

fn depth_map(model: Model, dug: [Int], labels: Labels) -> List<u8> {
  claim result == map_header(model).bytes + map_rows(model, dug, labels, model.extent.length - 2)

  Extent { width, length, .. } = model.extent
  var out = map_header(model).into_bytes()
  for n in 0..length - 2 {
    row = length - 2 - n
    spec before = out
    for across in 1..width - 1 {
      invariant out
        == before + range_list(1, across).flat_map(done => map_cell(model, dug, labels, done, row))

      at = row * width + across
      out.extend(if model.blocks(at).is_empty() { no_data } else { labels.depths[dug[at]] })
      out.push(if across == width - 2 { '\n' } else { ' ' })
    }
  }

  out
}

// A map depends on where a model's blocks are, and not on what they're worth.
proof fn rows_ignore_values(one: Model, other: Model, dug: [Int], count: Int) {
  require identical(one, Model { ..other, columns: one.columns })
  require every at, column in one.columns { column.size == other.columns[at].size }
  claim map_rows(one, dug, Labels(one), count) == map_rows(other, dug, Labels(other), count)
  decreases max(count, 0)

  if count > 0 {
    rows_ignore_values(one, other, dug, count - 1)
    cells_ignore_values(one, other, dug, one.extent.length - 1 - count, one.extent.width - 1)
  }
}

proof fn cells_ignore_values(one: Model, other: Model, dug: [Int], row: Int, end: Int) {
  require identical(one, Model { ..other, columns: one.columns })
  require every at, column in one.columns { column.size == other.columns[at].size }
  claim range_list(1, end).flat_map(across => map_cell(one, dug, Labels(one), across, row))
    == range_list(1, end).flat_map(across => map_cell(other, dug, Labels(other), across, row))
  decreases max(end, 0)

  if end > 1 { cells_ignore_values(one, other, dug, row, end - 1) }
}
