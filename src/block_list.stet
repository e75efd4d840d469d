// The list of blocks to dig, which is turned into text on all cores.
part of report

// This many of Money's units, without trailing zeros.
spec fn money_bytes(units: Int) -> [u8] {
  text = fixed_point_text(units, 4)
  zeros = Int(units % 10 == 0) + Int(units % 100 == 0) + Int(units % 1000 == 0)
  text[..max(text.size - if units % 10_000 == 0 { 5 } else { zeros }, 0)]
}

inline fn add_money(edit out: List<u8>, units: Int) {
  claim out == old out + money_bytes(units)

  if units < 0 { out.push('-') }
  (whole, fraction) = (units.abs() / 10_000, units.abs() % 10_000)
  out.extend_number(whole, 10)
  if fraction == 0 { return }
  digits = [fraction / 1000, fraction / 100 % 10, fraction / 10 % 10, fraction % 10]
  out.extend([
    '.',
    '0' + u8(digits[0]),
    '0' + u8(digits[1]),
    '0' + u8(digits[2]),
    '0' + u8(digits[3]),
  ])
  out.truncate(
    out.size - Int(fraction % 10 == 0) - Int(fraction % 100 == 0) - Int(fraction % 1000 == 0)
  )
}

const blocks_header = "x,y,z,value\n"

// What follows the value of a block that's this far below the ground.
spec fn tag(labels: Labels, at: Int, below: Int) -> [u8] {
  tags = labels.tags else return []
  marks = tags.of_blocks.get(at) else return []
  label(tags.texts, marks.get(below) else 0)
}

// A block's line, or nothing if it isn't dug.
spec fn line(model: Model, dug: [Int], labels: Labels, level: Int, at: Int) -> [u8] {
  width = model.extent.width
  if width == 0 or not is_dug(model, dug, at, level) { return [] }
  label(labels.xs, at % width)
    + label(labels.ys, at / width)
    + label(labels.zs, level)
    + money_bytes(dug_value(model, dug, at, level))
    + tag(labels, at, level - (model.grounds.get(at) else 0))
    + ['\n']
}

// One level's lines for the columns from `first` to just before `end`.
spec fn lines(model: Model, dug: [Int], labels: Labels, level: Int, first: Int, end: Int) -> [u8] {
  range_list(first, end).flat_map(at => line(model, dug, labels, level, at))
}

spec fn joined(pieces: [List<u8>]) -> [u8] { pieces.flat_map(piece => piece) }

// Adds a column's line to each level at which it's dug.
inline fn add_column(edit levels: [List<u8>], model: Model, dug: [Int], labels: Labels, at: Size) {
  proved require is_in_model(model, dug)
  claim every level, out in levels {
    out == (old levels)[level] + line(model, dug, labels, level, at)
  }

  (x, y) = (labels.xs[at % model.extent.width], labels.ys[at / model.extent.width])
  ground = model.grounds[at]
  for below, value in model.blocks(at)[..dug[at]] {
    edit out = levels[ground + below]
    out.extend(x)
    out.extend(y)
    out.extend(labels.zs[ground + below])
    add_money(edit out, value)
    if labels.tags is some(tags) { out.extend(tags.texts[tags.of_blocks[at][below]]) }
    out.push('\n')
  }
}

fn lines_by_level(
  model: Model,
  dug: [Int],
  labels: Labels,
  first: Size,
  end: Size,
) -> List<List<u8>> {
  proved require is_in_model(model, dug), first <= end
  claim result.size == model.extent.levels
  claim every level, out in result { out == lines(model, dug, labels, level, first, end) }

  var levels = List.filled(model.extent.levels, List<u8>())
  for at in first..end { add_column(edit levels, model, dug, labels, at) }

  levels
}

// The columns are turned into text in this many bands.
const band_count = 32

// The blocks go a level at a time from the top, so each comes after all that it depends on.
fn block_list(header: Str, model: Model, dug: [Int], labels: Labels) -> List<List<u8>> {
  proved require is_in_model(model, dug)
  claim joined(result)
    == header.bytes + range_list(0, model.extent.levels)
      .flat_map(level => lines(model, dug, labels, level, 0, model.columns.size))

  starts = List.filled_by(band_count + 1, band => Size(model.columns.size * band / band_count))
  var bands = parallel.filled_by(
    band_count,
    band => lines_by_level(model, dug, labels, starts[band], starts[band + 1]),
  )
  spec written = bands
  prove every band, pieces in written {
    pieces.size == model.extent.levels and every level, piece in pieces {
      piece == lines(model, dug, labels, level, starts[band], starts[band + 1])
    }
  }

  var pieces: List<List<u8>> = [copy header.bytes]
  for level in 0..model.extent.levels {
    spec above = joined(pieces)
    for band in 0..band_count {
      invariant joined(pieces) == above + lines(model, dug, labels, level, 0, starts[band])
      invariant bands.size == band_count and every other, left in bands {
        left.size == model.extent.levels and every later in level + Int(other < band)..left.size {
          left[later] == written[other][later]
        }
      }

      proof lines_join(model, dug, labels, level, starts[band], starts[band + 1])
      pieces.push(replace(edit bands[band][level], []))
    }
  }

  pieces
}

proof fn lines_join(model: Model, dug: [Int], labels: Labels, level: Int, middle: Size, end: Size) {
  require middle <= end
  claim lines(model, dug, labels, level, 0, end)
    == lines(model, dug, labels, level, 0, middle) + lines(model, dug, labels, level, middle, end)

  range_list_join(0, middle, end)
}
