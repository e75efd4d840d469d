// Reads a model in pieces that are cut anywhere, and that can be parsed on several cores.
//
// A piece's whole lines are parsed without knowing what came before them. If that could matter, or
// anything is wrong with them, they're read again a line at a time, which finds the message.
part of model

// The CSV library refuses a row that's longer than this, so no piece may hold one.
pub const max_piece_size = 1 << 20

// What a piece needs to know from the start of the file. There's no grid until the first block, and
// only lines of air can be parsed without one.
pub type Layout { format: Format, header: Header, pub readonly grid: Grid? }

// There's a batch of `count` blocks for each layer, unless the rows are all air.
data Rows {
  count: Size,
  air_rows: Size,
  batches: List<Batch> = [],
  profit: Money = 0,
  rounded_values: Int = 0,
}

// `rows` has the lines between the first line feed and the last, if they could be parsed.
pub type Piece { bytes: List<u8>, rows: Rows? }

fn last_line_feed(bytes: [u8]) -> Size { bytes.find_last('\n') else panic("there's a first one") }

pub fn Piece.new(take bytes: List<u8>, layout: Layout?) -> Piece {
  require bytes.size <= max_piece_size

  rows = if layout is some(known) and bytes.find('\n') is some(first) {
    parse_rows(bytes[first..last_line_feed(bytes) + 1], known)
  } else {
    none
  }

  Piece { bytes, rows }
}

// Returns how many blocks a cell's coordinate is from `origin`.
fn exact_place(found: Cells, cell: Size, origin: F64, side: F64) -> i32? {
  exact = (try Coordinate.of(try found.trimmed(cell).to_float()) - origin) / side
  if (exact - exact.round()).abs() > max_misfit { return none }
  i32(try exact.round().to_int(-max_count, max_count))
}

const place_values = [1.0, 1e-1, 1e-2, 1e-3, 1e-4, 1e-5, 1e-6, 1e-7]

// A place that's found by multiplying is out by less than this, for a decimal that Cells reads.
const max_error = 0.0001

// The same without dividing. Returns none if there's any doubt.
inline fn quick_place(found: Cells, cell: Size, origin: F64, blocks_per_unit: F64) -> i32? {
  number = try found.decimal(cell)
  near = (F64(number.digits) * place_values[number.places] - origin) * blocks_per_unit
  whole = (near + 0.5).floor()
  if (near - whole).abs() > max_misfit - max_error { return none }
  i32(try whole.to_int(-max_count, max_count))
}

// Returns the first cell of each row that isn't air.
fn block_rows(found: Cells, layout: Layout) -> List<u32> {
  var firsts = List.filled_by(found.row_count, row => u32(row * found.cell_count))
  if layout.format.air is some(air) {
    position = layout.header.position(air.column)
    firsts.retain(first => found.trimmed(first + position) != air.mark)
  }

  firsts
}

// Returns each row's place along an axis, whose coordinates are the cells at `position`.
simd fn places_along(
  found: Cells,
  firsts: [u32],
  position: Size,
  origin: F64,
  side: F64,
) -> List<i32>? {
  var places = List<i32>.filled(firsts.size, 0), place: i32 = 0, earlier: Size = 0
  blocks_per_unit = 1.0 / side
  for row, edit slot in places {
    cell = firsts[row] + position

    // Usually, two of the coordinates are the same as in the block before.
    if row == 0 or not found.are_same(earlier, cell) {
      place = quick_place(found, cell, origin, blocks_per_unit)
        else try exact_place(found, cell, origin, side)
    }

    slot = place
    earlier = cell
  }

  places
}

// Returns each row's number from the cells at `position`, and how many of them were rounded.
simd fn values_in(
  found: Cells,
  firsts: [u32],
  position: Size,
  quantity: Quantity,
) -> (List<Int>, Int)? {
  var values = List.filled(firsts.size, 0), rounded_values = 0
  least = quantity.least.units
  for row, edit units in values {
    cell = firsts[row] + position
    if found.decimal(cell) is some(number) and number.places <= 4 {
      // It has too few digits to be above the range.
      units = number.digits * powers_of_ten[4 - number.places]
      if units < least { return none }
    } else {
      (value, is_rounded) = try parse_money(found.trimmed(cell), quantity)
      rounded_values += Int(is_rounded)
      units = value.units
    }
  }

  (values, rounded_values)
}

// Returns none if it's more than a model may have.
fn total_profit(values: [Int]) -> Money? {
  var profit = 0
  for units in values {
    profit += max(units, 0)
    if profit > max_money.units { return none }
  }

  Money.units(profit)
}

simd fn parse_rows(text: [u8], layout: Layout) -> Rows? {
  (format, header) = (layout.format, layout.header)
  found = try cells.split(text, header.cell_count)
  firsts = block_rows(found, layout)
  var rows = Rows { count: firsts.size, air_rows: found.row_count - firsts.size }
  if firsts.is_empty() { return rows }

  grid = try layout.grid
  xs = try places_along(found, firsts, header.position(format.x), grid.x, grid.size.x)
  ys = try places_along(found, firsts, header.position(format.y), grid.y, grid.size.y)
  zs = try places_along(found, firsts, header.position(format.z), grid.z, -grid.size.z)
  for column in format.numbers {
    (values, rounded_values) =
      try values_in(found, firsts, header.position(column), format.quantity)
    if format.quantity is :profit { rows.profit += try total_profit(values) }
    rows.rounded_values += rounded_values
    rows.batches.push(Batch.of(xs, ys, zs, values))
  }

  rows
}

// Returns none until the header has been read.
pub fn Reader.layout(self) -> Layout? {
  Layout {
    format: @format,
    header: try @file.header,
    grid: if @has_blocks() { @grid } else { none },
  }
}

// Adds the next piece of the file.
pub fn Reader.add_piece(edit self, take piece: Piece) {
  Piece { bytes, rows } = take piece
  first = bytes.find('\n') else return @unfinished.extend(bytes)
  last = last_line_feed(bytes)
  @unfinished.extend(bytes[..first])
  @add_raw_line(replace(edit @unfinished, copy bytes[last + 1..]))
  if first == last { return }

  if take rows is some(parsed) and not @file.is_mid_row() and @profit + parsed.profit <= max_money {
    @file.skip_lines(parsed.count + parsed.air_rows)
    @air_rows += parsed.air_rows
    @profit += parsed.profit
    @rounded_values += parsed.rounded_values
    for layer, batch in take parsed.batches {
      @layers[layer].push(batch)

      // The line that straddles two pieces is added to the last batch. The piece's own has no room
      // to spare, so that one block would have it copied into twice the memory.
      @layers[layer].push(Batch())
    }
  } else {
    for line in bytes[first + 1..last].split('\n') { @add_raw_line(line) }
  }
}

// Adds a line that ended in a line feed, without that.
fn Reader.add_raw_line(edit self, line: [u8]) { @add_line(line.strip_suffix("\r") else line) }
