// Reads a model in pieces that are cut anywhere, and that can be parsed on several cores.
//
// A piece's whole lines are parsed without knowing what came before them. If that could matter, or
// anything is wrong with them, they're read again a line at a time, which finds the message.
part of model

// The CSV library refuses a row that's longer than this, so no piece may hold one.
pub const max_piece_size = 1 << 20

// What the header and the first block have settled. `positions` are those of x, y, z and the value.
pub data Layout { cell_count: Size, positions: List<Size>, grid: Grid }

data Rows { batch: Batch, profit: Money, rounded_values: Int }

// `rows` has the lines between the first line feed and the last, if they could be parsed.
pub type Piece { bytes: List<u8>, rows: Rows? }

pub fn Piece.new(take bytes: List<u8>, layout: Layout?) -> Piece {
  require bytes.size <= max_piece_size

  rows = if layout is some(known) and bytes.find('\n') is some(first) {
    parse_rows(bytes[first..(bytes.find_last('\n') else first) + 1], known)
  } else {
    none
  }

  Piece { bytes, rows }
}

// Returns how many blocks a cell's coordinate is from `origin`.
inline fn place_in(cells: Cells, cell: Size, origin: F64, side: F64) -> i32? {
  // Both floats are exact, so their quotient is the nearest to the decimal.
  coordinate = if cells.decimal(cell) is some(number) {
    F64(number.digits) / F64(powers_of_ten[number.places])
  } else {
    F64(try Coordinate.of(try cells.trimmed(cell).to_float()))
  }

  exact = (coordinate - origin) / side
  nearest = (exact + 0.5).floor()
  if (exact - nearest).abs() > max_misfit { return none }
  i32(try nearest.to_int(-max_count, max_count))
}

simd fn parse_rows(text: [u8], layout: Layout) -> Rows? {
  found = try cells.split(text, layout.cell_count)
  grid = layout.grid
  (origins, sides) = ([grid.x, grid.y, grid.z], [grid.size.x, grid.size.y, -grid.size.z])
  var batch = Batch(found.row_count), profit = 0, rounded_values = 0, places = [i32(0); 3]
  for row in 0..found.row_count {
    first = row * layout.cell_count

    // Usually, two of the coordinates are the same as in the line before.
    for axis in 0..3 {
      cell = first + layout.positions[axis]
      if row > 0 and found.are_same(cell - layout.cell_count, cell) { continue }
      places[axis] = try place_in(found, cell, origins[axis], sides[axis])
    }

    cell = first + layout.positions[3]
    units = if found.decimal(cell) is some(number) and number.places <= 4 {
      number.digits * powers_of_ten[4 - number.places]
    } else {
      (value, is_rounded) = try parse_money(found.trimmed(cell))
      rounded_values += Int(is_rounded)
      value.units
    }

    profit += max(units, 0)
    if profit > max_money.units { return none }
    batch.add(Position { across: places[0], row: places[1], level: places[2] }, units)
  }

  Rows { batch, profit: Money.units(profit), rounded_values }
}

// Returns none until the first block has been read.
pub fn Reader.layout(self) -> Layout? {
  if @batches.is_empty() { return none }
  Layout { cell_count: @file.cell_count, positions: @file.positions, grid: @grid }
}

// Adds the next piece of the file.
pub fn Reader.add_piece(edit self, take piece: Piece) {
  Piece { bytes, rows } = take piece
  first = bytes.find('\n') else return @unfinished.extend(bytes)
  last = bytes.find_last('\n') else first
  @unfinished.extend(bytes[..first])
  @add_raw_line(replace(edit @unfinished, copy bytes[last + 1..]))
  if first == last { return }

  if take rows is some(parsed) and not @file.is_mid_row() and @profit + parsed.profit <= max_money {
    @file.skip_lines(parsed.batch.count())
    @profit += parsed.profit
    @rounded_values += parsed.rounded_values
    @batches.push(take parsed.batch)
    @batches.push(Batch())
  } else {
    for line in bytes[first + 1..last].split('\n') { @add_raw_line(line) }
  }
}

// Adds a line that ended in a line feed, without that.
fn Reader.add_raw_line(edit self, line: [u8]) { @add_line(line.strip_suffix("\r") else line) }
