// The planner's block model: its rows are put on a grid, and the ground is found above each column.
part pieces, spacing

import decimal
import ./blocks { Batch, Block, Frame, Misplaced, Position }
import ./cells { Cells, powers_of_ten }
import ./cone { BlockSize, Extent, max_count }
import ./input { BadInput, Column, Coordinate, Header, Table }

pub type Money = Decimal(4)

// No block's loss, nor the profit of all the ore, may be more than this. So no sum overflows.
pub const max_money: Money = 400_000_000_000_000

// The most that a block's revenue, cost or tonnage may be.
const max_amount: Money = 10_000_000_000_000

// What a column of numbers has: each block's profit or loss, or an amount such as its revenue.
pub table Quantity | least: Money | most: Money | range: Str {
  profit           | -max_money   | max_money   | "between -4e14 and 4e14"
  amount           | 0            | max_amount  | "between 0 and 1e13"
}

// How far a center may be from its place on the grid, in blocks. Exports often round coordinates.
const max_misfit = 0.01

// Where the grid is: the center of the cell at its top southwest corner, and the size of a cell.
pub data Grid { x: F64, y: F64, z: F64, size: BlockSize }

pub fn Grid.x_of(self, across: Int) -> F64 { @x + F64(across) * @size.x }
pub fn Grid.y_of(self, row: Int) -> F64 { @y + F64(row) * @size.y }
pub fn Grid.z_of(self, level: Int) -> F64 { @z - F64(level) * @size.z }

// Six decimal places hide the noise of float arithmetic.
pub fn length_text(length: F64) -> Text {
  text = length.to_fixed(6).without_trailing_zeros()
  if text == "-0" { "0" } else { text }
}

// The columns are in a Site's order. Each has `ground` cells of air, and then its blocks' values
// from the top down, in Money's units. A column with no blocks is one that the model doesn't
// describe. A ring of those surrounds the planner's own, so that a pit has to reach the surface
// inside the model.
pub data Model {
  grid: Grid,
  extent: Extent,
  columns: Frozen<List<List<Int>>>,
  grounds: List<Size>,
  rounded_values: Int,
  air_rows: Int,
}
  where columns.size == extent.width * extent.length,
    grounds.size == columns.size,
    every at, ground in grounds {
      ground <= columns[at].size <= extent.levels and is_air(columns[at][..ground])
    },
    every at, ground in grounds { ground == columns[at].size or is_inside_ring(extent, at) }

fn is_inside_ring(extent: Extent, at: Size) -> Bool {
  extent.width > 0
    and 0 < at % extent.width < extent.width - 1
    and 0 < at / extent.width < extent.length - 1
}

fn is_air(cells: [Int]) -> Bool { cells.all(value => value == 0) }

// The values of a column's blocks, from the top down.
pub fn Model.blocks(self, at: Size) -> [Int] {
  require at < @columns.size

  @columns[at][@grounds[at]..]
}

// A row is air if its cell in `column` is `mark`.
pub data Air { column: Text, mark: Text }

// What to take from each row of the file. Each column in `numbers` gives a model of its own.
data Format {
  x: Column,
  y: Column,
  z: Column,
  numbers: List<Column>,
  quantity: Quantity,
  air: AirCell?,
}

data AirCell { column: Column, mark: Text }

pub type Reader {
  file: Table,
  format: Format,
  // It's anchored on the first block.
  grid: Grid,
  // There's a layer for each column of numbers, which has all the blocks with that column's values.
  layers: List<List<Batch>>,
  profit: Money = 0,
  rounded_values: Int = 0,
  air_rows: Int = 0,
  // The start of a line whose end is in a later piece.
  unfinished: List<u8> = [],
  has_started: Bool = false,
}

pub fn Reader.new(size: BlockSize, value_column: Str, air: Air? = none) -> Reader {
  Reader.of(size, :profit, [value_column], air)
}

pub fn Reader.of(
  size: BlockSize,
  quantity: Quantity,
  names: List<Text>,
  air: Air? = none,
) -> Reader {
  require names.size > 0

  var file = Table()
  format = Format {
    x: file.add_column("x"),
    y: file.add_column("y"),
    z: file.add_column("z"),
    numbers: names.map(name => file.add_column(name)),
    quantity,
    air: air.map(given => AirCell { column: file.add_column(given.column), mark: given.mark }),
  }

  Reader {
    file,
    format,
    grid: Grid { x: 0.0, y: 0.0, z: 0.0, size },
    layers: names.map(_ => List<Batch>()),
  }
}

fn Reader.has_blocks(self) -> Bool { not @layers[0].is_empty() }

// Returns how many blocks make up a distance along one axis.
fn Reader.blocks_in(self, axis: Column, distance: F64, side: F64) -> i32 {
  exact = distance / side
  if (exact - exact.round()).abs() > max_misfit {
    fail @file.bad_cell(axis, "a multiple of {side} from the first block's")
  }

  i32(
    exact.round().to_int(-max_count, max_count)
      else fail @file.bad_cell(axis, "near the first block's")
  )
}

// Reads a number that has too many places. It goes by the digits, since a float would lose some,
// and a half goes to the even side.
fn round_money(cell: Str) -> Money? {
  written = try decimal.split(cell)
  (digits, scale) = written.significant()
  kept = digits.size + scale + Money.places
  if digits.is_empty() or kept < 0 { return Money.units(0) }

  rest = try digits.slice(kept, digits.size)
  lower = if kept == 0 { 0 } else { try digits[..kept].to_int() }
  units = try lower.checked_add(Int(rest > "5" or (rest == "5" and lower % 2 == 1)))
  Money.units(if written.is_negative { -units } else { units })
}

// Returns the value, and whether it had to be rounded.
fn parse_money(cell: Str, quantity: Quantity) -> (Money, Bool)? {
  exact = Money.read(cell)
  value = exact else try round_money(cell)
  if quantity.least <= value <= quantity.most { (value, exact is none) } else { none }
}

fn Reader.read_value(edit self, column: Column) -> Money {
  (value, is_rounded) = parse_money(@file.cell(column), @format.quantity) else {
    is_number = @file.cell(column).to_float() is not none
    fail @file.bad_cell(column, if is_number { @format.quantity.range } else { "a number" })
  }

  @rounded_values += Int(is_rounded)
  if @format.quantity is :profit and value > 0 { @profit += value }
  if @profit > max_money {
    fail @file.mistake("the profits add up to more than 4e14, so give them in a larger unit")
  }

  value
}

pub fn Reader.add_line(edit self, line: [u8]) {
  is_first = not replace(edit @has_started, true)
  if not @file.add_line(if is_first { line.strip_prefix("\u{feff}") else line } else { line }) {
    return
  }

  if @format.air is some(air) and @file.cell(air.column) == air.mark {
    @air_rows += 1
    return
  }

  (x, y, z) =
    (@file.coordinate(@format.x), @file.coordinate(@format.y), @file.coordinate(@format.z))
  if not @has_blocks() { @grid = Grid { x, y, z, size: @grid.size } }

  position = Position {
    across: @blocks_in(@format.x, x - @grid.x, @grid.size.x),
    row: @blocks_in(@format.y, y - @grid.y, @grid.size.y),
    level: @blocks_in(@format.z, @grid.z - z, @grid.size.z),
  }

  for layer in 0..@layers.size {
    value = @read_value(@format.numbers[layer])
    blocks.append(edit @layers[layer], position, value.units)
  }
}

// Memory goes by the size of the grid, which one mistyped coordinate could make enormous.
fn check_size(width: Int, length: Int, levels: Int, block_count: Int) {
  cells = i128(width + 2) * (length + 2) * levels
  spread = "{block_count} blocks are spread over a grid of {width} by {length} by {levels}"
  if cells > 10_000_000 + 100 * block_count {
    fail BadInput { message: "{spread}, so a coordinate or the block size must be wrong" }
  }

  if cells > max_count { fail BadInput { message: "{spread}, which is too large" } }
}

// Returns the model of a reader that has one column of numbers.
pub fn Reader.finish(take self) -> Model {
  require @layers.size == 1

  @finish_all().values()[0]
}

// Returns a model for each column of numbers, by its name. They differ only in their values.
pub fn Reader.finish_all(take self) -> Map<Text, Model> {
  if not @unfinished.is_empty() { @add_line(replace(edit @unfinished, [])) }
  @file.end()
  if not @has_blocks() { fail BadInput { message: "there are no blocks" } }
  var models = Map<Text, Model>()
  for layer, batches in take @layers {
    models[@file.name(@format.numbers[layer])] = lay_out(batches, @grid, @rounded_values, @air_rows)
  }

  models
}

// The grid whose first cell is at `origin` on this one.
fn Grid.moved_to(self, origin: Position) -> Grid {
  Grid { ..self, x: @x_of(origin.across), y: @y_of(origin.row), z: @z_of(origin.level) }
}

// Whether the model's blocks are just those that were listed, each once and in its own cell.
spec fn Model.has_just(self, listed: [Block], origin: Position) -> Bool {
  frame = Frame { origin, extent: @extent }
  (every block in listed { frame.has(block.position) })
    and frame.holds(@columns, @grounds, listed)
    and frame.has_no_repeat(listed)
}

// The blocks' positions are on the grid `anchor`.
fn lay_out(batches: [Batch], anchor: Grid, rounded_values: Int, air_rows: Int) -> Model {
  claim if succeeds {
    any origin: Position {
      result.has_just(blocks.listed_in(batches), origin)
        and identical(result.grid, anchor.moved_to(origin))
    }
  }

  (low, high) = blocks.corners(batches)
  (width, length) = (Int(high.across) - low.across + 1, Int(high.row) - low.row + 1)
  levels = Int(high.level) - low.level + 1
  check_size(width, length, levels, batches.sum(batch => batch.count()))

  extent = Extent { width: width + 2, length: length + 2, levels }
  origin = Position { across: low.across - 1, row: low.row - 1, level: low.level }
  grid = anchor.moved_to(origin)
  stacks = blocks.stack(batches, Frame { origin, extent }) catch block {
    fail describe(grid, block)
  }

  var columns = take stacks.columns, grounds = take stacks.grounds
  guess_ground(edit columns, edit grounds, extent.width)
  Model { grid, extent, columns: Frozen.of(columns), grounds, rounded_values, air_rows }
}

// Says what's wrong when a column's next block isn't at the level that it should be.
fn describe(grid: Grid, block: Misplaced) -> BadInput {
  Misplaced { across, row, level, expected } = block
  center = [grid.x_of(across), grid.y_of(row), grid.z_of(min(level, expected))]
  place = center.map(coordinate => length_text(coordinate)).join(", ")
  if level < expected {
    return BadInput { message: "the block at {place} is listed twice" }
  }

  BadInput { message: "no block is listed at {place}, though there are blocks above and below it" }
}

// Gives each undescribed column the ground of the nearest described one, counting along rows and
// across them, and of the highest if several are as near.
fn guess_ground(edit columns: [List<Int>], edit grounds: [Size], width: Int) {
  require grounds.size == columns.size
  claim keeps_blocks(old columns, old grounds, columns, grounds)

  var distances = columns.map(column => Size(if column.is_empty() { columns.size } else { 0 }))
  for at in 0..columns.size {
    invariant distances.size == columns.size
      and every other, column in old columns { column.is_empty() or distances[other] == 0 }

    if distances[at] == 0 { continue }
    if at % width > 0 { take_if_nearer(edit grounds, edit distances, at, at - 1) }
    if at >= width { take_if_nearer(edit grounds, edit distances, at, at - width) }
  }

  for at in reverse 0..columns.size {
    if distances[at] == 0 { continue }
    if at % width < width - 1 { take_if_nearer(edit grounds, edit distances, at, at + 1) }
    if at + width < columns.size { take_if_nearer(edit grounds, edit distances, at, at + width) }
    columns[at].grow_to(grounds[at], 0)
  }
}

// Whether the described columns are as they were, and the others still have no blocks.
spec fn keeps_blocks(
  before: [List<Int>],
  old_grounds: [Size],
  after: [List<Int>],
  grounds: [Size],
) -> Bool {
  after.size == before.size
    and grounds.size == before.size
    and old_grounds.size == before.size
    and every at, column in before {
      if column.is_empty() {
        after[at].size <= grounds[at]
      } else {
        after[at] == column and grounds[at] == old_grounds[at]
      }
    }
}

fn take_if_nearer(edit grounds: [Size], edit distances: [Size], at: Int, neighbor: Int) {
  if (distances[neighbor] + 1, grounds[neighbor]) < (distances[at], grounds[at]) {
    distances[at] = distances[neighbor] + 1
    grounds[at] = grounds[neighbor]
  }
}
