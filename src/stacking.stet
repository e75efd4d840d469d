// Puts each block's value in its own cell, a band of rows at a time.
part of blocks

// Each column's cells from the top of the grid down, of which the first `grounds[at]` are air.
pub data Stacks { columns: List<List<Int>>, grounds: List<Size> }

// A column's next block is at `level`, and should be at `expected`.
pub data Misplaced { across: Int, row: Int, level: Int, expected: Int }

// A grid, or some of its rows. `origin` is the position of its first cell.
pub data Frame { origin: Position, extent: Extent }

// Whether a position is in the frame's rows, if they were carried on to the north and the south.
spec fn Frame.is_in_line(self, position: Position) -> Bool {
  0 <= position.across - @origin.across < @extent.width
    and 0 <= position.level - @origin.level < @extent.levels
}

spec fn Frame.has_row(self, position: Position) -> Bool {
  0 <= position.row - @origin.row < @extent.length
}

pub spec fn Frame.has(self, position: Position) -> Bool {
  @is_in_line(position) and @has_row(position)
}

pub spec fn Frame.column_of(self, position: Position) -> Int {
  (position.row - @origin.row) * @extent.width + position.across - @origin.across
}

pub spec fn Frame.level_of(self, position: Position) -> Int { position.level - @origin.level }

// Whether the cells under the ground are just the blocks in the frame's rows, each with its value.
pub spec fn Frame.holds(self, columns: [List<Int>], grounds: [Size], blocks: [Block]) -> Bool {
  columns.size == @extent.width * @extent.length
    and grounds.size == columns.size
    and (every block in blocks {
      (at, level) = (@column_of(block.position), @level_of(block.position))
      if @has_row(block.position) {
        0 <= at < columns.size
          and grounds[at] <= level < columns[at].size
          and columns[at][level] == block.value
      }
    })
    and every at, column in columns {
      every level in grounds[at]..column.size { @lists(blocks, at, level) }
    }
}

spec fn Frame.lists(self, blocks: [Block], at: Int, level: Int) -> Bool {
  any block in blocks {
    @has_row(block.position)
      and @column_of(block.position) == at
      and @level_of(block.position) == level
  }
}

// Whether no block in the frame's rows is listed twice.
pub spec fn Frame.has_no_repeat(self, blocks: [Block]) -> Bool {
  every later, block in blocks {
    if @has_row(block.position) {
      every earlier in 0..later { blocks[earlier].position != block.position }
    }
  }
}

// The rows are stacked in this many bands, each of which is small enough to stay in the cache.
const band_count = 48

fn Frame.rows(self, south: Size, north: Size) -> Frame {
  require south <= north <= @extent.length

  Frame {
    origin: Position { ..@origin, row: i32(@origin.row + south) },
    extent: Extent { ..@extent, length: north - south },
  }
}

pub fn stack(batches: [Batch], frame: Frame) -> Stacks fails Misplaced {
  spec blocks = listed_in(batches)
  proved require every block in blocks { frame.has(block.position) }
  claim if succeeds {
    frame.holds(result.columns, result.grounds, blocks) and frame.has_no_repeat(blocks)
  }

  Extent { width, length, .. } = frame.extent
  rows = length.ceil_div(band_count)
  starts = List.filled_by(length.ceil_div(rows), band => Size(band * rows)) + [Size(length)]
  bands = parallel.filled_by(
    starts.size - 1,
    band => stack_band(batches, frame.rows(starts[band], starts[band + 1])),
  )

  var stacks = Stacks { columns: [], grounds: [] }
  stacks.columns.reserve_exact(width * length)
  stacks.grounds.reserve_exact(width * length)
  for done, band in take bands {
    // The rows to the south of this band are done.
    invariant frame.rows(0, starts[done]).holds(stacks.columns, stacks.grounds, blocks)
    invariant frame.rows(0, starts[done]).has_no_repeat(blocks)

    next = take band else fail first_misplaced(batches, frame.origin, frame.extent)
    proof bands_join(
      frame.rows(0, starts[done]),
      stacks,
      frame.rows(starts[done], starts[done + 1]),
      next,
      frame.rows(0, starts[done + 1]),
      blocks,
    )
    Stacks { columns, grounds } = take next
    stacks.columns.append(columns)
    stacks.grounds.append(grounds)
  }

  stacks
}

proof fn bands_join(
  south: Frame,
  first: Stacks,
  north: Frame,
  second: Stacks,
  whole: Frame,
  blocks: [Block],
) {
  require south.origin == whole.origin, north.origin.across == whole.origin.across
  require north.origin.level == whole.origin.level,
    north.origin.row == whole.origin.row + south.extent.length
  require south.extent.width == whole.extent.width, north.extent.width == whole.extent.width
  require whole.extent.length == south.extent.length + north.extent.length
  require south.holds(first.columns, first.grounds, blocks),
    north.holds(second.columns, second.grounds, blocks)
  claim whole.holds(first.columns + second.columns, first.grounds + second.grounds, blocks)
}

spec fn Frame.cell_of(self, position: Position) -> Int {
  @column_of(position) * @extent.levels + @level_of(position)
}

// Whether the cells have the values of the first `count` blocks, and nothing else.
spec fn Frame.is_filled(self, cells: [Int], blocks: [Block], count: Int) -> Bool {
  0 <= count <= blocks.size
    and (every n in 0..count {
      position = blocks[n].position
      if @has_row(position) {
        0 <= @cell_of(position) < cells.size
          and cells[@cell_of(position)] == blocks[n].value
          and blocks[n].value != unlisted
          and every earlier in 0..n { blocks[earlier].position != position }
      }
    })
    and every at, value in cells {
      value == unlisted or any n in 0..count {
        @has_row(blocks[n].position) and @cell_of(blocks[n].position) == at
      }
    }
}

// Stacks the blocks that are in some rows. Returns none if one is listed twice or is missing.
fn stack_band(batches: [Batch], band: Frame) -> Stacks? {
  spec blocks = listed_in(batches)
  proved require every block in blocks { band.is_in_line(block.position) }
  claim if result is some(stacks) {
    band.holds(stacks.columns, stacks.grounds, blocks) and band.has_no_repeat(blocks)
  }

  Extent { width, length, levels } = band.extent
  var cells = List.filled(width * length * levels, unlisted)
  for done, batch in batches {
    spec before = listed_in(batches[..done]).size
    proof lists_in_order(batches, done + 1)
    var first = 0
    for n, run in batch.runs {
      // The cells have just the blocks that come before this run in the file.
      invariant band.is_filled(cells, blocks, before + first)
      invariant cells.size == width * length * levels and first == batch.firsts[n]

      values = batch.narrow[first..first + run.count]

      spec progress = Progress { blocks, count: before + first }
      if not band.put_run(edit cells, run, values, batch.wide, proof_only(progress)) { return none }
      first += run.count
    }
  }

  stacks = try cut_columns(cells, width * length, levels)
  proof cells_are_columns(band, cells, stacks, blocks)
  stacks
}

proof fn lists_in_order(batches: [Batch], count: Int) {
  require 0 <= count <= batches.size
  claim listed_in(batches[..count]).is_prefix_of(listed_in(batches))
  decreases batches.size - count

  if count < batches.size { lists_in_order(batches, count + 1) }
}

// All the blocks, and how many of them have been dealt with.
spec data Progress { blocks: List<Block>, count: Int }

// Writes the run's values in the band's cells. Returns false if one of those already has a value.
inline fn Frame.put_run(
  self,
  edit cells: [Int],
  run: Run,
  values: [i32],
  wide: [Value],
  progress: ProofOnly<Progress>,
) -> Bool {
  spec blocks = progress.blocks
  spec first = progress.count
  proved require @is_filled(cells, blocks, first),
    run.traces(blocks, first),
    values.size == run.count
  proved require every at, narrow in values { stands_for(wide, narrow, blocks[first + at].value) }
  claim if result { @is_filled(cells, blocks, first + run.count) }

  (start, end) = run.within_rows(@origin.row, @extent.length)

  if start >= end { return true }

  position = run.position(start)
  column = (Int(position.row) - @origin.row) * @extent.width + position.across - @origin.across
  var at = column * @extent.levels + position.level - @origin.level
  stride = (run.north * @extent.width + run.east) * @extent.levels + run.down
  for step in start..end {
    invariant @is_filled(cells, blocks, first + step)
    invariant step == end or at == @cell_of(blocks[first + step].position)

    if replace(edit cells[at], unpack(wide, values[step])) != unlisted { return false }
    at += stride
  }

  true
}

// Returns the range of the run's blocks that are in `count` rows from `south`.
inline fn Run.within_rows(self, south: Int, count: Int) -> (Int, Int) {
  row = @start.row - south
  match @north {
    0 => (0, if 0 <= row < count { Int(@count) } else { 0 })
    1 => (max(-row, 0), min(count - row, @count))
    else => (max(row - count + 1, 0), min(row + 1, @count))
  }
}

// Returns none if a column has a gap.
fn cut_columns(cells: [Int], count: Size, levels: Size) -> Stacks? {
  require cells.size == count * levels
  claim if result is some(stacks) {
    stacks.columns.size == count and are_cut_from(cells, levels, stacks)
  }

  var stacks = Stacks { columns: [], grounds: [] }
  for at in 0..count {
    (column, ground) = try cut_column(cells[at * levels..(at + 1) * levels])
    stacks.columns.push(column)
    stacks.grounds.push(ground)
  }

  stacks
}

spec fn are_cut_from(cells: [Int], levels: Size, stacks: Stacks) -> Bool {
  stacks.grounds.size == stacks.columns.size
    and stacks.columns.size * levels <= cells.size
    and every at, column in stacks.columns {
      is_cut_from(cells[at * levels..(at + 1) * levels], column, stacks.grounds[at])
    }
}

// Whether a column's blocks are just the cells that have a value.
spec fn is_cut_from(cells: [Int], column: [Int], ground: Int) -> Bool {
  column.size <= cells.size and every level, value in cells {
    if ground <= level < column.size {
      value != unlisted and column[level] == value
    } else {
      value == unlisted
    }
  }
}

// Returns a column and its ground, or none if it has a gap.
inline fn cut_column(cells: [Int]) -> (List<Int>, Size)? {
  claim if result is some((column, ground)) { is_cut_from(cells, column, ground) }

  ground = cells.find_where(value => value != unlisted) else 0
  end = (cells.find_last_where(value => value != unlisted) else -1) + 1
  if cells[ground..end].has(unlisted) { return none }
  var column = copy cells[..end]
  column[..ground].fill(0)
  (column, ground)
}

proof fn cells_are_columns(band: Frame, cells: [Int], stacks: Stacks, blocks: [Block]) {
  spec levels = band.extent.levels

  require every block in blocks { band.is_in_line(block.position) }
  require band.is_filled(cells, blocks, blocks.size), cells.size == stacks.columns.size * levels
  require stacks.columns.size == band.extent.width * band.extent.length,
    are_cut_from(cells, levels, stacks)

  claim band.holds(stacks.columns, stacks.grounds, blocks)

  prove every at, column in stacks.columns {
    every level in 0..levels {
      if stacks.grounds[at] <= level < column.size {
        cells[at * levels + level] != unlisted and column[level] == cells[at * levels + level]
      } else {
        cells[at * levels + level] == unlisted
      }
    }
  }

  prove every block in blocks {
    if band.has_row(block.position) { 0 <= band.column_of(block.position) < stacks.columns.size }
  }
}

// Finds the highest block that doesn't continue its column, and the first in the file of those.
fn first_misplaced(batches: [Batch], origin: Position, extent: Extent) -> Misplaced {
  var positions = List<Position>()
  for batch in batches {
    for run in batch.runs {
      for at in 0..run.count { positions.push(run.position(at)) }
    }
  }

  positions.sort_by_int(position => Int(position.level))
  var next_levels = List<Int?>.filled(extent.width * extent.length, none)
  for position in positions {
    (across, row) = (Int(position.across) - origin.across, Int(position.row) - origin.row)
    level = Int(position.level) - origin.level
    expected = replace(edit next_levels[row * extent.width + across], level + 1) else level
    if level != expected { return Misplaced { across, row, level, expected } }
  }

  panic("a band found a misplaced block")
}
