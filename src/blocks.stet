// The blocks as they're read, before the size of the grid is known, and stacking them in columns.
part stacking

import parallel
import ./cone { Extent }

// A block's position, counted from the first block that was read. Levels count downward.
pub data Position { across: i32, row: i32, level: i32 }

// A line of the model, once its numbers are read.
pub data Block { position: Position, value: Int }

type Direction = i8 where -1 <= it <= 1

// Exports list their blocks along some axis, so positions are kept as runs of neighbors.
data Run {
  start: Position,
  east: Direction = 0,
  north: Direction = 0,
  down: Direction = 0,
  count: u8 = 1,
}

const max_run = 255

inline fn Run.position(self, at: Int) -> Position {
  Position {
    across: i32(@start.across + at * @east),
    row: i32(@start.row + at * @north),
    level: i32(@start.level + at * @down),
  }
}

spec fn Run.is_at(self, at: Int, position: Position) -> Bool {
  position.across == @start.across + at * @east
    and position.row == @start.row + at * @north
    and position.level == @start.level + at * @down
}

// Whether the run goes through the blocks from `first` on.
spec fn Run.traces(self, blocks: [Block], first: Int) -> Bool {
  0 <= first < first + @count <= blocks.size
    and every at in first..first + @count { @is_at(at - first, blocks[at].position) }
}

// Whether each run begins at its block in `firsts`, and ends where the next begins.
spec fn are_traced(runs: [Run], firsts: [Int], blocks: [Block]) -> Bool {
  firsts.size == runs.size + 1 and firsts[0] == 0 and every n, run in runs {
    firsts[n + 1] == firsts[n] + run.count and run.traces(blocks, firsts[n])
  }
}

// The most blocks that a batch may have.
pub const max_batch = 1 << 20

// Most values fit in half the room. Those in `narrow` that are less than this are positions in
// `wide`, counted from the least i32.
const least_narrow = Int(i32.min_value()) + max_batch

// No value is this large a loss.
const unlisted = Int.min_value()

type Value = Int where it > unlisted

spec fn stands_for(wide: [Value], narrow: i32, value: Int) -> Bool {
  if narrow >= least_narrow {
    narrow == value
  } else {
    wide.get(Int(narrow) - i32.min_value()) == value
  }
}

// Some blocks, in the order of the file. `listed` is what they were before they were packed.
pub type Batch {
  runs: List<Run> = [],
  narrow: List<i32> = [],
  wide: List<Value> = [],
  pub readonly listed: ProofOnly<List<Block>> = proof_only([]),
  firsts: ProofOnly<List<Int>> = proof_only([0]),
}
  claim @wide.size <= @narrow.size and @narrow.size == @listed.size
  claim every at, block in @listed { stands_for(@wide, @narrow[at], block.value) }
  claim are_traced(@runs, @firsts, @listed) and @firsts[@runs.size] == @listed.size

inline fn pack(edit wide: List<Value>, value: Int) -> i32 {
  proved require wide.size < max_batch
  claim stands_for(wide, result, value)
  claim (old wide).is_prefix_of(wide) and wide.size <= (old wide).size + 1

  if least_narrow <= value <= i32.max_value() { return i32(value) }
  wide.push(Value(value))
  i32(Int(i32.min_value()) + wide.size - 1)
}

inline fn unpack(wide: [Value], narrow: i32) -> Int {
  if narrow >= least_narrow { narrow } else { wide[Int(narrow) - i32.min_value()] }
}

pub fn Batch.new() -> Batch {
  claim result.listed.size == 0

  Batch {}
}

pub fn Batch.count(self) -> Size { @narrow.size }

// The lists have an item for each block.
pub fn Batch.of(acrosses: [i32], rows: [i32], levels: [i32], values: [Int]) -> Batch {
  require acrosses.size == values.size, rows.size == values.size, levels.size == values.size
  require values.size <= max_batch
  claim result.listed.size == values.size
  claim every at, block in result.listed {
    block.value == values[at]
      and block.position == Position { across: acrosses[at], row: rows[at], level: levels[at] }
  }

  spec listed = range_list(0, values.size).map(at => Block {
    position: Position { across: acrosses[at], row: rows[at], level: levels[at] },
    value: values[at],
  })

  var runs = List<Run>(), first = 0
  spec var firsts: List<Int> = [0]
  while first < values.size {
    invariant are_traced(runs, firsts, listed)
      and firsts[runs.size] == first
      and 0 <= first <= values.size

    var run = Run {
      start: Position { across: acrosses[first], row: rows[first], level: levels[first] },
    }

    (limit, second) = (min(first + max_run, values.size), min(first + 1, values.size - 1))
    run.aim_at(Position { across: acrosses[second], row: rows[second], level: levels[second] })
    var end = first + 1
    while end < limit
        and Int(acrosses[end]) - acrosses[end - 1] == run.east
        and Int(rows[end]) - rows[end - 1] == run.north
        and Int(levels[end]) - levels[end - 1] == run.down {
      invariant every at in first..end { run.is_at(at - first, listed[at].position) }

      end += 1
    }

    run.count = u8(end - first)
    runs.push(run)
    spec firsts = firsts + [end]
    first = end
  }

  var narrow = List<i32>.filled(values.size, 0), wide = List<Value>()
  for at, value in values {
    invariant wide.size <= at and narrow.size == values.size
    invariant every done in 0..at { stands_for(wide, narrow[done], values[done]) }

    narrow[at] = pack(edit wide, value)
  }

  Batch { runs, narrow, wide, listed: proof_only(listed), firsts: proof_only(firsts) }
}

pub fn Batch.add(edit self, position: Position, value: Int) {
  require @count() < max_batch
  claim @listed == old @listed + [Block { position, value }]

  @narrow.push(pack(edit @wide, value))
  @listed = proof_only(@listed + [Block { position, value }])
  if edit @runs.last() is some(run) and run.count < max_run {
    if run.count == 1 { run.aim_at(position) }
    if run.position(run.count) == position {
      run.count += 1
      @firsts = proof_only(@firsts.with_item_at(@runs.size, @narrow.size))
      return
    }
  }

  @runs.push(Run { start: position })
  @firsts = proof_only(@firsts + [Int(@narrow.size)])
}

fn Run.aim_at(edit self, next: Position) {
  @east = i8((Int(next.across) - @start.across).sign())
  @north = i8((Int(next.row) - @start.row).sign())
  @down = i8((Int(next.level) - @start.level).sign())
}

// All the blocks of some batches, in the order of the file.
pub spec fn listed_in(batches: [Batch]) -> [Block] {
  last = batches.last() else return []
  listed_in(batches[..batches.size - 1]) + last.listed
}

pub fn append(edit batches: List<Batch>, position: Position, value: Int) {
  claim listed_in(batches) == listed_in(old batches) + [Block { position, value }]

  if (batches.last()?.count() else max_batch) >= max_batch { batches.push(Batch()) }
  batches[batches.size - 1].add(position, value)
}

pub spec fn is_between(low: Position, position: Position, high: Position) -> Bool {
  low.across <= position.across <= high.across
    and low.row <= position.row <= high.row
    and low.level <= position.level <= high.level
}

inline fn combined(a: Position, b: Position, choose: fn(i32, i32) -> i32) -> Position {
  Position {
    across: choose(a.across, b.across),
    row: choose(a.row, b.row),
    level: choose(a.level, b.level),
  }
}

// Returns the least and the greatest of the blocks' positions along each axis.
pub fn corners(batches: [Batch]) -> (Position, Position) {
  claim every block in listed_in(batches) { is_between(result.0, block.position, result.1) }

  var low = Position { across: i32.max_value(), row: i32.max_value(), level: i32.max_value() }
  var high = Position { across: i32.min_value(), row: i32.min_value(), level: i32.min_value() }
  for batch in batches {
    for n, run in batch.runs {
      invariant every at in 0..batch.firsts[n] { is_between(low, batch.listed[at].position, high) }

      last = run.position(run.count - 1)
      low = combined(low, combined(run.start, last, min), min)
      high = combined(high, combined(run.start, last, max), max)
    }
  }

  (low, high)
}
