import random

const origin = Position { across: -3, row: -150, level: 7 }

fn stacked(blocks: [(Position, Int)], extent: Extent) -> Stacks {
  batches = blocks.chunks(401).map(chunk => {
    if chunk[0].1 % 2 == 0 {
      return Batch.of(
        chunk.map(block => block.0.across),
        chunk.map(block => block.0.row),
        chunk.map(block => block.0.level),
        chunk.map(block => block.1),
      )
    }

    var batch = Batch()
    for (position, value) in chunk { batch.add(position, value) }
    batch
  })

  stack(batches, Frame { origin, extent })
}

fn at(across: Int, row: Int, level: Int) -> Position {
  Position { across: i32(across - 3), row: i32(row - 150), level: i32(level + 7) }
}

// Some are at the edges of what's kept in 32 bits.
fn any_value(edit rng: random.Rng) -> Int {
  near = [0, least_narrow, Int(i32.min_value()), Int(i32.max_value()), -(1 << 61)]
  near[rng.below(near.size)] + rng.between(-2, 2)
}

test "the order of the blocks makes no difference" (seed: u64) {
  var rng = random.new(seed)
  extent = Extent { width: 2, length: rng.between(1, 300), levels: 3 }
  var expected = Stacks { columns: [], grounds: [] }, blocks = List<(Position, Int)>()
  for column in 0..2 * extent.length {
    (ground, end) = if rng.chance(0.99) {
      (0, 3)
    } else {
      rng.choice([(0, 0), (1, 2), (2, 3)]) else (0, 0)
    }

    cells = List.filled_by(end, level => if level < ground { 0 } else { any_value(edit rng) })
    for level in ground..end {
      blocks.push((at(column % 2, column / 2, level), cells[level]))
    }

    expected.columns.push(cells)
    expected.grounds.push(ground)
  }

  rng.shuffle(edit blocks)
  var weights = [1, 1000, 1_000_000].map(weight => weight * rng.between(-1, 1))
  rng.shuffle(edit weights)
  blocks.sort_by(((p, _)) => p.across * weights[0] + p.row * weights[1] + p.level * weights[2])
  expect stacked(blocks, extent) == expected
}

test "the highest mistake is the one that's reported" {
  blocks = [at(0, 0, 0), at(0, 0, 3), at(0, 1, 1), at(0, 1, 1)].map(position => (position, 1))
  extent = Extent { width: 1, length: 2, levels: 4 }
  expect stacked(blocks, extent) fails Misplaced { across: 0, row: 1, level: 1, expected: 2 }
  expect stacked(blocks[..3], extent) fails Misplaced { across: 0, row: 0, level: 3, expected: 1 }
}
