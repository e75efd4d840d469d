import random
import ./cone { BlockSize }
import ./samples { cube, model_of }
import ./slopes

// Takes a section from west to east, with a line for each level and "." where there's no block.
// Returns the blocks dug in each column. The walls to the north and the south may be nearly
// vertical.
fn dug_in(section: Str, protected: [Int] = []) -> List<Int> {
  var rows = ""
  for level, line in section.lines() {
    for x, word in line.words().list() {
      if word != "." { rows.add(" {x},0,{-level},{word}") }
    }
  }

  deposit = model_of(BlockSize { x: 1.0, y: 100.0, z: 1.0 }, rows)
  width = deposit.extent.width
  is_clear = List.filled_by(deposit.columns.size, at => not protected.has(at % width - 1))
  copy make(deposit, slopes.parse("45"), is_clear).dug[width + 1..2 * width - 1]
}

test "ore stays put if its cone reaches the setback" {
  section = """
    -1 -1 -1 -1 -1
    -1 -1  9  9 -1
    """
  expect dug_in(section) == [0, 1, 2, 2, 1]
  expect dug_in(section, protected: [4]) == [0, 1, 2, 1, 0]
  expect dug_in(section, protected: [2]) == [0, 0, 0, 0, 0]
}

test "a cone may pass over low ground in the setback, or beyond the model" {
  section = """
    . . -1 -1
    . . -1 -1
    0 9 -1 -1
    """
  expect dug_in(section, protected: [0]) == [0, 1, 2, 1]
}

test "a pit doesn't break out of the model's side" {
  expect dug_in("9 9 9\n9 9 9\n9 9 9") == [1, 2, 1]
  expect dug_in(". . -1\n. . -1\n0 9 -1") == [0, 0, 0]
}

test "rock that the model doesn't describe isn't dug, and holds up what's under its walls" {
  expect dug_in("9 9 . 9 9 9\n9 9 . 9 9 9") == [1, 1, 0, 1, 2, 1]
  expect dug_in("9 9 9 9 9\n9 . 9 9 9\n9 . 9 9 9") == [1, 1, 2, 2, 1]
}

test "a hillside isn't undercut, even where it's further out than the next column" {
  // Two columns north of the ore, the ground is two levels higher, and it goes on to the east. Due
  // northeast of the ore, it's seen at 35.3 degrees.
  deposit = model_of(cube, "0,0,0,9 0,1,0,-1 0,2,2,-1")
  (limit, is_dug) = each((30, false), (36, true))
  walls = slopes.parse("N=60,NE={limit},E=60")
  expect make(deposit, walls, deposit.grounds.map(_ => true)).dug.sum() == Int(is_dug)
}

test "ore is dug just if no rock outside the model is seen above the limit" (seed: u64) {
  var rng = random.new(seed)
  (width, length) = (rng.between(1, 4), rng.between(1, 4))
  size = BlockSize { x: 1.0 + rng.float(), y: 1.0 + rng.float(), z: 1.0 }
  limits = List.filled_by(8, n => "{45 * n + rng.below(45)}={20.0 + 60.0 * rng.float()}")
  walls = slopes.parse(limits.join(","))

  // It's all ore, so the pit is as deep as its walls allow.
  heights = List.filled_by(length, _ => List.filled_by(width, _ => rng.between(3, 6)))
  var rows = ""
  for y, row in heights {
    for x, height in row {
      for z in 0..height { rows.add(" {F64(x) * size.x},{F64(y) * size.y},{z},1") }
    }
  }

  deposit = model_of(size, rows)
  dug = make(deposit, walls, deposit.grounds.map(_ => true)).dug
  var room = deposit.columns.map(column => Size(column.size))

  // At 20 degrees, no cone spreads as far as 15 columns.
  for y in 0..length {
    for x in 0..width {
      for other_y in y - 15..=y + 15 {
        for other_x in x - 15..=x + 15 {
          if 0 <= other_x < width and 0 <= other_y < length { continue }
          (east, north) = (F64(other_x - x) * size.x, F64(other_y - y) * size.y)
          top = heights[other_y.clamp(0, length - 1)][other_x.clamp(0, width - 1)] - 1
          for z in 0..top {
            seen_at = F64(top - z).atan2(east.hypot(north)).to_degrees()
            if seen_at < walls.angle_toward(east, north) { break }
            edit limit = room[(y + 1) * (width + 2) + x + 1]
            limit = min(limit, deposit.extent.levels - z - 1)
          }
        }
      }
    }
  }

  site = Site { cone: Cone(walls, size, deposit.extent), columns: deposit.columns, limits: room }
  for at, floor in site.deepest_floors() { expect dug[at] == max(floor - deposit.grounds[at], 0) }
}

test "a wall that's in the air can hold back ore under a cliff" {
  // The cliff's top is seen at 53 degrees, due north. It's in the cone of some air to the
  // northeast.
  var rows = ""
  for y in -5..=5 {
    for x in -10..=10 {
      rows.add(" {x},{y},{if (x, y) == (0, 3) { 4 } else { 0 }},{Int((x, y) == (0, 0))}")
    }
  }

  deposit = model_of(cube, rows)
  is_clear = deposit.grounds.map(ground => ground > 0)
  (walls, is_dug) = each(("60", true), ("N=60,NE=30,E=60,W=60,NW=30", false))
  expect make(deposit, slopes.parse(walls), is_clear).dug.sum() == Int(is_dug)
}
