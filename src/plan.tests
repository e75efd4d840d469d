import ./cone { BlockSize }
import ./model { Reader }
import ./slopes

// Takes a section from west to east, with a line for each level and "." where there's no block.
// Returns the blocks dug in each column. The walls to the north and the south may be nearly
// vertical.
fn dug_in(section: Str, protected: [Int] = []) -> List<Int> {
  var reader = Reader(BlockSize { x: 1.0, y: 100.0, z: 1.0 }, "value")
  reader.add_line("x,y,z,value")
  for level, line in section.lines() {
    for x, word in line.words().list() {
      if word != "." { reader.add_line("{x},0,{-level},{word}") }
    }
  }

  deposit = reader.finish()
  width = deposit.extent.width
  is_clear = List.filled_by(deposit.columns.size, at => not protected.has(at % width - 1))
  copy make(deposit, slopes.parse("45"), is_clear).dug[width + 1..2 * width - 1]
}

test "ore stays put if its cone reaches the setback" {
  section = """
    -1 -1 -1 -1 -1
    -1 -1  9  9 -1
    """
  expect dug_in(section) == [0, 1, 2, 2, 1]
  expect dug_in(section, protected: [4]) == [0, 1, 2, 1, 0]
  expect dug_in(section, protected: [2]) == [0, 0, 0, 0, 0]
}

test "a cone may pass over low ground in the setback, or beyond the model" {
  section = """
    . . -1 -1
    . . -1 -1
    0 9 -1 -1
    """
  expect dug_in(section, protected: [0]) == [0, 1, 2, 1]
}

test "a pit doesn't break out of the model's side" {
  expect dug_in("9 9 9\n9 9 9\n9 9 9") == [1, 2, 1]
  expect dug_in(". . -1\n. . -1\n0 9 -1") == [0, 0, 0]
}

test "rock that the model doesn't describe isn't dug, and holds up what's under its walls" {
  expect dug_in("9 9 . 9 9 9\n9 9 . 9 9 9") == [1, 1, 0, 1, 2, 1]
  expect dug_in("9 9 9 9 9\n9 . 9 9 9\n9 . 9 9 9") == [1, 1, 2, 2, 1]
}

test "a hillside isn't undercut, even where it's further out than the next column" {
  // Two columns north of the ore, the ground is two levels higher, and it goes on to the east. Due
  // northeast of the ore, it's seen at 35.3 degrees.
  var reader = Reader(BlockSize { x: 1.0, y: 1.0, z: 1.0 }, "value")
  for line in "x,y,z,value 0,0,0,9 0,1,0,-1 0,2,2,-1".words() { reader.add_line(line) }
  deposit = reader.finish()
  (limit, is_dug) = each((30, false), (36, true))
  walls = slopes.parse("N=60,NE={limit},E=60")
  expect make(deposit, walls, deposit.grounds.map(_ => true)).dug.sum() == Int(is_dug)
}
