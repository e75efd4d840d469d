import decimal
import math { tau }
import random
import ./cone { BlockSize }

fn read_corners(corners: Str) -> Boundary {
  var reader = Reader()
  for line in "x,y {corners}".words() { reader.add_line(line) }
  reader.finish()
}

fn complaint(corners: Str) -> Text {
  _ = read_corners(corners) catch e { return e.message }
  "none"
}

// Draws the clear columns of a grid that covers 0 to 60 by 0 to 50, a row at a time from the north.
fn drawn(corners: Str, setback: Setback) -> Text {
  grid = Grid { x: 5.0, y: 5.0, z: 0.0, size: BlockSize { x: 10.0, y: 10.0, z: 10.0 } }
  is_clear =
    read_corners(corners).clear_columns(setback, grid, Extent { width: 6, length: 5, levels: 1 })
  List
    .filled_by(
      5,
      row => List.filled_by(6, at => if is_clear[(4 - row) * 6 + at] { "#" } else { "." }).join(""),
    )
    .join(" ")
}

test "a block may touch the setback, but not reach into it" {
  square = each("0,0 60,0 60,50 0,50 0,0", "0,0 0,50 60,50 60,0 0,0")
  expect drawn(square, 0.0) == "###### ###### ###### ###### ######"
  expect drawn(square, each(0.001, 10.0)) == "...... .####. .####. .####. ......"
  expect drawn(square, 10.001) == "...... ...... ..##.. ...... ......"
  expect drawn(square, 1e9) == "...... ...... ...... ...... ......"
}

test "a slanted side, and a sliver that misses every center and corner" {
  expect drawn("0,0 50,0 0,50 0,0", 0.0) == "...... #..... ##.... ###... ####.."
  expect drawn("0,0 22,0 22.5,27 23,0 60,0 60,50 0,50 0,0", 0.0)
    == "###### ###### ##.### ##.### ##.###"
}

test "a line that doesn't enclose one property is refused" {
  expect read_corners(each("", "1,1", "0,0 5,5", "0,0 5,5 0,0", "0,0 5,5 9,9 0,0")) fails BadInput {
    ..,
  }

  expect read_corners("0,0 9,9 9,0 0,9 0,0") fails BadInput {
    message: "the side (0, 0) to (9, 9) crosses the side (9, 0) to (0, 9)",
  }
}

test "a line that crosses itself at a corner or along a side is refused" {
  corners = each(
    "0,0 5,5 10,10 10,0 0,10 0,0",
    "0,0 5,5 10,10 10,0 5,5 0,10 0,0",
    "0,0 4,5 6,5 10,10 10,0 6,5 4,5 0,10 0,0",
    "0,0 5,4 5,6 10,10 0,10 5,6 5,4 10,0 0,0",
    "3,0 9,0 0,9 0,0 9,0 0,9 0,0 3,0",
  )

  expect read_corners(corners) fails BadInput {
    message: "the boundary crosses itself at a corner, or goes around twice",
  }
}

test "a line may touch itself, as it does to leave out a parcel in the middle" {
  keyhole = "60,0 60,50 0,50 0,0 20,20 20,30 40,30 40,20 20,20 0,0 60,0"
  expect drawn(keyhole, 0.0) == "###### ###### ##..## #.#### .#####"
  pinched = "0,0 30,0 30,20 60,20 60,50 30,50 30,20 0,20 0,0"
  expect drawn(pinched, 0.0) == "...### ...### ...### ###... ###..."
}

const outline = "0,0 60,0 60,50 0,50 0,0"
const hole = "20,20 20,30 40,30 40,20 20,20"

test "the property is the ground inside an odd number of closed lines" {
  expect drawn(each("{outline} {hole}", "{hole} {outline}"), 0.0)
    == "###### ###### ##..## ###### ######"
  expect drawn("{hole} {outline} 10,10 50,10 50,40 10,40 10,10", 0.0)
    == "###### #....# #.##.# #....# ######"
}

test "a side that two parcels share has the setback" {
  halves = "0,0 30,0 30,50 0,50 0,0 30,0 60,0 60,50 30,50 30,0"
  expect drawn(halves, 0.0) == "###### ###### ###### ###### ######"
  expect drawn(halves, 1.0) == "...... .#..#. .#..#. .#..#. ......"
}

test "a line ends when it comes back after leaving" {
  expect drawn("0,0 {outline} 20,20 {hole}", 0.0) == "###### ###### ##..## ###### ######"
}

test "rows that don't close after a closed line are refused, by the first one's corner" {
  (rest, count, corner) = each(
    ("20,20 20,30 40,30 40,20", 1, "(20, 20)"),
    ("{hole} 0,0", 2, "(0, 0)"),
    ("{hole} 20,20 20,20.00001", 2, "(20, 20)"),
    ("0,0 {hole}", 1, "(0, 0)"),
  )

  expect complaint("{outline} {rest}")
    == "after closed line {count}, the line that starts at {corner} never comes back to that corner"
}

test "even the only line has to come back to its first corner, to within a millionth" {
  expect complaint("0,0 60,0 60,50 {each("0,50", "0,50 0,0.000002")}")
    == "the line that starts at (0, 0) never comes back to that corner"
  expect complaint("0,0 60,0 60,50 0,50 0,0.0000009") == "none"
}

test "a row of centers doesn't slip through where a line only nearly closes" {
  expect drawn("0,25.0000004 0,50 60,50 60,0 0,0 0,24.9999996", 0.0)
    == "###### ###### ###### ###### ######"
}

test "a line can't start at a corner that it visits twice" {
  expect complaint("30,20 60,20 60,50 30,50 30,20 0,20 0,0 30,0").contains("starts at (0, 20)")
  expect complaint("0,0 9,0 0,9 0,0 9,0 0,9").contains("starts at (9, 0)")
}

test "rows that just repeat the last corner change nothing" {
  expect drawn("{outline} 0,0 0,0", 0.0) == "###### ###### ###### ###### ######"
  expect drawn("{outline} {hole} {each("20,20", "20,20 20.0000001,20")}", 0.0)
    == "###### ###### ##..## ###### ######"
}

test "a repeat that's a little off is a corner of the only line, but not of the last of several" {
  (line, repeat) = ("0,25 0,0 60,0 60,50 0,50 0.0000007,25", "0.0000014,25")
  expect drawn("{line} {repeat}", 10.0) == "...... .####. ..###. .####. ......"
  expect drawn(each(line, "90,0 99,0 90,9 90,0 {line} {repeat}"), 10.0)
    == "...... .####. .####. .####. ......"
}

test "a file with no corners encloses no ground" {
  expect complaint("") == "the boundary doesn't enclose any ground"
}

test "a refusal names the closed lines that are at fault" {
  (first, second) =
    ("closed line 1, which starts at (0, 0)", "closed line 2, which starts at (60, 0)")
  expect complaint("{outline} 60,0 70,0 60,0")
    == "in {second}, the boundary doesn't enclose any ground"
  expect complaint("{outline} 60,0 30,0 0,0 0,50 60,50 60,0")
    == "{first}, and {second}, enclose the same ground"
  expect complaint("{outline} 60,0 70,0 70,50 50,50 50,0 60,0")
    == "{first}, and {second}, overlap, and neither is wholly inside the other"
}

test "lines that overlap only in a few rows are refused" {
  expect complaint("0,0 10,100 -5,100 0,0 50,0 55,100 9.9,100 50,0").ends_with("inside the other")
  expect complaint("0,0 1,0 101,100 100,100 0,0 20,0 21,0 21,100 20,100 20,0")
    .ends_with("inside the other")
}

test "a corner may touch a slanted side, in map coordinates" {
  // The fourth corner is exactly halfway between the first two.
  side = "559770.55,7083544.4 561141.29,7083617.04"
  expect read_corners(
    "{side} 561141.29,7084544.4 560455.92,7083580.72 559770.55,7084544.4 559770.55,7083544.4"
  ) succeeds
}

test "corners in a line are refused, in map coordinates" {
  corners = "559770.55,7083544.4 561141.29,7083617.04 560455.92,7083580.72 559770.55,7083544.4"
  expect complaint(corners) == "the boundary doesn't enclose any ground"
}

fn is_accepted(corners: [Text]) -> Bool {
  _ = read_corners(corners.join(" ")) catch BadInput(_) { return false }
  true
}

// On so few points, sides often touch or overlap, and floats are exact.
fn random_line(edit rng: random.Rng) -> List<(Int, Int)> {
  corners = List.filled_by(rng.between(3, 7), _ => (rng.below(4), rng.below(3)))
  corners + corners[..1]
}

// Moves, turns and stretches a shape to decimal map coordinates.
fn on_a_map(edit rng: random.Rng, shape: [(Int, Int)]) -> List<Text> {
  // These are in hundredths. A small tilt leaves sides that run almost along a row.
  furthest = rng.choice([100, 700_000_000, 99_000_000_000]) else panic("there are three")
  (west, south) = (rng.below(furthest), rng.below(furthest))
  tilt = rng.choice([3, 100_000]) else panic("there are two")
  (wide, tall) = (rng.between(100, 100_000), rng.between(100, 100_000))
  (lean, climb) = (rng.below(tilt), rng.below(tilt))
  shape.map(((x, y)) => {
    [west + wide * x - lean * y, south + climb * x + tall * y]
      .map(n => decimal.text(n, 2))
      .join(",")
  })
}

test "a shape is accepted or refused alike, however it's moved, turned or stretched" (seed: u64) {
  var rng = random.new(seed)
  for _ in 0..30 {
    shape = random_line(edit rng)
    expect is_accepted(on_a_map(edit rng, shape)) == is_accepted(shape.map(((x, y)) => "{x},{y}"))
  }
}

// The angle that the boundary sweeps out, as seen from a point, is a full turn if it's inside.
fn surrounds(corners: [Point], x: F64, y: F64) -> Bool {
  var swept = 0.0
  for at, from in corners {
    to = corners[(at + 1) % corners.size]
    (ax, ay, bx, by) = (from.x - x, from.y - y, to.x - x, to.y - y)
    swept += (ax * by - ay * bx).atan2(ax * bx + ay * by)
  }

  swept.abs() > 3.0
}

fn random_corners(edit rng: random.Rng) -> List<Point> {
  List.filled_by(7, at => {
    (turn, radius) = (tau * (F64(at) + rng.float()) / 7.0, 5.0 + 45.0 * rng.float())
    Point { x: 500_030.0 + radius * turn.cos(), y: 7_000_030.0 + radius * turn.sin() }
  })
}

const map_grid = Grid {
  x: 500_000.0,
  y: 7_000_000.0,
  z: 0.0,
  size: BlockSize { x: 8.0, y: 12.0, z: 1.0 },
}

const map_extent = Extent { width: 8, length: 6, levels: 1 }

test "matches a walk along the boundary in small steps" (seed: u64) {
  var rng = random.new(seed)
  corners = random_corners(edit rng)
  setback = 0.1 + 12.0 * rng.float()
  for at, is_clear in through(corners + corners[..1]).clear_columns(setback, map_grid, map_extent) {
    (x, y) = (500_000.0 + 8.0 * F64(at % 8), 7_000_000.0 + 12.0 * F64(at / 8))
    var nearest = F64.infinity()
    for side, from in corners {
      to = corners[(side + 1) % 7]
      for step in 0..200 {
        gap_x = (from.x + (to.x - from.x) * F64(step) / 200.0 - x).abs() - 4.0
        gap_y = (from.y + (to.y - from.y) * F64(step) / 200.0 - y).abs() - 6.0
        nearest = min(nearest, max(gap_x, 0.0).hypot(max(gap_y, 0.0)))
      }
    }

    // No side is longer than 100, so the walk passes within 0.25 of its nearest point.
    if is_clear {
      expect surrounds(corners, x, y) and nearest > setback - 1e-5
    } else {
      expect not surrounds(corners, x, y) or nearest < setback + 0.25
    }
  }
}

// The distance from a block of 8 by 12 to a side only falls and then rises along the side, so its
// least can be closed in on.
fn least_distance(from: Point, to: Point, x: F64, y: F64) -> F64 {
  var low = 0.0, high = 1.0, least = F64.infinity()
  for _ in 0..60 {
    shares = [(2.0 * low + high) / 3.0, (low + 2.0 * high) / 3.0]
    distances = shares.map(share => {
      gap_x = (from.x - x + (to.x - from.x) * share).abs() - 4.0
      gap_y = (from.y - y + (to.y - from.y) * share).abs() - 6.0
      max(gap_x, 0.0).hypot(max(gap_y, 0.0))
    })

    if distances[0] < distances[1] { high = shares[1] } else { low = shares[0] }
    least = min(least, distances[0])
  }

  least
}

test "a column is clear until the setback is just its distance from the boundary" (seed: u64) {
  var rng = random.new(seed)
  corners = random_corners(edit rng)
  line = through(corners + corners[..1])
  for at in rng.below(7)..48 by 7 {
    (x, y) = (500_000.0 + 8.0 * F64(at % 8), 7_000_000.0 + 12.0 * F64(at / 8))
    distances =
      List.filled_by(7, side => least_distance(corners[side], corners[(side + 1) % 7], x, y))
    room = distances.min() else panic("there are seven sides")
    expect line.clear_columns(room, map_grid, map_extent)[at]
      == (room > 0.0 and surrounds(corners, x, y))
    expect not line.clear_columns(room + 2e-6, map_grid, map_extent)[at]
  }
}

// A rectangle, a right triangle or a diamond, which may have a spur that encloses nothing. Its
// corners are whole numbers from 0 to 6, and its sides run along the axes or at 45 degrees.
fn lattice_shape(edit rng: random.Rng) -> List<(Int, Int)> {
  (x, y, wide, tall) = (rng.below(3), rng.below(3), rng.between(1, 4), rng.between(1, 4))
  half = rng.between(1, 2)
  var corners: List<(Int, Int)> = match rng.below(4) {
    0 => [(x, y), (x + wide, y), (x, y + wide)]
    1 => [(x + half, y), (x + 2 * half, y + half), (x + half, y + 2 * half), (x, y + half)]
    else => [(x, y), (x + wide, y), (x + wide, y + tall), (x, y + tall)]
  }

  if rng.chance(0.2) { corners = [(corners[0].0, 0)] + corners + [corners[0]] }
  corners
}

// The same ground as a closed line, which runs either way from any corner but a spur's.
fn closed_line(edit rng: random.Rng, shape: [(Int, Int)]) -> List<(Int, Int)> {
  starts = shape.filter(corner => shape.count(other => other == corner) == 1)
  first = shape.find(starts[rng.below(starts.size)]) else panic("it's one of them")
  corners = List.filled_by(shape.size + 1, at => shape[(first + at) % shape.size])
  if rng.chance(0.5) { corners.reversed() } else { corners }
}

// The diagonals cut each unit square in four, and no side enters one of those quarters.
fn quarters_in(shape: [(Int, Int)]) -> Set<Int> {
  corners = shape.map(((x, y)) => Point { x: F64(x), y: F64(y) })
  var inside = Set<Int>()
  for at in 0..4 * 36 {
    (east, north) = [(0.5, 0.2), (0.8, 0.5), (0.5, 0.8), (0.2, 0.5)][at % 4]
    if surrounds(corners, F64(at / 4 % 6) + east, F64(at / 24) + north) { inside.add(at) }
  }

  inside
}

test "lines are accepted just if any two are apart, or one is inside a larger one" (seed: u64) {
  var rng = random.new(seed)
  for _ in 0..10 {
    var shapes = List.filled_by(rng.between(2, 3), _ => lattice_shape(edit rng))
    if rng.chance(0.1) { shapes.push(shapes[0]) }
    grounds = shapes.map(shape => quarters_in(shape))
    var is_valid = true
    for at, ground in grounds {
      for other in grounds[..at] {
        if ground.has_any(other) and ground.has_all(other) == other.has_all(ground) {
          is_valid = false
        }
      }
    }

    corners = shapes.flat_map(shape => closed_line(edit rng, shape))
    expect is_accepted(corners.map(((x, y)) => "{x},{y}")) == is_valid
    expect is_accepted(on_a_map(edit rng, corners)) == is_valid
  }
}

test "a file that's cut short, or lacks a closing row, is only read if its lines are whole" (
  seed: u64,
) {
  var rng = random.new(seed)
  lines = List.filled_by(rng.between(1, 3), at => {
    closed_line(edit rng, lattice_shape(edit rng)).map(((x, y)) => "{x + 10 * at},{y}")
  })

  for at, line in lines {
    (before, after) = (lines[..at].flat_map(rows => rows), lines[at + 1..].flat_map(rows => rows))
    expect is_accepted(before + line)
    for kept in 1..line.size {
      expect not is_accepted(before + line[..kept])
      expect not is_accepted(before + line[..kept] + after)
    }
  }
}

test "sides that run along a row may touch, to within rounding" {
  expect complaint("0,0 9,0 9,0.30000000000000004 0,0.30000000000000004 0,0 0,0.3 9,0.3 9,9 0,0.3")
    == "none"
  expect complaint(
    "9,9 0,9 0,0.3 3,0.3 3,5 6,5 6,0.1 3,0.1 3,0.30000000000000004 0,0.30000000000000004 0,0 9,0 9,9"
  ) == "none"
}

test "moving each corner by much less than a millionth doesn't change the verdict" (seed: u64) {
  var rng = random.new(seed)
  for _ in 0..30 {
    var corners = random_line(edit rng)
    if rng.chance(0.5) {
      shapes = List.filled_by(2, _ => lattice_shape(edit rng))
      corners = shapes.flat_map(shape => closed_line(edit rng, shape))
    }

    moved = corners.map(((x, y)) => "{F64(x) + 1e-7 * rng.float()},{F64(y) + 1e-7 * rng.float()}")
    expect is_accepted(moved) == is_accepted(corners.map(((x, y)) => "{x},{y}"))
  }
}
