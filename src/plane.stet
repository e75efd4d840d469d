// A level for each column of a site, laid out for vector code, and what can be done to a pit's
// floors in that form.
import masks
import ./cone { Cone }
import ./level { Level }

// How many columns are handled at once.
pub const lanes = 64

// A column's position in a plane.
pub type Spot = u32

// A pit's floor at each spot. It's 0 at the spots that aren't columns.
pub type Floors<L> = List<L>

// There's a gap after each row, as wide as a cone's reach, and a margin at both ends. So a strip of
// lanes can be read anywhere in a cone, without testing for the grid's east or west edge.
pub data Plane { width: Size, length: Size, stride: Size, margin: Size }

pub fn Plane.new(width: Size, length: Size, reach_x: Size) -> Plane {
  Plane { width, length, stride: width + reach_x + 1, margin: reach_x + lanes }
}

pub fn Plane.size(self) -> Size { @stride * @length + 2 * @margin }
pub fn Plane.filled<L: Level>(self, level: L) -> List<L> { List.filled(@size(), level) }
pub fn Plane.spot(self, x: Int, y: Int) -> Int { @margin + y * @stride + x }

pub fn Plane.coordinates(self, spot: Spot) -> (Int, Int) {
  (position, stride) = (u32(Int(spot) - @margin), u32(@stride))
  (position % stride, position / stride)
}

// `floor_of` takes a column's number in a Site.
pub fn Plane.floors<L: Level>(self, floor_of: fn(Int) -> Int) -> Floors<L> {
  var floors = @filled<L>(0)
  for y in 0..@length {
    for x in 0..@width { floors[@spot(x, y)] = L.from_int(floor_of(y * @width + x)) }
  }

  floors
}

// Returns the floors in a Site's order.
pub fn Plane.by_column<L: Level>(self, floors: [L]) -> List<Int> {
  var columns = List<Int>()
  for y in 0..@length {
    for floor in floors[@spot(0, y)..@spot(@width, y)] { columns.push(floor.int()) }
  }

  columns
}

// A step of the cone, as a distance between spots.
data Move<L> { offset: Int, rise: L }

// Deepens the floors into the smallest pit that has them and whose walls stand.
pub fn Plane.close<L: Level>(self, cone: Cone, edit floors: Floors<L>) {
  deepest = floors.max()?.int() else 0
  var northward = List<Move<L>>(), southward = List<Move<L>>(), along = List<Move<L>>()
  for step in cone.steps {
    if step.rise >= deepest { break }
    move = Move { offset: step.north * @stride + step.east, rise: L.from_int(step.rise) }
    if step.north > 0 { northward.push(move) }
    if step.north < 0 { southward.push(move) }
  }

  for east in -cone.reach_x..=cone.reach_x {
    rise = cone.rise(east, 0)
    if rise < deepest { along.push(Move { offset: east, rise: L.from_int(rise) }) }
  }

  // Each sweep follows the steps that come from rows it has already been through.
  loop {
    before = copy floors
    for y in 0..@length { @deepen_row(edit floors, y, northward, along) }
    for y in reverse 0..@length { @deepen_row(edit floors, y, southward, along) }
    if floors == before { return }
  }
}

simd fn Plane.deepen_row<L: Level>(
  self,
  edit floors: [L],
  y: Int,
  across: [Move<L>],
  along: [Move<L>],
) {
  for moves in [across, along] {
    for x in 0..@width by lanes {
      start = @spot(x, y)
      var needed: [L; lanes] = [0; lanes]
      needed.copy_from(floors[start..start + lanes])
      for move in moves {
        from = start - move.offset
        if not (0 <= from <= floors.size - lanes) { continue }
        for k in 0..lanes {
          needed[k] = max(needed[k], floors[from + k].minus(move.rise))
        }
      }

      count = min(lanes, @width - x)
      floors[start..start + count].copy_from(needed[..count])
    }
  }
}

// Taking in the diagonal neighbors on two turns in five moves a wall about as far in every
// direction.
fn Plane.neighbors(self, turn: Int) -> [Int; 8] {
  diagonal = if turn % 5 is 1 | 3 { 1 } else { 0 }
  stride = @stride
  [
    1,
    -1,
    stride,
    -stride,
    stride + diagonal,
    stride - diagonal,
    diagonal - stride,
    -stride - diagonal,
  ]
}

// Gives each column the floor that `choose` picks from its own and its neighbors'.
inline fn Plane.blended<L: Level>(
  self,
  floors: [L],
  turn: Int,
  choose: fn(L, L) -> L,
) -> Floors<L> {
  var blended = copy floors
  for offset in @neighbors(turn) {
    (start, end) = (max(-offset, 0), min(floors.size - offset, floors.size))
    others = floors[start + offset..end + offset]
    for at, edit floor in blended[start..end] { floor = choose(floor, others[at]) }
  }

  blended
}

// Moves every wall in by about a column. `turn` counts the calls.
pub simd fn Plane.narrowed<L: Level>(self, floors: [L], turn: Int) -> Floors<L> {
  @blended(floors, turn, (a, b) => min(a, b))
}

// Moves every wall out by about a column, but not below `limits`.
pub simd fn Plane.widened<L: Level>(self, floors: [L], turn: Int, limits: [L]) -> Floors<L> {
  var wider = @blended(floors, turn, (a, b) => max(a, b))
  for at, edit floor in wider { floor = min(floor, limits[at]) }
  wider
}

// Lists the spots where two pits have different floors.
pub simd fn differences<L: Level>(a: [L], b: [L]) -> List<Spot> {
  require a.size == b.size

  // The last few spots are in the margin.
  var spots = List<Spot>(), start: Size = 0
  while start + lanes <= a.size {
    var differing = masks.bitmask_x64(k => a[start + k] != b[start + k])
    while differing != 0 {
      spots.push(Spot(start + masks.first_set_bit(differing)))
      differing = masks.clear_first_set_bit(differing)
    }

    start += lanes
  }

  spots
}
