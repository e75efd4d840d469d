// Everything that a cell depends on, however indirectly, and a fast way to search it.
//
// Where the limits differ by direction a cone may be dented, and a chain of steps then gets to
// cells that the cone itself misses. With the dents filled in, ore can pay for any waste that it
// needs directly, and waste never has to pass money on.
import masks
import ./cone { Cone, Step }
import ./level { Level }
import ./plane { Plane, Spot, lanes }

// Some columns in a row of a cone. `offset` is the first one's distance from the tip, in spots.
pub data Strip { offset: i32, first_rise: u32 }

// A cone, cut into strips. `strips[level]` cover it from a tip at that level, nearest rows first.
pub type Fan<L: Level> { rises: List<L>, pub readonly strips: List<List<Strip>> }

fn Fan.new(cone: Cone, plane: Plane, rise: fn(Int, Int) -> Int) -> Fan<L> {
  var fan = Fan<L> { rises: [], strips: List.filled(cone.extent.levels, []) }
  for turn in 0..=2 * cone.reach_y {
    north = if turn % 2 == 0 { -turn / 2 } else { turn / 2 + 1 }
    row = List.filled_by(2 * cone.reach_x + 1, at => rise(at - cone.reach_x, north))
    for level, edit strips in fan.strips {
      first = row.find_where(needed => needed <= level) else continue
      last = row.find_last_where(needed => needed <= level) else panic("there's a first one")
      for at in first..=last by lanes {
        offset = i32(north * plane.stride + at - cone.reach_x)
        strips.push(Strip { offset, first_rise: u32(fan.rises.size + at) })
      }
    }

    fan.rises.extend(row.map(needed => L.from_int(needed)))
    fan.rises.grow_by(lanes, L.missing)
  }

  fan
}

// Returns a bit for each of the strip's columns whose wanted cell is in the cone. A field gives the
// level of the cell that's wanted in each column, or `L.missing`.
pub inline fn Fan.hits(self, field: [L], tip: Spot, level: L, strip: Strip) -> u64 {
  start = Int(tip) + strip.offset
  if not (0 <= start <= field.size - lanes) { return 0 }
  (wanted, rises) = (field[start..start + lanes], @rises[strip.first_rise..][..lanes])
  masks.bitmask_x64(k => wanted[k].plus(rises[k]) <= level)
}

pub inline fn Fan.rise(self, strip: Strip, lane: Int) -> Int {
  @rises[strip.first_rise + lane].int()
}

// `upward` searches the cells that a cell depends on. `downward` searches those that depend on it,
// and counts levels from the bottom.
pub type Reach<L: Level> {
  pub readonly plane: Plane,
  pub readonly levels: Size,
  pub readonly upward: Fan<L>,
  pub readonly downward: Fan<L>,
  // For each shift that's in a dent, a step of a chain that gets there.
  detours: Map<(Int, Int), Step>,
}

// Returns none if the grid's edges could cut a chain. What a cell depends on would then vary with
// where it is.
pub fn of<L: Level>(cone: Cone) -> Reach<L>? {
  require level.fits<L>(cone.extent.levels)

  (extent, reach_x, reach_y) = (cone.extent, cone.reach_x, cone.reach_y)

  // The pit that a single cell at the bottom needs.
  window = Plane(2 * reach_x + 1, 2 * reach_y + 1, reach_x)
  var floors = window.filled<L>(0)
  floors[window.spot(reach_x, reach_y)] = L.from_int(extent.levels)
  window.close(cone, edit floors)
  chained = Chained { window, floors, levels: extent.levels }

  var detours = Map<(Int, Int), Step>()
  for north in max(-reach_y, 1 - extent.length)..=min(reach_y, extent.length - 1) {
    for east in max(-reach_x, 1 - extent.width)..=min(reach_x, extent.width - 1) {
      rise = chained.rise(east, north)
      if rise == cone.rise(east, north) { continue }
      detours[(east, north)] = try cone.steps.first_where(step => {
        step.rise + chained.rise(east - step.east, north - step.north) == rise
          and always_fits(cone, step, east, north)
      })
    }
  }

  plane = Plane(extent.width, extent.length, reach_x)
  Reach {
    plane,
    levels: extent.levels,
    upward: Fan<L>(cone, plane, (east, north) => chained.rise(east, north)),
    downward: Fan<L>(cone, plane, (east, north) => chained.rise(-east, -north)),
    detours,
  }
}

data Chained<L: Level> { window: Plane, floors: List<L>, levels: Int }

// How many levels the lowest chain of steps rises over this shift.
fn Chained.rise(self, east: Int, north: Int) -> Int {
  (x, y) = (east + @window.width / 2, north + @window.length / 2)
  if not (0 <= x < @window.width and 0 <= y < @window.length) { return @levels }
  @levels - @floors[@window.spot(x, y)].int()
}

fn overshoot(part: Int, whole: Int) -> Int {
  max(max(min(whole, 0) - part, part - max(whole, 0)), 0)
}

// Whether a chain between any two columns this far apart stays on the grid, if it can take `step`
// either first or last. Those overshoot on opposite sides, so one of them needs room.
fn always_fits(cone: Cone, step: Step, east: Int, north: Int) -> Bool {
  (over_x, over_y) = (overshoot(step.east, east), overshoot(step.north, north))
  (over_y == 0 and east.abs() + 2 * over_x <= cone.extent.width)
    or (over_x == 0 and north.abs() + 2 * over_y <= cone.extent.length)
}

pub data Point { x: Int, y: Int, level: Int }

// Splits the way from a cell to one that it depends on into legs that each go up the cone itself.
pub inline fn Reach.route(self, cone: Cone, start: Point, end: Point, leg: fn(Point, Point)) {
  var from = start, to = end
  while from.level - to.level < cone.rise(to.x - from.x, to.y - from.y) {
    step = @detours.get((to.x - from.x, to.y - from.y)) else panic("the cell is out of reach")
    next = Point { x: from.x + step.east, y: from.y + step.north, level: from.level - step.rise }
    if 0 <= next.x < @plane.width and 0 <= next.y < @plane.length {
      leg(from, next)
      from = next
    } else {
      last = Point { x: to.x - step.east, y: to.y - step.north, level: to.level + step.rise }
      leg(last, to)
      to = last
    }
  }

  leg(from, to)
}
