// The upward cone of blocks that have to go before a block can be dug. It's the same for every
// block, so it's worked out once, and the rest of the program only deals in whole blocks.
import ./slopes { Slopes }

pub const max_count = 1 << 30

// A number of columns or levels.
pub type Count = Int where 0 <= it <= max_count

// A number of levels, in the width that vector code works on. The sum of two still fits.
pub type Depth = u32 where it <= max_count

// How many columns it is from one place to another, along one axis.
pub type Shift = Int where -max_count <= it <= max_count

// A block's side. It has to show in coordinates that are written to six decimal places.
pub type Length = F64 where 0.001 <= it <= 1e9

pub data BlockSize { x: Length, y: Length, z: Length }

// The size of a grid, in blocks. x runs east, y runs north, and levels count down from the top.
pub data Extent { width: Count, length: Count, levels: Count }

// `rises` has a row for each shift to the north, from -reach_y to reach_y, and likewise across.
pub type Cone {
  slopes: Slopes,
  size: BlockSize,
  pub readonly extent: Extent,
  pub readonly reach_x: Count,
  pub readonly reach_y: Count,
  pub readonly rises: List<List<Depth>>,
  // The few steps that, chained with each other and with steps straight up, cover the whole cone to
  // the top of the grid. There are hundreds where the cone has a million blocks. The lowest come
  // first.
  pub readonly steps: List<Step> = [],
} where rises.size == 2 * reach_y + 1, rises.all(row => row.size == 2 * reach_x + 1)

// A center that's on the cone's surface is inside it. This keeps rounding from pushing it out.
const tolerance = 1e-9

// How many levels the steepest wall climbs from a block's center to that of another column.
fn climb(slopes: Slopes, size: BlockSize, east: Int, north: Int) -> F64 {
  (x, y) = (F64(east) * size.x, F64(north) * size.y)
  (x * x + y * y).sqrt() * slopes.angle_toward(x, y).to_radians().tan() / size.z
}

// Whether `rise` is the first level that's at or above a wall's `height`, or the grid's top if none
// is. So the wall is never too steep, and never flatter than it has to be. The margin is written
// out, so that a change to `tolerance` can't loosen the claim.
spec fn is_first_level(rise: Int, height: F64, levels: Count) -> Bool {
  1 <= rise <= max(levels, 1)
    and (rise >= levels or not (F64(rise) < height * (1.0 - 1e-9)))
    and (rise == 1 or F64(rise - 1) < height)
}

fn first_level(height: F64, levels: Count) -> Depth {
  claim is_first_level(result, height, levels)

  // Even the flattest wall has to rise, and anything above the grid is as good as its top.
  u32(max((height * (1.0 - tolerance)).ceil().to_int_clamped(0, levels), 1))
}

// No cone spreads further than this before it leaves the top of the grid.
fn top_radius(slopes: Slopes, size: BlockSize, levels: Count) -> F64 {
  F64(levels) * size.z / slopes.flattest().to_radians().tan()
}

pub fn Cone.new(slopes: Slopes, size: BlockSize, extent: Extent) -> Cone {
  claim result.extent == extent and result.rise(0, 0) == 0

  // That no block beyond the reach is in the cone is only tested.
  claim every north in -result.reach_y..=result.reach_y {
    every east in -result.reach_x..=result.reach_x {
      (east == 0 and north == 0)
        or is_first_level(result.rise(east, north), climb(slopes, size, east, north), extent.levels)
    }
  }

  radius = top_radius(slopes, size, extent.levels)
  reach_x = (radius / size.x).ceil().to_int_clamped(0, extent.width)
  reach_y = (radius / size.y).ceil().to_int_clamped(0, extent.length)
  rises = List.filled_by(2 * reach_y + 1, row => {
    List.filled_by(2 * reach_x + 1, at => {
      if at == reach_x and row == reach_y { return 0 }
      first_level(climb(slopes, size, at - reach_x, row - reach_y), extent.levels)
    })
  })

  var cone = Cone { slopes, size, extent, reach_x, reach_y, rises }
  cone.steps = cone.find_steps()
  cone
}

// The cone on another grid, whose blocks have the same shape.
pub fn Cone.on_grid(self, extent: Extent) -> Cone { Cone(@slopes, @size, extent) }

// How many levels up the cone enters the column that's this far from its tip. That's also how much
// deeper a pit may be at the tip than in that column.
pub fn Cone.rise(self, east: Shift, north: Shift) -> Int {
  if east.abs() > @reach_x or north.abs() > @reach_y { return @extent.levels }
  @rises[north + @reach_y][east + @reach_x]
}

// The same for a column that may be far outside the grid. It's worked out on each call.
pub fn Cone.far_rise(self, east: Int, north: Int) -> Int {
  first_level(climb(@slopes, @size, east, north), @extent.levels)
}

// How many columns the cone may spread along x and y on a grid with no sides, up to `most`.
pub fn Cone.spread(self, most: Count) -> (Int, Int) {
  radius = top_radius(@slopes, @size, @extent.levels)
  (
    (radius / @size.x).ceil().to_int_clamped(0, most),
    (radius / @size.y).ceil().to_int_clamped(0, most),
  )
}

// A step from a block to one that it depends on, in another column.
pub data Step { east: Shift, north: Shift, rise: Count }

fn is_between_zero_and(part: Int, whole: Int) -> Bool { min(whole, 0) <= part <= max(whole, 0) }

// Whether a chain that begins with `first` already demands all that `step` does. The chain has to
// stay between the step's two ends, so that it's never cut by the edge of the grid.
fn Cone.is_implied(self, step: Step, first: Step) -> Bool {
  is_between_zero_and(first.east, step.east)
    and is_between_zero_and(first.north, step.north)
    and first.rise + @rise(step.east - first.east, step.north - first.north) <= step.rise
}

fn Cone.find_steps(self) -> List<Step> {
  var candidates = List<Step>()
  for north in -@reach_y..=@reach_y {
    for east in -@reach_x..=@reach_x {
      rise = @rise(east, north)
      if 0 < rise < @extent.levels { candidates.push(Step { east, north, rise }) }
    }
  }

  candidates.sort_by_int(step => step.east.abs() + step.north.abs())
  candidates.sort_by_int(step => step.rise)
  var steps = List<Step>()
  for step in candidates {
    if not steps.any(first => @is_implied(step, first)) { steps.push(step) }
  }

  steps
}
