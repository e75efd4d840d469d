// The rock outside the model, which can't be dug. It goes on outward from each side, as high as the
// ring of columns there.
//
// The ring is part of the site, and usually stands in for all of it. But where the limits differ by
// direction, a cone can pass over the ring and enter the rock behind it.
import ./cone { Cone }
import ./model { Model }

// Rock outside is measured this many columns from a block, along each axis. A nearly flat cone
// would otherwise have no end.
const max_shift = 1000

// Which way is outward.
table Side   | east: Int | north: Int {
  west_side  | -1        | 0
  east_side  | 1         | 0
  south_side | 0         | -1
  north_side | 0         | 1
}

// Returns how deep each column can go before a block's cone has rock that the ring doesn't show.
pub fn floors(model: Model, cone: Cone) -> List<Size> {
  claim result.size == model.columns.size
  claim every at, floor in result { model.grounds[at] <= floor <= model.columns[at].size }

  var deepest = List.filled(model.columns.size, Int(model.extent.levels))
  for side in Side.all { lift_toward(edit deepest, model, cone, side) }
  List.filled_by(
    model.columns.size,
    at => Size(deepest[at].clamp(model.grounds[at], model.columns[at].size)),
  )
}

// `out` counts columns toward the side, and `along` counts them along it.
fn lift_toward(edit deepest: [Int], model: Model, cone: Cone, side: Side) {
  (width, length) = (Int(model.extent.width), Int(model.extent.length))
  (depth, span) = side.turned(width, length)
  (out_stride, along_stride) = side.turned(1, width)
  (spread_x, spread_y) = cone.spread(max_shift)
  (out_spread, along_spread) = side.turned(spread_x, spread_y)
  outward = side.east + side.north
  ring = if outward > 0 { (depth - 1) * out_stride } else { 0 }

  for along in -along_spread..=along_spread {
    var lowest = Int(model.extent.levels)
    for out in reverse 1..=out_spread {
      (east, north) = side.turned(out * outward, along)
      rise = cone.far_rise(east, north)
      lowest = min(lowest, rise)
      if lowest == rise or out >= depth { continue }

      // From this far inside the ring, the cone is lower somewhere behind it.
      for place in 0..span {
        ground = model.grounds[ring + (place + along).clamp(0, span - 1) * along_stride]
        edit floor = deepest[ring - out * outward * out_stride + place * along_stride]
        floor = min(floor, ground + lowest)
      }
    }
  }
}

// Turns a pair for x and y into one for outward and along the side, or back.
fn Side.turned(self, first: Int, second: Int) -> (Int, Int) {
  if @north == 0 { (first, second) } else { (second, first) }
}
