import random
import ./cone { BlockSize, Extent }
import ./slopes

fn cone_of(angles: Str, extent: Extent) -> Cone {
  Cone(slopes.parse(angles), BlockSize { x: 1.0, y: 1.0, z: 1.0 }, extent)
}

// The highest cell of each column that a search from the tip finds, as a number of levels above it.
fn Fan.found_rises(self, plane: Plane, tip: Point) -> List<Int?> {
  var found = List<Int?>.filled(plane.size(), none)
  for level in 0..=tip.level {
    var field = plane.filled(L.missing)
    for y in 0..plane.length {
      field[plane.spot(0, y)..plane.spot(plane.width, y)].fill(L.from_int(level))
    }

    start = plane.spot(tip.x, tip.y)
    for strip in @strips[tip.level] {
      hits = @hits(field, Spot(start), L.from_int(tip.level), strip)
      for lane in 0..lanes {
        if (hits >> lane) & 1 == 1 { found[start + strip.offset + lane] = tip.level - level }
      }
    }
  }

  found
}

fn check_against_the_grid(cone: Cone, reach: Reach<u8>, tip: Point) {
  plane = reach.plane
  var floors = plane.filled<u8>(0)
  floors[plane.spot(tip.x, tip.y)] = u8(tip.level + 1)
  plane.close(cone, edit floors)
  found = reach.upward.found_rises(plane, tip)
  expect found == floors.map(floor => if floor > 0 { tip.level + 1 - floor } else { none })

  for spot, rise in found {
    (x, y) = if rise is not none { plane.coordinates(Spot(spot)) } else { continue }
    var legs = List<(Point, Point)>()
    end = Point { x, y, level: floors[spot] - 1 }
    reach.route(cone, tip, end, (from, to) => legs.push((from, to)))
    for (from, to) in legs {
      expect 0 <= to.x < plane.width and 0 <= to.y < plane.length
      expect from.level - to.level >= cone.rise(to.x - from.x, to.y - from.y)
      expect from == tip or legs.any(leg => leg.1 == from)
      expect to == end or legs.any(leg => leg.0 == to)
    }
  }
}

test "a dent is filled in, even at the grid's edge" {
  cone = cone_of("N=35,170=35,S=65,190=35", Extent { width: 14, length: 9, levels: 12 })
  reach = of<u8>(cone) else panic("the grid is wide enough")
  expect reach.detours.has((0, -6))
  check_against_the_grid(cone, reach, Point { x: each(0, 5, 13), y: 8, level: 11 })
}

test "a search finds just what a cell depends on" (seed: u64) {
  var rng = random.new(seed)
  angles = ["N", "100", "SW"].map(direction => "{direction}={rng.between(25, 65)}").join(",")
  cone = cone_of(angles, Extent { width: 11, length: 10, levels: 7 })
  reach = of<u8>(cone) else return
  check_against_the_grid(cone, reach, Point { x: rng.below(11), y: rng.below(10), level: 6 })
}

test "the downward search is the upward one of the opposite cone" {
  extent = Extent { width: 80, length: 3, levels: 5 }
  reach = of<u8>(cone_of("E=3,W=50", extent)) else panic("no chain is cut")
  opposite = of<u8>(cone_of("W=3,E=50", extent)) else panic("no chain is cut")
  tip = Point { x: 75, y: 1, level: 4 }
  expect reach.downward.found_rises(reach.plane, tip)
    == opposite.upward.found_rises(reach.plane, tip)
}

test "there's no reach if the grid is too narrow for a detour" {
  expect of<u8>(cone_of("N=35,170=35,S=65,190=35", Extent { width: 1, length: 9, levels: 12 }))
    is none
}
