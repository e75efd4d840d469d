import random
import ./cone { Extent }
import ./samples { random_site }

type Side = Int where 1 <= it <= 70

test "closing gives the smallest pit whose walls stand" (seed: u64, width: Side) {
  site = random_site(seed, Extent { width, length: 4, levels: 9 })
  var rng = random.new(seed)
  var expected = site.limits.map(_ => if rng.chance(0.05) { rng.below(10) } else { 0 })
  plane = Plane(width, 4, site.cone.reach_x)
  var floors = plane.floors<u8>(at => expected[at])
  plane.close(site.cone, edit floors)

  for level in reverse 1..10 {
    for from in 0..expected.size {
      if expected[from] != level { continue }
      for to in 0..expected.size {
        expected[to] = max(expected[to], level - site.rise(from, to))
      }
    }
  }

  expect floors == plane.floors<u8>(at => expected[at])
  expect plane.by_column(floors) == expected
}

test "walls move in and out by a column" {
  plane = Plane(3, 3, 1)
  pit = plane.floors<u8>(at => if at == 4 { 5 } else { 0 })
  limits = plane.floors<u8>(at => if at == 1 { 2 } else { 9 })
  expect plane.by_column(plane.widened(pit, 0, limits)) == [0, 2, 0, 5, 5, 5, 0, 5, 0]
  wide = plane.widened(pit, 1, limits)
  expect plane.by_column(wide) == [5, 2, 5, 5, 5, 5, 5, 5, 5]
  expect plane.by_column(plane.narrowed(wide, 0)) == [0, 0, 0, 0, 2, 0, 0, 0, 0]
}

test "the spots where pits differ" {
  plane = Plane(70, 2, 0)
  pit = plane.floors<u8>(at => Int(at is 0 | 69 | 139))
  expect differences(pit, plane.filled<u8>(0)).map(spot => plane.coordinates(spot))
    == [(0, 0), (69, 0), (69, 1)]
}
