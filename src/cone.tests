import ./slopes

const cube = BlockSize { x: 10.0, y: 10.0, z: 10.0 }

fn cone_of(text: Str, size: BlockSize, levels: Count) -> Cone {
  Cone(slopes.parse(text), size, Extent { width: 12, length: 9, levels })
}

test "at 45 degrees, a cube's cone is exact in whole numbers" {
  cone = cone_of("45", cube, 20)
  for east in -11..=11 {
    for north in -8..=8 {
      rise = cone.rise(east, north)
      expect rise * rise >= east * east + north * north
      expect rise == 0 or (rise - 1) * (rise - 1) < east * east + north * north
    }
  }
}

test "the cone follows the direction and the shape of the blocks" {
  cone = cone_of("N=60,E=45,S=30,W=20", BlockSize { x: 20.0, y: 10.0, z: 5.0 }, 30)
  expect cone.rise(0, 3) == 11  // 30 tan 60 = 52.0
  expect cone.rise(3, 0) == 12  // 60 tan 45 = 60
  expect cone.rise(0, -3) == 4  // 30 tan 30 = 17.3
  expect cone.rise(-3, 0) == 5  // 60 tan 20 = 21.8
  expect cone.rise(1, 2) == 8   // Northeast on the ground: 28.3 tan 52.5 = 36.9
}

test "a vertical wall needs no neighbors, and a nearly flat one needs them all" {
  expect cone_of("90", cube, 20).steps == []
  expect cone_of(each("0.001", "5e-324"), cube, 20).rise(11, -8) == 1
}

test "at 45 degrees, four levels take only the four neighbors and four diagonal steps" {
  steps = cone_of("45", cube, 5).steps
  expect steps.count(step => step.rise == 1) == 4
  expect steps.filter(step => step.rise > 1).map(step => (step.east, step.north, step.rise))
    == [(-2, -2, 3), (2, -2, 3), (-2, 2, 3), (2, 2, 3)]
}

type Degrees = Int where 1 <= it <= 90
type Meters = Int where 1 <= it <= 4

// The limit at an azimuth, from those at 10, 135 and 270 degrees.
fn limit_at(angles: [Degrees; 3], azimuth: F64) -> F64 {
  turned = if azimuth < 10.0 { azimuth + 360.0 } else { azimuth }
  side = Int(turned >= 135.0) + Int(turned >= 270.0)
  (from, to) = [(10.0, 135.0), (135.0, 270.0), (270.0, 370.0)][side]
  (F64(angles[side]) * (to - turned) + F64(angles[(side + 1) % 3]) * (turned - from)) / (to - from)
}

test "a block is in the cone just if it's seen at the limit or above" (
  angles: [Degrees; 3],
  sides: [Meters; 3],
) {
  size = BlockSize { x: F64(sides[0]), y: F64(sides[1]), z: F64(sides[2]) }
  levels = each(2, 5, 30)
  cone = cone_of("10={angles[0]},SE={angles[1]},W={angles[2]}", size, levels)
  for east in -11..=11 {
    for north in -8..=8 {
      (x, y) = (F64(east) * size.x, F64(north) * size.y)
      limit = limit_at(angles, x.atan2(y).to_degrees())
      for up in 1..levels {
        seen_at = (F64(up) * size.z).atan2(x.hypot(y)).to_degrees()
        expect (up >= cone.rise(east, north)) == (seen_at > limit - 1e-10)
      }
    }
  }
}

test "a center that's a hair under the cone's surface is outside it" {
  expect cone_of("45.000001", cube, 20).rise(3, 4) == 6
  expect cone_of(each("45", "44.999999"), cube, 20).rise(3, 4) == 5
}

test "chains of steps cover the whole cone" (angles: [Degrees; 3], sides: [Meters; 3]) {
  size = BlockSize { x: F64(sides[0]), y: F64(sides[1]), z: F64(sides[2]) }
  cone = cone_of("10={angles[0]},SE={angles[1]},W={angles[2]}", size, 10)
  steps = cone.steps
  expect steps.all(step => step.rise == cone.rise(step.east, step.north))

  // Finds the lowest chain from one corner of a grid to each of its columns.
  (sign_x, sign_y) = (each(-1, 1), each(-1, 1))
  var lowest = List.filled(12, List.filled(9, 10))
  lowest[0][0] = 0
  for x in 0..12 {
    for y in 0..9 {
      for step in steps {
        (from_x, from_y) = (x - sign_x * step.east, y - sign_y * step.north)
        if 0 <= from_x <= x and 0 <= from_y <= y {
          lowest[x][y] = min(lowest[x][y], lowest[from_x][from_y] + step.rise)
        }
      }

      expect lowest[x][y] <= cone.rise(sign_x * x, sign_y * y)
    }
  }
}
