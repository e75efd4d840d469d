// The steepest wall angle that's allowed in each compass direction. Everything is in degrees.

// Clockwise from north.
pub type Azimuth = F64 where 0.0 <= it < 360.0

// Up from the horizontal.
pub type Angle = F64 where 0.0 < it <= 90.0

data Limit { azimuth: Azimuth, angle: Angle }

// The limits are in clockwise order, and no two have the same azimuth.
pub type Slopes { limits: List<Limit> } where limits.size > 0

pub type Problem =
  | no_direction(Text)
  | bad_direction(Text)
  | bad_angle(Text)
  | repeated_direction(Text)

pub fn Problem.message(self) -> Text {
  match self {
    :no_direction(entry) => "\"{entry}\" should be DIRECTION=ANGLE, as in NE=45"
    :bad_direction(word) => "\"{word}\" isn't a compass point or an azimuth from 0 to 360"
    :bad_angle(word) => "\"{word}\" isn't an angle above 0 and at most 90"
    :repeated_direction(word) => "the direction \"{word}\" is given twice"
  }
}

const compass_points: List<Text> = [
  "N", "NNE", "NE", "ENE", "E", "ESE", "SE", "SSE", "S", "SSW", "SW", "WSW", "W", "WNW", "NW",
  "NNW",
]

fn parse_azimuth(word: Str) -> Azimuth? {
  if compass_points.find(word.upper_ascii()) is some(point) { return Azimuth.of(22.5 * F64(point)) }
  degrees = try word.to_float()
  Azimuth.of(if degrees == 360.0 { 0.0 } else { degrees })
}

fn parse_angle(word: Str) -> Angle {
  degrees = word.to_float() else fail Problem.bad_angle(word)
  Angle.of(degrees) else fail Problem.bad_angle(word)
}

// Reads one angle for every direction, such as "45", or a list, such as "N=45,120=38,W=50".
pub fn parse(text: Str) -> Slopes {
  if not text.has('=') and not text.has(',') {
    return Slopes { limits: [Limit { azimuth: 0.0, angle: parse_angle(text.trim()) }] }
  }

  var limits = List<Limit>()
  for entry in text.split(',') {
    (before, some(after)) = entry.cut('=') else fail Problem.no_direction(entry)
    direction = before.trim()
    azimuth = parse_azimuth(direction) else fail Problem.bad_direction(direction)
    if limits.any(limit => limit.azimuth == azimuth) { fail Problem.repeated_direction(direction) }
    limits.push(Limit { azimuth, angle: parse_angle(after.trim()) })
  }

  limits.sort_by(limit => limit.azimuth)
  Slopes { limits }
}

// How far it is to turn clockwise from one azimuth to another.
fn turn(from: F64, to: F64) -> F64 {
  if to >= from { to - from } else { to - from + 360.0 }
}

// The limit for a wall that rises toward this point. It changes evenly with the azimuth between
// the given directions on either side.
pub fn Slopes.angle_toward(self, east: F64, north: F64) -> F64 {
  if @limits.size == 1 { return @limits[0].angle }

  azimuth = turn(0.0, east.atan2(north).to_degrees())
  at = @limits.find_last_where(limit => limit.azimuth <= azimuth) else @limits.size - 1
  before = @limits[at]
  after = @limits[(at + 1) % @limits.size]
  share = turn(before.azimuth, azimuth) / turn(before.azimuth, after.azimuth)
  before.angle + share * (after.angle - before.angle)
}

pub fn Slopes.flattest(self) -> F64 {
  @limits.map(limit => F64(limit.angle)).min() else panic("there's at least one limit")
}
