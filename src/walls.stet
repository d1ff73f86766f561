// The pot's outer wall: a smooth curve through the potter's measurements. A place on the wall is
// named by its distance from the foot, as a tape laid up the side would give it.
import vectors { Vec2, vec2 }
import ./lengths { Extent, Length }

// The wall is sampled every tenth of a millimeter.
pub const station_spacing = 100

// The curve is smooth through a measurement, unless that's a corner.
pub data Measurement { height: Length, diameter: Extent, is_corner: Bool = false }

pub type Profile = List<Measurement>
  where it.size >= 2 and every i in 1..it.size { it[i - 1].height < it[i].height }

pub type Radius = Int where 1 <= it <= lengths.longest / 2
pub data Station { radius: Radius, height: Length }

// The first station is the foot. The last is the lip, however close that is to the one before.
pub type Wall { pub readonly stations: List<Station>, pub readonly length: Size }

// x is the radius, and y is the height.
pub type Point = Vec2<F64>

pub fn Station.point(self) -> Point { vec2(F64(@radius), F64(@height)) }

fn Measurement.point(self) -> Point { vec2(F64(@diameter) / 2.0, F64(@height)) }

fn nearest(x: F64) -> Int {
  x.round().to_int() else panic("the curve stays between measurements")
}

fn station_at(point: Point) -> Station {
  Station { radius: nearest(point.x), height: nearest(point.y) }
}

pub fn Wall.new(profile: Profile) -> Wall {
  var previous = profile[0].point(), walked = 0.0
  var stations: List<Station> = [station_at(previous)]
  for point in curve_through(profile) {
    stride = (point - previous).length()
    while F64(stations.size * station_spacing) < walked + stride {
      remaining = F64(stations.size * station_spacing) - walked
      stations.push(station_at(previous.mix(point, remaining / stride)))
    }

    walked += stride
    previous = point
  }

  length = nearest(walked)
  stations.truncate(length.ceil_div(station_spacing))
  stations.push(station_at(previous))
  Wall { stations, length }
}

pub fn Wall.foot(self) -> Station { @stations[0] }

pub fn Wall.lip(self) -> Station { @stations[@stations.size - 1] }

// Returns the station nearest to a distance from the foot.
pub fn Wall.at(self, distance: Int) -> Station {
  require 0 <= distance <= @length

  @stations[(distance + station_spacing / 2) / station_spacing]
}

// Returns the place at a distance from the foot. The wall is straight from station to station.
pub fn Wall.exactly_at(self, distance: Int) -> Station {
  require 0 <= distance <= @length

  (index, past) = (distance / station_spacing, distance % station_spacing)
  if past == 0 { return @stations[index] }
  (below, above) = (@stations[index], @stations[index + 1])
  span = min(station_spacing, @length - index * station_spacing)
  Station {
    radius: below.radius + (above.radius - below.radius) * past / span,
    height: below.height + (above.height - below.height) * past / span,
  }
}

// Returns the distance from the foot at which the wall is at a height, or else its nearer end.
pub fn Wall.distance_at(self, height: Size) -> Size {
  if height <= @foot().height { return 0 }
  if height >= @lip().height { return @length }

  // On a wall that's nearly level, several stations are rounded to the same height.
  first = @stations.partition_point(station => station.height < height)
  end = @stations.partition_point(station => station.height <= height)
  if first < end { return (@distance_of(first) + @distance_of(end - 1)) / 2 }

  (below, above) = (@stations[first - 1].height, @stations[first].height)
  (from, to) = (@distance_of(first - 1), @distance_of(first))
  from + (to - from) * (height - below) / (above - below)
}

fn Wall.distance_of(self, station: Size) -> Size { min(station * station_spacing, @length) }

// Returns the stations from one distance to another, with the one just outside where an end falls
// between two.
pub fn Wall.between(self, low: Int, high: Int) -> [Station] {
  require 0 <= low <= high <= @length

  @stations[low / station_spacing..high.ceil_div(station_spacing) + 1]
}

// Returns the rest of the wall, toward the foot and toward the lip. Each part shares a station with
// `between`.
pub fn Wall.outside(self, low: Int, high: Int) -> ([Station], [Station]) {
  require 0 <= low <= high <= @length

  (@stations[..low / station_spacing + 1], @stations[high.ceil_div(station_spacing)..])
}

// A part of the wall, such as what's under a band. `narrowest` is its smallest radius, which at a
// waist is inside it and not at an edge.
pub type Strip { pub readonly stations: [Station], pub readonly narrowest: Radius }
  claim every station in @stations { @narrowest <= station.radius }
  claim any station in @stations { @narrowest == station.radius }

pub fn Wall.strip(self, low: Int, high: Int) -> Strip {
  require 0 <= low <= high <= @length

  claim result.stations == @between(low, high)

  stations = @between(low, high)
  waist = stations.min_by(station => station.radius) else panic("a strip has stations")
  Strip { stations, narrowest: waist.radius }
}

// Returns points along a cubic spline, closer together than stations, from just above the foot.
fn curve_through(profile: Profile) -> List<Point> {
  var curve = List<Point>()
  for i in 0..profile.size - 1 {
    from = profile[i].point()
    to = profile[i + 1].point()
    chord = (to - from).length()
    first_handle = from + tangent(profile, i, i + 1).scale(chord / 3.0)
    second_handle = to + tangent(profile, i + 1, i).scale(chord / 3.0)
    pieces = 1 + 2 * nearest(chord) / station_spacing
    for piece in 1..=pieces {
      curve.push(bezier(from, first_handle, second_handle, to, F64(piece) / F64(pieces)))
    }
  }

  curve
}

fn bezier(a: Point, b: Point, c: Point, d: Point, t: F64) -> Point {
  middle = b.mix(c, t)
  a.mix(b, t).mix(middle, t).mix(middle.mix(c.mix(d, t), t), t)
}

// Returns the measurement on the far side of `at` from `neighbor`, if the curve runs on to it.
fn beyond(profile: Profile, at: Int, neighbor: Int) -> Measurement? {
  if profile[at].is_corner { none } else { profile.get(2 * at - neighbor) }
}

// Returns the curve's velocity as it leaves one measurement for its neighbor. It's that of a
// parabola through the three nearest measurements, with no corner in the middle.
fn tangent(profile: Profile, at: Int, neighbor: Int) -> Point {
  (ahead, ahead_length) = chord_between(profile[at], profile[neighbor])
  if beyond(profile, at, neighbor) is some(previous) {
    (behind, behind_length) = chord_between(previous, profile[at])
    wanted = ahead.mix(behind, ahead_length / (ahead_length + behind_length))
    return without_overshoot(without_overshoot(wanted, ahead), behind)
  }

  next = beyond(profile, neighbor, at) else return ahead
  (further, further_length) = chord_between(profile[neighbor], next)
  without_overshoot(ahead.mix(further, -ahead_length / (ahead_length + further_length)), ahead)
}

// Returns the direction and the distance.
fn chord_between(from: Measurement, to: Measurement) -> (Point, F64) {
  chord = to.point() - from.point()
  (chord.scale(1.0 / chord.length()), chord.length())
}

// Fritsch and Carlson's limit, which keeps the curve from bulging past the measurements.
fn without_overshoot(wanted: Point, direction: Point) -> Point {
  limit = direction.scale(3.0)
  wanted.max(limit.min(Vec2.zero())).min(limit.max(Vec2.zero()))
}
