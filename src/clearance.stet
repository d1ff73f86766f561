// Whether a stamp can be pressed in without cutting some other part of the pot, such as the far
// side of a groove. The stamp is taken to be only as thick as it's deep, with no handle.
import vectors { vec2 }
import ./faces { Face }
import ./lengths { Length }
import ./walls { Point, Station, Wall }

// The least and the greatest of some measure.
data Span { low: F64, high: F64 }

fn Span.overlaps(self, other: Span) -> Bool { @low < other.high and other.low < @high }

// Returns what some points cover, in one direction.
fn span_of(points: [Point], direction: Point) -> Span {
  var low = F64.infinity(), high = -F64.infinity()
  for point in points {
    low = min(low, point.dot(direction))
    high = max(high, point.dot(direction))
  }

  Span { low, high }
}

// Seen from the side, the part of a circle that's within the face's width is a level line. Returns
// its two ends, measured from the face's center.
fn ends_of(station: Station, face: Face) -> [Point; 2] {
  is_narrower = 2 * station.radius < face.width
  fall = if is_narrower { station.radius } else { faces.sagitta(face.width, station.radius) }
  nearest = station.point() - face.center.point()
  [nearest, nearest - vec2(F64(fall), 0.0)]
}

// Whether the stamp misses all of the wall but the band from `low` to `high`. It starts out resting
// on its center, and sinks until it reaches all of the band.
pub fn is_unobstructed(face: Face, depth: Length, wall: Wall, low: Size, high: Size) -> Bool {
  up = face.up()
  outward = vec2(up.y, -up.x)
  var floor = 0.0
  for station in wall.between(low, high) {
    floor = min(floor, span_of(ends_of(station, face), outward).low)
  }

  end = up.scale(F64(face.height) / 2.0)
  (back, front) = (outward.scale(F64(depth)), outward.scale(floor))
  corners = [back + end, back - end, front + end, front - end]

  // A level line cuts that rectangle if it's at the same height, and overlaps it both ways.
  (length, thickness) = (span_of(corners, up), span_of(corners, outward))
  (below, above) = wall.outside(low, high)
  not [below, above].any(stations => {
    level_with(corners, stations, face).any(station => {
      ends = ends_of(station, face)
      span_of(ends, up).overlaps(length) and span_of(ends, outward).overlaps(thickness)
    })
  })
}

// Returns the stations that are between the lowest corner and the highest.
fn level_with(corners: [Point], stations: [Station], face: Face) -> [Station] {
  heights = span_of(corners, vec2(0.0, 1.0))
  first = stations.partition_point(each => F64(each.height - face.center.height) <= heights.low)
  rest = stations[first..]
  rest[..rest.partition_point(each => F64(each.height - face.center.height) < heights.high)]
}
