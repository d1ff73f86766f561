// Where a stamp first touches the wall, and whether it can be pressed in without cutting some other
// part of the pot, such as the far side of a groove. The stamp is taken to be only as thick as it's
// deep, with no handle.
import vectors { vec2 }
import ./faces { Face }
import ./lengths { Length }
import ./walls { Point, Station, Wall }

// The least and the greatest of some measure.
data Span { low: F64, high: F64 }

fn Span.overlaps(self, other: Span) -> Bool { @low < other.high and other.low < @high }

// Returns what some points cover, in one direction.
fn span_of(points: [Point], direction: Point) -> Span {
  var low = F64.infinity(), high = -F64.infinity()
  for point in points {
    low = min(low, point.dot(direction))
    high = max(high, point.dot(direction))
  }

  Span { low, high }
}

// Seen from the side, the part of a circle that's within the face's width is a level line. Returns
// its two ends, measured from the face's center.
fn ends_of(station: Station, face: Face) -> [Point; 2] {
  is_narrower = 2 * station.radius < face.width
  fall = if is_narrower { station.radius } else { faces.sagitta(face.width, station.radius) }
  nearest = station.point() - face.center.point()
  [nearest, nearest - vec2(F64(fall), 0.0)]
}

// Returns how far outward each piece of the wall stands, if it's in line with the face. A piece
// runs from one station to the next, under the face's middle or under its sides. The rest of the
// wall lies between those two.
fn pieces_in_line(face: Face, stations: [Station]) -> List<Span> {
  (up, outward) = (face.up(), face.outward())

  // Stations are rounded to the micrometer, and a wall that's that near an end only grazes it.
  reach = F64(face.height) / 2.0 - 1.0
  var pieces = List<Span>(), previous: [Point; 2]? = none
  for station in stations {
    [middle, side] = ends_of(station, face)
    ends = [vec2(middle.dot(up), middle.dot(outward)), vec2(side.dot(up), side.dot(outward))]
    if previous is some(starts) {
      for lane in 0..2 {
        if clipped(starts[lane], ends[lane], reach) is some(piece) { pieces.push(piece) }
      }
    }

    previous = ends
  }

  pieces
}

// Returns the span of y, over the part of a straight line whose x is within `reach` of 0.
fn clipped(a: Point, b: Point, reach: F64) -> Span? {
  (left, right) = if a.x <= b.x { (a, b) } else { (b, a) }
  if right.x < -reach or reach < left.x { return none }
  run = right.x - left.x
  from = if left.x < -reach { left.mix(right, (-reach - left.x) / run) } else { left }
  to = if reach < right.x { left.mix(right, (reach - left.x) / run) } else { right }
  Span { low: min(from.y, to.y), high: max(from.y, to.y) }
}

// Returns how far in front of its center the face is, when it first touches its band. The band may
// run on past the face's ends, and what's there doesn't stop it.
pub fn first_touch(face: Face, band: [Station]) -> F64 {
  var touch = 0.0
  for piece in pieces_in_line(face, band) { touch = max(touch, piece.high) }

  touch
}

// Whether the stamp misses all of the wall but the band from `low` to `high`. It starts out resting
// on its center, and sinks until it's `depth` past its first touch.
pub fn is_unobstructed(
  face: Face,
  touch: F64,
  depth: Length,
  wall: Wall,
  low: Size,
  high: Size,
) -> Bool {
  thickness = Span { low: touch - F64(depth), high: F64(depth) }
  corners = face.swept(thickness.high, thickness.low)
  (below, above) = wall.outside(low, high)
  not [below, above].any(stations => {
    pieces_in_line(face, level_with(corners, stations, face))
      .any(piece => piece.overlaps(thickness))
  })
}

// Returns the stations that are between the lowest corner and the highest, and the next each way.
fn level_with(corners: [Point], stations: [Station], face: Face) -> [Station] {
  heights = span_of(corners, vec2(0.0, 1.0))
  first = stations.partition_point(each => F64(each.height - face.center.height) <= heights.low)
  end = stations.partition_point(each => F64(each.height - face.center.height) < heights.high)
  stations[max(first - 1, 0)..min(max(first, end) + 1, stations.size)]
}
