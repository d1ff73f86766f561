// Where a stamp first touches the wall, and whether it can be pressed in without cutting some other
// part of the pot, such as the far side of a groove. The stamp is taken to be only as thick as it's
// deep, with no handle.
import vectors { vec2 }
import ./faces { Face }
import ./footprints { Slant }
import ./lengths { Length }
import ./walls { Point, Station, Wall }

// The least and the greatest of some measure.
pub data Span { low: F64, high: F64 }

fn Span.overlaps(self, other: Span) -> Bool { @low < other.high and other.low < @high }

// Returns what some points cover, in one direction.
fn span_of(points: [Point], direction: Point) -> Span {
  var low = F64.infinity(), high = -F64.infinity()
  for point in points {
    low = min(low, point.dot(direction))
    high = max(high, point.dot(direction))
  }

  Span { low, high }
}

// A line up the face, with its mirror image `apart` from it. Its middle is `lift` up from the
// face's.
data Lane { apart: Size, lift: F64 = 0.0, length: F64 }

// These run up the face's middle and its sides. The rest of the wall lies between those two.
fn lanes_of(face: Face) -> [Lane; 2] {
  length = F64(face.height)
  [Lane { apart: 0, length }, Lane { apart: face.width, length }]
}

// These stay on a slanting stamp. They run through its middle, its top corner and its bottom one.
fn lanes_on(slant: Slant, face: Face) -> [Lane; 3] {
  (thickness, flank) = (F64(slant.thickness), F64(slant.length))
  length = min(flank / slant.cos(), thickness / slant.sin())
  lift = (F64(face.height) - length) / 2.0
  apart = (flank * slant.sin() - thickness * slant.cos()).abs().round().to_int(0, face.width)
    else panic("a stamp's corners are on its box")
  [Lane { apart: 0, length }, Lane { apart, lift, length }, Lane { apart, lift: -lift, length }]
}

// Returns where a station's circle passes under the lane, as it looks from the side.
fn Lane.crossing(self, station: Station) -> Point {
  if @apart == 0 { return station.point() }
  is_narrower = 2 * station.radius < @apart
  fall = if is_narrower { station.radius } else { faces.sagitta(@apart, station.radius) }
  station.point() - vec2(F64(fall), 0.0)
}

// Passes on how far outward each piece of the wall stands, if it's in line with one of the lanes. A
// piece runs from one station to the next.
inline fn for_each_piece(face: Face, lanes: [Lane], stations: [Station], visit: fn(Span)) {
  (up, outward) = (face.up(), face.outward())
  for lane in lanes {
    // Stations are rounded to the micrometer, and a wall that's that near an end only grazes it.
    reach = lane.length / 2.0 - 1.0
    var previous: Point? = none
    for station in stations {
      offset = lane.crossing(station) - face.center.point()
      end = vec2(offset.dot(up) - lane.lift, offset.dot(outward))
      if previous is some(start) and clipped(start, end, reach) is some(piece) { visit(piece) }

      previous = end
    }
  }
}

// Returns the span of y, over the part of a straight line whose x is within `reach` of 0.
inline fn clipped(a: Point, b: Point, reach: F64) -> Span? {
  if a.x.abs() <= reach and b.x.abs() <= reach {
    return if a.y < b.y { Span { low: a.y, high: b.y } } else { Span { low: b.y, high: a.y } }
  }

  (left, right) = if a.x <= b.x { (a, b) } else { (b, a) }
  if right.x < -reach or reach < left.x { return none }
  run = right.x - left.x
  from = if left.x < -reach { left.mix(right, (-reach - left.x) / run) } else { left }
  to = if reach < right.x { left.mix(right, (reach - left.x) / run) } else { right }
  Span { low: min(from.y, to.y), high: max(from.y, to.y) }
}

// Returns how far in front of its center the face is, when it first touches its band. The band may
// run on past the face's ends, and what's there doesn't stop it.
//
// A slanting stamp gets a range. It touches no sooner than its box would, but in a hollow it may
// touch later, and so cut deeper.
pub fn first_touch(face: Face, under: [Station]) -> Span {
  soonest = touch_along(face, lanes_of(face), under)
  slant = face.slant else return Span { low: soonest, high: soonest }
  Span { low: touch_along(face, lanes_on(slant, face), under), high: soonest }
}

fn touch_along(face: Face, lanes: [Lane], under: [Station]) -> F64 {
  var touch = 0.0
  for_each_piece(face, lanes, under, piece => {
    if piece.high > touch { touch = piece.high }
  })

  touch
}

// Whether the stamp misses all of the wall but the band from `low` to `high`. It starts out resting
// on its center, and sinks until it's `depth` past its first touch.
pub fn is_unobstructed(
  face: Face,
  touch: Span,
  depth: Length,
  wall: Wall,
  low: Size,
  high: Size,
) -> Bool {
  thickness = Span { low: touch.low - F64(depth), high: F64(depth) }
  corners = face.swept(thickness.high, thickness.low)
  (below, above) = wall.outside(low, high)
  var is_clear = true
  for stations in [below, above] {
    for_each_piece(face, lanes_of(face), level_with(corners, stations, face), piece => {
      if piece.overlaps(thickness) { is_clear = false }
    })
  }

  is_clear
}

// Returns the stations that are between the lowest corner and the highest, and the next each way.
fn level_with(corners: [Point], stations: [Station], face: Face) -> [Station] {
  heights = span_of(corners, vec2(0.0, 1.0))
  first = stations.partition_point(each => F64(each.height - face.center.height) <= heights.low)
  end = stations.partition_point(each => F64(each.height - face.center.height) < heights.high)
  stations[max(first - 1, 0)..min(max(first, end) + 1, stations.size)]
}
