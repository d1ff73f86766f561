// A stamp's contour is the edge of its rectangle, where that lands on the wall. If the stamp
// slants, the clay between two neighbors is the shortest way over the wall, in any direction, from
// one contour to the next.
import math { pi, tau }
import vectors { Vec2, vec2 }
import ./faces { Face }
import ./footprints { Slant }
import ./landings { Landing, land }
import ./lengths { Length }
import ./walls { Strip, station_spacing }

// A contour is made of straight pieces, whose middles stray no further than this from the real
// one.
const stray = 4.0

// A piece that crosses a corner of the wall may stray twice as far elsewhere, and there are two
// contours. So this much of the way between them isn't counted on.
const doubt = 16

// `points` go all the way round, so the last is the first again. `flare` is the most that the
// band's radius changes, for each step along the wall.
pub type Contour { under: Strip, points: List<Landing>, flare: F64 }

pub fn Contour.new(face: Face, slant: Slant, under: Strip) -> Contour {
  flank = vec2(slant.sin(), slant.cos()).scale(F64(slant.length) / 2.0)
  end = vec2(slant.cos(), -slant.sin()).scale(F64(slant.thickness) / 2.0)
  corners = [flank + end, flank - end, -flank - end, end - flank]
  var points: List<Landing> = [land(face, under, corners[3])]
  for corner in corners {
    from = points[points.size - 1]

    // A bend one way and then the other may not show at the middle of a whole side.
    for share in [0.4, 1.0] {
      extend(edit points, face, under, land(face, under, from.spot.mix(corner, share)))
    }
  }

  stations = under.stations
  var steepest = 0
  for i in 1..stations.size {
    steepest = max(steepest, (stations[i].radius - stations[i - 1].radius).abs())
  }

  flare = min(F64(steepest) / F64(station_spacing), 1.0)
  Contour { under, points, flare }
}

// Carries the contour on to `to`, in as many pieces as it takes.
fn extend(edit points: List<Landing>, face: Face, under: Strip, to: Landing) {
  from = points[points.size - 1]
  middle = land(face, under, from.spot.mix(to.spot, 0.5))
  if is_in_line(from, middle, to) or (to.spot - from.spot).length() <= stray {
    points.push(to)
  } else {
    extend(edit points, face, under, middle)
    extend(edit points, face, under, to)
  }
}

// In a hollow, the middle is nearer the axis than the ends suggest, and so nearer its neighbor's.
fn is_in_line(from: Landing, middle: Landing, to: Landing) -> Bool {
  start = vec2(middle.radius * (from.angle - middle.angle), from.distance - middle.distance)
  stop = vec2(middle.radius * (to.angle - middle.angle), to.distance - middle.distance)
  share = share_nearest_origin(start, stop)
  hollow = from.radius + (to.radius - from.radius) * share - middle.radius
  start.mix(stop, share).length() + max(hollow, 0.0) <= stray
}

// Returns the clay that's sure to be left between neighbors, in a ring of `count`. That's 0 if they
// overlap.
pub fn Contour.clay_between(self, count: Int) -> Size {
  var least = F64.infinity()
  for mine in 1..@points.size {
    for theirs in 1..@points.size { least = @way_between(mine, theirs, count, least) }
  }

  max((least.floor().to_int() else panic("a contour has pieces")) - doubt, 0)
}

// Returns the largest count, up to `most`, that leaves the gap.
pub fn Contour.capacity(self, gap: Length, most: Size) -> Size {
  claim result <= most

  if gap == 0 { return most }
  needed = F64(gap + doubt)
  var count = most
  for mine in 1..@points.size {
    for theirs in 1..@points.size {
      if count == 0 or @way_between(mine, theirs, count, needed) == needed { continue }
      var fitting = 0
      while count > fitting + 1 {
        middle = (fitting + count) / 2
        if @way_between(mine, theirs, middle, needed) == needed {
          fitting = middle
        } else {
          count = middle
        }
      }

      count = fitting
    }
  }

  count
}

// Returns the shortest way from a piece of the contour to a piece of its neighbor's, or `limit` if
// that's less. Each piece is named by the point that it ends at.
inline fn Contour.way_between(self, mine: Size, theirs: Size, count: Int, limit: F64) -> F64 {
  (a, b) = (@points[mine - 1], @points[mine])
  (c, d) = (@points[theirs - 1], @points[theirs])
  if min(a.distance, b.distance) - max(c.distance, d.distance) >= limit { return limit }
  if min(c.distance, d.distance) - max(a.distance, b.distance) >= limit { return limit }

  // Even on a plate, the way round is at least 0.63 of its arc, for up to half a turn.
  pitch = tau / F64(count)
  apart = pitch + min(c.angle, d.angle) - max(a.angle, b.angle)
  if 0.63 * F64(@under.narrowest) * min(apart, pi) >= limit { return limit }

  steps = [@step(a, c, pitch), @step(a, d, pitch), @step(b, d, pitch), @step(b, c, pitch)]
  var least = limit
  for i, step in steps { least = min(least, shortest_of(step, steps[(i + 1) % 4])) }

  least
}

// Returns the way from a landing to one of the neighbor's: x around the pot, and y along the wall.
// Its length is exact on a cone, which unrolls. Elsewhere, the wall between them is taken for a
// cone that's as narrow as it is halfway, and flares as much as any of the band does.
fn Contour.step(self, from: Landing, to: Landing, pitch: F64) -> Vec2<F64> {
  angle = pitch + to.angle - from.angle
  unrolled = (@flare * angle).clamp(-pi, pi)
  chord = if @flare == 0.0 { angle } else { 2.0 * (unrolled / 2.0).sin() / @flare }
  halfway = @radius_at((from.distance + to.distance) / 2.0)
  pinch = min(2.0 * halfway / (from.radius + to.radius), 1.0)
  radius = max(pinch * (from.radius * to.radius).sqrt(), F64(@under.narrowest))
  vec2(chord * radius, to.distance - from.distance)
}

fn Contour.radius_at(self, distance: F64) -> F64 {
  place = distance / F64(station_spacing)
  index = place.to_int_clamped(0, @under.stations.size - 2)
  @under.stations[index].point().mix(@under.stations[index + 1].point(), place - F64(index)).x
}

// Returns the length of the shortest step, of those from one to another. A step that goes backward
// around the pot is to a point that has slid past, so only its way along the wall counts. That's
// why a larger count never seems to leave more clay.
fn shortest_of(first: Vec2<F64>, last: Vec2<F64>) -> F64 {
  level = if first.y * last.y < 0.0 { first.mix(last, first.y / (first.y - last.y)) } else { first }
  var least = F64.infinity()
  for step in [first, last, level, first.mix(last, share_nearest_origin(first, last))] {
    least = min(least, vec2(max(step.x, 0.0), step.y).length_squared())
  }

  least.sqrt()
}

// Returns how much of the way along a line its nearest point to the origin is.
fn share_nearest_origin(from: Vec2<F64>, to: Vec2<F64>) -> F64 {
  if from == to { return 0.0 }
  (from.dot(from - to) / (to - from).length_squared()).clamp(0.0, 1.0)
}
