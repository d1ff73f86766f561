// A slow model of the mark that one stamp leaves, for the tests of several modules. It presses a
// flat rectangle straight into the wall, in three dimensions, and looks at which points of the wall
// are under it. It uses none of the planner's measures of room or flatness.
import math { tau }
import vectors { Vec2, Vec3, vec2, vec3 }
import ./pots { Stamp }
import ./walls { Wall }

// The wall is looked at this often, in micrometers, along each of several lanes up the stamp.
const stride = 25

// A place on the stamp's face, from its middle. x runs to the potter's right, and y up the wall.
type Spot = Vec2<F64>

// Turns a spot clockwise. The rounding makes quarter turns exact.
fn turned(spot: Spot, degrees: Int) -> Spot {
  bearing = spot.x.atan2(spot.y) + F64(degrees).to_radians()
  vec2(bearing.sin(), bearing.cos()).scale(spot.length()).map(part => part.round_to(5))
}

// Returns the turned stamp's corners, in order.
fn corners_of(stamp: Stamp) -> List<Spot> {
  half = vec2(F64(stamp.width), F64(stamp.height)).scale(0.5)
  [vec2(1.0, 1.0), vec2(1.0, -1.0), vec2(-1.0, -1.0), vec2(-1.0, 1.0)].map(
    signs => turned(half.times(signs), stamp.turn)
  )
}

// Returns how far the turned stamp reaches from its middle, across the wall and up it.
pub fn reach(stamp: Stamp) -> Vec2<F64> {
  corners = corners_of(stamp)
  corners[0].abs().max(corners[1].abs())
}

// A line up the wall, from one edge of the turned stamp to another.
data Lane { across: F64, bottom: F64, top: F64 }

// If the stamp is its own mirror image, these only cover half of it.
fn lanes_of(stamp: Stamp) -> List<Lane> {
  corners = corners_of(stamp)
  var places = [0.0, 0.5, 0.8, 1.0].map(share => share * reach(stamp).x)
  if stamp.turn % 90 != 0 {
    places.append([-0.65, -0.3].map(share => share * reach(stamp).x))
    for corner in corners { places.push_unique(corner.x) }
  }

  places.map(across => {
    var lane = Lane { across, bottom: F64.infinity(), top: -F64.infinity() }
    for i, from in corners {
      to = corners[(i + 1) % 4]
      if from.x == to.x or across < min(from.x, to.x) or across > max(from.x, to.x) { continue }
      crossing = from.y + (to.y - from.y) * (across - from.x) / (to.x - from.x)
      lane = Lane { across, bottom: min(lane.bottom, crossing), top: max(lane.top, crossing) }
    }

    lane
  })
}

// A point of the wall that's under the stamp.
pub data Touch {
  distance: Int,  // from the foot
  radius: F64,
  angle: F64,      // around the pot, from the stamp's middle
  elevation: F64,  // toward the stamp, from the point that the stamp is centered on
}

// A mark, or half of it if the other half is its mirror image.
pub data Imprint { touches: List<Touch> }

// Returns the radius and the height, at any distance from the foot.
fn profile_at(wall: Wall, distance: Int) -> walls.Point {
  index = distance / 100
  below = wall.stations[index].point()
  above = wall.stations.get(index + 1) else return below
  below.mix(above.point(), F64(distance % 100) / F64(min(100, wall.length - 100 * index)))
}

// The stamp is held parallel to the line between the stations at its two ends. x runs out through
// its middle, y across it, and z up the pot.
fn upward(wall: Wall, stamp: Stamp, center: Int) -> Vec3<F64>? {
  height = try (2.0 * reach(stamp).y).ceil().to_int()
  low = try wall.stations.get((2 * center - height).floor_div(200))
  high = try wall.stations.get((2 * center + height).ceil_div(200))
  vec3(F64(high.radius - low.radius), 0.0, F64(high.height - low.height)).normalize()
}

// Returns none if part of the stamp misses the pot. Places on the wall are rounded to the
// micrometer, so each end of the stamp gets an allowance for that, which by default is left off it.
pub fn press(wall: Wall, stamp: Stamp, center: Int, allowance: F64 = -2.0) -> Imprint? {
  up = try upward(wall, stamp, center)
  outward = vec3(0.0, 1.0, 0.0).cross(up)
  middle = profile_at(wall, center)
  var touches = List<Touch>()
  for lane in lanes_of(stamp) {
    (y, bottom, top) = (lane.across, lane.bottom - allowance, lane.top + allowance)
    for (direction, end) in [(-1, -bottom), (1, top)] {
      var distance = center
      loop {
        here = profile_at(wall, distance)
        if y.abs() > here.x { return none }
        angle = (y / here.x).asin()
        offset = vec3(here.x * angle.cos() - middle.x, y, here.y - middle.y)
        if bottom <= offset.dot(up) <= top {
          touches.push(Touch { distance, radius: here.x, angle, elevation: offset.dot(outward) })
        }

        if F64(direction) * offset.dot(up) >= end { break }

        // In a hollow, the stamp first touches at its very end, so that gets a closer look. Far
        // round the pot, one stride along the wall may go further than that up the stamp.
        leap = F64(stride) / angle.cos()
        is_near_an_end = [bottom, top].any(each => each.is_near(offset.dot(up), leap))
        step = if is_near_an_end or distance % stride != 0 { 1 } else { stride }
        next = (distance + direction * step).clamp(0, wall.length)
        if next == distance { return none }
        distance = next
      }
    }
  }

  Imprint { touches }
}

// Returns how far the stamp has sunk below its center, once it has gone in by its depth from where
// it first touches. It's `allowance` longer at each end, if the pot has room for that. A longer
// stamp touches sooner, so by default this errs on the shallow side.
pub fn full_depth(wall: Wall, stamp: Stamp, center: Int, allowance: F64 = 2.0) -> F64 {
  imprint = press(wall, stamp, center, allowance)
    else press(wall, stamp, center)
    else panic("the stamp lies on the wall")
  F64(stamp.depth) - imprint.range(touch => touch.elevation).1
}

// Returns the distances from the foot of all the stations that a stamp passes through, anywhere on
// the pot. It starts out resting on its center, and is as thick as it's deep. `sunk` is how far
// it's pressed in from there, and it's `allowance` larger on every side.
pub fn cuts(wall: Wall, stamp: Stamp, center: Int, sunk: F64, allowance: F64) -> List<Int> {
  up = upward(wall, stamp, center) else panic("the stamp lies on the wall")
  outward = vec3(0.0, 1.0, 0.0).cross(up)
  middle = profile_at(wall, center)
  lanes = lanes_of(stamp)
  var distances = List<Int>()
  for index, station in wall.stations {
    here = station.point()
    is_cut = lanes.any(lane => {
      y = lane.across
      if y.abs() > here.x { return false }
      offset = vec3((here.x * here.x - y * y).sqrt() - middle.x, y, here.y - middle.y)
      lane.bottom - allowance <= offset.dot(up) <= lane.top + allowance
        and -sunk - allowance <= offset.dot(outward) <= F64(stamp.depth) + allowance
    })

    if is_cut { distances.push(min(100 * index, wall.length)) }
  }

  distances
}

// Returns where the turned stamp's corners are in space, once it has sunk below its center.
pub fn corners_at(wall: Wall, stamp: Stamp, center: Int, sunk: F64) -> List<Vec3<F64>> {
  up = upward(wall, stamp, center) else panic("the stamp lies on the wall")
  outward = vec3(0.0, 1.0, 0.0).cross(up)
  middle = vec3(profile_at(wall, center).x, 0.0, profile_at(wall, center).y) - outward.scale(sunk)
  corners_of(stamp).map(spot => middle + vec3(0.0, spot.x, 0.0) + up.scale(spot.y))
}

// Returns how far round the pot, from its middle, the stamp's corners get once it has sunk.
pub fn corner_angle(wall: Wall, stamp: Stamp, center: Int, sunk: F64) -> F64 {
  corners_at(wall, stamp, center, sunk).map(corner => corner.y.atan2(corner.x)).max()
    else panic("a stamp has corners")
}

// Returns spots all round the turned stamp's edge.
fn edge_of(stamp: Stamp, each_side: Size = 40) -> List<Spot> {
  corners = corners_of(stamp)
  List.filled_by(4 * each_side, i => {
    side = i / each_side
    corners[side].mix(corners[(side + 1) % 4], F64(i % each_side) / F64(each_side))
  })
}

// Returns the shortest way over the wall, in any direction, between neighbors in a ring.
pub fn shortest_clay(wall: Wall, stamp: Stamp, center: Int, count: Int) -> F64 {
  up = upward(wall, stamp, center) else panic("the stamp lies on the wall")
  edge = edge_of(stamp).map(spot => landing(wall, center, up, spot))
  var least = F64.infinity()
  for a in edge {
    for b in edge {
      around = tau / F64(count) + b.angle - a.angle
      least =
        min(least, F64(a.distance - b.distance).powi(2) + a.radius * b.radius * around.powi(2))
    }
  }

  least.sqrt()
}

// Returns the shortest straight line between the edges of two neighbors. No way over the wall is
// shorter.
pub fn shortest_line(wall: Wall, stamp: Stamp, center: Int, count: Int) -> F64 {
  up = upward(wall, stamp, center) else panic("the stamp lies on the wall")
  touches = edge_of(stamp).map(spot => landing(wall, center, up, spot))
  edges = [0.0, tau / F64(count)].map(shift => touches.map(touch => {
    angle = touch.angle + shift
    Vec3.of(vec2(angle.cos(), angle.sin()).scale(touch.radius), profile_at(wall, touch.distance).y)
  }))

  var least = F64.infinity()
  for side, edge in edges {
    for i, from in edge {
      along = edge[(i + 1) % edge.size] - from
      for point in edges[1 - side] {
        share = ((point - from).dot(along) / max(along.length_squared(), 1.0)).clamp(0.0, 1.0)
        least = min(least, (point - from - along.scale(share)).length_squared())
      }
    }
  }

  least.sqrt()
}

// Returns how far the wall departs from flat under the stamp, with a close look at its edge. That's
// moved both up and down the wall by `allowance`. Returns none if part of the stamp misses the pot.
pub fn relief(wall: Wall, stamp: Stamp, center: Int, allowance: F64) -> F64? {
  up = try upward(wall, stamp, center)
  var imprint = try press(wall, stamp, center, allowance)
  for spot in edge_of(stamp) {
    for shift in [-allowance, allowance] {
      imprint.touches.push(landing(wall, center, up, spot + vec2(0.0, shift)))
    }
  }

  imprint.depth()
}

// Returns where a spot lands on the wall, to the micrometer.
fn landing(wall: Wall, center: Int, up: Vec3<F64>, spot: Spot) -> Touch {
  middle = profile_at(wall, center)
  var distance = center, step = 128, was_below: Bool? = none
  loop {
    here = profile_at(wall, distance)
    angle = (spot.x / max(here.x, spot.x.abs())).asin()
    offset = vec3(here.x * angle.cos() - middle.x, spot.x, here.y - middle.y)
    is_below = offset.dot(up) < spot.y
    if was_below == not is_below { step /= 2 }
    next = (distance + if is_below { step } else { -step }).clamp(0, wall.length)
    if next == distance {
      elevation = offset.dot(vec3(0.0, 1.0, 0.0).cross(up))
      return Touch { distance, radius: here.x, angle, elevation }
    }

    was_below = is_below
    distance = next
  }
}

// Whether a stamp's edge gets into another of its ring, on its way to its full depth. The other is
// `allowance` larger on every side.
pub fn neighbors_meet(
  wall: Wall,
  stamp: Stamp,
  center: Int,
  count: Int,
  allowance: F64 = -2.0,
) -> Bool {
  up = upward(wall, stamp, center) else panic("the stamp lies on the wall")
  outward = vec3(0.0, 1.0, 0.0).cross(up)
  middle = vec3(profile_at(wall, center).x, 0.0, profile_at(wall, center).y)
  deepest = -full_depth(wall, stamp, center)
  inside = vec2(F64(stamp.width), F64(stamp.height)).map(side => side / 2.0 + allowance)
  for spot in edge_of(stamp, each_side: 200) {
    for rise in [3.0, F64(stamp.depth) / 2.0] {
      point = middle + vec3(0.0, spot.x, 0.0) + up.scale(spot.y) + outward.scale(deepest + rise)
      for other in [-2, -1, 1, 2].filter(each => each % count != 0) {
        angle = point.y.atan2(point.x) + tau * F64(other) / F64(count)
        offset =
          Vec3.of(vec2(angle.cos(), angle.sin()).scale(point.xy().length()), point.z) - middle
        if not (-allowance < offset.dot(outward) - deepest < F64(stamp.depth)) { continue }
        upright = turned(vec2(offset.y, offset.dot(up)), -stamp.turn).abs()
        if upright.x < inside.x and upright.y < inside.y { return true }
      }
    }
  }

  false
}

// The space that a stamp's face passes through, from its first touch to its full depth.
pub type Block { sheets: List<Sheet> }

// What one lane passes through. The corners are as they look from the side, in order.
data Sheet { corners: List<walls.Point>, across: F64 }

// It's `allowance` larger on every side.
pub fn block(wall: Wall, stamp: Stamp, center: Int, allowance: F64) -> Block {
  slant = upward(wall, stamp, center) else panic("the stamp lies on the wall")
  (up, inward) = (vec2(slant.x, slant.z), vec2(-slant.z, slant.x))
  start = full_depth(wall, stamp, center, allowance) - F64(stamp.depth) - allowance
  stop = full_depth(wall, stamp, center, -allowance) + allowance
  sheets = lanes_of(stamp).map(lane => {
    (bottom, top) = (lane.bottom - allowance, lane.top + allowance)
    corners = [(top, start), (top, stop), (bottom, stop), (bottom, start)].map(((along, sunk)) => {
      profile_at(wall, center) + up.scale(along) + inward.scale(sunk)
    })

    Sheet { corners, across: lane.across.abs() + allowance }
  })

  Block { sheets: if start < stop { sheets } else { [] } }
}

// Returns the least and the greatest distance from the pot's axis, at one height.
fn Block.radii_at(self, height: F64) -> (F64, F64)? {
  var least = F64.infinity(), most = -F64.infinity()
  for sheet in @sheets {
    for i, from in sheet.corners {
      to = sheet.corners[(i + 1) % 4]
      if from.y == to.y or height < min(from.y, to.y) or height > max(from.y, to.y) { continue }
      radius = vec2(from.mix(to, (height - from.y) / (to.y - from.y)).x, sheet.across).length()
      least = min(least, radius)
      most = max(most, radius)
    }
  }

  if least <= most { (least, most) } else { none }
}

// Whether some turn around the pot would bring part of one block into the other.
pub fn Block.meets(self, other: Block) -> Bool {
  corners = (@sheets + other.sheets).flat_map(sheet => sheet.corners)
  heights = corners.map(corner => corner.y).sorted_by(height => height)
  for i in 1..heights.size {
    if heights[i - 1] == heights[i] { continue }
    for step in 0..=40 {
      height = heights[i - 1] + (heights[i] - heights[i - 1]) * F64(step) / 40.0
      mine = @radii_at(height) else continue
      theirs = other.radii_at(height) else continue
      if mine.0 < theirs.1 and theirs.0 < mine.1 { return true }
    }
  }

  false
}

fn Imprint.range(self, measure: fn(Touch) -> F64) -> (F64, F64) {
  var least = F64.infinity(), most = -F64.infinity()
  for touch in @touches {
    least = min(least, measure(touch))
    most = max(most, measure(touch))
  }

  (least, most)
}

// Returns the least and the greatest distance from the foot.
pub fn Imprint.extent(self) -> (F64, F64) { @range(touch => F64(touch.distance)) }

// Returns how deep the stamp has to reach, to leave all of its mark.
pub fn Imprint.depth(self) -> F64 {
  (lowest, highest) = @range(touch => touch.elevation)
  highest - lowest
}

// Returns how far the stamp has to sink below its center, to leave all of its mark.
pub fn Imprint.sunk(self) -> F64 { -@range(touch => touch.elevation).0 }

// Returns the least clay that's left between neighbors in a ring, measured around the pot.
pub fn Imprint.clay_between(self, count: Int) -> F64 {
  @range(touch => touch.radius * (tau / F64(count) - 2.0 * touch.angle)).0
}
