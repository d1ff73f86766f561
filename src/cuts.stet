// The clay that a stamp cuts at its full depth. That's its whole rectangle, pressed straight in by
// its depth from where it first touches the wall.
import math { tau }
import vectors { vec2 }
import ./blocks { Block }
import ./clearance { Span }
import ./faces { Face }
import ./lengths { Length, longest }
import ./walls { Point }

// Angles are whole parts of a turn. A quarter is exact, so that four stamps can just touch.
pub const whole_turn = 1 << 40
type Angle = Int where 1 <= it <= whole_turn / 2

type Coordinate = Int where -4 * longest <= it <= 4 * longest
type Offset = Int where -8 * longest <= it <= 8 * longest

// A place in the pot's cross section, which is a circle around its axis.
pub data Corner { radius: Coordinate, height: Coordinate }

pub data Cut {
  angle: Angle,  // the most that one impression takes of any circle around the pot's axis

  // Wherever the impressions are around the pot, they're between these in its cross section. Four
  // are under the stamp's middle, and four under its sides, which are further from the axis.
  corners: [Corner; 8],
}

// `touch` is how far in front of its center the face first touches the wall. Returns none if it
// gets as far as the pot's axis.
pub fn press(face: Face, touch: Span, depth: Length) -> Cut? {
  deepest = touch.low - F64(depth)
  corners = face.swept(touch.high, deepest).map(corner => face.center.point() + corner)
  innermost = corners.min_by(corner => corner.x) else panic("a rectangle has corners")
  if innermost.x <= 0.0 { return none }

  var radians = 2.0 * (F64(face.width) / 2.0).atan2(innermost.x)
  if face.slant is some(slant) {
    radians = Block(face, slant, touch.high, deepest).angle_taken(radians)
  }

  angle = (radians / tau * F64(whole_turn)).ceil().to_int(1, whole_turn / 2)
    else panic("a stamp that's short of the axis takes up to half a turn")
  var section = [Corner { radius: 0, height: 0 }; 8]
  for i, corner in corners {
    section[i] = corner_at(corner, 0.0)
    section[i + 4] = corner_at(corner, F64(face.width) / 2.0)
  }

  Cut { angle, corners: section }
}

// `point` is as it looks from the side, and `across` is how far it is from the stamp's middle.
fn corner_at(point: Point, across: F64) -> Corner {
  Corner { radius: nearest(vec2(point.x, across).length()), height: nearest(point.y) }
}

fn nearest(x: F64) -> Coordinate {
  x.round().to_int(-4 * longest, 4 * longest) else panic("a stamp stays near the pot")
}

// Returns the most impressions that fit around the pot. Down there, they may touch.
pub fn Cut.capacity(self) -> Size {
  claim result * @angle <= whole_turn < (result + 1) * @angle

  whole_turn / @angle
}

// Returns the least and the greatest.
pub fn Cut.heights(self) -> (Int, Int) { @extent(0, 1) }

// Whether rings of these two cuts leave each other's clay alone, however they're staggered. They
// may touch.
pub fn Cut.is_apart_from(self, other: Cut) -> Bool {
  claim if result { has_line_between(self, other) }

  // Most are plainly above one another or, on a plate, inside one another.
  is_parted(self, other, 0, 1)
    or is_parted(self, other, 1, 0)
    or is_parted_by_a_side(self, other)
    or is_parted_by_a_side(other, self)
}

fn is_parted_by_a_side(cut: Cut, other: Cut) -> Bool {
  claim if result {
    has_line_between(cut, other) and has_line_between(other, cut)
  }

  for i, from in cut.corners {
    to = cut.corners[if i % 4 == 3 { i - 3 } else { i + 1 }]
    if is_parted(cut, other, to.height - from.height, from.radius - to.radius) { return true }
  }

  false
}

// Whether one cut ends before the other starts, in the direction that goes `out` for each `up`.
fn is_parted(a: Cut, b: Cut, out: Offset, up: Offset) -> Bool {
  claim if result { has_line_between(a, b) and has_line_between(b, a) }

  if out == 0 and up == 0 { return false }
  (a_start, a_end) = a.extent(out, up)
  (b_start, b_end) = b.extent(out, up)
  prove if a_end <= b_start {
    comes_before(a, b, out, up) and comes_before(b, a, -out, -up)
  }

  prove if b_end <= a_start {
    comes_before(b, a, out, up) and comes_before(a, b, -out, -up)
  }

  a_end <= b_start or b_end <= a_start
}

fn Cut.extent(self, out: Offset, up: Offset) -> (Int, Int) {
  claim every corner in @corners {
    result.0 <= corner.radius * out + corner.height * up <= result.1
  }

  var start = Int.max_value(), end = Int.min_value()
  for corner in @corners {
    along = corner.radius * out + corner.height * up
    start = min(start, along)
    end = max(end, along)
  }

  (start, end)
}

// In the cross section, some straight line has all of one cut on one side, and all of the other on
// the other.
pub spec fn has_line_between(a: Cut, b: Cut) -> Bool {
  opaque
  any out: Int, up: Int { comes_before(a, b, out, up) }
}

spec fn comes_before(a: Cut, b: Cut, out: Int, up: Int) -> Bool {
  (out != 0 or up != 0) and every p in a.corners {
    every q in b.corners {
      p.radius * out + p.height * up <= q.radius * out + q.height * up
    }
  }
}
