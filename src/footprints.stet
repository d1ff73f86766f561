// The room that a stamp's rectangle takes once it's turned. The wall is the same to the left as to
// the right, so it makes no difference here which way it's turned.
import ./lengths { Breadth, Extent, longest, millimeter }
import ./pots { Stamp }

// A sine or a cosine is a whole number of parts, so that the rule about flatness is exact.
const whole = 1 << 32
type Parts = Int where 0 < it < whole

type Offset = Int where -500 * longest <= it <= 500 * longest

// A rectangle that's neither upright nor on its side. Its flanks are the two sides that face its
// neighbors in a ring, which a level line through its middle would cross.
pub data Slant {
  thickness: Extent,  // from one flank to the other
  length: Extent,     // of a flank
  sine: Parts,        // of a flank's lean from upright
  cosine: Parts,
}

// `lean` is in degrees.
fn leaning(thickness: Extent, length: Extent, lean: Int) -> Slant {
  angle = F64(lean).to_radians()
  Slant { thickness, length, sine: parts_of(angle.sin()), cosine: parts_of(angle.cos()) }
}

fn parts_of(ratio: F64) -> Parts {
  (ratio * F64(whole)).round().to_int(1, whole - 1) else panic("a flank leans by 1 to 89 degrees")
}

// `width` and `height` are those of the upright box around the rectangle, rounded up.
pub data Footprint { width: Breadth, height: Breadth, slant: Slant? = none }

pub fn of(stamp: Stamp) -> Footprint {
  claim is_true_size(result, stamp)

  (width, height) = (stamp.width, stamp.height)
  lean = min(stamp.turn.abs(), 180 - stamp.turn.abs())
  if lean == 0 { return Footprint { width, height } }
  if lean == 90 { return Footprint { width: height, height: width } }

  var slant = leaning(width, height, lean)
  if F64(width) * slant.sin() > F64(height) * slant.cos() {
    slant = leaning(height, width, 90 - lean)
  }

  (thickness, length) = (F64(slant.thickness), F64(slant.length))
  Footprint {
    width: rounded_up(thickness * slant.cos() + length * slant.sin()),
    height: rounded_up(thickness * slant.sin() + length * slant.cos()),
    slant,
  }
}

pub fn Slant.sin(self) -> F64 { F64(@sine) / F64(whole) }

pub fn Slant.cos(self) -> F64 { F64(@cosine) / F64(whole) }

// Returns how far left and right the rectangle may reach, between two levels. All are measured from
// its middle. If it isn't there at all, the left may be past the right.
pub fn Slant.span_between(self, low: Offset, high: Offset) -> (Int, Int) {
  claim every across: Int, up: Int {
    if low <= up <= high and @covers(across, up) { result.0 <= across <= result.1 }
  }

  (flank, end) = (@thickness * (whole / 2), @length * (whole / 2))
  left = max((low * @sine - flank).ceil_div(@cosine), (-end - high * @cosine).ceil_div(@sine))
  right = min((high * @sine + flank).floor_div(@cosine), (end - low * @cosine).floor_div(@sine))
  prove every across: Int, up: Int {
    if low <= up <= high and @covers(across, up) { left <= across <= right }
  } by {
    if low <= up <= high and @covers(across, up) {
      divided(across, @cosine, low * @sine - flank, high * @sine + flank)
      divided(across, @sine, -end - high * @cosine, end - low * @cosine)
    }
  }

  (left, right)
}

proof fn divided(across: Int, parts: Parts, least: Int, most: Int) {
  require least <= across * parts <= most

  claim least.ceil_div(parts) <= across <= most.floor_div(parts)
}

// Whether a point is between the rectangle's flanks, and between its ends.
pub spec fn Slant.covers(self, across: Int, up: Int) -> Bool {
  -@thickness * whole <= 2 * (across * @cosine - up * @sine) <= @thickness * whole
    and -@length * whole <= 2 * (across * @sine + up * @cosine) <= @length * whole
}

fn rounded_up(side: F64) -> Breadth {
  side.ceil().to_int(millimeter, 2 * longest)
    else panic("a box's side is between its rectangle's shorter side and its diagonal")
}

// The rectangle has the stamp's own sides, and only slants if the stamp does.
pub spec fn is_true_size(footprint: Footprint, stamp: Stamp) -> Bool {
  if footprint.slant is some(slant) {
    return stamp.turn % 90 != 0
      and min(slant.thickness, slant.length) == min(stamp.width, stamp.height)
      and max(slant.thickness, slant.length) == max(stamp.width, stamp.height)
  }

  if stamp.turn % 180 == 0 {
    footprint.width == stamp.width and footprint.height == stamp.height
  } else {
    stamp.turn % 90 == 0 and footprint.width == stamp.height and footprint.height == stamp.width
  }
}
