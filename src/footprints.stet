// The room that a stamp's rectangle takes once it's turned. The wall is the same to the left as to
// the right, so it makes no difference here which way it's turned.
import ./lengths { Breadth, Extent, longest, millimeter }
import ./pots { Stamp }

type Lean = Int where 0 < it < 90

// A rectangle that's neither upright nor on its side. Its flanks are the two sides that face its
// neighbors in a ring, which a level line through its middle would cross.
pub data Slant {
  thickness: Extent,  // from one flank to the other
  length: Extent,     // of a flank
  lean: Lean,         // of a flank, in degrees from upright
}

// `width` and `height` are those of the upright box around the rectangle, rounded up.
pub data Footprint { width: Breadth, height: Breadth, slant: Slant? = none }

pub fn of(stamp: Stamp) -> Footprint {
  claim is_true_size(result, stamp)

  (width, height) = (stamp.width, stamp.height)
  lean = min(stamp.turn.abs(), 180 - stamp.turn.abs())
  if lean == 0 { return Footprint { width, height } }
  if lean == 90 { return Footprint { width: height, height: width } }

  var slant = Slant { thickness: width, length: height, lean }
  if F64(width) * slant.sin() > F64(height) * slant.cos() {
    slant = Slant { thickness: height, length: width, lean: 90 - lean }
  }

  (thickness, length) = (F64(slant.thickness), F64(slant.length))
  Footprint {
    width: rounded_up(thickness * slant.cos() + length * slant.sin()),
    height: rounded_up(thickness * slant.sin() + length * slant.cos()),
    slant,
  }
}

pub fn Slant.sin(self) -> F64 { F64(@lean).to_radians().sin() }

pub fn Slant.cos(self) -> F64 { F64(@lean).to_radians().cos() }

pub fn Slant.diagonal_squared(self) -> Int { @thickness * @thickness + @length * @length }

fn rounded_up(side: F64) -> Breadth {
  side.ceil().to_int(millimeter, 2 * longest)
    else panic("a box's side is between its rectangle's shorter side and its diagonal")
}

// The rectangle has the stamp's own sides, and only slants if the stamp does.
pub spec fn is_true_size(footprint: Footprint, stamp: Stamp) -> Bool {
  if footprint.slant is some(slant) {
    return stamp.turn % 90 != 0
      and min(slant.thickness, slant.length) == min(stamp.width, stamp.height)
      and max(slant.thickness, slant.length) == max(stamp.width, stamp.height)
  }

  if stamp.turn % 180 == 0 {
    footprint.width == stamp.width and footprint.height == stamp.height
  } else {
    stamp.turn % 90 == 0 and footprint.width == stamp.height and footprint.height == stamp.width
  }
}
