// The clay that a stamp cuts at its full depth. That's its whole rectangle, pressed straight in by
// its depth from where it first touches the wall.
import math { pi }
import ./faces { Face }
import ./lengths { Length }

// Angles are whole parts of a turn. A quarter is exact, so that four stamps can just touch.
pub const whole_turn = 1 << 40
type Angle = Int where 1 <= it <= whole_turn / 2

pub data Cut {
  angle: Angle,  // how much of the turn one impression takes, where it's nearest the pot's axis
}

// `touch` is how far in front of its center the face first touches the wall. Returns none if it
// gets as far as the pot's axis.
pub fn press(face: Face, touch: F64, depth: Length) -> Cut? {
  corners = face.swept(touch, touch - F64(depth)).map(corner => face.center.point() + corner)
  innermost = corners.min_by(corner => corner.x) else panic("a rectangle has corners")
  if innermost.x <= 0.0 { return none }

  turns = (F64(face.width) / 2.0).atan2(innermost.x) / pi
  angle = (turns * F64(whole_turn)).ceil().to_int(1, whole_turn / 2)
    else panic("a stamp that's short of the axis takes up to half a turn")
  Cut { angle }
}

// Returns the most impressions that fit around the pot. Down there, they may touch.
pub fn Cut.capacity(self) -> Size {
  claim result * @angle <= whole_turn < (result + 1) * @angle

  whole_turn / @angle
}
