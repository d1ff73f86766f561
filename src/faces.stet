// A stamp's flat face, held against the round wall, and where the wall's circles lie in relation to
// it.
//
// This is all seen from the side, where the face is a straight line. The wall under its middle is
// the profile. Toward its sides, the wall falls back toward the pot's axis, by up to a sagitta.
import vectors { vec2 }
import ./footprints { Slant }
import ./lengths { Breadth, longest }
import ./pots { Stamp }
import ./walls { Radius, Station, Wall }

type Offset = Int where -longest <= it <= longest

// The face is centered over `center`, and goes `run` outward for each `rise` upward. If the stamp
// slants, the face is the upright box around it.
pub data Face {
  width: Breadth,
  height: Breadth,
  slant: Slant?,
  center: Station,
  first: Station,  // the station at its lower end
  run: Offset,
  rise: Offset,
} where (run != 0 or rise != 0) and (slant?.thickness else width) <= width

// Holds a stamp parallel to the line between the stations at its two ends. Returns none if the wall
// folds back so that they meet.
pub fn held_against(wall: Wall, stamp: Stamp, center: Int) -> Face? {
  claim if result is some(face) {
    face.width == footprints.of(stamp).width
      and face.height == footprints.of(stamp).height
      and face.slant == footprints.of(stamp).slant
      and face.center == wall.exactly_at(center)
  }

  footprint = footprints.of(stamp)
  half_height = footprint.height.ceil_div(2)
  under = wall.between(center - half_height, center + half_height)
  (first, last) = (under[0], under[under.size - 1])
  if first == last { return none }
  Face {
    width: footprint.width,
    height: footprint.height,
    slant: footprint.slant,
    center: wall.exactly_at(center),
    first,
    run: last.radius - first.radius,
    rise: last.height - first.height,
  }
}

// Returns the direction from the face's lower end to its upper one.
pub fn Face.up(self) -> walls.Point {
  vec2(F64(@run), F64(@rise)).normalize() else panic("a face has a direction")
}

// Returns the direction straight out from the wall. A stamp is pressed the opposite way.
pub fn Face.outward(self) -> walls.Point {
  up = @up()
  vec2(up.y, -up.x)
}

// Returns the corners of the rectangle that the face sweeps, between two distances outward. All are
// measured from its center.
pub fn Face.swept(self, from: F64, to: F64) -> [walls.Point; 4] {
  end = @up().scale(F64(@height) / 2.0)
  (start, stop) = (@outward().scale(from), @outward().scale(to))
  [start + end, start - end, stop - end, stop + end]
}

// Returns how far a station stands out toward the stamp from its center, times the face's scale.
pub fn Face.elevation(self, station: Station) -> Int {
  (station.radius - @center.radius) * @rise - (station.height - @center.height) * @run
}

// Returns how far up the face a station is from its center, times the face's scale.
pub fn Face.along(self, station: Station) -> Int {
  (station.radius - @center.radius) * @run + (station.height - @center.height) * @rise
}

// The scale is the length of `run` and `rise` together.
pub fn Face.scale_rounded_down(self) -> Size { (@run * @run + @rise * @rise).isqrt() }

pub fn Face.scale_rounded_up(self) -> Size { (@run * @run + @rise * @rise - 1).isqrt() + 1 }

// Returns how far a circle falls back from its tangent, at the sides of a stamp. It's rounded up.
pub fn sagitta(width: Size, radius: Radius) -> Size {
  require width <= 2 * radius

  claim is_sagitta(result, width, radius)

  radius - ((4 * radius * radius - width * width) / 4).isqrt()
}

expect sagitta(6000, 5000) == 1000 and sagitta(6001, 5000) == 1001 and sagitta(1000, 500) == 500

// A chord that's `sag` inside a circle is at least `width` long.
pub spec fn is_sagitta(sag: Int, width: Int, radius: Int) -> Bool {
  0 <= sag <= radius and 4 * (radius - sag) * (radius - sag) + width * width <= 4 * radius * radius
}

// Whether a point of a station's circle is within the face's width, by Pythagoras. The point is
// named by `x`, which is how far out from the axis it looks from the side.
pub spec fn Face.spans(self, station: Station, x: Int) -> Bool {
  0 <= x <= station.radius and 4 * (station.radius * station.radius - x * x) <= @width * @width
}
