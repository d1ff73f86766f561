// Neighbors that slant can tuck in, with the tip of one above the tail of the next. Each only needs
// as much of the turn as it covers of any one circle around the pot's axis, from flank to flank.
import ./faces { Face }
import ./lengths { Length }
import ./walls { Radius }

const million = 1_000_000
type Millionths = Int where 1 <= it <= million

// How a slanting stamp lies on the surface, at worst.
pub data Tuck {
  arc: Size,               // what it covers of a circle
  squareness: Millionths,  // of a space around the pot, how much is left straight across the flanks
}

// Returns how much of the face's width the stamp can cover, on any one circle. Seen from the side,
// none of it is nearer the axis than `innermost`.
fn covered_width(face: Face, innermost: F64) -> F64 {
  width = F64(face.width)
  slant = face.slant else return width
  level = F64(slant.thickness) / slant.cos()

  // On a leaning wall, a circle curves across the face, so it may cross the flanks more aslant.
  slope = face.up().x.abs() * (width - level) / (2.0 * innermost)
  directness = 1.0 - slope * slant.sin() / slant.cos()
  if level < width * directness { level / directness } else { width }
}

// `radius` is the band's narrowest. Returns none if the stamp doesn't slant, or if a circle curves
// so far that it may run along a flank.
pub fn of(face: Face, radius: Radius) -> Tuck? {
  require face.width <= 2 * radius

  claim if result is some(tuck) { face.slant is some(slant) and tuck.arc >= slant.thickness }

  slant = try face.slant
  side = F64(face.width) / 2.0
  to = (side / F64(radius)).asin()
  crossing = slant.cos() * to.cos() - slant.sin() * face.up().x.abs() * to.sin()
  squareness = try (crossing * F64(million)).floor().to_int(1, million)

  // The wall is steepest under the face's side, so that's where the arc is longest.
  from = ((side - covered_width(face, F64(radius) * to.cos())) / F64(radius)).asin()
  arc = (F64(radius) * (to - from)).ceil().to_int(slant.thickness, 2 * face.width)
    else panic("the arc runs from flank to flank, under the face")
  Tuck { arc, squareness }
}

// Returns the space around the pot that leaves this much clay between two flanks.
pub fn Tuck.space_for(self, clay: Length) -> Int {
  claim every space: Int { @leaves_clay(clay, space) == (space >= result) }

  (clay * million).ceil_div(@squareness)
}

pub fn Tuck.clay_in(self, space: Int) -> Int {
  claim every clay: Int { @leaves_clay(clay, space) == (clay <= result) }

  (space * @squareness).floor_div(million)
}

pub spec fn Tuck.leaves_clay(self, clay: Int, space: Int) -> Bool {
  clay * million <= space * @squareness
}
