// The gap in a ring, on the surface: how many impressions leave it, and how much clay a count
// leaves.
import vectors { vec2 }
import ./circles
import ./contours { Contour }
import ./faces { Face }
import ./landings { land }
import ./lengths { Length }
import ./walls { Radius, Strip, station_spacing }

// A ring that's short of the gap at its band's narrow edge still fits if its stamps' own sides
// leave this much more than the gap. That's a tenth of a millimeter, less a little for rounding.
const plainly_spare = 90

// The impressions of one stamp around a band, and the gap that they have to leave.
pub data Neighbors { face: Face, under: Strip, gap: Length }

// Where the clay between neighbors is measured.
type Gauge =
  | contour(Contour)                             // if they slant, from one contour to the next
  | circles(narrow_edge: Radius, sides: Radius)  // otherwise, around one of these two

fn Neighbors.gauge(self) -> Gauge {
  match @face.slant {
    some(slant) => :contour(Contour(@face, slant, @under))
    none => :circles(@under.narrowest, narrowest_at_sides(@face, @under))
  }
}

// Returns how many leave the gap, up to `most`.
pub fn Neighbors.capacity(self, most: Size) -> Size {
  claim result <= most

  match @gauge() {
    :contour(contour) => contour.capacity(@gap, most)
    :circles(narrow_edge, sides) => {
      at_edge = circles.capacity(@face.width, @gap, narrow_edge)
      at_sides = circles.capacity(@face.width, @gap + plainly_spare, sides)
      min(max(at_edge, at_sides), most)
    }
  }
}

// Returns the clay that's sure to be left between them, in a ring of `count`.
pub fn Neighbors.clay_between(self, count: Int) -> Int {
  claim @are_apart(result, count)
  claim not @are_apart(result + 1, count)
  claim (result >= @gap) == @are_apart(@gap, count)
  claim if result >= @gap and @face.slant is none {
    circles.has_length_for(count, @face.width + @gap, @under.narrowest)
      or circles.has_length_for(count, @face.width + @gap, narrowest_at_sides(@face, @under))
  }

  match @gauge() {
    :contour(contour) => contour.clay_between(count)
    :circles(narrow_edge, sides) => {
      at_edge = circles.clay_between(count, @face.width, narrow_edge)
      if at_edge >= @gap { at_edge } else { circles.clay_between(count, @face.width, sides) }
    }
  }
}

// Returns the smallest circle that passes under the sides of a stamp that doesn't slant. On a
// leaning wall, that's wider than the band's narrow edge.
pub fn narrowest_at_sides(face: Face, under: Strip) -> Radius {
  corner = vec2(F64(face.width), F64(face.height)).scale(0.5)
  (lower, upper) = (land(face, under, vec2(corner.x, -corner.y)), land(face, under, corner))
  var radius = min(lower.radius, upper.radius)
  for i, station in under.stations {
    if lower.distance < F64(i * station_spacing) < upper.distance {
      radius = min(radius, F64(station.radius))
    }
  }

  radius.round().to_int(1, lengths.longest / 2) else panic("it's between the band's circles")
}

// Whether `clay` is left between the contours of neighbors that slant. For others, it has to be
// left between the arcs that they cover: at the band's narrow edge if that has the gap, or else
// under their sides.
pub spec fn Neighbors.are_apart(self, clay: Int, count: Int) -> Bool {
  opaque
  if @face.slant is some(slant) {
    return clay <= Contour(@face, slant, @under).clay_between(count)
  }

  if circles.leaves_clay(@gap, count, @face.width, @under.narrowest) {
    return circles.leaves_clay(clay, count, @face.width, @under.narrowest)
  }

  circles.leaves_clay(clay, count, @face.width, narrowest_at_sides(@face, @under))
}
