// Finds a band's edges, where the wall comes out from under the two ends of a stamp's face.
part proofs/edges

import ./faces { Face, is_sagitta, sagitta }
import ./walls { Station, Wall }

// The two ends of a face.
pub table End | sign: Int {
  lower       | -1
  upper       | 1
}

// Returns the distance from the foot at which the wall comes out from under one end of the face,
// corners and all. Returns none if it never does, or gets narrower than the face first.
//
// That can be well past the stamp's own height. On a leaning wall the ring curves away from the
// stamp's straight edge, and the wall that a corner then lands on may turn away from it.
pub fn find(face: Face, wall: Wall, center: Size, end: End) -> Size? {
  claim if result is some(edge) {
    edge <= wall.length
      and 2 * end.sign * (edge - center) >= face.height
      and is_clear_of(face, wall.exactly_at(edge), end.sign)
  }

  var distance = center + end.sign * face.height.ceil_div(2)
  while 0 <= distance <= wall.length {
    station = wall.exactly_at(distance)
    if face.width > 2 * station.radius { return none }
    overlap = reach_past(face, station, end)
    if overlap <= 0 { return distance }
    distance += end.sign * min(overlap, walls.station_spacing)
  }

  none
}

// Returns how far one end of the face reaches past a station's circle, where it reaches furthest.
fn reach_past(face: Face, station: Station, end: End) -> Int {
  require face.width <= 2 * station.radius

  claim if result <= 0 { is_clear_of(face, station, end.sign) }

  (sag, scale) = (sagitta(face.width, station.radius), face.scale_rounded_up())
  nearest = end.sign * face.along(station) - max(end.sign * face.run, 0) * sag
  overlap = face.height.ceil_div(2) - nearest.floor_div(scale)
  prove if overlap <= 0 { is_clear_of(face, station, end.sign) } by {
    circle_is_clear(face, station, end.sign, sag, scale)
  }

  overlap
}

// The rest is what the claims mean. `x` names a point of a circle, as in `Face.spans`.

// From one side of the face to the other, the circle passes above it (1) or below it (-1).
pub spec fn is_clear_of(face: Face, station: Station, direction: Int) -> Bool {
  face.width <= 2 * station.radius and every x: Int {
    if face.spans(station, x) {
      is_past_an_end(
        face,
        direction * (
          (x - face.center.radius) * face.run + (station.height - face.center.height) * face.rise
        ),
      )
    }
  }
}

// Whether a distance, which is given times the face's scale, is at least half of its height.
spec fn is_past_an_end(face: Face, scaled: Int) -> Bool {
  scaled >= 0
    and 4 * scaled * scaled
      >= face.height * face.height * (face.run * face.run + face.rise * face.rise)
}
