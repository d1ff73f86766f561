// Judges whether the wall under a stamp is flat enough for it. The wall curves away from a stamp
// both up the pot and around it, and the two add up at its corners.
part proofs/flatness

import ./faces { Face, is_sagitta, sagitta }
import ./falls { Falls, extreme_fall, may_cover, narrowed }
import ./footprints { Slant }
import ./lengths { Length }
import ./walls { Station, Strip }

// Whether a stamp of this depth reaches all of the wall that's under it.
pub fn lies_flat(face: Face, under: Strip, depth: Length) -> Bool {
  claim if result { reaches_all_of(face, under.stations, depth) }

  if face.width > 2 * under.narrowest or is_folded(face, under.stations) { return false }

  // Most walls are flat enough under a slanting stamp's whole box, which is quicker to see.
  if is_deep_enough(face, under, relief_under_box(face, under), depth) { return true }
  face.slant is some(slant)
    and is_deep_enough(face, under, relief_under_slant(face, slant, under), depth)
}

// Both sides of a thin flange lie close to one line, but a stamp can only reach one of them.
fn is_folded(face: Face, under: [Station]) -> Bool {
  any i in 1..under.size { face.along(under[i]) < face.along(under[i - 1]) }
}

// The least and the greatest elevation, of the face's center and the wall under it.
data Relief { lowest: Int = 0, highest: Int = 0 }

fn is_deep_enough(face: Face, under: Strip, relief: Relief, depth: Length) -> Bool {
  require face.width <= 2 * under.narrowest
  proved require every station in under.stations { stays_within(face, station, relief) }

  claim if result { reaches_all_of(face, under.stations, depth) }

  scale = face.scale_rounded_down()
  if relief.highest - relief.lowest > depth * scale { return false }
  prove every a in under.stations {
    every b in under.stations { reaches_both(face, a, b, depth) }
  } by {
    both_are_reached(face, a, b, relief, depth, scale)
  }

  true
}

// A stamp that doesn't slant fills its box.
fn relief_under_box(face: Face, under: Strip) -> Relief {
  require face.width <= 2 * under.narrowest

  claim every station in under.stations { stays_within(face, station, result) }

  sag: Length = sagitta(face.width, under.narrowest)
  var relief = Relief {}
  for station in under.stations {
    relief = relief.with_circle(face, station, Falls { least: 0, most: sag })
  }

  relief
}

fn relief_under_slant(face: Face, slant: Slant, under: Strip) -> Relief {
  require face.width <= 2 * under.narrowest
  proved require face.slant == slant

  claim every station in under.stations { stays_within(face, station, result) }

  sag: Length = sagitta(face.width, under.narrowest)
  var relief = Relief {}
  for station in under.stations {
    proof falls_within_width(face, station, under.narrowest, sag)
    var range = narrowed(face, slant, station, Falls { least: 0, most: sag }) else continue

    // A closer look is slow, so it's only taken where it could matter.
    if face.elevation(station) - range.least * face.rise > relief.highest {
      range.least = extreme_fall(face, slant, station, range, :least) else continue
    }

    if face.elevation(station) - range.most * face.rise < relief.lowest {
      range.most = extreme_fall(face, slant, station, range, :most) else continue
    }

    relief = relief.with_circle(face, station, range)
  }

  relief
}

// Widens the relief to take in a station's circle, which falls back by this `range` under the
// stamp.
fn Relief.with_circle(self, face: Face, station: Station, range: Falls) -> Relief {
  proved require falls_within(face, station, range)

  claim result.lowest <= @lowest and @highest <= result.highest
  claim stays_within(face, station, result)

  // A wall that leans is flatter, from side to side, than its radius suggests.
  (near, far) = (range.least * face.rise, range.most * face.rise)
  Relief {
    lowest: min(@lowest, face.elevation(station) - max(near, far)),
    highest: max(@highest, face.elevation(station) - min(near, far)),
  }
}

// The rest is what the claims mean. `x` names a point of a circle, as in `Face.spans`.

spec fn falls_within(face: Face, station: Station, range: Falls) -> Bool {
  every x: Int {
    if may_cover(face, station, x) { range.has(station.radius - x) }
  }
}

// Whether all the points of a circle that the stamp may cover have an elevation within the relief.
spec fn stays_within(face: Face, station: Station, relief: Relief) -> Bool {
  every x: Int {
    if may_cover(face, station, x) {
      relief.lowest
        <= (x - face.center.radius) * face.rise - (station.height - face.center.height) * face.run
        <= relief.highest
    }
  }
}

// Whether a distance either way, which is given times the face's scale, is at most `depth`.
spec fn is_within(face: Face, scaled: Int, depth: Int) -> Bool {
  scaled * scaled <= depth * depth * (face.run * face.run + face.rise * face.rise)
}

// Of the points of these circles that the stamp may cover, none is more than `depth` further from
// it than another is.
pub spec fn reaches_all_of(face: Face, stations: [Station], depth: Int) -> Bool {
  every a in stations {
    face.width <= 2 * a.radius and every b in stations { reaches_both(face, a, b, depth) }
  }
}

spec fn reaches_both(face: Face, a: Station, b: Station, depth: Int) -> Bool {
  every ax: Int, bx: Int {
    if may_cover(face, a, ax) and may_cover(face, b, bx) {
      is_within(face, (ax - bx) * face.rise - (a.height - b.height) * face.run, depth)
    }
  }
}
