// How far a circle of the wall falls back from the profile, where it's under a slanting stamp. Only
// part of each circle is, so that may be much less than under the stamp's box.
part proofs/falls

import ./faces { Face }
import ./footprints { Slant }
import ./lengths { Length }
import ./walls { Radius, Station }

// How closely a circle is followed up the face, in micrometers, to see where it's under a stamp.
const close_enough = 20

// How far some points of a circle fall back from the profile.
pub data Falls { least: Length, most: Length }

pub spec fn Falls.has(self, fall: Int) -> Bool { @least <= fall <= @most }

pub table Extreme | sign: Int {
  least           | -1
  most            | 1
}

// Returns the least or the most that a circle falls under a slanting stamp, of these `falls`, or
// none if it's not under it. On a leaning wall, how far it falls decides where it is on the face,
// so they're halved until that hardly matters.
pub fn extreme_fall(
  face: Face,
  slant: Slant,
  station: Station,
  falls: Falls,
  extreme: Extreme,
) -> Length? {
  proved require face.slant == slant

  claim if result is some(fall) { falls.has(fall) }
  claim every x: Int {
    if may_cover(face, station, x) and falls.has(station.radius - x) {
      result is some(fall) and extreme.sign * (station.radius - x) <= extreme.sign * fall
    }
  }

  Falls { least, most } = try narrowed(face, slant, station, falls)
  if (falls.most - falls.least) * face.run.abs()
      <= close_enough * max(face.run.abs(), face.rise.abs()) {
    return if extreme is :least { least } else { most }
  }

  middle = (least + most) / 2
  (lower, upper) = (Falls { least, most: middle }, Falls { least: middle + 1, most })
  (outer, inner) = if extreme is :least { (lower, upper) } else { (upper, lower) }
  extreme_fall(face, slant, station, outer, extreme)
    else extreme_fall(face, slant, station, inner, extreme)
}

// Returns those of the `falls` at which the circle may be under the stamp.
pub fn narrowed(face: Face, slant: Slant, station: Station, falls: Falls) -> Falls? {
  proved require face.slant == slant

  claim if result is some(closer) { falls.least <= closer.least <= closer.most <= falls.most }
  claim every x: Int {
    if may_cover(face, station, x) and falls.has(station.radius - x) {
      result is some(closer) and closer.has(station.radius - x)
    }
  }

  // A circle stands for the wall as far as the next one, since a corner may land between them.
  radius = station.radius
  step = (walls.station_spacing * radius).ceil_div(max(radius - falls.most, 1))
  (near, far, scale) = (falls.least * face.run, falls.most * face.run, face.scale_rounded_up())
  low = (face.along(station) - max(near, far)).floor_div(scale) - step
  high = (face.along(station) - min(near, far)).floor_div(scale) + step

  // The circle is the same to the left as to the right.
  (left, right) = slant.span_between(low, high)
  (nearest, furthest) = (max(max(left, -right), 0), min(max(-left, right), radius))
  prove every x: Int {
    if may_cover(face, station, x) and falls.has(radius - x) {
      left <= right and nearest <= across_at(radius, x) <= furthest
    }
  } by {
    if may_cover(face, station, x) and falls.has(radius - x) {
      is_between_levels(face, station, falls, x)
    }
  }

  if left > right or nearest > furthest { return none }
  least = max(falls.least, fall_at(nearest, radius))
  most = min(falls.most, fall_at(min(furthest + 1, radius), radius))
  prove every x: Int {
    if may_cover(face, station, x) and falls.has(radius - x) { least <= radius - x <= most }
  } by {
    if may_cover(face, station, x) and falls.has(radius - x) {
      falls_further_across(radius, x, nearest, furthest)
    }
  }

  if least <= most { Falls { least, most } } else { none }
}

// Returns how far a circle has fallen back from its tangent, this far across. It's rounded up.
fn fall_at(across: Size, radius: Radius) -> Length {
  require across <= radius

  radius - (radius * radius - across * across).isqrt()
}

// The rest is what the claims mean. `x` names a point of a circle, as in `Face.spans`.

// Whether that point is within the face's width and, if the stamp slants, under its turned
// rectangle, to the micrometer. The circle has such a point to the left and another to the right.
pub spec fn may_cover(face: Face, station: Station, x: Int) -> Bool {
  opaque
  if not face.spans(station, x) { return false }
  slant = face.slant else return true
  (across, up) = (across_at(station.radius, x), level_of(face, station, x))
  slant.covers(across, up) or slant.covers(-across, up)
}

// How far across the face that point is, and how far up it. Both are rounded down.
spec fn across_at(radius: Int, x: Int) -> Int { max(radius * radius - x * x, 0).isqrt() }

spec fn level_of(face: Face, station: Station, x: Int) -> Int {
  scaled = (x - face.center.radius) * face.run + (station.height - face.center.height) * face.rise
  scaled.floor_div(face.scale_rounded_up())
}
