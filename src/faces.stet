// A stamp's flat face, held against the round wall, and how much of the wall is under it.
//
// This is all seen from the side, where the face is a straight line. The wall under its middle is
// the profile. Toward its sides, the wall falls back toward the pot's axis, by up to a sagitta.
part proofs/faces

import vectors { vec2 }
import ./footprints { Slant }
import ./lengths { Breadth, Length, longest }
import ./pots { Stamp }
import ./walls { Radius, Station, Strip, Wall }

type Offset = Int where -longest <= it <= longest

// How closely a circle is followed up the face, in micrometers, to see where it's under a stamp.
const close_enough = 20

// The face is centered over `center`, and goes `run` outward for each `rise` upward. If the stamp
// slants, the face is the upright box around it.
pub data Face {
  width: Breadth,
  height: Breadth,
  slant: Slant?,
  center: Station,
  first: Station,  // the station at its lower end
  run: Offset,
  rise: Offset,
} where (run != 0 or rise != 0) and (slant?.thickness else width) <= width

// Holds a stamp parallel to the line between the stations at its two ends. Returns none if the wall
// folds back so that they meet.
pub fn held_against(wall: Wall, stamp: Stamp, center: Int) -> Face? {
  claim if result is some(face) {
    face.width == footprints.of(stamp).width
      and face.height == footprints.of(stamp).height
      and face.slant == footprints.of(stamp).slant
      and face.center == wall.exactly_at(center)
  }

  footprint = footprints.of(stamp)
  half_height = footprint.height.ceil_div(2)
  under = wall.between(center - half_height, center + half_height)
  (first, last) = (under[0], under[under.size - 1])
  if first == last { return none }
  Face {
    width: footprint.width,
    height: footprint.height,
    slant: footprint.slant,
    center: wall.exactly_at(center),
    first,
    run: last.radius - first.radius,
    rise: last.height - first.height,
  }
}

// Returns the direction from the face's lower end to its upper one.
pub fn Face.up(self) -> walls.Point {
  vec2(F64(@run), F64(@rise)).normalize() else panic("a face has a direction")
}

// Returns the direction straight out from the wall. A stamp is pressed the opposite way.
pub fn Face.outward(self) -> walls.Point {
  up = @up()
  vec2(up.y, -up.x)
}

// Returns the corners of the rectangle that the face sweeps, between two distances outward. All are
// measured from its center.
pub fn Face.swept(self, from: F64, to: F64) -> [walls.Point; 4] {
  end = @up().scale(F64(@height) / 2.0)
  (start, stop) = (@outward().scale(from), @outward().scale(to))
  [start + end, start - end, stop - end, stop + end]
}

// Whether a stamp of this depth reaches all of the wall that's under it. The wall curves away from
// it both up the pot and around it, and the two add up at its corners.
pub fn Face.lies_flat_on(self, under: Strip, depth: Length) -> Bool {
  claim if result { @reaches_all_of(under.stations, depth) }

  if @width > 2 * under.narrowest or @is_folded(under.stations) { return false }

  // Most walls are flat enough under a slanting stamp's whole box, which is quicker to see.
  @is_level(under, depth, is_close: false)
    or (@slant is not none and @is_level(under, depth, is_close: true))
}

fn Face.is_level(self, under: Strip, depth: Length, is_close: Bool) -> Bool {
  require @width <= 2 * under.narrowest

  claim if result { @reaches_all_of(under.stations, depth) }

  (lowest, highest) = @elevations(under, is_close)
  scale = @scale_rounded_down()
  if highest - lowest > depth * scale { return false }
  prove every a in under.stations {
    every b in under.stations { @reaches_both(a, b, depth) }
  } by {
    both_are_reached(self, a, b, lowest, highest, depth, scale)
  }

  true
}

// Both sides of a thin flange lie close to one line, but a stamp can only reach one of them.
fn Face.is_folded(self, under: [Station]) -> Bool {
  any i in 1..under.size { @along(under[i]) < @along(under[i - 1]) }
}

// How far some points of a circle fall back from the profile.
data Falls { least: Length, most: Length }

spec fn Falls.has(self, fall: Int) -> Bool { @least <= fall <= @most }

// Returns the least and the greatest, of the face's center and the circles where they're under it.
// Unless it `is_close`, a slanting stamp is taken to fill its box.
fn Face.elevations(self, under: Strip, is_close: Bool) -> (Int, Int) {
  require @width <= 2 * under.narrowest

  claim every station in under.stations { @stays_between(station, result.0, result.1) }

  sag: Length = sagitta(@width, under.narrowest)
  var lowest = 0, highest = 0
  for station in under.stations {
    var falls = Falls { least: 0, most: sag }
    proof falls_within_width(self, station, under.narrowest, sag)
    if is_close and @slant is some(slant) {
      falls = @narrowed(slant, station, falls) else continue

      // A closer look is slow, so it's only taken where it could matter.
      if @elevation(station) - falls.least * @rise > highest {
        falls.least = @extreme_fall(slant, station, falls, :least) else continue
      }

      if @elevation(station) - falls.most * @rise < lowest {
        falls.most = @extreme_fall(slant, station, falls, :most) else continue
      }
    }

    // A wall that leans is flatter, from side to side, than its radius suggests.
    (near, far) = (falls.least * @rise, falls.most * @rise)
    lowest = min(lowest, @elevation(station) - max(near, far))
    highest = max(highest, @elevation(station) - min(near, far))
    proof circle_stays_between(self, station, falls, lowest, highest)
  }

  (lowest, highest)
}

table Extreme | sign: Int {
  least       | -1
  most        | 1
}

// Returns the least or the most that a circle falls under a slanting stamp, of these `falls`, or
// none if it's not under it. On a leaning wall, how far it falls decides where it is on the face,
// so they're halved until that hardly matters.
fn Face.extreme_fall(
  self,
  slant: Slant,
  station: Station,
  falls: Falls,
  extreme: Extreme,
) -> Length? {
  proved require @slant == slant

  claim if result is some(fall) { falls.has(fall) }
  claim every x: Int {
    if @may_cover(station, x) and falls.has(station.radius - x) {
      result is some(fall) and extreme.sign * (station.radius - x) <= extreme.sign * fall
    }
  }

  Falls { least, most } = try @narrowed(slant, station, falls)
  if (falls.most - falls.least) * @run.abs() <= close_enough * max(@run.abs(), @rise.abs()) {
    return if extreme is :least { least } else { most }
  }

  middle = (least + most) / 2
  (lower, upper) = (Falls { least, most: middle }, Falls { least: middle + 1, most })
  (outer, inner) = if extreme is :least { (lower, upper) } else { (upper, lower) }
  @extreme_fall(slant, station, outer, extreme) else @extreme_fall(slant, station, inner, extreme)
}

// Returns those of the `falls` at which the circle may be under the stamp.
fn Face.narrowed(self, slant: Slant, station: Station, falls: Falls) -> Falls? {
  proved require @slant == slant

  claim if result is some(closer) { falls.least <= closer.least <= closer.most <= falls.most }
  claim every x: Int {
    if @may_cover(station, x) and falls.has(station.radius - x) {
      result is some(closer) and closer.has(station.radius - x)
    }
  }

  // A circle stands for the wall as far as the next one, since a corner may land between them.
  radius = station.radius
  step = (walls.station_spacing * radius).ceil_div(max(radius - falls.most, 1))
  (near, far, scale) = (falls.least * @run, falls.most * @run, @scale_rounded_up())
  low = (@along(station) - max(near, far)).floor_div(scale) - step
  high = (@along(station) - min(near, far)).floor_div(scale) + step

  // The circle is the same to the left as to the right.
  (left, right) = slant.span_between(low, high)
  (nearest, furthest) = (max(max(left, -right), 0), min(max(-left, right), radius))
  prove every x: Int {
    if @may_cover(station, x) and falls.has(radius - x) {
      left <= right and nearest <= across_at(radius, x) <= furthest
    }
  } by {
    if @may_cover(station, x) and falls.has(radius - x) {
      is_between_levels(self, station, falls, x)
    }
  }

  if left > right or nearest > furthest { return none }
  least = max(falls.least, fall_at(nearest, radius))
  most = min(falls.most, fall_at(min(furthest + 1, radius), radius))
  prove every x: Int {
    if @may_cover(station, x) and falls.has(radius - x) { least <= radius - x <= most }
  } by {
    if @may_cover(station, x) and falls.has(radius - x) {
      falls_further_across(radius, x, nearest, furthest)
    }
  }

  if least <= most { Falls { least, most } } else { none }
}

// Returns how far a circle has fallen back from its tangent, this far across. It's rounded up.
fn fall_at(across: Size, radius: Radius) -> Length {
  require across <= radius

  radius - (radius * radius - across * across).isqrt()
}

// Returns how far a station stands out toward the stamp from its center, times the face's scale.
fn Face.elevation(self, station: Station) -> Int {
  (station.radius - @center.radius) * @rise - (station.height - @center.height) * @run
}

// Returns how far up the face a station is from its center, times the face's scale.
pub fn Face.along(self, station: Station) -> Int {
  (station.radius - @center.radius) * @run + (station.height - @center.height) * @rise
}

// The scale is the length of `run` and `rise` together.
fn Face.scale_rounded_down(self) -> Size { (@run * @run + @rise * @rise).isqrt() }

pub fn Face.scale_rounded_up(self) -> Size { (@run * @run + @rise * @rise - 1).isqrt() + 1 }

// Returns how far a circle falls back from its tangent, at the sides of a stamp. It's rounded up.
pub fn sagitta(width: Size, radius: Radius) -> Size {
  require width <= 2 * radius

  claim is_sagitta(result, width, radius)

  radius - ((4 * radius * radius - width * width) / 4).isqrt()
}

expect sagitta(6000, 5000) == 1000 and sagitta(6001, 5000) == 1001 and sagitta(1000, 500) == 500

// A chord that's `sag` inside a circle is at least `width` long.
pub spec fn is_sagitta(sag: Int, width: Int, radius: Int) -> Bool {
  0 <= sag <= radius and 4 * (radius - sag) * (radius - sag) + width * width <= 4 * radius * radius
}

// The rest is what the claims mean, in exact geometry. A point of a station's circle is named by
// `x`, which is how far out from the axis it looks from the side.

// Whether that point is within the face's width, by Pythagoras.
pub spec fn Face.spans(self, station: Station, x: Int) -> Bool {
  0 <= x <= station.radius and 4 * (station.radius * station.radius - x * x) <= @width * @width
}

// Whether it's also under the stamp's turned rectangle, to the micrometer, if that slants. The
// circle has such a point to the left and another to the right.
pub spec fn Face.may_cover(self, station: Station, x: Int) -> Bool {
  opaque
  if not @spans(station, x) { return false }
  slant = @slant else return true
  (across, up) = (across_at(station.radius, x), @level_of(station, x))
  slant.covers(across, up) or slant.covers(-across, up)
}

// How far across the face that point is, and how far up it. Both are rounded down.
spec fn across_at(radius: Int, x: Int) -> Int { max(radius * radius - x * x, 0).isqrt() }

spec fn Face.level_of(self, station: Station, x: Int) -> Int {
  scaled = (x - @center.radius) * @run + (station.height - @center.height) * @rise
  scaled.floor_div(@scale_rounded_up())
}

spec fn Face.falls_within(self, station: Station, falls: Falls) -> Bool {
  every x: Int {
    if @may_cover(station, x) { falls.has(station.radius - x) }
  }
}

// Whether all the points of a circle that the stamp may cover have an elevation from `lowest` to
// `highest`.
spec fn Face.stays_between(self, station: Station, lowest: Int, highest: Int) -> Bool {
  every x: Int {
    if @may_cover(station, x) {
      lowest <= (x - @center.radius) * @rise - (station.height - @center.height) * @run <= highest
    }
  }
}

// Whether a distance either way, which is given times the face's scale, is at most `depth`.
pub spec fn Face.is_within(self, scaled: Int, depth: Int) -> Bool {
  scaled * scaled <= depth * depth * (@run * @run + @rise * @rise)
}

// Of the points of these circles that the stamp may cover, none is more than `depth` further from
// it than another is.
pub spec fn Face.reaches_all_of(self, stations: [Station], depth: Int) -> Bool {
  every a in stations {
    @width <= 2 * a.radius and every b in stations { @reaches_both(a, b, depth) }
  }
}

pub spec fn Face.reaches_both(self, a: Station, b: Station, depth: Int) -> Bool {
  every ax: Int, bx: Int {
    if @may_cover(a, ax) and @may_cover(b, bx) {
      @is_within((ax - bx) * @rise - (a.height - b.height) * @run, depth)
    }
  }
}
