// Finds where each stamp can go, and how many impressions fit around the pot there.
import ./clearance
import ./cuts { Cut }
import ./faces { Face }
import ./footprints
import ./lengths { Breadth, Length, millimeter }
import ./contours { Contour }
import ./pots { Pot }
import ./walls { Radius, Strip }

// A ring that's short of the gap at its band's narrow edge still fits if its stamps' own sides
// leave this much more than the gap. That's a tenth of a millimeter, less a little for rounding.
const plainly_spare = 90

// A band that could hold one ring. `low`, `center` and `high` are distances along the wall.
pub data Band {
  stamp: Size,  // a position in the pot's stamps
  low: Size,
  center: Size,
  high: Size,
  capacity: Size,  // the most impressions that fit, both on the surface and at their full depth
  cut: Cut,
}

// Whether both bands can have a ring. They have to leave the gap, and each other's clay.
pub fn Band.is_clear_of(self, other: Band, gap: Length) -> Bool {
  not @is_within(gap, other) and @cut.is_apart_from(other.cut)
}

pub fn Band.is_within(self, gap: Length, other: Band) -> Bool {
  @low < other.high + gap and other.low < @high + gap
}

// Whether a ring of this many would be less than half full.
pub fn Band.is_sparse_with(self, count: Int) -> Bool { 2 * count < @capacity }

// Pi is rounded down, so that no ring counts on clay that isn't there.
pub fn circumference(radius: Radius) -> Size { radius * 628_318 / 100_000 }

pub fn capacity(width: Breadth, gap: Size, radius: Radius) -> Size {
  // That many stamps at their full width, with a gap after each, don't reach all the way around.
  claim result * (width + gap) * 100_000 <= 2 * 314_159 * radius

  // Nor do the arcs that they cover, though one more would.
  claim every count in 1..=result { leaves_clay(gap, count, width, radius) }
  claim not leaves_clay(gap, result + 1, width, radius)

  if width > 2 * radius { return 0 }
  circumference(radius) / (arc_under(width, radius) + gap)
}

// A flat stamp covers a little more than its own width of a round wall.
pub fn arc_under(width: Breadth, radius: Radius) -> Size {
  require width <= 2 * radius

  claim result >= width
  claim arc_over(width, radius) == result

  arc = F64(2 * radius) * (F64(width) / F64(2 * radius)).asin()
  arc.ceil().to_int(width, 2 * width) else panic("an arc is 1 to 1.58 times as long as its chord")
}

// The arc over a chord, rounded up to the micrometer. Half the chord is the sine of half its angle,
// times the radius. No proof looks inside the arcsine.
pub spec fn arc_over(chord: Breadth, radius: Radius) -> Int? {
  (F64(2 * radius) * (F64(chord) / F64(2 * radius)).asin()).ceil().to_int()
}

// Whether each of `count` equal shares of a circle holds the arc under a stamp, and `clay` besides.
pub spec fn leaves_clay(clay: Int, count: Int, width: Breadth, radius: Radius) -> Bool {
  if count < 1 or width > 2 * radius { return false }
  arc_over(width, radius) is some(arc) and count * (arc + clay) * 100_000 <= 2 * 314_159 * radius
}

// Returns how many leave the gap on the surface, up to `most`.
fn room_on_surface(face: Face, under: Strip, gap: Length, most: Size) -> Size {
  claim result <= most

  if face.slant is some(slant) { return Contour(face, slant, under).capacity(gap, most) }
  at_sides = capacity(face.width, gap + plainly_spare, contours.narrowest_at_sides(face, under))
  min(max(capacity(face.width, gap, under.narrowest), at_sides), most)
}

// Returns the clay that's sure to be left between neighbors, in a ring of `count`.
pub fn clay_between(count: Int, face: Face, under: Strip, gap: Length) -> Int {
  claim keeps_apart(result, count, face, under, gap)
  claim not keeps_apart(result + 1, count, face, under, gap)
  claim (result >= gap) == keeps_apart(gap, count, face, under, gap)
  claim if result >= gap and face.slant is none {
    has_length_for(count, face.width + gap, under.narrowest)
      or has_length_for(count, face.width + gap, contours.narrowest_at_sides(face, under))
  }

  if face.slant is some(slant) { return Contour(face, slant, under).clay_between(count) }
  at_edge = clay_around(count, face.width, under.narrowest)
  if at_edge >= gap { return at_edge }
  clay_around(count, face.width, contours.narrowest_at_sides(face, under))
}

fn clay_around(count: Int, width: Breadth, radius: Radius) -> Int {
  require count >= 1, width <= 2 * radius

  claim every clay: Int { leaves_clay(clay, count, width, radius) == (clay <= result) }
  claim every clay in 0..=result { has_length_for(count, width + clay, radius) }

  circumference(radius) / count - arc_under(width, radius)
}

// Whether `clay` is left between the contours of neighbors that slant. For others, it has to be
// left between the arcs that they cover: at the band's narrow edge if that has the gap, or else
// under their sides.
pub spec fn keeps_apart(clay: Int, count: Int, face: Face, under: Strip, gap: Length) -> Bool {
  opaque
  if face.slant is some(slant) {
    return clay <= Contour(face, slant, under).clay_between(count)
  }

  if leaves_clay(gap, count, face.width, under.narrowest) {
    return leaves_clay(clay, count, face.width, under.narrowest)
  }

  leaves_clay(clay, count, face.width, contours.narrowest_at_sides(face, under))
}

// Whether a circle is as long as `count` of these lengths, end to end.
pub spec fn has_length_for(count: Int, length: Int, radius: Int) -> Bool {
  count * length * 100_000 <= 2 * 314_159 * radius
}

// Returns the band for a ring around `center`, or none if the stamp can't go there.
pub fn band_at(pot: Pot, stamp_index: Size, center: Size) -> Band? {
  claim if result is some(band) { band.capacity * band.cut.angle <= cuts.whole_turn }

  stamp = pot.stamps[stamp_index]
  half_height = footprints.of(stamp).height.ceil_div(2)
  if not is_inside_margins(pot, center - half_height, center + half_height) { return none }

  face = try faces.held_against(pot.wall, stamp, center)
  low = try face.edge(pot.wall, center, :lower)
  high = try face.edge(pot.wall, center, :upper)
  if not is_inside_margins(pot, low, high) { return none }

  under = pot.wall.strip(low, high)
  if not face.lies_flat_on(under, stamp.depth) { return none }

  touch = clearance.first_touch(face, under.stations)
  if not clearance.is_unobstructed(face, touch, stamp.depth, pot.wall, low, high) { return none }

  cut = try cuts.press(face, touch, stamp.depth)
  room = room_on_surface(face, under, pot.spacing.gap, cut.capacity())
  if room < pot.spacing.symmetry { return none }
  Band { stamp: stamp_index, low, center, high, capacity: room, cut }
}

// Returns every band that's centered on a whole millimeter, in order of their lower edges.
pub fn all_bands(pot: Pot) -> List<Band> {
  var bands = List<Band>()
  for stamp in 0..pot.stamps.size {
    for center in 0..=pot.wall.length by millimeter {
      if band_at(pot, stamp, center) is some(band) { bands.push(band) }
    }
  }

  bands.sorted_by(band => band.low)
}

// A stretch of the wall, by its distances from the foot.
pub data Zone { low: Size, high: Size }

// Returns the stretches that a ring of one stamp can slide along, from the foot up. The two on
// either side of a shoulder may overlap, if the stamp can hang a little way over it.
pub fn zones_of(bands: [Band], stamp: Size) -> List<Zone> {
  var zones = List<Zone>(), last_center = 0
  for band in bands.filter(band => band.stamp == stamp).sorted_by(band => band.center) {
    if edit zones.last() is some(zone) and band.center == last_center + millimeter {
      zone.low = min(zone.low, band.low)
      zone.high = max(zone.high, band.high)
    } else {
      zones.push(Zone { low: band.low, high: band.high })
    }

    last_center = band.center
  }

  zones
}

fn is_inside_margins(pot: Pot, low: Int, high: Int) -> Bool {
  pot.spacing.margin <= low and high <= pot.wall.length - pot.spacing.margin
}
