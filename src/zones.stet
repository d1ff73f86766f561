// Finds the bands where each stamp can go, and the zones that they make up.
import ./clearance
import ./cuts { Cut }
import ./edges
import ./faces { Face }
import ./flatness
import ./footprints
import ./gaps { Neighbors }
import ./lengths { Length, millimeter }
import ./pots { Pot }

// A band that could hold one ring. `low`, `center` and `high` are distances along the wall.
pub data Band {
  stamp: Size,  // a position in the pot's stamps
  low: Size,
  center: Size,
  high: Size,
  capacity: Size,  // the most impressions that fit, both on the surface and at their full depth
  cut: Cut,
}

// Returns the band's stamp, as it's held against the pot.
pub fn Band.face(self, pot: Pot) -> Face {
  faces.held_against(pot.wall, pot.stamps[@stamp], @center) else panic("no stamp lies on a fold")
}

// Whether both bands can have a ring. They have to leave the gap, and each other's clay.
pub fn Band.is_clear_of(self, other: Band, gap: Length) -> Bool {
  not @is_within(gap, other) and @cut.is_apart_from(other.cut)
}

pub fn Band.is_within(self, gap: Length, other: Band) -> Bool {
  @low < other.high + gap and other.low < @high + gap
}

// Whether a ring of this many would be less than half full.
pub fn Band.is_sparse_with(self, count: Int) -> Bool { 2 * count < @capacity }

// Returns the band for a ring around `center`, or none if the stamp can't go there.
pub fn band_at(pot: Pot, stamp_index: Size, center: Size) -> Band? {
  claim if result is some(band) { band.capacity * band.cut.angle <= cuts.whole_turn }

  stamp = pot.stamps[stamp_index]
  half_height = footprints.of(stamp).height.ceil_div(2)
  if not is_inside_margins(pot, center - half_height, center + half_height) { return none }

  face = try faces.held_against(pot.wall, stamp, center)
  low = try edges.find(face, pot.wall, center, :lower)
  high = try edges.find(face, pot.wall, center, :upper)
  if not is_inside_margins(pot, low, high) { return none }

  under = pot.wall.strip(low, high)
  if not flatness.lies_flat(face, under, stamp.depth) { return none }

  touch = clearance.first_touch(face, under.stations)
  if not clearance.is_unobstructed(face, touch, stamp.depth, pot.wall, low, high) { return none }

  cut = try cuts.press(face, touch, stamp.depth)
  room = Neighbors { face, under, gap: pot.spacing.gap }.capacity(most: cut.capacity())
  if room < pot.spacing.symmetry { return none }
  Band { stamp: stamp_index, low, center, high, capacity: room, cut }
}

// Returns every band that's centered on a whole millimeter, in order of their lower edges.
pub fn all_bands(pot: Pot) -> List<Band> {
  var bands = List<Band>()
  for stamp in 0..pot.stamps.size {
    for center in 0..=pot.wall.length by millimeter {
      if band_at(pot, stamp, center) is some(band) { bands.push(band) }
    }
  }

  bands.sorted_by(band => band.low)
}

// A stretch of the wall, by its distances from the foot.
pub data Zone { low: Size, high: Size }

// Returns the stretches that a ring of one stamp can slide along, from the foot up. The two on
// either side of a shoulder may overlap, if the stamp can hang a little way over it.
pub fn zones_of(bands: [Band], stamp: Size) -> List<Zone> {
  var zones = List<Zone>(), last_center = 0
  for band in bands.filter(band => band.stamp == stamp).sorted_by(band => band.center) {
    if edit zones.last() is some(zone) and band.center == last_center + millimeter {
      zone.low = min(zone.low, band.low)
      zone.high = max(zone.high, band.high)
    } else {
      zones.push(Zone { low: band.low, high: band.high })
    }

    last_center = band.center
  }

  zones
}

fn is_inside_margins(pot: Pot, low: Int, high: Int) -> Bool {
  pot.spacing.margin <= low and high <= pot.wall.length - pot.spacing.margin
}
