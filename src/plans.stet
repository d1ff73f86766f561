// A plan is the rings that go on a pot. This module has the rules that every plan has to meet,
// however it was found, and the picture, the wheel and the report only take a Plan.
import ./circles
import ./clearance
import ./cuts
import ./edges
import ./faces { Face }
import ./flatness
import ./footprints { Footprint }
import ./gaps { Neighbors }
import ./layouts { OwnRing }
import ./pots { Pot, Stamp }
import ./rhythm { Division }
import ./walls { Station }
import ./zones { Band }

pub data Ring { band: Band, division: Division }

pub type Plan {
  pub readonly pot: Pot,
  pub readonly bands: List<Band>,  // all that the pot has, whatever its layout says
  pub readonly rings: List<Ring>,  // in order from the foot
}
  claim every ring in @rings { ring.division.count % @pot.spacing.symmetry == 0 }
  claim every ring in @rings { is_inside_margins(@pot, ring.band) }
  claim every ring in @rings { holds_its_stamp(@pot, ring.band) }
  claim every ring in @rings { is_flat_enough(@pot, ring.band) }
  claim every ring in @rings { has_room(@pot, ring) }
  claim every ring in @rings { neighbors_are_apart(@pot, ring, @pot.spacing.gap) }
  claim every ring in @rings { is_cut_to_full_depth(@pot, ring.band) }
  claim every ring in @rings { ring.division.count * ring.band.cut.angle <= cuts.whole_turn }
  claim every i in 1..@rings.size { rhythm.nests(@rings[i - 1].division, @rings[i].division) }

  // No ring comes within the gap of any ring below it.
  claim every i in 0..@rings.size {
    every j in 0..i { @rings[j].band.high + @pot.spacing.gap <= @rings[i].band.low }
  }

  // Nor does it cut their clay, at its full depth.
  claim every i in 0..@rings.size {
    every j in 0..i {
      cuts.has_line_between(@rings[j].band.cut, @rings[i].band.cut)
    }
  }

  // No band reaches into a plain stretch, and no stamp is added where the potter forbids it.
  claim every ring in @rings { @pot.layout.keeps_plain(ring.band) }
  claim every ring in @rings {
    @pot.layout.lets_stamp_go(ring.band) or any own in @pot.layout.rings { is_as_asked(ring, own) }
  }

  // Every ring that she asks for is there.
  claim every own in @pot.layout.rings {
    any ring in @rings { is_as_asked(ring, own) }
  }

// Returns none if the rings break a rule. The `bands` are only kept because they're slow to find
// again, and the check doesn't rely on them.
pub fn Plan.of(take pot: Pot, take bands: List<Band>, take rings: List<Ring>) -> Plan? {
  claim if result is some(plan) { identical(plan.pot, pot) and plan.rings == rings }

  // Nothing is refused without a reason.
  claim if result is none {
    lacks_an_own_ring(pot, rings) or any i in 0..rings.size {
      not is_sound(pot, rings[i])
        or not pot.layout.admits(rings[i].band, rings[i].division.count)
        or (i > 0 and not may_follow(pot, rings[i - 1], rings[i]))
        or runs_into(rings[..i], rings[i])
    }
  }

  if lacks_an_own_ring(pot, rings) { return none }
  for i, ring in rings {
    invariant every lower in rings[..i] { is_sound(pot, lower) }
    invariant every lower in rings[..i] { has_room(pot, lower) }  // This shortens the proof.
    invariant every lower in rings[..i] { pot.layout.admits(lower.band, lower.division.count) }
    invariant every j in 1..i { may_follow(pot, rings[j - 1], rings[j]) }
    invariant every j in 0..i {
      every k in 0..j { rings[k].band.high + pot.spacing.gap <= rings[j].band.low }
    }

    if not is_sound(pot, ring) { return none }
    if not pot.layout.admits(ring.band, ring.division.count) { return none }
    if i > 0 and not may_follow(pot, rings[i - 1], ring) { return none }
    if runs_into(rings[..i], ring) { return none }
  }

  Plan { pot, bands, rings }
}

pub fn Plan.stamp_of(self, ring: Ring) -> Stamp { @pot.stamps[ring.band.stamp] }

// Returns the line that a ring's impressions are centered on.
pub fn Plan.center_of(self, ring: Ring) -> Station { @pot.wall.at(ring.band.center) }

// Whether there are no rings, though some stamp fits. Only a layout can cause that.
pub fn Plan.is_plain_by_layout(self) -> Bool { @rings.is_empty() and not @bands.is_empty() }

// Returns the largest count that every ring's is a multiple of, or none if there are no rings.
pub fn Plan.beat(self) -> Int? {
  var beat = Int((try @rings.first()).division.count)
  for ring in @rings { beat = beat.gcd(ring.division.count) }

  beat
}

// Returns the clay between two impressions. It's measured around the pot, or by the shortest way
// over the wall if they slant.
pub fn Plan.least_gap(self, ring: Ring) -> Int {
  claim if @rings.has(ring) {
    result >= @pot.spacing.gap
      and neighbors_are_apart(@pot, ring, result)
      and not neighbors_are_apart(@pot, ring, result + 1)
  }

  clay_in(@pot, ring)
}

fn clay_in(pot: Pot, ring: Ring) -> Int {
  claim if face_on(pot, ring.band) is not none {
    neighbors_are_apart(pot, ring, result) and not neighbors_are_apart(pot, ring, result + 1)
  }

  claim if face_on(pot, ring.band) is not none {
    (result >= pot.spacing.gap) == neighbors_are_apart(pot, ring, pot.spacing.gap)
  }

  claim if face_on(pot, ring.band) is not none and result >= pot.spacing.gap { has_room(pot, ring) }

  band = ring.band
  under = pot.wall.strip(band.low, band.high)
  Neighbors { face: band.face(pot), under, gap: pot.spacing.gap }.clay_between(ring.division.count)
}

spec fn is_as_asked(ring: Ring, own: OwnRing) -> Bool {
  ring.band.stamp == own.stamp
    and ring.band.center == own.center
    and if own.count is some(count) { ring.division.count == count } else { true }
}

spec fn is_inside_margins(pot: Pot, band: Band) -> Bool {
  pot.spacing.margin <= band.low < band.center < band.high <= pot.wall.length - pot.spacing.margin
}

// Returns the face of the band's stamp, if that's at its true size and on the band's center line.
spec fn face_on(pot: Pot, band: Band) -> Face? {
  stamp = try pot.stamps.get(band.stamp)
  reach = footprints.of(stamp).height.ceil_div(2)
  if not (band.low + reach <= band.center <= band.high - reach) { return none }
  if band.high > pot.wall.length { return none }
  face = try faces.held_against(pot.wall, stamp, band.center)
  footprint = Footprint { width: face.width, height: face.height, slant: face.slant }
  is_true_size = footprint == footprints.of(stamp) and footprints.is_true_size(footprint, stamp)
  if is_true_size and face.center == pot.wall.exactly_at(band.center) { face } else { none }
}

// Both of the band's edges pass outside the stamp, corners and all.
spec fn holds_its_stamp(pot: Pot, band: Band) -> Bool {
  opaque
  face_on(pot, band) is some(face)
    and edges.is_clear_of(face, pot.wall.exactly_at(band.low), -1)
    and edges.is_clear_of(face, pot.wall.exactly_at(band.high), 1)
}

spec fn is_flat_enough(pot: Pot, band: Band) -> Bool {
  opaque
  face_on(pot, band) is some(face)
    and flatness.reaches_all_of(
      face,
      pot.wall.between(band.low, band.high),
      pot.stamps[band.stamp].depth,
    )
}

// The band's cut is the one that its own stamp makes there.
spec fn is_cut_to_full_depth(pot: Pot, band: Band) -> Bool {
  opaque
  face = face_on(pot, band) else return false
  touch = clearance.first_touch(face, pot.wall.between(band.low, band.high))
  cuts.press(face, touch, pot.stamps[band.stamp].depth) == band.cut
}

// On the surface, `clay` is left between the impressions.
spec fn neighbors_are_apart(pot: Pot, ring: Ring, clay: Int) -> Bool {
  opaque
  band = ring.band
  face = face_on(pot, band) else return false
  under = pot.wall.strip(band.low, band.high)
  Neighbors { face, under, gap: pot.spacing.gap }.are_apart(clay, ring.division.count)
}

// The band is as tall as its stamp. Unless that slants, there's room for all the impressions at
// their full width, with a gap after each, on every circle of the band or of those under their
// sides.
spec fn has_room(pot: Pot, ring: Ring) -> Bool {
  opaque
  band = ring.band
  face = face_on(pot, band) else return false
  if band.low + face.height > band.high { return false }
  under = pot.wall.strip(band.low, band.high)
  (count, length) = (ring.division.count, face.width + pot.spacing.gap)
  face.slant is not none
    or (every station in under.stations { circles.has_length_for(count, length, station.radius) })
    or circles.has_length_for(count, length, gaps.narrowest_at_sides(face, under))
}

fn is_sound(pot: Pot, ring: Ring) -> Bool {
  claim if result { is_inside_margins(pot, ring.band) }
  claim if result { holds_its_stamp(pot, ring.band) }
  claim if result { is_flat_enough(pot, ring.band) }
  claim if result { has_room(pot, ring) }
  claim if result { neighbors_are_apart(pot, ring, pot.spacing.gap) }
  claim if result { is_cut_to_full_depth(pot, ring.band) }
  claim if result { ring.division.count * ring.band.cut.angle <= cuts.whole_turn }

  ring.band.stamp < pot.stamps.size
    and zones.band_at(pot, ring.band.stamp, ring.band.center) == ring.band
    and ring.division.count % pot.spacing.symmetry == 0
    and ring.division.count <= ring.band.capacity
    and clay_in(pot, ring) >= pot.spacing.gap
}

fn lacks_an_own_ring(pot: Pot, rings: [Ring]) -> Bool {
  pot.layout.rings.any(own => not rings.any(ring => own.is_made_by(ring.band, ring.division.count)))
}

fn may_follow(pot: Pot, below: Ring, above: Ring) -> Bool {
  below.band.high + pot.spacing.gap <= above.band.low
    and rhythm.nests(below.division, above.division)
}

// Inside a sharp shoulder, a ring can meet one that's several rings away along the wall.
fn runs_into(lower: [Ring], ring: Ring) -> Bool {
  lower.any(other => not other.band.cut.is_apart_from(ring.band.cut))
}
