// A plan is the rings that go on a pot. This module has the rules that every plan has to meet,
// however it was found, and the picture, the wheel and the report only take a Plan.
import ./pots { Pot, Stamp }
import ./rhythm { Division }
import ./walls { Station }
import ./zones { Band }

pub data Ring { band: Band, division: Division }

// The rings are in order from the foot.
pub type Plan { pub readonly pot: Pot, pub readonly rings: List<Ring> }

// Returns none if the rings break a rule.
pub fn Plan.of(take pot: Pot, take rings: List<Ring>) -> Plan? {
  claim if result is some(plan) {
    every ring in plan.rings { ring.division.count % plan.pot.spacing.symmetry == 0 }
  }

  // No ring comes within the gap of any ring below it.
  claim if result is some(plan) {
    every i in 0..plan.rings.size {
      every j in 0..i {
        plan.rings[j].band.high + plan.pot.spacing.gap <= plan.rings[i].band.low
      }
    }
  }

  claim if result is some(plan) {
    every i in 1..plan.rings.size {
      rhythm.nests(plan.rings[i - 1].division, plan.rings[i].division)
    }
  }

  claim if result is some(plan) {
    every ring in plan.rings { has_room(plan.pot, ring) }
  }

  for i, ring in rings {
    if not is_sound(pot, ring) { return none }
    if i > 0 and not may_follow(pot, rings[i - 1], ring) { return none }
  }

  Plan { pot, rings }
}

pub fn Plan.stamp_of(self, ring: Ring) -> Stamp { @pot.stamps[ring.band.stamp] }

// Returns the line that a ring's impressions are centered on.
pub fn Plan.center_of(self, ring: Ring) -> Station { @pot.wall.at(ring.band.center) }

// Returns the largest count that every ring's is a multiple of, or none if there are no rings.
pub fn Plan.beat(self) -> Int? {
  var beat = Int((try @rings.first()).division.count)
  for ring in @rings { beat = beat.gcd(ring.division.count) }

  beat
}

// Returns the clay between two impressions, measured around the pot at the band's narrow edge.
pub fn Plan.least_gap(self, ring: Ring) -> Int {
  radius = @pot.wall.narrowest(ring.band.low, ring.band.high)
  zones.circumference(radius) / ring.division.count - zones.arc_under(@stamp_of(ring).width, radius)
}

// The band is as tall as its stamp, and wherever its circumference is measured, that's enough for
// all the impressions at their full width, with a gap after each.
spec fn has_room(pot: Pot, ring: Ring) -> Bool {
  band = ring.band
  stamp = pot.stamps.get(band.stamp) else return false
  band.low + stamp.height <= band.high <= pot.wall.length
    and every station in pot.wall.between(band.low, band.high) {
      ring.division.count * (stamp.width + pot.spacing.gap) * 100_000
        <= 2 * 314_159 * station.radius
    }
}

fn is_sound(pot: Pot, ring: Ring) -> Bool {
  claim if result { has_room(pot, ring) }

  ring.band.stamp < pot.stamps.size
    and zones.band_at(pot, ring.band.stamp, ring.band.center) == ring.band
    and ring.division.count % pot.spacing.symmetry == 0
    and ring.division.count <= ring.band.capacity
}

fn may_follow(pot: Pot, below: Ring, above: Ring) -> Bool {
  below.band.high + pot.spacing.gap <= above.band.low
    and rhythm.nests(below.division, above.division)
}
