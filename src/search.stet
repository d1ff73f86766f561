// Finds a pot's plan, by choosing among the searches.
//
// The beam finds handsome rings quickly, but may miss some. Where that matters, an exact search
// says which bands to use, and the beam runs again with those pinned: src/bridges.stet if the
// potter's counts don't seem to nest, and src/stacks.stet if a pot with no layout seems to need a
// sparse ring.
import ./beam
import ./bridges
import ./courses { Course, Pin }
import ./pins
import ./plans { Plan, Ring }
import ./pot_file { Mistake }
import ./pots { Pot }
import ./rhythm
import ./spare_room
import ./stacks
import ./zones

// Fails if the potter's own rings can't be kept.
pub fn best_plan(pot: Pot) -> Plan {
  claim if succeeds { identical(result.pot, pot) }

  bands = zones.all_bands(pot)
  own = pins.of(pot, bands)
  course = Course(bands.filter(band => pot.layout.allows(band)), own, pot.spacing.gap)

  // A pot whose layout rules nothing out is planned as if it had none.
  has_layout = not own.is_empty() or course.bands.size < bands.size
  rings = if has_layout {
    rings_with_layout(pot, course, own)
  } else {
    rings_without_layout(pot, course)
  }

  Plan.of(pot, bands, rings) else panic("the search follows the rules")
}

// The rings are all at least half full, if they can be. Each search is slower than the one before,
// so it's left until that one has needed a sparse ring.
fn rings_without_layout(pot: Pot, course: Course) -> List<Ring> {
  first = beam.run(pot, course, looks_ahead: false) else panic("only a pin is a dead end")
  if sparse_rings(first) == 0 { return first }

  second = beam.run(pot, course, looks_ahead: true) else panic("only a pin is a dead end")
  if sparse_rings(second) == 0 { return second }

  if stacks.half_full(course, pot.spacing.symmetry) is some(stack) {
    pinned = Course([], stack.map(band => Pin { band, count: none }), course.gap)
    return beam.run(pot, pinned, looks_ahead: true) else panic("the stack's rings can nest")
  }

  if sparse_rings(second) < sparse_rings(first) { second } else { first }
}

fn sparse_rings(rings: [Ring]) -> Size {
  rings.count(ring => ring.band.is_sparse_with(ring.division.count))
}

// `own` are the pins of the potter's rings. The beam may drop every draft that could get past them,
// and then it runs again with the bridges that they need.
fn rings_with_layout(pot: Pot, course: Course, own: [Pin]) -> List<Ring> {
  var rings = beam.run(pot, course, looks_ahead: true)
    else beam.run(pot, with_bridges_pinned(pot, course, own), looks_ahead: true)
    else panic("a draft can go from pin to pin by their fallbacks")

  if not own.is_empty() {
    spare_room.fill(edit rings, course.bands, pot.spacing)
    put_on_spokes(edit rings, own)
  }

  rings
}

// Fails if no bridges can make the potter's rings nest.
fn with_bridges_pinned(pot: Pot, course: Course, own: [Pin]) -> Course {
  chain = bridges.find(course.bands, own, pot.spacing) else {
    (first, last) = bridges.run_to_blame(course.bands, own, pot.spacing)
    fail Mistake {
      lines: pot.layout.rings[first..last + 1].map(ring => ring.line),
      message: "these rings' counts can't nest, whatever rings are put between them",
    }
  }

  pinned = chain.map(ring => Pin {
    band: ring.band,
    count: own.first_where(pin => pin.band == ring.band)?.count,
    fallback: ring.division.count,
  })

  Course(course.bands, pinned, course.gap)
}

// Staggers the rings afresh, so that the potter's have an impression on the spokes where they can.
fn put_on_spokes(edit rings: List<Ring>, own: [Pin]) {
  counts = rings.map(ring => ring.division.count)
  divisions = rhythm.stagger(counts, i => own.any(pin => pin.band == rings[i].band))
    else panic("the rings can nest")
  for i, division in divisions { rings[i].division = division }
}
