// Chooses the rings, by a beam search from the foot up.
//
// A draft is a stack of rings. Each band keeps the best few drafts that end on it, and offers them
// to the bands that could come next. The rules decide what can come next, and the score is taste.
import ./bridges
import ./courses { Course, Pin }
import ./footprints
import ./lengths { in_millimeters }
import ./obstacles { Obstacle }
import ./outlooks { Outlook }
import ./pins
import ./plans { Plan, Ring }
import ./pot_file { Mistake }
import ./pots { Pot }
import ./rhythm { Division }
import ./spare_room
import ./stacks
import ./zones { Band }

const beam_width = 12

// A ring that's less than half full is a last resort, so it costs more than the others can earn.
// Otherwise one would be slipped in as a bridge between two counts that share no rhythm.
const sparse_ring_cost = 1e9

// The top ring of a draft. `band` is a position in the course's bands, which are too large to
// copy into every offer. `below` is the position of the draft that it extends.
data Draft { band: Size, division: Division, below: Size?, score: F64 }

// The best draft so far for each way to divide one band.
type Offers = Map<Division, Draft>

// Fails if the potter's own rings can't be kept.
pub fn best_plan(pot: Pot) -> Plan {
  claim if succeeds { identical(result.pot, pot) }

  bands = zones.all_bands(pot)
  own = pins.of(pot, bands)
  course = Course(bands.filter(band => pot.layout.allows(band)), own, pot.spacing.gap)

  // A pot whose layout rules nothing out is planned as if it had none.
  has_layout = not own.is_empty() or course.bands.size < bands.size
  var rings = if has_layout {
    best_rings(pot, course, looks_ahead: true) else bridged_rings(pot, course, own)
  } else {
    free_rings(pot, course)
  }

  if not own.is_empty() {
    spare_room.fill(edit rings, course.bands, pot.spacing)
    put_on_spokes(edit rings, own)
  }

  Plan.of(pot, bands, rings) else panic("the search follows the rules")
}

// Plans a pot with no layout. Looking ahead is slow, so that's left until the beam has needed a
// sparse ring.
fn free_rings(pot: Pot, course: Course) -> List<Ring> {
  first = best_rings(pot, course, looks_ahead: false) else panic("only a pin is a dead end")
  if sparse_rings(first) == 0 { return first }

  second = best_rings(pot, course, looks_ahead: true) else panic("only a pin is a dead end")
  if sparse_rings(second) == 0 { return second }

  if stacks.half_full(course, pot.spacing.symmetry) is some(stack) {
    pinned = Course([], stack.map(band => Pin { band, count: none }), course.gap)
    return best_rings(pot, pinned, looks_ahead: true) else panic("the stack's rings can nest")
  }

  if sparse_rings(second) < sparse_rings(first) { second } else { first }
}

fn sparse_rings(rings: [Ring]) -> Size {
  rings.count(ring => ring.band.is_sparse_with(ring.division.count))
}

// The beam may drop every draft that could get past the potter's rings. Then the bridges that they
// need are pinned as well, and it runs again.
fn bridged_rings(pot: Pot, course: Course, own: [Pin]) -> List<Ring> {
  chain = bridges.find(course.bands, own, pot.spacing) else {
    (first, last) = bridges.run_to_blame(course.bands, own, pot.spacing)
    fail Mistake {
      lines: pot.layout.rings[first..last + 1].map(ring => ring.line),
      message: "these rings' counts can't nest, whatever rings are put between them",
    }
  }

  pinned = chain.map(ring => Pin {
    band: ring.band,
    count: own.first_where(pin => pin.band == ring.band)?.count,
    fallback: ring.division.count,
  })

  best_rings(pot, Course(course.bands, pinned, course.gap), looks_ahead: true)
    else panic("a draft can go from pin to pin by their fallbacks")
}

// Staggers the rings afresh, so that the potter's have an impression on the spokes where they can.
fn put_on_spokes(edit rings: List<Ring>, own: [Pin]) {
  counts = rings.map(ring => ring.division.count)
  divisions = rhythm.stagger(counts, i => own.any(pin => pin.band == rings[i].band))
    else panic("the rings can nest")
  for i, division in divisions { rings[i].division = division }
}

// Returns none if no draft gets past all the pins.
fn best_rings(pot: Pot, course: Course, looks_ahead: Bool) -> List<Ring>? {
  bands = course.bands
  if bands.is_empty() { return [] }

  outlook: Outlook? = if looks_ahead { Outlook(course, pot.spacing.symmetry) } else { none }
  heights = pot.stamps.map(stamp => in_millimeters(footprints.of(stamp).height))
  var offers = opening_offers(pot, course, heights)
  var drafts = List<Draft>(), uses = List<List<Int>>(), best: Draft? = none
  var obstacles_of = List<List<Obstacle>>()
  lowest_cuts = obstacles.lowest_cuts(bands)
  for index, band in bands {
    first = course.first_above(band)
    leg = course.leg_at(first)
    obstacle = obstacles.find(bands, lowest_cuts, index, first)
    offered = replace(edit offers[index], Offers())
    for draft in survivors(offered, course.pin_at(index), outlook, pot.spacing.symmetry) {
      ahead = obstacles_with(obstacles_of, draft, obstacle, first)
      next = course.successors(first, ahead)
      ending = draft.score - slack_cost(leg.top - band.high) - next.waste * sparse_ring_cost
      if leg.pin is none and ending > (best?.score else -F64.infinity()) {
        best = Draft { ..draft, score: ending }
      }

      if next.bands.is_empty() { continue }

      used = uses_with(uses, draft, band.stamp, pot.stamps.size)
      sequels = rhythm.sequels(draft.division, pot.spacing.symmetry, next.capacity)
        .map(division => (division, jump_cost(draft.division, division)))
      for later in next.bands {
        above = bands[later]
        slack = above.low - bands[first].low
        base = if later == leg.end { ending } else { draft.score - slack_cost(slack) }
        earlier_uses = used[above.stamp]
        edit rivals = offers[later]
        for (division, jump) in sequels {
          if division.count > above.capacity { continue }
          score = base + worth(heights, above, division, earlier_uses) - jump
          offer(edit rivals, Draft { band: later, division, below: drafts.size, score })
        }
      }

      drafts.push(draft)
      uses.push(used)
      obstacles_of.push(ahead)
    }
  }

  rings_of(try best, drafts, bands)
}

// Returns each band's drafts of just one ring.
fn opening_offers(pot: Pot, course: Course, heights: [F64]) -> List<Offers> {
  var offers = List.filled(course.bands.size, Offers())
  next = course.successors(0, [])
  for index in next.bands {
    band = course.bands[index]
    cost = if index == course.legs[0].end {
      next.waste * sparse_ring_cost
    } else {
      slack_cost(band.low - course.bands[0].low)
    }

    for division in rhythm.openings(pot.spacing.symmetry, band.capacity) {
      score = worth(heights, band, division, 0) - cost
      offers[index][division] = Draft { band: index, division, below: none, score }
    }
  }

  offers
}

// Unless this is inlined, the largest pots take a third longer.
inline fn offer(edit offers: Offers, draft: Draft) {
  if offers.get(draft.division) is some(rival) and rival.score >= draft.score { return }
  offers[draft.division] = draft
}

// A ring with just the symmetry's count can be followed on any band, so keeping those as well
// means that only a pin can bring the search to a dead end.
fn survivors(offers: Offers, pin: Pin?, outlook: Outlook?, symmetry: pots.Symmetry) -> List<Draft> {
  var drafts = offers.values(), kept = List<Draft>()
  if pin is some(pinned) { drafts.retain(draft => pinned.takes(draft.division.count)) }
  match outlook {
    some(known) => drafts.sort_by(draft => -promise(draft, known))
    none => drafts.sort_by(draft => -draft.score)
  }

  for rank, draft in drafts {
    count = draft.division.count
    if rank < beam_width or count == symmetry or pin?.fallback == count { kept.push(draft) }
  }

  kept
}

// Returns a draft's score, less the cost of the sparse rings that it can't avoid further up.
fn promise(draft: Draft, outlook: Outlook) -> F64 {
  draft.score - outlook.above(draft.band, draft.division) * sparse_ring_cost
}

// Returns how many of a draft's rings each stamp makes, given the same for earlier drafts. `stamp`
// is its top ring's.
fn uses_with(uses: [List<Int>], draft: Draft, stamp: Size, stamp_count: Size) -> List<Int> {
  var used = if draft.below is some(below) { copy uses[below] } else { List.filled(stamp_count, 0) }
  used[stamp] += 1
  used
}

// Returns the obstacles that a draft's rings put in the way of the bands from `first` on, given
// those of earlier drafts, and of its own top ring.
fn obstacles_with(
  earlier: [List<Obstacle>],
  draft: Draft,
  own: Obstacle?,
  first: Size,
) -> List<Obstacle> {
  var ahead = List<Obstacle>()
  if draft.below is some(below) {
    ahead = earlier[below].filter(obstacle => obstacle.last >= first)
  }

  if own is some(obstacle) { ahead.push(obstacle) }
  ahead
}

fn rings_of(top: Draft, drafts: [Draft], bands: [Band]) -> List<Ring> {
  var stack: List<Draft> = [top], below = top.below
  while below is some(index) {
    stack.push(drafts[index])
    below = drafts[index].below
  }

  stack.reversed().map(draft => Ring { band: bands[draft.band], division: draft.division })
}

// A ring is worth the millimeters of wall that it decorates, if it's snug. A stamp is worth most
// the first time, so that each gets its turn. `heights` are the stamps', as they're held.
fn worth(heights: [F64], band: Band, division: Division, earlier_uses: Int) -> F64 {
  if band.is_sparse_with(division.count) { return -sparse_ring_cost }

  snugness = F64(division.count) / F64(band.capacity)
  freshness = if earlier_uses == 0 { 2.0 } else { 1.0 / (1.0 + 0.1 * F64(earlier_uses)) }
  heights[band.stamp] * snugness * snugness * freshness
}

// The eye sees nesting best when the counts are equal, and hardly at all beyond three to one.
fn jump_cost(below: Division, above: Division) -> F64 {
  (a, b) = (below.count, above.count)
  match max(a, b) / min(a, b) {
    1 => 0.0
    2 => 0.7
    3 => 4.0
    else => 8.0
  }
}

// The cost is squared so that spare wall is shared out evenly between the rings.
fn slack_cost(slack: Int) -> F64 { 0.1 * in_millimeters(slack).powi(2) }
