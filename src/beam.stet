// A beam search for a handsome stack of rings, from the foot up. It may miss one that's there.
//
// A draft is a stack of rings. Each band keeps the best few drafts that end on it, and offers them
// to the bands that could come next. The course decides what can come next, and src/scores.stet
// which is best.
import ./courses { Course, Pin }
import ./obstacles { Obstacle }
import ./outlooks { Outlook }
import ./plans { Ring }
import ./pots { Pot }
import ./rhythm { Division }
import ./scores { jump_cost, slack_cost, sparse_ring_cost, worth }
import ./zones { Band }

const beam_width = 12

// The top ring of a draft. `band` is a position in the course's bands, which are too large to
// copy into every offer. `below` is the position of the base that it's built on.
data Draft { band: Size, division: Division, below: Size?, score: F64 }

// The best draft so far for each way to divide one band.
type Offers = Map<Division, Draft>

// What a draft's rings mean for those above.
data Legacy {
  uses: List<Int>,        // how many of them each stamp makes
  ahead: List<Obstacle>,  // what they rule out further up
}

// A draft that others may be built on.
data Base { draft: Draft, legacy: Legacy }

// Returns the best stack that it finds, or none if no draft gets past all the pins. If it
// `looks_ahead`, it's slower, but keeps the drafts that need the fewest sparse rings further up.
pub fn run(pot: Pot, course: Course, looks_ahead: Bool) -> List<Ring>? {
  bands = course.bands
  if bands.is_empty() { return [] }

  outlook: Outlook? = if looks_ahead { Outlook(course, pot.spacing.symmetry) } else { none }
  heights = scores.heights_of(pot.stamps)
  var offers = opening_offers(pot, course, heights)
  var bases = List<Base>(), best: Draft? = none
  bare = Legacy { uses: List.filled(pot.stamps.size, 0), ahead: [] }
  lowest_cuts = obstacles.lowest_cuts(bands)
  for index, band in bands {
    first = course.first_above(band)
    leg = course.leg_at(first)
    obstacle = obstacles.find(bands, lowest_cuts, index, first)
    offered = replace(edit offers[index], Offers())
    for draft in survivors(offered, course.pin_at(index), outlook, pot.spacing.symmetry) {
      lower = if draft.below is some(below) { bases[below].legacy } else { bare }
      legacy = lower.with_ring(band.stamp, obstacle, first)
      next = course.successors(first, legacy.ahead)
      ending = draft.score - slack_cost(leg.top - band.high) - next.waste * sparse_ring_cost
      if leg.pin is none and ending > (best?.score else -F64.infinity()) {
        best = Draft { ..draft, score: ending }
      }

      if next.bands.is_empty() { continue }

      sequels = rhythm.sequels(draft.division, pot.spacing.symmetry, next.capacity)
        .map(division => (division, jump_cost(draft.division, division)))
      for later in next.bands {
        above = bands[later]
        slack = above.low - bands[first].low
        so_far = if later == leg.end { ending } else { draft.score - slack_cost(slack) }
        earlier_uses = legacy.uses[above.stamp]
        edit rivals = offers[later]
        for (division, jump) in sequels {
          if division.count > above.capacity { continue }
          score = so_far + worth(heights, above, division, earlier_uses) - jump
          offer(edit rivals, Draft { band: later, division, below: bases.size, score })
        }
      }

      bases.push(Base { draft, legacy })
    }
  }

  rings_of(try best, bases, bands)
}

// Returns each band's drafts of just one ring.
fn opening_offers(pot: Pot, course: Course, heights: [F64]) -> List<Offers> {
  var offers = List.filled(course.bands.size, Offers())
  next = course.successors(0, [])
  for index in next.bands {
    band = course.bands[index]
    cost = if index == course.legs[0].end {
      next.waste * sparse_ring_cost
    } else {
      slack_cost(band.low - course.bands[0].low)
    }

    for division in rhythm.openings(pot.spacing.symmetry, band.capacity) {
      score = worth(heights, band, division, 0) - cost
      offers[index][division] = Draft { band: index, division, below: none, score }
    }
  }

  offers
}

// Unless this is inlined, the largest pots take a third longer.
inline fn offer(edit offers: Offers, draft: Draft) {
  edit rival = offers.get_or_insert(draft.division, draft)
  if draft.score > rival.score { rival = draft }
}

// A ring with just the symmetry's count can be followed on any band, so keeping those as well
// means that only a pin can bring the search to a dead end.
fn survivors(offers: Offers, pin: Pin?, outlook: Outlook?, symmetry: pots.Symmetry) -> List<Draft> {
  var drafts = offers.values(), kept = List<Draft>()
  if pin is some(pinned) { drafts.retain(draft => pinned.takes(draft.division.count)) }
  match outlook {
    some(known) => drafts.sort_by(draft => -promise(draft, known))
    none => drafts.sort_by(draft => -draft.score)
  }

  for rank, draft in drafts {
    count = draft.division.count
    if rank < beam_width or count == symmetry or pin?.fallback == count { kept.push(draft) }
  }

  kept
}

// Returns a draft's score, less the cost of the sparse rings that it can't avoid further up.
fn promise(draft: Draft, outlook: Outlook) -> F64 {
  draft.score - outlook.above(draft.band, draft.division) * sparse_ring_cost
}

// Adds a ring on top. `first` is the position of the next band that leaves the gap above it, so no
// obstacle below that matters.
fn Legacy.with_ring(self, stamp: Size, own: Obstacle?, first: Size) -> Legacy {
  var next = Legacy { uses: @uses, ahead: @ahead.filter(obstacle => obstacle.last >= first) }
  next.uses[stamp] += 1
  if own is some(obstacle) { next.ahead.push(obstacle) }
  next
}

fn rings_of(top: Draft, bases: [Base], bands: [Band]) -> List<Ring> {
  var stack: List<Draft> = [top], below = top.below
  while below is some(index) {
    stack.push(bases[index].draft)
    below = bases[index].draft.below
  }

  stack.reversed().map(draft => Ring { band: bands[draft.band], division: draft.division })
}
