// Chooses the rings, by a beam search from the foot up.
//
// A draft is a stack of rings. Each band keeps the best few drafts that end on it, and offers them
// to the bands that could come next. The rules decide what can come next, and the score is taste.
import ./lengths { in_millimeters }
import ./obstacles { Obstacle }
import ./plans { Plan, Ring }
import ./pots { Pot }
import ./rhythm { Division }
import ./zones { Band }

const beam_width = 12

// A ring that's less than half full is a last resort, so it costs more than the others can earn.
// Otherwise one would be slipped in as a bridge between two counts that share no rhythm.
const sparse_ring_cost = 1e9

// The top ring of a draft. `band` is a position in the list of all bands, which are too large to
// copy into every offer. `below` is the position of the draft that it extends.
data Draft { band: Size, division: Division, below: Size?, score: F64 }

// The best draft so far for each way to divide one band.
type Offers = Map<Division, Draft>

// The bands that could come next, by their positions in the list of all bands. `capacity` is the
// largest of theirs.
data Successors { bands: List<Size>, capacity: Size }

pub fn best_plan(pot: Pot) -> Plan {
  claim identical(result.pot, pot)

  bands = zones.all_bands(pot).filter(band => pot.layout.allows(band))
  Plan.of(pot, best_rings(pot, bands)) else panic("the search follows the rules")
}

fn best_rings(pot: Pot, bands: [Band]) -> List<Ring> {
  top = bands.map(band => band.high).max() else return []
  var offers = List.filled(bands.size, Offers())
  for index in successors(bands, 0, pot.spacing.gap, []).bands {
    band = bands[index]
    for division in rhythm.openings(pot.spacing.symmetry, band.capacity) {
      score = worth(pot, band, division, 0) - slack_cost(band.low - bands[0].low)
      offer(edit offers[index], Draft { band: index, division, below: none, score })
    }
  }

  var drafts = List<Draft>(), uses = List<List<Int>>(), finished = List<Draft>()
  var obstacles_of = List<List<Obstacle>>()
  lowest_cuts = obstacles.lowest_cuts(bands)
  for index, band in bands {
    first = bands.partition_point(above => above.low < band.high + pot.spacing.gap)
    obstacle = obstacles.find(bands, lowest_cuts, index, first)
    for draft in survivors(replace(edit offers[index], Offers()), pot.spacing.symmetry) {
      ahead = obstacles_with(obstacles_of, draft, obstacle, first)
      next = successors(bands, first, pot.spacing.gap, ahead)
      if next.bands.is_empty() {
        finished.push(Draft { ..draft, score: draft.score - slack_cost(top - band.high) })
        continue
      }

      used = uses_with(uses, draft, band.stamp, pot.stamps.size)
      sequels = rhythm.sequels(draft.division, pot.spacing.symmetry, next.capacity)
      for later in next.bands {
        above = bands[later]
        base = draft.score - slack_cost(above.low - bands[first].low)
        for division in sequels {
          if division.count > above.capacity { continue }
          score = base
            + worth(pot, above, division, used[above.stamp])
            - jump_cost(draft.division, division)
          offer(edit offers[later], Draft { band: later, division, below: drafts.size, score })
        }
      }

      drafts.push(draft)
      uses.push(used)
      obstacles_of.push(ahead)
    }
  }

  best = finished.max_by(draft => draft.score) else panic("a sparsest draft always gets through")
  rings_of(best, drafts, bands)
}

// Finds the bands from `first` on that no obstacle rules out, but not so high that another ring
// would fit below them. So a stretch is only left plain if no stamp can go there.
fn successors(bands: [Band], first: Size, gap: Int, ahead: [Obstacle]) -> Successors {
  var next = Successors { bands: [], capacity: 0 }, ceiling = Int.max_value()
  for index in first..bands.size {
    if bands[index].low >= ceiling { break }
    if ahead.any(obstacle => obstacle.rules_out(bands, index)) { continue }
    ceiling = min(ceiling, bands[index].high + gap)
    next.capacity = max(next.capacity, bands[index].capacity)
    next.bands.push(index)
  }

  next
}

fn offer(edit offers: Offers, draft: Draft) {
  if offers.get(draft.division) is some(rival) and rival.score >= draft.score { return }
  offers[draft.division] = draft
}

// A ring with just the symmetry's count can be followed on any band, so keeping those as well
// means that the search can't reach a dead end.
fn survivors(offers: Offers, symmetry: pots.Symmetry) -> List<Draft> {
  var kept = List<Draft>()
  for rank, draft in offers.values().sorted_by(draft => -draft.score) {
    if rank < beam_width or draft.division.count == symmetry { kept.push(draft) }
  }

  kept
}

// Returns how many of a draft's rings each stamp makes, given the same for earlier drafts. `stamp`
// is its top ring's.
fn uses_with(uses: [List<Int>], draft: Draft, stamp: Size, stamp_count: Size) -> List<Int> {
  var used = if draft.below is some(below) { copy uses[below] } else { List.filled(stamp_count, 0) }
  used[stamp] += 1
  used
}

// Returns the obstacles that a draft's rings put in the way of the bands from `first` on, given
// those of earlier drafts, and of its own top ring.
fn obstacles_with(
  earlier: [List<Obstacle>],
  draft: Draft,
  own: Obstacle?,
  first: Size,
) -> List<Obstacle> {
  var ahead = List<Obstacle>()
  if draft.below is some(below) {
    ahead = earlier[below].filter(obstacle => obstacle.last >= first)
  }

  if own is some(obstacle) { ahead.push(obstacle) }
  ahead
}

fn rings_of(top: Draft, drafts: [Draft], bands: [Band]) -> List<Ring> {
  var stack: List<Draft> = [top], below = top.below
  while below is some(index) {
    stack.push(drafts[index])
    below = drafts[index].below
  }

  stack.reversed().map(draft => Ring { band: bands[draft.band], division: draft.division })
}

// A ring is worth the millimeters of wall that it decorates, if it's snug. A stamp is worth most
// the first time, so that each gets its turn.
fn worth(pot: Pot, band: Band, division: Division, earlier_uses: Int) -> F64 {
  if 2 * division.count < band.capacity { return -sparse_ring_cost }

  snugness = F64(division.count) / F64(band.capacity)
  freshness = if earlier_uses == 0 { 2.0 } else { 1.0 / (1.0 + 0.1 * F64(earlier_uses)) }
  in_millimeters(pot.stamps[band.stamp].height) * snugness * snugness * freshness
}

// The eye sees nesting best when the counts are equal, and hardly at all beyond three to one.
fn jump_cost(below: Division, above: Division) -> F64 {
  (a, b) = (below.count, above.count)
  match max(a, b) / min(a, b) {
    1 => 0.0
    2 => 0.7
    3 => 4.0
    else => 8.0
  }
}

// The cost is squared so that spare wall is shared out evenly between the rings.
fn slack_cost(slack: Int) -> F64 { 0.1 * in_millimeters(slack).powi(2) }
