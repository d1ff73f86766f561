// What makes one stack of rings handsomer than another. This is all taste, and no rule depends on
// it, except that a sparse ring costs more than anything else.
import ./footprints
import ./lengths { in_millimeters }
import ./pots { Stamp }
import ./rhythm { Division }
import ./zones { Band }

// A ring that's less than half full is a last resort, so it costs more than the others can earn.
// Otherwise one would be slipped in as a bridge between two counts that share no rhythm.
pub const sparse_ring_cost = 1e9

// Returns each stamp's height as it's held, in millimeters.
pub fn heights_of(stamps: [Stamp]) -> List<F64> {
  stamps.map(stamp => in_millimeters(footprints.of(stamp).height))
}

// A ring is worth the millimeters of wall that it decorates, if it's snug. A stamp is worth most
// the first time, so that each gets its turn. `heights` are from `heights_of`.
pub fn worth(heights: [F64], band: Band, division: Division, earlier_uses: Int) -> F64 {
  if band.is_sparse_with(division.count) { return -sparse_ring_cost }

  snugness = F64(division.count) / F64(band.capacity)
  freshness = if earlier_uses == 0 { 2.0 } else { 1.0 / (1.0 + 0.1 * F64(earlier_uses)) }
  heights[band.stamp] * snugness * snugness * freshness
}

// The eye sees nesting best when the counts are equal, and hardly at all beyond three to one.
pub fn jump_cost(below: Division, above: Division) -> F64 {
  (a, b) = (below.count, above.count)
  match max(a, b) / min(a, b) {
    1 => 0.0
    2 => 0.7
    3 => 4.0
    else => 8.0
  }
}

// The cost is squared so that spare wall is shared out evenly between the rings.
pub fn slack_cost(slack: Int) -> F64 { 0.1 * in_millimeters(slack).powi(2) }
