// Fills any room that the search passed over, but that can take a ring after all.
import ./plans { Ring }
import ./pots { Spacing }
import ./rhythm { Count, Division }
import ./zones { Band }

// Adds rings on `bands` until no more could nest, with sparse ones as a last resort. The rings have
// to be staggered afresh afterward.
pub fn fill(edit rings: List<Ring>, bands: [Band], spacing: Spacing) {
  loop {
    before = rings.size
    add_rings(edit rings, bands, spacing, may_be_sparse: false)
    if rings.size == before { add_rings(edit rings, bands, spacing, may_be_sparse: true) }
    if rings.size == before { return }
  }
}

fn add_rings(edit rings: List<Ring>, bands: [Band], spacing: Spacing, may_be_sparse: Bool) {
  for band in bands {
    if rings.any(ring => ring.band.is_within(spacing.gap, band)) { continue }
    if not rings.all(ring => ring.band.cut.is_apart_from(band.cut)) { continue }

    place = rings.partition_point(ring => ring.band.low < band.low)
    count = fullest_count(rings, place, band, spacing.symmetry) else continue
    if may_be_sparse or not band.is_sparse_with(count) {
      rings.insert(place, Ring { band, division: Division { count, phase: :space } })
    }
  }
}

// Returns the largest count with which all the rings could nest, if one went in at `place`.
fn fullest_count(rings: [Ring], place: Size, band: Band, symmetry: pots.Symmetry) -> Count? {
  var counts = rings.map(ring => ring.division.count)
  neighbors = counts[..place].last_items(1) + counts[place..].first_items(1)
  counts.insert(place, symmetry)
  for multiple in reverse 1..=band.capacity / symmetry {
    count: Count = multiple * symmetry
    if neighbors.any(other => max(count, other) % min(count, other) != 0) { continue }
    counts[place] = count
    if rhythm.stagger(counts, _ => false) is not none { return count }
  }

  none
}
