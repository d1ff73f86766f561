// How rings divide the circle, and when two of them nest.
//
// A symmetry of 6 has six evenly spaced spokes, which run from foot to neck. On every spoke, a ring
// has either the middle of an impression or the middle of a space, and that's what lines it up.
import math { tau }
import ./pots { Symmetry }

// What a ring has on the spokes.
pub type Phase = impression | space

pub type Count = Int where 1 <= it <= 1_000_000

pub data Division { count: Count, phase: Phase }

// Returns where an impression is centered. A whole turn from the first spoke is `2 * count` half
// steps.
pub fn Division.half_steps(self, impression: Int) -> Int {
  2 * impression + if @phase is :space { 1 } else { 0 }
}

// Returns the center of each impression, in half steps.
pub fn Division.marks(self) -> List<Int> {
  claim result.size == @count
  claim every i in 0..@count { result[i] == @half_steps(i) and 0 <= result[i] < 2 * @count }

  // The steps are all the same, including the one that closes the ring.
  claim every i in 1..@count { result[i] - result[i - 1] == 2 }
  claim result[0] + 2 * @count - result[@count - 1] == 2

  List.filled_by(@count, i => @half_steps(i))
}

// Returns the center of each impression, in radians from the first spoke.
pub fn Division.angles(self) -> List<F64> {
  @marks().map(mark => tau * F64(mark) / F64(2 * @count))
}

// Whether each impression of the sparser ring is opposite the middle of a space in the denser one.
pub fn nests(a: Division, b: Division) -> Bool {
  if a.count <= b.count { nests_into(a, b) } else { nests_into(b, a) }
}

fn nests_into(sparse: Division, dense: Division) -> Bool {
  dense.count % sparse.count == 0
    and (sparse.half_steps(0) * (dense.count / sparse.count) + dense.half_steps(0)) % 2 == 1
}

// Returns every division that a first ring could have.
pub fn openings(symmetry: Symmetry, capacity: Size) -> List<Division> {
  var found = List<Division>()
  for count in symmetry..=capacity by symmetry {
    for phase in Phase.all { found.push(Division { count, phase }) }
  }

  found
}

// Returns every division that could come next to `previous`.
pub fn sequels(previous: Division, symmetry: Symmetry, capacity: Size) -> List<Division> {
  var found = List<Division>()
  for count in related_counts(previous.count, capacity) {
    for phase in Phase.all {
      next = Division { count, phase }
      if count % symmetry == 0 and count <= capacity and nests(previous, next) { found.push(next) }
    }
  }

  found
}

// Gives each of a stack's counts a phase so that they all nest, or returns none if that can't be
// done. Each ring that `leads`, from the first on, gets an impression on the spokes if it can.
pub fn stagger(counts: [Count], leads: fn(Int) -> Bool) -> List<Division>? {
  // Counts with as many factors of two make a run, whose phases alternate. Where two runs meet, the
  // denser ring has to have a space, and the sparser is free. So each run is settled by itself.
  var divisions = List<Division>()
  for run in counts.chunks_by(count => count.trailing_zeros()) {
    (first, last) = (divisions.size, divisions.size + run.size - 1)
    space = if first > 0 and counts[first - 1] < counts[first] {
      first
    } else if last + 1 < counts.size and counts[last + 1] < counts[last] {
      last
    } else {
      first_leader(first, last, leads) + 1
    }

    for i in first..=last {
      phase: Phase = if (i - space) % 2 == 0 { :space } else { :impression }
      division = Division { count: counts[i], phase }
      if i > 0 and not nests(divisions[i - 1], division) { return none }
      divisions.push(division)
    }
  }

  divisions
}

// If no ring of a run leads, its first one does.
fn first_leader(first: Int, last: Int, leads: fn(Int) -> Bool) -> Int {
  for i in first..=last {
    if leads(i) { return i }
  }

  first
}

// Returns a count's divisors, and its multiples up to `capacity`.
fn related_counts(count: Count, capacity: Size) -> List<Int> {
  var counts = List<Int>()
  for divisor in 1..=count.isqrt() {
    if count % divisor != 0 { continue }
    counts.push(divisor)
    counts.push_unique(count / divisor)
  }

  for multiple in 2 * count..=capacity by count { counts.push(multiple) }

  counts
}

// No impression is directly above one of the ring that it nests with. The two sides are the angles
// of the two impressions, over a common denominator.
pub proof fn nested_rings_never_stack(sparse: Division, dense: Division, i: u32, j: u32) {
  require sparse.count <= dense.count, nests(sparse, dense)

  claim sparse.half_steps(i) * dense.count != dense.half_steps(j) * sparse.count

  // In the denser ring's half steps, one of the two angles is odd and the other is even.
  ratio = dense.count / sparse.count
  prove sparse.half_steps(i) * ratio != dense.half_steps(j)
}

// It makes no difference which of two rings is on top.
pub proof fn nesting_is_mutual(a: Division, b: Division) { claim nests(a, b) == nests(b, a) }

// Each impression of the sparser ring is half a step past one of the denser ring's, which is the
// middle of a space. Impression -1 is the last one, a turn earlier.
pub proof fn nested_motifs_face_spaces(sparse: Division, dense: Division, i: u32) {
  require sparse.count <= dense.count, nests(sparse, dense), i < sparse.count

  claim any j in -1..dense.count {
    sparse.half_steps(i) * dense.count == (dense.half_steps(j) + 1) * sparse.count
  }

  ratio = dense.count / sparse.count
  j = (sparse.half_steps(i) * ratio - dense.half_steps(0) - 1) / 2
  prove sparse.half_steps(i) * ratio == dense.half_steps(j) + 1
  prove -1 <= j < dense.count
}

// Each spoke runs through the middle of an impression, or half a step before one, as the ring's
// phase says. So all the rings of a plan line up on the spokes.
pub proof fn lines_up_on_each_spoke(ring: Division, symmetry: Symmetry, spoke: u16) {
  require ring.count % symmetry == 0, spoke < symmetry

  spec steps = ring.half_steps(spoke * (ring.count / symmetry))
  claim match ring.phase {
    :impression => steps * symmetry == spoke * 2 * ring.count
    :space => (steps - 1) * symmetry == spoke * 2 * ring.count
  }
}

// Turning the pot from one spoke to the next brings each impression to where another one was.
pub proof fn repeats_at_each_spoke(ring: Division, symmetry: Symmetry, i: u32) {
  require ring.count % symmetry == 0

  claim (ring.half_steps(i + ring.count / symmetry) - ring.half_steps(i)) * symmetry
    == 2 * ring.count
}
