// Checks that a pot with no layout gets no needless sparse ring, against a slow model that tries
// every stack. It takes the bands as given, and shares nothing else with the search.
import random
import ./pots { Pot }
import ./ring_rules { Marks, can_nest, choices_on, do_nest, with_band }
import ./samples
import ./search

fn half_full_choices(pot: Pot, band: Band) -> List<Marks> {
  choices_on(pot, band).filter(marks => 2 * marks.count >= band.capacity)
}

// `contested` are the centers and stamps of the bands that could meet some other in the clay. What
// can go above a stack only depends on those of its own, on its top ring and on that ring's
// choices.
data Stacker { pot: Pot, bands: List<Band>, contested: Set<(Int, Int)>, tried: Set<Text> = Set() }

// Whether rings that are half full can go on top of these, until there's no room for another.
fn Stacker.can_finish(edit self, stack: [Band], choices: [Marks]) -> Bool {
  free = @bands.filter(band => with_band(@pot, stack, band) is not none)
  if free.is_empty() { return true }

  if stack.last() is some(top) {
    if free.any(band => band.low < top.low and not @contested.has((band.center, band.stamp))) {
      return false
    }

    names = stack
      .filter(band => band == top or @contested.has((band.center, band.stamp)))
      .map(band => (band.center, band.stamp))
    passed = free.filter(band => band.low < top.low).map(band => (band.center, band.stamp))
    key = "{names} {passed} {choices}"
    if @tried.has(key) { return false }
    @tried.add(key)
  }

  for band in free.filter(each => each.low > (stack.last()?.low else -1)) {
    next = half_full_choices(@pot, band)
      .filter(marks => stack.is_empty() or choices.any(below => do_nest(below, marks)))
    if not next.is_empty() and @can_finish(stack + [band], next) { return true }
  }

  false
}

fn can_be_half_full(pot: Pot, bands: [Band]) -> Bool {
  contested = bands.filter(band => bands.any(other => {
    max(band.low - other.high, other.low - band.high) >= pot.spacing.gap
      and not band.cut.is_apart_from(other.cut)
  }))

  var stacker = Stacker {
    pot,
    bands,
    contested: Set.of(contested.map(band => (band.center, band.stamp))),
  }

  stacker.can_finish([], [])
}

fn expect_no_needless_sparse_ring(pot: Pot) {
  is_half_full =
    search.best_plan(pot).rings.all(ring => 2 * ring.division.count >= ring.band.capacity)
  expect is_half_full or not can_be_half_full(pot, zones.all_bands(pot))
}

// A wide body has more counts than the beam can hold, and few of them suit a narrow neck.
fn bottle(seed: u64) -> Text {
  var rng = random.new(seed)
  (body, neck, side) = (200 + rng.below(200), 20 + rng.below(40), 5 + rng.below(4))
  shoulder = 30 + rng.below(60)
  "symmetry {2 + rng.below(5)}\npoint 0 {body}\npoint {shoulder} {body + 10}\n"
    + "point {shoulder + 40 + rng.below(40)} {neck}\npoint {shoulder + 100} {neck + 10}\n"
    + "stamp s dot {side}x{side}"
}

test "a bottle only gets a sparse ring if every plan that fills it has one" (seed: u64) {
  expect_no_needless_sparse_ring(samples.pot(bottle(seed)))
}

test "a pot with no layout only gets a sparse ring if every plan that fills it has one" (
  sketch: samples.Sketch,
  shoulder: samples.Shoulder,
) {
  expect_no_needless_sparse_ring(sketch.pot())
  expect_no_needless_sparse_ring(shoulder.pot())
}

// Most bands are left out, and the others hold 2 or 4 by turns, so that there's often no stack.
fn drawn_bands(profile: Size, seed: u64) -> (Pot, List<Band>) {
  stamps = "stamp a square 9x4\nstamp b square 6x3 depth 3"
  pot = samples.pot("symmetry 2\ngap {seed % 2}\nmargin 9\n{tight_profiles[profile]}\n{stamps}")
  var rng = random.new(seed), bands = List<Band>()
  (stripe, rarity) = (6000 + rng.below(10_000), 5 + rng.below(12))
  for band in zones.all_bands(pot) {
    capacity = if band.center / stripe % 2 == 0 { 3 } else { 5 }
    if rng.below(rarity) == 0 { bands.push(Band { ..band, capacity }) }
  }

  (pot, bands)
}

// The search seldom needs a stack to be found for it, so this asks for one directly.
fn check_stack(profile: Size, seed: u64) -> Bool {
  (pot, bands) = drawn_bands(profile, seed)
  found = half_full(Course(bands, [], pot.spacing.gap), pot.spacing.symmetry)
  expect (found is not none) == can_be_half_full(pot, bands)
  stack = found else return false
  for i, band in stack { expect with_band(pot, stack[..i], band) == stack[..i + 1] }
  expect bands.all(band => with_band(pot, stack, band) is none)
  expect can_nest(stack.map(band => half_full_choices(pot, band)))
  true
}

// A sharp shoulder, a ball, and a thin flange under a neck.
const tight_profiles: List<Text> = [
  "point 0 60\npoint 9 140 corner\npoint 18 60",
  "point 0 40\npoint 30 80\npoint 60 40",
  "point 0 50\npoint 0.1 120 corner\npoint 1.6 120 corner\npoint 1.7 50 corner\npoint 50 50",
]

test "a stack of rings that are half full is found just when there is one" (seed: u64) {
  for profile in 0..tight_profiles.size { _ = check_stack(profile, seed) }
}

test "on each wall, some of the drawn bands have such a stack and some don't" {
  profile = each(0..tight_profiles.size)
  found = List.filled_by(60, seed => check_stack(profile, u64(seed)))
  expect found.has(true) and found.has(false)
}

test "the wall above a band is only called hopeless if the whole pot has no stack" (seed: u64) {
  for profile in 0..tight_profiles.size {
    (pot, bands) = drawn_bands(profile, seed)
    course = Course(bands, [], pot.spacing.gap)
    climb = Climb(course, pot.spacing.symmetry)
    is_hopeless = any start in 0..=bands.size { climb.is_hopeless_from(start) }
    expect is_hopeless == not can_be_half_full(pot, bands)
  }
}
