// Tries generated layouts against a slow model, which goes through every stack of bands and every
// count and phase. It takes the bands as given, and shares nothing else with the search.
import random
import ./bridges
import ./courses
import ./pins
import ./plans { Plan }
import ./pots { Pot }
import ./samples
import ./search
import ./stacks { half_full }
import ./zones { Band }

// Each is about 80 mm along the wall. The last is a disc that's too thin for rings back to back.
const profiles: List<Text> = [
  "point 0 60\npoint 80 60",
  "point 0 100\npoint 32 52 corner\npoint 64 100",
  "point 0 50\npoint 0.1 128.8 corner\npoint 1.3 128.8 corner\npoint 1.4 50",
]

const counts: List<Text> = ["", "count 2", "count 4", "count 4", "count 4", "count 6", "count 12"]

// Every 8 mm there's one of the potter's rings, a little room for the program's, or neither. None
// of her rings is a mistake by itself, or beside another.
fn design(profile: Size, seed: u64) -> Text {
  var rng = random.new(seed), own_places = List<Int>()
  var text = "symmetry 2\ngap 1\nmargin 1\n{profiles[profile]}\n"
  text += "stamp s0 square 9x3\nstamp s1 square 12x2\nstamp s2 square 45x3 depth 14\n"
  text += "only s0 0 1\nonly s1 0 1\nonly s2 0 1\n"
  for place in [8, 16, 24, 32, 48, 56, 64, 72] {
    if rng.below(3) > 0 and not (profile == 2 and own_places.has(80 - place)) {
      text += "ring s0 along {place} {counts[rng.below(counts.size)]}\n"
      own_places.push(place)
      continue
    }

    text += "only s{rng.below(3)} along {place - 1 - rng.below(4)} {place + 1 + rng.below(4)}\n"
    if rng.below(4) == 0 { text += "plain along {place} {place + 1}\n" }
  }

  text
}

fn is_own(pot: Pot, band: Band) -> Bool {
  pot.layout.rings.any(own => own.stamp == band.stamp and own.center == band.center)
}

// The designs' stretches are whole millimeters, so a step of half of one can't miss any.
fn may_add(pot: Pot, band: Band) -> Bool {
  var places: List<Int> = [band.high - 1]
  for place in band.low..band.high by 500 { places.push(place) }

  places.all(place => {
    not pot.layout.plain.any(plain => plain.from <= place < plain.to)
      and pot.layout.only.any(only => {
        only.stamp == band.stamp and only.stretch.from <= place < only.stretch.to
      })
  })
}

// Returns none if the band is too near one of the stack's.
fn with_band(pot: Pot, stack: [Band], band: Band) -> List<Band>? {
  for other in stack {
    if max(band.low - other.high, other.low - band.high) < pot.spacing.gap { return none }
    if not band.cut.is_apart_from(other.cut) { return none }
  }

  (stack + [band]).sorted_by(each => each.center)
}

// `shift` is how many half steps the first impression is from the spoke.
data Marks { count: Int, shift: Int }

fn do_nest(a: Marks, b: Marks) -> Bool {
  (sparse, dense) = if a.count <= b.count { (a, b) } else { (b, a) }
  if dense.count % sparse.count != 0 { return false }
  sparse.shift * dense.count / sparse.count % 2 != dense.shift
}

// Whether each ring can take one of its choices, and nest with the next.
fn can_nest(choices: [List<Marks>]) -> Bool {
  var possible = List<Marks>()
  for i, ring in choices {
    possible = ring.filter(marks => i == 0 or possible.any(below => do_nest(below, marks)))
    if possible.is_empty() { return false }
  }

  true
}

fn either_shift(count: Int) -> List<Marks> {
  [Marks { count, shift: 0 }, Marks { count, shift: 1 }]
}

fn choices_on(pot: Pot, band: Band) -> List<Marks> {
  asked = pot.layout.rings.first_where(own => own.center == band.center)?.count
  List
    .filled_by(band.capacity, i => i + 1)
    .filter(count => count % pot.spacing.symmetry == 0 and (asked is none or asked == count))
    .flat_map(count => either_shift(count))
}

fn some_plan_keeps(pot: Pot, bands: [Band]) -> Bool {
  var stacks: List<List<Band>> = [bands.filter(band => is_own(pot, band))]
  if can_nest(stacks[0].map(band => choices_on(pot, band))) { return true }
  for added in bands.filter(band => may_add(pot, band)) {
    larger = stacks.filter_map(stack => with_band(pot, stack, added))
    if larger.any(stack => can_nest(stack.map(band => choices_on(pot, band)))) { return true }
    stacks.append(larger)
  }

  false
}

fn expect_layout_kept(plan: Plan) {
  for ring in plan.rings {
    expect is_own(plan.pot, ring.band) or may_add(plan.pot, ring.band)
  }

  for own in plan.pot.layout.rings {
    ring = plan.rings.first_where(each => each.band.center == own.center) else panic("it's there")
    expect ring.band.stamp == own.stamp
    if own.count is some(count) { expect ring.division.count == count }
  }
}

fn expect_no_ring_can_be_added(plan: Plan, bands: [Band]) {
  stack = plan.rings.map(ring => ring.band)
  for band in bands.filter(each => may_add(plan.pot, each)) {
    if with_band(plan.pot, stack, band) is none { continue }
    var choices = plan.rings.map(ring => either_shift(ring.division.count))
    choices.insert(stack.count(each => each.center < band.center), choices_on(plan.pot, band))
    expect not can_nest(choices)
  }
}

fn expect_own_rings_on_spokes(plan: Plan) {
  var choices = plan.rings.map(ring => either_shift(ring.division.count))
  for i, ring in plan.rings {
    if not is_own(plan.pot, ring.band) { continue }
    choices[i] = [Marks { count: ring.division.count, shift: 0 }]
    expect (ring.division.phase is :impression) == can_nest(choices)
    if ring.division.phase is :space { choices[i][0].shift = 1 }
  }
}

// The beam seldom needs bridges to be found for it, so this asks for them directly.
fn expect_bridges_found(pot: Pot, bands: [Band]) {
  own = pins.of(pot, bands)
  if own.is_empty() { return }
  course = courses.Course(bands.filter(band => may_add(pot, band)), own, pot.spacing.gap)
  rings = bridges.find(course.bands, own, pot.spacing) else panic("some plan keeps the layout")
  expect Plan.of(pot, bands, rings) is not none
}

// Returns whether the design was accepted.
fn check_design(text: Str) -> Bool {
  pot = samples.pot(text)
  bands = zones.all_bands(pot)
  plan = search.best_plan(pot) catch mistake {
    expect mistake.message.contains("can't nest") and not some_plan_keeps(pot, bands)
    return false
  }

  expect_bridges_found(pot, bands)
  expect_layout_kept(plan)
  expect_no_ring_can_be_added(plan, bands)
  expect_own_rings_on_spokes(plan)
  true
}

test "a layout is kept and filled, unless no plan could keep it" (seed: u64) {
  for profile in 0..profiles.size { _ = check_design(design(profile, seed)) }
}

test "on each wall, some of the generated layouts are accepted and some are refused" {
  profile = each(0..profiles.size)
  accepted = List.filled_by(40, seed => check_design(design(profile, u64(seed))))
  expect accepted.has(true) and accepted.has(false)
}

// The rest is about pots with no layout, whose rings should all be at least half full.

fn half_full_choices(pot: Pot, band: Band) -> List<Marks> {
  choices_on(pot, band).filter(marks => 2 * marks.count >= band.capacity)
}

// `contested` are the centers and stamps of the bands that could meet some other in the clay. What
// can go above a stack only depends on those of its own, on its top ring and on that ring's
// choices.
data Stacker { pot: Pot, bands: List<Band>, contested: Set<(Int, Int)>, tried: Set<Text> = Set() }

// Whether rings that are half full can go on top of these, until there's no room for another.
fn Stacker.can_finish(edit self, stack: [Band], choices: [Marks]) -> Bool {
  free = @bands.filter(band => with_band(@pot, stack, band) is not none)
  if free.is_empty() { return true }

  if stack.last() is some(top) {
    if free.any(band => band.low < top.low and not @contested.has((band.center, band.stamp))) {
      return false
    }

    names = stack
      .filter(band => band == top or @contested.has((band.center, band.stamp)))
      .map(band => (band.center, band.stamp))
    passed = free.filter(band => band.low < top.low).map(band => (band.center, band.stamp))
    key = "{names} {passed} {choices}"
    if @tried.has(key) { return false }
    @tried.add(key)
  }

  for band in free.filter(each => each.low > (stack.last()?.low else -1)) {
    next = half_full_choices(@pot, band)
      .filter(marks => stack.is_empty() or choices.any(below => do_nest(below, marks)))
    if not next.is_empty() and @can_finish(stack + [band], next) { return true }
  }

  false
}

fn can_be_half_full(pot: Pot, bands: [Band]) -> Bool {
  contested = bands.filter(band => bands.any(other => {
    max(band.low - other.high, other.low - band.high) >= pot.spacing.gap
      and not band.cut.is_apart_from(other.cut)
  }))

  var stacker = Stacker {
    pot,
    bands,
    contested: Set.of(contested.map(band => (band.center, band.stamp))),
  }

  stacker.can_finish([], [])
}

fn expect_no_needless_sparse_ring(pot: Pot) {
  is_half_full =
    search.best_plan(pot).rings.all(ring => 2 * ring.division.count >= ring.band.capacity)
  expect is_half_full or not can_be_half_full(pot, zones.all_bands(pot))
}

// A wide body has more counts than the beam can hold, and few of them suit a narrow neck.
fn bottle(seed: u64) -> Text {
  var rng = random.new(seed)
  (body, neck, side) = (200 + rng.below(200), 20 + rng.below(40), 5 + rng.below(4))
  shoulder = 30 + rng.below(60)
  "symmetry {2 + rng.below(5)}\npoint 0 {body}\npoint {shoulder} {body + 10}\n"
    + "point {shoulder + 40 + rng.below(40)} {neck}\npoint {shoulder + 100} {neck + 10}\n"
    + "stamp s dot {side}x{side}"
}

test "a bottle only gets a sparse ring if every plan that fills it has one" (seed: u64) {
  expect_no_needless_sparse_ring(samples.pot(bottle(seed)))
}

test "so does any pot with no layout" (sketch: samples.Sketch, shoulder: samples.Shoulder) {
  expect_no_needless_sparse_ring(sketch.pot())
  expect_no_needless_sparse_ring(shoulder.pot())
}

// The search seldom needs a stack to be found for it, so this asks for one directly. Most bands are
// left out, and the others hold 2 or 4 by turns, so that there often isn't one.
fn check_stack(profile: Size, seed: u64) -> Bool {
  stamps = "stamp a square 9x4\nstamp b square 6x3 depth 3"
  pot = samples.pot("symmetry 2\ngap {seed % 2}\nmargin 9\n{tight_profiles[profile]}\n{stamps}")
  var rng = random.new(seed), bands = List<Band>()
  (stripe, rarity) = (6000 + rng.below(10_000), 5 + rng.below(12))
  for band in zones.all_bands(pot) {
    capacity = if band.center / stripe % 2 == 0 { 3 } else { 5 }
    if rng.below(rarity) == 0 { bands.push(Band { ..band, capacity }) }
  }

  found = half_full(courses.Course(bands, [], pot.spacing.gap), pot.spacing.symmetry)
  expect (found is not none) == can_be_half_full(pot, bands)
  stack = found else return false
  for i, band in stack { expect with_band(pot, stack[..i], band) == stack[..i + 1] }
  expect bands.all(band => with_band(pot, stack, band) is none)
  expect can_nest(stack.map(band => half_full_choices(pot, band)))
  true
}

// A sharp shoulder, a ball, and a thin flange under a neck.
const tight_profiles: List<Text> = [
  "point 0 60\npoint 9 140 corner\npoint 18 60",
  "point 0 40\npoint 30 80\npoint 60 40",
  "point 0 50\npoint 0.1 120 corner\npoint 1.6 120 corner\npoint 1.7 50 corner\npoint 50 50",
]

test "a stack of rings that are half full is found just when there is one" (seed: u64) {
  for profile in 0..tight_profiles.size { _ = check_stack(profile, seed) }
}

test "on each wall, some of the drawn bands have such a stack and some don't" {
  profile = each(0..tight_profiles.size)
  found = List.filled_by(60, seed => check_stack(profile, u64(seed)))
  expect found.has(true) and found.has(false)
}
