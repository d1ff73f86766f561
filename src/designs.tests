// Tries generated layouts against a slow model, which goes through every stack of bands and every
// count and phase. It takes the bands as given, and shares nothing else with the search.
import random
import ./bridges
import ./courses
import ./pins
import ./plans { Plan }
import ./pots { Pot }
import ./ring_rules { Marks, can_nest, choices_on, either_shift, with_band }
import ./samples
import ./search
import ./zones { Band }

// Each is about 80 mm along the wall. The last is a disc that's too thin for rings back to back.
const profiles: List<Text> = [
  "point 0 60\npoint 80 60",
  "point 0 100\npoint 32 52 corner\npoint 64 100",
  "point 0 50\npoint 0.1 128.8 corner\npoint 1.3 128.8 corner\npoint 1.4 50",
]

const counts: List<Text> = ["", "count 2", "count 4", "count 4", "count 4", "count 6", "count 12"]

// Every 8 mm there's one of the potter's rings, a little room for the program's, or neither. None
// of her rings is a mistake by itself, or beside another.
fn design(profile: Size, seed: u64) -> Text {
  var rng = random.new(seed), own_places = List<Int>()
  var text = "symmetry 2\ngap 1\nmargin 1\n{profiles[profile]}\n"
  text += "stamp s0 square 9x3\nstamp s1 square 12x2\nstamp s2 square 45x3 depth 14\n"
  text += "only s0 0 1\nonly s1 0 1\nonly s2 0 1\n"
  for place in [8, 16, 24, 32, 48, 56, 64, 72] {
    if rng.below(3) > 0 and not (profile == 2 and own_places.has(80 - place)) {
      text += "ring s0 along {place} {counts[rng.below(counts.size)]}\n"
      own_places.push(place)
      continue
    }

    text += "only s{rng.below(3)} along {place - 1 - rng.below(4)} {place + 1 + rng.below(4)}\n"
    if rng.below(4) == 0 { text += "plain along {place} {place + 1}\n" }
  }

  text
}

fn is_own(pot: Pot, band: Band) -> Bool {
  pot.layout.rings.any(own => own.stamp == band.stamp and own.center == band.center)
}

// The designs' stretches are whole millimeters, so a step of half of one can't miss any.
fn may_add(pot: Pot, band: Band) -> Bool {
  var places: List<Int> = [band.high - 1]
  for place in band.low..band.high by 500 { places.push(place) }

  places.all(place => {
    not pot.layout.plain.any(plain => plain.from <= place < plain.to)
      and pot.layout.only.any(only => {
        only.stamp == band.stamp and only.stretch.from <= place < only.stretch.to
      })
  })
}

fn some_plan_keeps(pot: Pot, bands: [Band]) -> Bool {
  var stacks: List<List<Band>> = [bands.filter(band => is_own(pot, band))]
  if can_nest(stacks[0].map(band => choices_on(pot, band))) { return true }
  for added in bands.filter(band => may_add(pot, band)) {
    larger = stacks.filter_map(stack => with_band(pot, stack, added))
    if larger.any(stack => can_nest(stack.map(band => choices_on(pot, band)))) { return true }
    stacks.append(larger)
  }

  false
}

fn expect_layout_kept(plan: Plan) {
  for ring in plan.rings {
    expect is_own(plan.pot, ring.band) or may_add(plan.pot, ring.band)
  }

  for own in plan.pot.layout.rings {
    ring = plan.rings.first_where(each => each.band.center == own.center) else panic("it's there")
    expect ring.band.stamp == own.stamp
    if own.count is some(count) { expect ring.division.count == count }
  }
}

fn expect_no_ring_can_be_added(plan: Plan, bands: [Band]) {
  stack = plan.rings.map(ring => ring.band)
  for band in bands.filter(each => may_add(plan.pot, each)) {
    if with_band(plan.pot, stack, band) is none { continue }
    var choices = plan.rings.map(ring => either_shift(ring.division.count))
    choices.insert(stack.count(each => each.center < band.center), choices_on(plan.pot, band))
    expect not can_nest(choices)
  }
}

fn expect_own_rings_on_spokes(plan: Plan) {
  var choices = plan.rings.map(ring => either_shift(ring.division.count))
  for i, ring in plan.rings {
    if not is_own(plan.pot, ring.band) { continue }
    choices[i] = [Marks { count: ring.division.count, shift: 0 }]
    expect (ring.division.phase is :impression) == can_nest(choices)
    if ring.division.phase is :space { choices[i][0].shift = 1 }
  }
}

// The beam seldom needs bridges to be found for it, so this asks for them directly.
fn expect_bridges_found(pot: Pot, bands: [Band]) {
  own = pins.of(pot, bands)
  if own.is_empty() { return }
  course = courses.Course(bands.filter(band => may_add(pot, band)), own, pot.spacing.gap)
  rings = bridges.find(course.bands, own, pot.spacing) else panic("some plan keeps the layout")
  expect Plan.of(pot, bands, rings) is not none
}

// Returns whether the design was accepted.
fn check_design(text: Str) -> Bool {
  pot = samples.pot(text)
  bands = zones.all_bands(pot)
  plan = search.best_plan(pot) catch mistake {
    expect mistake.message.contains("can't nest") and not some_plan_keeps(pot, bands)
    return false
  }

  expect_bridges_found(pot, bands)
  expect_layout_kept(plan)
  expect_no_ring_can_be_added(plan, bands)
  expect_own_rings_on_spokes(plan)
  true
}

test "a layout is kept and filled, unless no plan could keep it" (seed: u64) {
  for profile in 0..profiles.size { _ = check_design(design(profile, seed)) }
}

test "on each wall, some of the generated layouts are accepted and some are refused" {
  profile = each(0..profiles.size)
  accepted = List.filled_by(40, seed => check_design(design(profile, u64(seed))))
  expect accepted.has(true) and accepted.has(false)
}
