import ./imprints
import ./pots { Pot, Turn }
import ./samples { Sketch, mug }
import ./search
import ./zones

fn capacity_on_mug(lines: Str) -> Size? {
  zones.band_at(samples.pot("{mug}{lines}"), 0, 50_000)?.capacity
}

// Their boxes are 15.8, 15.6 and 14.1 mm wide, and the mug is 251 mm around.
test "slanting leaves and bars tuck in, but tiles that meet corner to corner can't" {
  expect capacity_on_mug("stamp a leaf 9x16 turn {each(30, -30, 150)}") == 19
  expect capacity_on_mug("stamp a square 2x20 turn 45") == 43
  expect capacity_on_mug("stamp a square 10x10 turn 45") == 15
}

// A level line crosses 8 mm of the stamp. At a radius of 30 mm, that takes 15.2 degrees.
test "at their full depth, slanting neighbors may touch flank to flank" {
  expect capacity_on_mug("gap 0\nstamp a square 4x20 turn 60 depth 10") == 23
}

// The model is slow, so this only tries every fifth band.
fn expect_full_rings_apart(pot: Pot) {
  for band in zones.all_bands(pot).filter(band => band.center % 5000 == 0) {
    stamp = pot.stamps[band.stamp]
    clay = imprints.shortest_clay(pot.wall, stamp, band.center, band.capacity)
    expect clay >= F64(pot.spacing.gap) - 2.0
    expect not imprints.neighbors_meet(pot.wall, stamp, band.center, band.capacity)
  }
}

test "in a full ring, turned stamps leave the gap, and don't meet at their full depth" (
  sketch: Sketch,
  turns: [Turn; 2],
) {
  pot = samples.turned(sketch.pot(), turns)
  expect_full_rings_apart(pot)
  expect_full_rings_apart(samples.packed(pot))
}

// A thin bar on a neck, a cone or a plate, where the ring curves most. A test tries each.
fn each_thin_bar() -> Pot {
  profile = each("point 0 24\npoint 40 24", "point 0 20\npoint 30 80", "point 0 110\npoint 1 10")
  bar = "stamp bar square 2x20 depth {each(1, 6)} turn {each(1, 20, -45, 70, 83, 89)}"
  samples.pot("symmetry 1\nmargin 0\ngap {each(0, 2)}\n{profile}\n{bar}")
}

test "a full ring of thin bars leaves the gap and doesn't meet, on a neck, a cone and a plate" {
  expect_full_rings_apart(each_thin_bar())
}

test "bars that lie nearly along the ring of a plate leave the gap, and don't meet" {
  plate = "symmetry 1\ngap {each(1, 4)}\npoint 0 400\npoint 1 300"
  expect_full_rings_apart(samples.pot("{plate}\nstamp bar square 1x60 turn {each(70, 75, 80)}"))
}

test "the model sees that one more leaf would be short of the gap, and one more bar would meet" {
  pot = samples.pot("{mug}stamp a leaf 9x16 turn 30\nstamp b square 4x20 turn 60 depth 10")
  expect imprints.shortest_clay(pot.wall, pot.stamps[0], 50_000, 20) < 1900.0
  expect imprints.neighbors_meet(pot.wall, pot.stamps[1], 50_000, 24)
}

fn expect_least_gaps_left(pot: Pot) {
  plan = search.best_plan(pot)
  for ring in plan.rings {
    (stamp, count) = (plan.stamp_of(ring), ring.division.count)
    clay = imprints.shortest_clay(plan.pot.wall, stamp, ring.band.center, count)
    expect F64(plan.pot.spacing.gap) <= F64(plan.least_gap(ring)) <= clay + 2.0
  }
}

test "the least gap never promises more clay than is left, in any direction" (
  sketch: Sketch,
  turns: [Turn; 2],
) {
  expect_least_gaps_left(samples.turned(sketch.pot(), turns))
}

test "in a wreath on a mug, the least gap is the clay straight across from flank to flank" {
  plan = search.best_plan(samples.pot("{mug}stamp a leaf 9x16 turn 30\nring a 50 count 18"))
  clay = imprints.shortest_clay(plan.pot.wall, plan.pot.stamps[0], 50_000, 18)
  expect F64(plan.least_gap(plan.rings[0])).is_near(clay, 100.0)
}

// The model is slow, so this only tries every fifth band.
fn expect_no_room_for_one_more(pot: Pot) {
  for band in zones.all_bands(pot).filter(band => band.center % 5000 == 0) {
    (stamp, count) = (pot.stamps[band.stamp], band.capacity + 1)
    clay = imprints.shortest_line(pot.wall, stamp, band.center, count)
    expect clay < F64(pot.spacing.gap + 100)
      or imprints.neighbors_meet(pot.wall, stamp, band.center, count, allowance: 50.0)
  }
}

test "one more than fit would be within a tenth of the gap, or would meet at full depth" (
  sketch: Sketch,
  turns: [Turn; 2],
) {
  pot = samples.turned(sketch.pot(), turns)
  expect_no_room_for_one_more(pot)
  expect_no_room_for_one_more(samples.packed(pot))
}

test "a full ring of thin bars has no room for one more, on a neck, a cone and a plate" {
  expect_no_room_for_one_more(each_thin_bar())
}

// A cone unrolls, so the shortest way over it is known. On a plate, it's a straight line.
test "on a plate, the least gap is the straight way across, however sparse the ring" (turn: Turn) {
  if turn % 90 == 0 { return }
  ring = "stamp a leaf 4x20 turn {turn}\nring a along 40 count {each(2, 6, 18)}"
  plan = search.best_plan(samples.pot("symmetry 1\npoint 0 80\npoint 0.1 260\n{ring}"))
  clay =
    imprints.shortest_line(plan.pot.wall, plan.pot.stamps[0], 40_000, plan.rings[0].division.count)
  expect clay - 50.0 <= F64(plan.least_gap(plan.rings[0])) <= clay
}

test "the least gap allows for a corner that the stamps lie across, where the neck is narrowest" {
  neck = "gap 0\nmargin 0\npoint 0 11\npoint 1 11 corner\npoint 36 46\npoint 37 10\n"
  pot = samples.pot("{neck}stamp a square 4x9 turn 2\nstamp b square 3x3 depth 0")
  expect_least_gaps_left(pot)
}

// Its corners land 1.1 mm further out than the middle of its lower edge does.
test "on a plate, a stamp that doesn't slant gets every count that plainly fits too" {
  ring = "stamp a {each("leaf 4x20 turn 90", "leaf 20x4")}\nring a along 14 count 12"
  plan = search.best_plan(samples.pot("point 0 60\npoint 20 240\n{ring}"))
  clay = imprints.shortest_line(plan.pot.wall, plan.pot.stamps[0], 14_000, 12)
  expect clay > 2200.0 and F64(plan.least_gap(plan.rings[0])).is_near(clay, 10.0)
}
