import ./imprints
import ./pots { Turn }
import ./samples { Shoulder, Sketch, mug }
import ./walls

fn counts(text: Str) -> List<Int> {
  best_plan(samples.pot(text)).rings.map(ring => Int(ring.division.count))
}

test "a mug is filled with evenly spaced rings of the snuggest count, in alternate phases" {
  rings = best_plan(samples.pot("{mug}stamp a square 10x10")).rings
  expect rings.map(ring => ring.division.count) == List.filled(7, 18)
  for i in 1..rings.size {
    expect rings[i].division.phase != rings[i - 1].division.phase
    expect rings[i].band.low - rings[i - 1].band.high is 3000 | 4000
  }
}

test "a jar gets every stamp, in snug rings" {
  plan = best_plan(samples.pot(samples.jar))
  for stamp in 0..4 { expect plan.rings.any(ring => ring.band.stamp == stamp) }
  expect plan.rings.all(ring => 2 * ring.division.count > ring.band.capacity)
}

const example_jar: [u8] = embed "../examples/jar.pot"
const example_mug: [u8] = embed "../examples/mug.pot"

fn rings_in_words(file: [u8]) -> Text {
  plan = best_plan(samples.pot(file.utf8_lossy()))
  rings = plan.rings.map(ring => {
    "{ring.division.count} {plan.stamp_of(ring).name} at {ring.band.center / 1000}"
  })

  rings.join(", ")
}

test "the example jar and mug keep their rings" {
  expect rings_in_words(example_jar)
    == "24 willow at 16, 24 tooth at 32, 24 willow at 48, 24 flower at 68, 24 flower at 87, "
      + "48 willow at 107, 24 flower at 127, 72 seed at 140, 36 willow at 154, 18 willow at 175, "
      + "18 tooth at 191, 18 tooth at 202, 18 tooth at 213, 18 tooth at 224, 18 tooth at 235"
  expect rings_in_words(example_mug)
    == "12 fish at 11, 12 fish at 23, 12 fish at 35, 12 fish at 47, 12 wave at 58, 12 fish at 69, "
      + "12 fish at 81, 24 bubble at 91"
}

test "a thin, sparse ring isn't slipped in just to change the count" {
  stamps = "stamp fish dot 18x10 depth 1.2\nstamp wave arch 13x7\nstamp bubble ring 6x6"
  found = counts("symmetry 4\ngap 1.5\npoint 0 80\npoint 100 84\n{stamps}")
  expect Set.of(found) == Set.of([12, 24])
}

test "no sparse ring is slipped in on a tall pot, where a new count would pay it back" {
  stamps = "stamp a leaf 19x18\nstamp b leaf 14x5\nstamp c leaf 6x25"
  expect counts("symmetry 5\npoint 0 142\npoint 158 142\n{stamps}").all(count => count >= 15)
}

// Repeating the shortest stamp at its snuggest count always fills an upright wall.
test "on an upright wall, every ring is at least half full" (sketch: Sketch) {
  foot = walls.Measurement { height: 0, diameter: 2000 * sketch.foot }
  pot = Pot {
    ..sketch.pot(),
    wall: walls.Wall([foot, walls.Measurement { ..foot, height: 200_000 }]),
  }

  for ring in best_plan(pot).rings { expect 2 * ring.division.count >= ring.band.capacity }
}

test "a half turn changes no ring, and a quarter turn is like swapping the sides" (sketch: Sketch) {
  var pot = sketch.pot()
  rings = best_plan(pot).rings
  expect best_plan(samples.turned(pot, [180, -180])).rings == rings
  for edit stamp in pot.stamps { swap(edit stamp.width, edit stamp.height) }
  expect best_plan(samples.turned(pot, [90, -90])).rings == rings
}

test "a pot that's too curved for every stamp is left plain" {
  expect counts("{mug}stamp a square 30x10\nstamp b dot 20x20") == []
}

test "a neck that only holds the symmetry's count is still decorated" {
  bottle = "point 0 200\npoint 20 200 corner\npoint 21 14 corner\npoint 45 14\n"
  found = counts("{bottle}stamp a dot 4x4")
  expect found.last() == 6 and found[0] >= 72
}

// Neither stamp comes out through the other slope, but they meet unless they're 2.3 mm from it.
test "rings on the two sides of a shoulder are kept apart, or one is left out" {
  pot = "{samples.bicone}gap 1\nstamp a square 10x10 depth 3\n"
  expect counts("{pot}margin 39").size == 1
  expect counts("{pot}margin 37").size == 2
}

fn block(pot: Pot, band: zones.Band, allowance: F64) -> imprints.Block {
  imprints.block(pot.wall, pot.stamps[band.stamp], band.center, allowance)
}

fn expect_rings_apart(pot: Pot) {
  blocks = best_plan(pot).rings.map(ring => block(pot, ring.band, allowance: -2.0))
  for i, upper in blocks {
    for lower in blocks[..i] { expect not lower.meets(upper) }
  }
}

test "at their full depth, no two rings cut the same clay" (sketch: Sketch) {
  pot = sketch.pot()
  expect_rings_apart(pot)
  expect_rings_apart(Pot { ..pot, spacing: pots.Spacing { ..pot.spacing, gap: 0 } })
}

test "no two rings cut the same clay inside a shoulder, even with others between them" (
  shoulder: Shoulder,
) {
  expect_rings_apart(shoulder.pot())
}

test "no two rings of turned stamps cut the same clay" (shoulder: Shoulder, turns: [Turn; 2]) {
  expect_rings_apart(samples.turned(shoulder.pot(), turns))
  expect_rings_apart(samples.turned(Sketch { ..shoulder.rest, gap: 0 }.pot(), turns))
}

test "a seed jar gets rings on both slopes, which don't meet" {
  pot = samples.pot(samples.seed_jar)
  expect_rings_apart(pot)
  centers = best_plan(pot).rings.map(ring => ring.band.center)
  expect centers.count(center => center < 79_000) >= 9
  expect centers.count(center => center > 79_000) >= 10
}

fn expect_no_room_for_another_ring(pot: Pot) {
  rings = best_plan(pot).rings
  for band in zones.all_bands(pot) {
    is_taken = rings.any(ring => {
      ring.band.low < band.high + pot.spacing.gap and band.low < ring.band.high + pot.spacing.gap
    })

    // The planner takes a cut's outline to be straight from corner to corner, so it's a little
    // larger than the model's.
    expect is_taken
      or rings.any(ring => block(pot, ring.band, 100.0).meets(block(pot, band, 100.0)))
  }
}

test "no stretch is left plain that could take another ring" (sketch: Sketch) {
  expect_no_room_for_another_ring(sketch.pot())
}

test "no stretch beside a shoulder is left plain that could take another ring" (
  shoulder: Shoulder,
) {
  expect_no_room_for_another_ring(shoulder.pot())
}

test "with no gap, the rings on an upright wall touch all the way down" {
  expect counts("{mug}gap 0\nstamp a square 10x10 depth 3").size == 9
}

test "a bottle gets no nearly empty ring on its shoulder" {
  bottle = "point 0 270\npoint 160 280\npoint 256 40\npoint 320 50\nstamp s dot 7x7"
  rings = best_plan(samples.pot(bottle)).rings
  expect rings.size >= 36 and rings.all(ring => 2 * ring.division.count >= ring.band.capacity)
}

// The bulge has room for just two rings. As 24s, both would need a space on the spokes, to nest
// with the neck's 12s.
test "a sparse ring that can't be avoided is kept, and a wide flange below doesn't delay that" {
  flange = "point 0 60\npoint 0.01 300 corner\npoint 1.5 300 corner\npoint 1.51 60 corner\n"
  bulge = "point 30 60 corner\npoint 30.1 66 corner\npoint 51.3 66 corner\npoint 51.4 60 corner\n"
  pot = samples.pot("symmetry 12\n{flange}{bulge}point 70 60\nstamp s dot 6x6")
  expect sparse_rings(best_plan(pot).rings) == 1
}

test "beside a shoulder, where rings rule one another out, a sparse ring is still avoided" {
  rest = Sketch {
    foot: 11,
    points: [(1, 10, false); 3],
    stamps: [(4, 3, 9); 2],
    symmetry: 5,
    gap: 11,
    margin: 0,
  }

  pot = Shoulder { degrees_below: 11, degrees_above: 10, length: 10, rest }.pot()
  expect sparse_rings(best_plan(pot).rings) == 0
  expect_no_room_for_another_ring(pot)
}
