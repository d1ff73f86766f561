import ./imprints
import ./pots { Turn }
import ./samples { Sketch, bicone, mug }

fn zones_in(text: Str) -> List<(Int, Int)> {
  zones_of(all_bands(samples.pot(text)), 0).map(zone => (zone.low / 1000, zone.high / 1000))
}

test "a mug takes a small stamp from margin to margin" {
  expect zones_in("{mug}stamp a square 10x10") == [(5, 95)]
  band = band_at(samples.pot("{mug}stamp a square 10x10"), 0, 50_000)
  expect band
    is some(Band { stamp: 0, low: 45_000, center: 50_000, high: 55_000, capacity: 20, .. })
}

// A chord of 17.78 mm is 1 mm from a circle of radius 40 mm.
test "a stamp that's too wide for the curve around the pot needs more depth" {
  expect zones_in("{mug}stamp a square 17.7x10") == [(5, 95)]
  expect zones_in("{mug}stamp a square 17.8x10") == []
  expect zones_in("{mug}stamp a square 17.8x10 depth 1.1") == [(5, 95)]
}

test "no band lies across a sharp shoulder" {
  pot = samples.pot("{bicone}stamp a square 10x10")
  expect band_at(pot, 0, each(47..=53) * 1000) is none
  expect band_at(pot, 0, each(45, 55) * 1000) is not none
}

test "no zone lies across a sharp shoulder" {
  expect zones_in("{bicone}stamp a square 10x10") == [(5, 50), (49, 95)]
}

test "a tight curve splits a zone" {
  profile = "point 0 80\npoint 40 140 corner\npoint 44 140 corner\npoint 84 80\n"
  expect zones_in("{profile}stamp a square 10x20 depth 0.5") == [(5, 50), (53, 99)]
}

test "a ring can slide from one end of a zone to the other, and each band is in one" (
  sketch: Sketch,
) {
  pot = sketch.pot()
  everything = all_bands(pot)
  for stamp in 0..pot.stamps.size {
    bands = everything.filter(band => band.stamp == stamp)
    zones = zones_of(everything, stamp)
    centers = Set.of(bands.map(band => band.center / millimeter))
    expect bands.all(band => zones.any(zone => zone.low <= band.low and band.high <= zone.high))
    expect zones.size == centers.count(center => not centers.has(center + 1))
    for zone in zones {
      tops = bands.filter(band => band.high == zone.high)
      expect bands.filter(band => band.low == zone.low).any(bottom => {
        tops.any(top => {
          (from, to) = (min(bottom.center, top.center), max(bottom.center, top.center))
          bands.count(band => from <= band.center <= to) == (to - from) / millimeter + 1
        })
      })
    }
  }
}

// On a globe, the stamp's corners are furthest from the wall.
test "a globe takes a stamp only if the stamp's corners reach it" {
  globe = samples.globe()
  expect zones_in("{globe}stamp a square 13x13").size == 1  // 0.85 mm at the corners
  expect zones_in("{globe}stamp a square 15x15") == []      // 1.14 mm
}

test "a globe takes a turned stamp if its own corners reach, though its box's may not" {
  (globe, turn) = (samples.globe(), each(10, -30, 45, 110))
  expect zones_in("{globe}stamp a square 13x13 turn {turn}").size == 1
  expect zones_in("{globe}stamp a square 15x15 turn {turn}") == []
}

test "a stamp has no zone where the symmetry's count doesn't fit, or the pot is too short" {
  expect zones_in("{mug}symmetry 20\nstamp a square 10x10") == [(5, 95)]
  expect zones_in("{mug}symmetry 21\nstamp a square 10x10") == []
  expect zones_in("{mug}stamp a square 10x91") == []
  expect zones_in("{mug}margin 2000\nstamp a square 10x10") == []
}

test "a wall that folds back on itself isn't flat, however thin the fold" {
  flange = "point 0 80\npoint 0.001 140 corner\npoint 0.002 80\n"
  pot = samples.pot("{flange}stamp a square 2x10 depth {each(0, 1)}")
  expect band_at(pot, 0, each(26..=34) * 1000) is none

  // At 25 and 35, the stamp's middle just reaches the rim, so its corners hang past it.
  expect band_at(pot, 0, each(25, 35) * 1000) is none

  // Further in it's flat, but a stamp with any depth goes right through it.
  expect (band_at(pot, 0, each(24, 36) * 1000) is none) == (pot.stamps[0].depth > 0)
}

test "a thin pleat isn't flat, though the wall comes out from under both ends of the stamp" {
  pleat = "point 0 80\npoint 0.001 140 corner\npoint 0.002 134 corner\npoint 0.003 200\n"
  pot = samples.pot("{pleat}stamp a square 2x20")
  expect band_at(pot, 0, each(21..=42) * 1000) is none

  // These end where the pleat's layers start to lie over one another. At 17, the stamp's corners
  // are just past that, and would come out through the other two.
  expect band_at(pot, 0, 17_000) is none
  expect band_at(pot, 0, each(16, 46) * 1000) is not none
}

// The groove's two sides are each 40 mm long, and are 2 mm apart at its mouth.
test "no band lies so far into a groove that its stamp would cut the other side" {
  groove = "point 0 140\npoint 20 140 corner\npoint 21 60 corner\npoint 22 140 corner\npoint 42 140"
  pot = samples.pot("{groove}\nstamp a square 8x8")
  expect band_at(pot, 0, each(37..=83) * 1000) is none
  expect band_at(pot, 0, each(35, 85) * 1000) is not none
}

fn expect_stamps_to_reach_the_wall(pot: Pot) {
  for band in all_bands(pot) {
    stamp = pot.stamps[band.stamp]
    imprint = imprints.press(pot.wall, stamp, band.center) else panic("it's on the pot")
    expect imprint.depth() <= F64(stamp.depth) + 1e-6
  }
}

test "wherever a stamp may go, it's deep enough to leave all of its mark" (sketch: Sketch) {
  expect_stamps_to_reach_the_wall(sketch.pot())
}

test "a stamp isn't used where its corners hang over a shoulder that they can't reach" {
  expect_stamps_to_reach_the_wall(samples.pot(each(samples.awkward_pots)))
}

fn expect_cuts_inside_their_bands(pot: Pot) {
  for band in all_bands(pot) {
    stamp = pot.stamps[band.stamp]
    sunk = imprints.full_depth(pot.wall, stamp, band.center)
    for distance in imprints.cuts(pot.wall, stamp, band.center, sunk, allowance: -2.0) {
      expect band.low <= distance <= band.high
    }
  }
}

test "at its full depth, a stamp cuts no part of the pot outside its band" (sketch: Sketch) {
  expect_cuts_inside_their_bands(sketch.pot())
}

test "at its full depth, a stamp doesn't come out through the other side of a shoulder" (
  shoulder: samples.Shoulder,
) {
  expect_cuts_inside_their_bands(shoulder.pot())
}

test "a stamp isn't used where it would have to sink right through a thin rim" {
  rim = "point 0 10\npoint 1 75 corner\npoint 13 10\npoint 14 10\n"
  expect_cuts_inside_their_bands(samples.pot("{rim}symmetry 1\nstamp a square 3x13 depth 0.2"))
}

// A band is that of the box around a turned stamp, so it may hold more than the impression.
fn expect_turned_stamps_to_fit(pot: Pot) {
  for band in all_bands(pot) {
    imprint = imprints.press(pot.wall, pot.stamps[band.stamp], band.center)
      else panic("the stamp at {band.center} hangs off the pot")
    (lowest, highest) = imprint.extent()
    expect F64(band.low) <= lowest and highest <= F64(band.high)
  }

  expect_stamps_to_reach_the_wall(pot)
  expect_cuts_inside_their_bands(pot)
}

test "a turned stamp leaves all of its mark, and cuts nothing outside its band" (
  sketch: Sketch,
  turns: [Turn; 2],
) {
  expect_turned_stamps_to_fit(samples.turned(sketch.pot(), turns))
}

test "beside a shoulder, a turned stamp leaves all of its mark, and cuts nothing else" (
  shoulder: samples.Shoulder,
  turns: [Turn; 2],
) {
  expect_turned_stamps_to_fit(samples.turned(shoulder.pot(), turns))
}

test "on a mug, a band is as tall as its turned stamp, which may be too wide for the curve" {
  pot = samples.pot("{mug}stamp a square 4x20")
  expect band_at(samples.turned(pot, [each(30, -30, 150)]), 0, 50_000)
    is some(Band { low: 40_339, high: 59_661, .. })

  // These are 17.5 and 17.9 mm across.
  expect band_at(samples.turned(pot, [48]), 0, 50_000) is not none
  expect band_at(samples.turned(pot, [50]), 0, 50_000) is none
}

// The slopes meet at 52 degrees, so they're 3 mm apart at 2.3 mm from the shoulder.
test "a zone stops short of where its stamp would come out under a shoulder" {
  expect zones_in(samples.seed_jar) == [(6, 76), (81, 157)]
}

// The planner errs on the safe side, by adding the worst curve along a band to the worst around it.
// That at most doubles the depth that's needed, unless the stamp is wider than the wall's radius.
test "a stamp may go wherever the wall is plainly flat and roomy enough" (sketch: Sketch) {
  pot = samples.packed(sketch.pot())
  for index, stamp in pot.stamps {
    for center in 0..=pot.wall.length by millimeter {
      if band_at(pot, index, center) is not none { continue }
      imprint = imprints.press(pot.wall, stamp, center, allowance: 200.0) else continue
      if imprint.touches.any(touch => touch.radius < F64(stamp.width)) { continue }
      if imprint.depth() > 0.5 * F64(stamp.depth) - 10.0 { continue }

      // The only reason left is that another part of the pot is in the way.
      (bottom, top) = imprint.extent()
      cuts = imprints.cuts(pot.wall, stamp, center, F64(stamp.depth), allowance: 200.0)
      expect cuts.any(distance => F64(distance) < bottom - 25.0 or F64(distance) > top + 25.0)
    }
  }
}
