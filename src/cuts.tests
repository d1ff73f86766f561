// Neighbors in a ring, below the surface. src/gaps.tests has those that slant.
import math { pi }
import ./circles
import ./imprints
import ./pots { Pot }
import ./samples { Sketch }
import ./zones { all_bands, band_at }

fn expect_corners_in_their_share(pot: Pot) {
  for band in all_bands(pot) {
    angle = imprints.corner_angle(pot.wall, pot.stamps[band.stamp], band.center, sunk: 0.0)
    expect angle <= pi / F64(band.capacity)
  }
}

test "each corner of a stamp stays in its own share of the turn" (sketch: Sketch) {
  expect_corners_in_their_share(sketch.pot())
}

test "stamps that sink into a hollow wall don't meet below its surface" {
  profile = "point 0 10\npoint 1 10\npoint 2 10\npoint 14 22\n"
  expect_corners_in_their_share(
    samples.packed(samples.pot("{profile}stamp a square 3x7 depth 0.7"))
  )
}

fn expect_pressed_corners_in_their_share(pot: Pot) {
  for band in all_bands(pot) {
    stamp = pot.stamps[band.stamp]
    imprint = imprints.press(pot.wall, stamp, band.center) else panic("it's on the pot")
    angle = imprints.corner_angle(pot.wall, stamp, band.center, imprint.sunk())
    expect angle <= pi / F64(band.capacity)
  }
}

test "in a full ring, stamps that are pressed in don't meet under the surface" (sketch: Sketch) {
  expect_pressed_corners_in_their_share(samples.packed(sketch.pot()))
}

test "stamps that sink into a step don't meet below its surface" {
  profile = "point 0 10\npoint 23 11 corner\npoint 24 18\npoint 34 30\n"
  expect_pressed_corners_in_their_share(
    samples.packed(samples.pot("{profile}stamp a square 3x13 depth 2.4"))
  )
}

// At a depth of 3 mm, the four faces make a square.
test "at their full depth, neighbors may touch" {
  neck = "symmetry 1\ngap 0\npoint 0 16\npoint 20 16\nstamp a square 10x10"
  expect band_at(samples.pot("{neck} depth 3"), 0, 10_000)?.capacity == 4
  expect band_at(samples.pot("{neck} depth 3.001"), 0, 10_000)?.capacity == 3
  expect band_at(samples.pot("{neck} depth 7.999"), 0, 10_000)?.capacity == 2
  expect band_at(samples.pot("{neck} depth {each(8, 17, 2000)}"), 0, 10_000) is none
}

fn expect_neighbors_apart(pot: Pot) {
  for band in all_bands(pot) {
    stamp = pot.stamps[band.stamp]
    sunk = imprints.full_depth(pot.wall, stamp, band.center)
    angle = imprints.corner_angle(pot.wall, stamp, band.center, sunk - 2.0)
    expect angle <= pi / F64(band.capacity)

    // One more would be short of the gap on the surface, or meet its neighbors below it.
    radius = pot.wall.strip(band.low, band.high).narrowest
    if band.capacity >= circles.capacity(stamp.width, pot.spacing.gap, radius) { continue }
    deeper = imprints.full_depth(pot.wall, stamp, band.center, allowance: -4.0) + 2.0
    expect imprints.corner_angle(pot.wall, stamp, band.center, deeper) > pi / F64(band.capacity + 1)
  }
}

test "a band holds as many as stay apart at their full depth, where they need no gap" (
  sketch: Sketch,
) {
  pot = sketch.pot()
  expect_neighbors_apart(pot)
  expect_neighbors_apart(samples.packed(pot))
}
