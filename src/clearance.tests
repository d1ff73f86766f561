import ./imprints
import ./pots { Pot, Turn }
import ./samples { Sketch }
import ./zones { Band, all_bands, band_at }

// Returns the planner's first touch, and the least and the most that the model's may be.
fn first_touches(pot: Pot, band: Band) -> (Span, F64, F64) {
  stamp = pot.stamps[band.stamp]
  (
    first_touch(band.face(pot), pot.wall.between(band.low, band.high)),
    F64(stamp.depth) - imprints.full_depth(pot.wall, stamp, band.center, allowance: -2.0),
    F64(stamp.depth) - imprints.full_depth(pot.wall, stamp, band.center),
  )
}

fn expect_first_touches_allowed_for(pot: Pot) {
  for band in all_bands(pot) {
    (planned, least, most) = first_touches(pot, band)
    expect planned.low <= most + 2.0 and least - 2.0 <= planned.high
  }
}

test "a turned stamp's cut starts as soon as it really does, and goes as deep" (
  sketch: Sketch,
  turns: [Turn; 2],
) {
  expect_first_touches_allowed_for(samples.turned(sketch.pot(), turns))
}

test "a turned stamp's first touch is found beside a neck that's hardly wider than it" {
  neck = "point 0 25\npoint 1 10 corner\npoint 9 42\npoint 10 104\n"
  expect_first_touches_allowed_for(
    samples.packed(samples.pot("{neck}stamp a square 10x3 depth 0.4 turn 16"))
  )
}

// The bar's ends are off to the sides, where the wall has fallen away.
test "in a waist, a slanting stamp sinks further than its box would" {
  waist = "point 0 50\npoint 20 36 corner\npoint 40 50\nstamp bar square 2x20 depth 5"
  pot = samples.turned(samples.pot("symmetry 1\n{waist}"), [45])
  (planned, least, _) = first_touches(pot, band_at(pot, 0, 21_000) else panic("the bar fits"))
  expect planned.low.is_near(least, 2.0) and planned.high > least + 800.0
}
