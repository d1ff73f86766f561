import ./imprints
import ./pots { Pot, Turn }
import ./samples { Sketch }
import ./walls { Measurement }
import ./zones { all_bands }

fn expect_imprints_inside_their_bands(pot: Pot) {
  for band in all_bands(pot) {
    stamp = pot.stamps[band.stamp]
    imprint = imprints.press(pot.wall, stamp, band.center)
      else panic("the stamp at {band.center} hangs off the pot")
    (lowest, highest) = imprint.extent()
    expect F64(band.low) <= lowest and highest <= F64(band.high)

    // The model only looks so often, and a band's last step may be a tenth of a millimeter.
    generous = imprints.press(pot.wall, stamp, band.center, allowance: 4.0) else continue
    (bottom, top) = generous.extent()
    expect bottom - F64(band.low) <= 125.0 and F64(band.high) - top <= 125.0
  }
}

test "on any wall, a band holds all of an impression, and little more" (sketch: Sketch) {
  expect_imprints_inside_their_bands(sketch.pot())
}

test "a band holds the corners that hang over a shoulder, or that a wide stamp has on a cone" {
  expect_imprints_inside_their_bands(samples.pot(each(samples.awkward_pots)))
}

// The cone has to start at a height of 0.
fn expect_corners_inside_their_bands(cone: Pot) {
  foot = cone.wall.foot().point()
  slope = (cone.wall.lip().point() - foot).normalize_or_zero()
  for band in all_bands(cone) {
    for corner in imprints.corners_at(cone.wall, cone.stamps[band.stamp], band.center, sunk: 0.0) {
      distance = (corner.xy().length() - foot.x) * slope.x + corner.z * slope.y

      // Stations are rounded to the micrometer.
      expect F64(band.low - 2) <= distance <= F64(band.high + 2)
    }
  }
}

test "on a cone, each corner of a stamp stays inside its band, at any turn" (
  sketch: Sketch,
  turns: [Turn; 2],
) {
  pot = sketch.pot()
  foot = Measurement { height: 0, diameter: 2 * pot.wall.foot().radius }
  lip = Measurement { height: pot.wall.lip().height, diameter: 2 * pot.wall.lip().radius }
  cone = Pot { ..pot, wall: Wall([foot, lip]) }
  expect_corners_inside_their_bands(cone)
  expect_corners_inside_their_bands(samples.turned(cone, turns))
}
