import ./edges
import ./imprints
import ./lengths { millimeter }
import ./pots { Pot, Turn }
import ./samples { Sketch }

// This tries each place with a stamp that's too shallow for it, and with one that's plainly deep
// enough. A band ends on a station, so the planner may look that far past the stamp.
fn expect_flatness_judged_under_stamps(pot: Pot) {
  for stamp in pot.stamps.filter(each => each.turn % 90 != 0) {
    half = footprints.of(stamp).height.ceil_div(2)
    for center in half..=pot.wall.length - half by 3 * millimeter {
      face = faces.held_against(pot.wall, stamp, center) else continue
      low = edges.find(face, pot.wall, center, :lower) else continue
      high = edges.find(face, pot.wall, center, :upper) else continue
      under = pot.wall.strip(low, high)
      if under.narrowest < face.width or not lies_flat(face, under, lengths.longest) { continue }

      least = imprints.relief(pot.wall, stamp, center, allowance: 0.0) else continue
      most = imprints.relief(pot.wall, stamp, center, allowance: 200.0) else continue
      expect lies_flat(face, under, (most + 50.0).to_int() else panic("it's finite"))
      if Size.of((least - 3.0).floor().to_int() else panic("it's finite")) is some(shallow) {
        expect not lies_flat(face, under, shallow)
      }
    }
  }
}

test "a slanting stamp needs the depth of the wall that's under it, and little more" (
  sketch: Sketch,
  turns: [Turn; 2],
) {
  expect_flatness_judged_under_stamps(samples.turned(sketch.pot(), turns))
}

test "a thin bar needs little more depth than the wall under it, in a waist and on a jar" {
  profile = each("point 0 100\npoint 40 70\npoint 80 100\n", samples.jar.cut_text("stamp").0)
  bar = "stamp bar square 2x20 turn {each(1, 20, -45, 70, 83, 89)}"
  expect_flatness_judged_under_stamps(samples.pot("{profile}{bar}"))
}

test "a stamp needs no more depth for a wall that's square to it, if its corner just misses" {
  gourd = "point 0 12\npoint 1 123\npoint 9 60\npoint 26 90\nstamp a square 23x5 turn 12"
  expect_flatness_judged_under_stamps(samples.pot(gourd))
}
