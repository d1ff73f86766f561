import ./imprints
import ./lengths
import ./pots
import ./samples { Sketch }
import ./search
import ./walls { Measurement, Wall }
import ./layouts

// Returns the cells of the printed table, from the foot up.
fn printed_rings(plan: Plan) -> List<List<Text>> {
  var rows = List<List<Text>>()
  for line in text(plan).lines() {
    cells: List<Text> = line.words().map(word => "{word}")
    if cells.first()?.to_int() is not none { rows.push(cells) }
  }

  rows.reversed()
}

fn micrometers(cell: Str) -> F64 { 1000.0 * (cell.to_float() else panic("it's a number")) }

// Returns each ring's printed least gap, and the clay that pressing its stamp really leaves.
fn printed_and_real_gaps(pot: pots.Pot) -> List<(F64, F64)> {
  plan = search.best_plan(pot)
  rows = printed_rings(plan)
  var gaps = List<(F64, F64)>()
  for index, ring in plan.rings {
    imprint = imprints.press(pot.wall, pot.stamps[ring.band.stamp], ring.band.center)
      else panic("it's on the pot")
    gaps.push((micrometers(rows[index][6]), imprint.clay_between(ring.division.count)))
  }

  gaps
}

// A length is printed to the nearest tenth of a millimeter.
const rounding = 50.0

test "the table has a row for each ring, and the summary adds them up" (sketch: Sketch) {
  pot = sketch.pot()
  plan = search.best_plan(pot)
  rows = printed_rings(plan)
  expect rows.size == plan.rings.size
  for index, ring in plan.rings {
    row = rows[index]
    expect row[0] == "{index + 1}" and row[1] == pot.stamps[ring.band.stamp].name
    expect row[2] == "{ring.division.count}" and row[3] == ring.division.phase.name
    expect micrometers(row[4]).is_near(F64(pot.wall.at(ring.band.center).height), rounding + 0.001)
    expect lengths.parse(row[5]) == ring.band.center
  }

  if rows.is_empty() { return }
  counts = plan.rings.map(ring => Int(ring.division.count))
  var beat = counts[0]
  while counts.any(count => count % beat != 0) { beat -= 1 }
  numbers = summary(plan).replace(",", "").words().filter_map(word => word.to_int())
  expect numbers == [rows.size, counts.sum(), pot.spacing.symmetry, beat]
}

test "the table ends with each ring's turn, unless all are upright" (
  sketch: Sketch,
  turn: pots.Turn,
) {
  turns: [pots.Turn; 2] = [0, turn]
  plan = search.best_plan(samples.turned(sketch.pot(), turns))
  expected = plan.rings.map(ring => "{turns[ring.band.stamp]}")
  has_column = expected.any(cell => cell != "0")
  expect text(plan).contains("least gap  turn\n") == has_column
  for index, row in printed_rings(plan) {
    expect row[7..].join(" ") == if has_column { expected[index] } else { "" }
  }
}

test "the least gap allows for the arc that a wide stamp covers" {
  pot = samples.pot("symmetry 1\npoint 0 30\npoint 40 30\nstamp big square 20x20 depth 5")
  expect printed_rings(search.best_plan(pot)).map(row => (row[2], row[6])) == [("3", "9.5")]
}

test "the least gap never promises more clay than is left" (sketch: Sketch) {
  pot = sketch.pot()
  for (printed, real) in printed_and_real_gaps(pot) {
    expect printed <= real + rounding
    expect printed >= F64(pot.spacing.gap) - 0.001
  }
}

test "on an upright wall, the least gap is just the clay that's left" (sketch: Sketch) {
  foot = Measurement { height: 0, diameter: 1000 * sketch.foot }
  pot = pots.Pot { ..sketch.pot(), wall: Wall([foot, Measurement { ..foot, height: 50_000 }]) }

  // The planner rounds pi, the circumference and the arc against itself.
  for (printed, real) in printed_and_real_gaps(pot) { expect printed.is_near(real, rounding + 3.0) }
}

// The band runs from a radius of 25.95 mm up to one of 32 mm. At the first, a stamp covers 10.06
// mm.
test "on a cone, the least gap is measured at the band's narrow edge" {
  pot = samples.pot("symmetry 12\nmargin 0.6\npoint 0 50.7\npoint 10 65.7\nstamp a square 10x10")
  expect printed_rings(search.best_plan(pot)).map(row => (row[2], row[6])) == [("12", "3.5")]
}

test "a stamp that fits but isn't chosen is marked, wherever it is in the file" {
  (tall, short) = ("stamp tall square 10x10\n", "stamp short square 10x9\n")
  stamps = each("{tall}{short}", "{short}{tall}")
  lines = text(search.best_plan(samples.pot("point 0 80\npoint 20 80\n{stamps}"))).lines()
  expect lines.has("  tall: 5.0 to 15.0") and lines.has("  short: 5.5 to 14.5 (not used)")
}

test "`only` lines that are copied from the zones allow every ring, and little more" (
  sketch: Sketch,
  turns: [pots.Turn; 2],
) {
  pot = samples.turned(sketch.pot(), turns)
  bands = zones.all_bands(pot)
  for index, line in text(search.best_plan(pot)).lines().last_items(pot.stamps.size) {
    ends = line.replace(",", "").words().filter_map(word => lengths.parse_place(word))
    own = bands.filter(band => band.stamp == index)
    only = ends.chunks(2).map(pair => {
      layouts.Permit {
        stamp: index,
        stretch: layouts.Stretch { line: 1, from: pair[0], to: pair[1] },
      }
    })

    expect own.all(band => not only.is_empty() and layouts.Layout { only }.allows(band))
    expect ends.all(
      end => own.any(band => min((band.low - end).abs(), (band.high - end).abs()) < 100)
    )
  }
}
