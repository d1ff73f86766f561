import ./courses { Course }
import ./pins
import ./plans { Plan }
import ./samples { mug }
import ./search

// Returns the counts of the potter's rings and their bridges, having checked that they make a plan,
// and that the search finds one too.
fn bridged(text: Str) -> List<Int>? {
  pot = samples.pot(text)
  bands = zones.all_bands(pot)
  own = pins.of(pot, bands)
  course = Course(bands.filter(band => pot.layout.allows(band)), own, pot.spacing.gap)
  rings = try find(course.bands, own, pot.spacing)
  expect Plan.of(pot, bands, rings) is not none
  _ = search.best_plan(pot)
  rings.map(ring => Int(ring.division.count))
}

fn blamed(text: Str) -> List<Int> {
  _ = search.best_plan(samples.pot(text)) catch mistake { return mistake.lines }
  []
}

// Up to 41 seeds fit, or 83 pins.
const seeded = "{mug}stamp seed dot 4x4\nstamp pin dot 1x4\nonly pin 0 1"

// A run of two 24s can't have a space toward both 12s.
const even_run =
  "ring seed 10 count 12\nring seed 20 count 24\nring seed 80 count 24\nring seed 90 count 12\n"

test "a bridge is only added where it's needed" {
  rest = "only seed 0 100\n{seeded}"
  expect bridged("ring seed 20 count 18\nring seed 80 count 36\n{rest}") == [18, 36]
  expect bridged("ring seed 20 count 18\nring seed 80 count 24\n{rest}") == [18, 6, 24]
}

test "a ring without a count can be the bridge" {
  expect bridged("ring seed 20 count 18\nring seed 50\nring seed 80 count 24\n{seeded}")
    == [18, 6, 24]
}

test "counts that divide one another may still need a bridge, for their stagger" {
  expect blamed("{even_run}{seeded}") == [1, 2, 3, 4]
  expect bridged("{even_run}only seed 48 52\n{seeded}")?.size == 5
}

test "the only bridge may be denser than both its neighbors" {
  lines = "{even_run}ring seed 70 count 24\nring seed 30 count 24\nring seed 40 count 24\n"
  expect bridged("{lines}{seeded}") == [12, 24, 24, 24, 24, 24, 12]
  expect bridged("{lines}ring seed 50\n{seeded}") is none
  expect bridged("{lines}ring pin 50\n{seeded}") == [12, 24, 24, 24, 48, 24, 24, 12]
}

// Both of the middle rings have to have an impression on the spokes, so neither can be beside a 6.
test "the symmetry's count isn't always a bridge" {
  lower = "ring pin 10 count 6\nring pin 16 count 36\nring pin 22 count 36\n"
  upper = "ring pin 78 count 60\nring pin 84 count 60\nring pin 90 count 6\n"
  expect bridged("{lower}{upper}only seed 48 52\n{seeded}") == [6, 36, 36, 12, 60, 60, 6]
}

test "two bridges in a row may be needed" {
  lower = "ring pin 10 count 6\nring pin 16 count 36\nring pin 22 count 36\n"
  upper = "ring pin 78 count 24\nring pin 84 count 24\nring pin 90 count 6\n"
  expect bridged("{lower}{upper}only seed 48 58\n{seeded}") == [6, 36, 36, 12, 24, 24, 24, 6]
  expect bridged("{lower}{upper}only seed 48 57\n{seeded}") is none
}

test "only the rings that can't nest are blamed" {
  counts = [6, 36, 18, 24, 12, 30]
  lines = List.filled_by(6, i => "ring seed {10 * i + 10} count {counts[i]}\n").join("")
  expect blamed("{lines}{seeded}") == [3, 4]
}

// The rim is 100 mm along the wall, and the disc is too thin for rings back to back.
const disc = """
  ring seed along 20 count 24
  ring seed along 80 count 18
  ring seed along 110 count 18
  ring seed along 190 count 30
  point 0 100
  point 0.1 298.8 corner
  point 1.3 298.8 corner
  point 1.4 100
  stamp seed square 4x4

  """

test "bridges on the two sides of a rim are moved until they don't meet" {
  expect bridged("{disc}only seed along 47 58\nonly seed along 147 153") == [24, 72, 18, 18, 6, 30]
}

test "if two bridges have to meet, the rings on both sides are blamed" {
  expect blamed("{disc}only seed along 47 53\nonly seed along 147 153") == [1, 2, 3, 4]
}
