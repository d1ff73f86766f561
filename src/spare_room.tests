import ./pins
import ./samples { mug }
import ./search

// Starts from just the potter's rings. Up to 20 tiles fit, or 41 seeds.
fn filled(lines: Str) -> List<Int> {
  pot = samples.pot("{mug}stamp tile square 10x10\nstamp seed dot 4x4\n{lines}")
  bands = zones.all_bands(pot)
  var rings = pins.of(pot, bands).map(pin => {
    count = pin.count else panic("the test gives each count")
    Ring { band: pin.band, division: Division { count, phase: :space } }
  })

  fill(edit rings, bands.filter(band => pot.layout.allows(band)), pot.spacing)
  rings.map(ring => Int(ring.division.count))
}

test "spare room gets the fullest rings that nest, and sparse ones only if it has to" {
  expect filled("ring seed 50 count 24\nonly tile 53 80") == [24, 12, 12]
  expect filled("ring seed 50 count 30\nonly tile 60 70\nonly seed 62 66") == [30, 30]
  expect filled("ring seed 50 count 30\nonly tile 60 70") == [30, 6]
}

// The upper 24 has to have an impression on the spokes, so no sparser ring can follow it.
test "room is left where no ring could nest" {
  expect filled("ring seed 7 count 12\nring seed 13 count 24\nring seed 19 count 24")
    == [12, 24, 24]
}

test "a ring that's added may open the room below it" {
  upper = "ring seed 81 count 24\nring seed 87 count 24\nring seed 93 count 12\n"
  expect filled("{upper}only seed 17 21") == [12, 24, 24, 24, 12]
}

// The search can't start with the seeds, since tiles would fit below them.
test "a plan has the rings that can only nest beyond some unused room" {
  stamps = "stamp tile square 10x10\nstamp seed dot 4x4\nonly seed 58 62\n"
  lower = "ring seed 7 count 12\nring seed 13 count 24\nring seed 19 count 24"
  plan = search.best_plan(samples.pot("{mug}{stamps}{lower}"))
  expect plan.rings.map(ring => ring.division.count) == [12, 24, 24, 24, 12, 12]
}
