import ./samples { bicone, mug }

fn ring_at(pot: Pot, center: Int, count: Int, phase: rhythm.Phase) -> Ring {
  band = zones.band_at(pot, 0, center * 1000) else panic("the test's band exists")
  Ring { band, division: Division { count, phase } }
}

fn checked(pot: Pot, rings: List<Ring>) -> Plan? { Plan.of(pot, zones.all_bands(pot), rings) }

// Twenty of these fit around the mug.
fn squares(layout: Str = "") -> Pot { samples.pot("{mug}stamp a square 10x10\n{layout}") }

test "sound rings make a plan, and so do no rings" {
  pot = squares()
  rings: List<Ring> = [ring_at(pot, 20, 18, :impression), ring_at(pot, 32, 18, :space)]
  expect checked(pot, rings)?.rings == rings
  expect checked(pot, []) is not none
}

test "a count that's crowded or off the symmetry is refused" {
  pot = squares()
  expect checked(pot, [ring_at(pot, 20, each(17, 20, 24), :space)]) is none
}

test "rings that are too close, out of order or not nested are refused" {
  pot = squares()
  second = each(
    ring_at(pot, 51, 18, :space),
    ring_at(pot, 20, 18, :space),
    ring_at(pot, 52, 18, :impression),
    ring_at(pot, 52, 12, :space),
  )
  expect checked(pot, [ring_at(pot, 40, 18, :impression), second]) is none
}

test "a band that's made up is refused" {
  pot = samples.pot("{bicone}stamp a square 10x10")
  ring = ring_at(pot, 20, 6, :space)
  band = each(
    Band { ..ring.band, low: 45_000, center: 50_000, high: 55_000 },
    Band { ..ring.band, capacity: 99 },
    Band { ..ring.band, stamp: 1 },
  )
  expect checked(pot, [Ring { ..ring, band }]) is none
}

// The band is sound on the mug, and each pot differs from that in one way.
test "a ring is refused in a margin, or where the wall is too curved for its stamp" {
  ring = ring_at(squares(), 10, 6, :space)
  expect checked(squares(), [ring]) is not none

  ridged = "point 0 80\npoint 9 80 corner\npoint 10 83 corner\npoint 11 80 corner\npoint 99 80\n"
  other = each(
    "{mug}margin 5.001\nstamp a square 10x10",
    "point 0 80\npoint 19.999 80\nstamp a square 10x10",
    "{mug}stamp a square 10x10 depth 0.313",
    "{ridged}stamp a square 10x10",
  )
  expect checked(samples.pot(other), [ring]) is none
}

// Four would fit by their straight widths, which with the gaps come to 88 mm of the 94.
test "wide stamps are refused if the arcs that they cover leave less than the gap" {
  pot = samples.pot("symmetry 1\npoint 0 30\npoint 40 30\nstamp big square 20x20 depth 5")
  expect checked(pot, [ring_at(pot, 20, 3, :space)]) is not none
  expect checked(pot, [ring_at(pot, 20, 4, :space)]) is none
}

test "a count is refused if the impressions meet at their full depth" {
  pot = samples.pot("symmetry 1\ngap 0\npoint 0 40\npoint 20 40\nstamp a square 10x10 depth 3")
  expect checked(pot, [ring_at(pot, 10, 10, :space)]) is not none
  expect checked(pot, [ring_at(pot, 10, 11, :space)]) is none
}

// The rim is 50 mm along the wall, and 20 mm in from there, the pot is only 4 mm thick.
test "rings that meet in the clay are refused, even with another between them" {
  disc = "point 0 100\npoint 5 200 corner\npoint 10 100\n"
  pot = samples.pot("{disc}stamp deep square 4x4 depth 3\nstamp shallow square 4x4")
  between = zones.band_at(pot, 1, 40_000) else panic("the test's band exists")
  lower: List<Ring> = [
    ring_at(pot, 30, 6, :space),
    Ring { band: between, division: Division { count: 6, phase: :impression } },
  ]
  expect checked(pot, lower + [ring_at(pot, 70, 6, :space)]) is none
  expect checked(pot, lower + [ring_at(pot, 75, 6, :space)]) is not none
}

test "a band may touch a plain stretch, but is refused if it reaches into one" {
  rings: List<Ring> = [ring_at(squares(), 20, 18, :space)]
  expect checked(squares("plain 0 15\nplain 25 30"), rings) is not none
  expect checked(squares(each("plain 0 15.001", "plain 24.999 30", "plain 19 21")), rings) is none
}

test "a stamp is refused outside its `only` stretches" {
  rings: List<Ring> = [ring_at(squares(), 20, 18, :space)]
  expect checked(squares("only a 15 25"), rings) is not none
  expect checked(squares(each("only a 15.001 30", "only a 0 24.999")), rings) is none
}

test "a plan is refused unless it has each of the potter's rings, just as she asked" {
  ring = ring_at(squares(), 20, 18, :space)
  expect checked(squares(each("ring a 20 count 18", "ring a 20\nonly a 50 60")), [ring]) is not none
  other = each(
    "ring a 21",
    "ring a 20 count 12",
    "ring b 20\nstamp b square 10x10",
    "ring a 20\nring a 50",
    "ring a 20\nplain 20 21",
  )
  expect checked(squares("only a 0 100\n{other}"), [ring]) is none
}

test "the stamp of one of her rings is refused elsewhere, unless an `only` line allows it" {
  rings: List<Ring> = [ring_at(squares(), 20, 18, :space), ring_at(squares(), 40, 18, :impression)]
  expect checked(squares("ring a 20"), rings) is none
  expect checked(squares("ring a 20\nonly a 35 45"), rings) is not none
}
