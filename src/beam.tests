import ./samples { mug }

// Plans a mug with rings of seeds pinned to it, by their centers and counts. Only tiles are added.
fn around_pins(seeds: [(Int, rhythm.Count?)]) -> List<(Int, Int)>? {
  pot = samples.pot("{mug}stamp tile square 10x10\nstamp seed dot 4x4")
  pinned = seeds.map(((center, count)) => {
    Pin { band: zones.band_at(pot, 1, center * 1000) else panic("a seed fits there"), count }
  })

  tiles = zones.all_bands(pot).filter(band => band.stamp == 0)
  rings = try run(pot, Course(tiles, pinned, pot.spacing.gap), looks_ahead: true)
  rings.map(ring => (ring.band.center / 1000, Int(ring.division.count)))
}

test "rings are spread out on both sides of a pin, in its rhythm" {
  expect around_pins([(50, 24)])
    == [(11, 12), (25, 12), (39, 12), (50, 24), (60, 12), (74, 12), (88, 12)]
}

test "a pin without a count gets a snug one" {
  expect (around_pins([(50, none)]) else []).any(((center, count)) => center == 50 and count >= 36)
}

test "no draft gets past pins that can't nest" { expect around_pins([(50, 18), (56, 24)]) is none }

// Only a 4 can be the fourth ring, and the beam prefers dozens of snugger counts.
test "a pin's fallback gets through, however little the beam thinks of it" {
  pot = samples.pot("symmetry 1\npoint 0 400\npoint 60 400\nstamp seed dot 3x4")
  bands = zones.all_bands(pot).filter(band => band.center % 10_000 == 0)
  asked: List<rhythm.Count?> = [2, 4, 4, none, 244]
  var pinned = List.filled_by(5, i => Pin { band: bands[i], count: asked[i] })
  pinned[3].band.capacity = 200
  expect run(pot, Course([], pinned, pot.spacing.gap), looks_ahead: false) is none
  pinned[3].fallback = 4
  expect run(pot, Course([], pinned, pot.spacing.gap), looks_ahead: false) is not none
}
