// Pins the potter's own rings to the wall, or says why one of them can't go where she asks.
// Whether their counts can nest is left to src/bridges.stet.
import ./courses { Pin }
import ./layouts { OwnRing }
import ./lengths { rounded, rounded_outward }
import ./pot_file { Mistake }
import ./pots { Pot }
import ./rhythm { Count }
import ./zones { Band }

// Returns a pin for each of her rings, from the foot up. `bands` are all that the pot has.
pub fn of(pot: Pot, bands: [Band]) -> List<Pin> {
  var pins = List<Pin>()
  for own in pot.layout.rings {
    band = band_for(pot, bands, own)
    count = count_for(pot, band, own)
    check_plain_stretches(pot, band, own)
    for i, lower in pins {
      if clash_between(lower.band, band, pot.spacing.gap) is some(message) {
        fail Mistake { lines: [pot.layout.rings[i].line, own.line], message }
      }
    }

    pins.push(Pin { band, count })
  }

  pins
}

fn band_for(pot: Pot, bands: [Band], own: OwnRing) -> Band {
  if zones.band_at(pot, own.stamp, own.center) is some(band) { return band }

  name = pot.stamps[own.stamp].name
  centers = bands.filter(band => band.stamp == own.stamp).map(band => band.center)
  message = match centers.min_by(center => ((center - own.center).abs(), center)) {
    some(nearest) =>
      "{name} doesn't fit along {rounded(own.center)}, and the nearest is along {rounded(nearest)}"
    none => "{name} fits nowhere on this pot"
  }

  fail Mistake { lines: [own.line], message }
}

fn count_for(pot: Pot, band: Band, own: OwnRing) -> Count? {
  count = try own.count
  symmetry = pot.spacing.symmetry
  if count % symmetry != 0 {
    message = "the count {count} isn't a multiple of the symmetry, {symmetry}"
    fail Mistake { lines: [own.line], message }
  }

  if count > band.capacity {
    most = band.capacity - band.capacity % symmetry
    fail Mistake { lines: [own.line], message: "{count} is too many, as at most {most} fit there" }
  }

  count
}

fn check_plain_stretches(pot: Pot, band: Band, own: OwnRing) {
  reached = pot.layout.plain.filter(stretch => stretch.is_reached_by(band))
  if reached.is_empty() { return }
  fail Mistake {
    lines: reached.map(stretch => stretch.line) + [own.line],
    message: "the ring's band, {extent(band)}, reaches into a plain stretch",
  }
}

fn clash_between(lower: Band, upper: Band, gap: lengths.Length) -> Text? {
  if lower.is_clear_of(upper, gap) { return none }
  if not lower.is_within(gap, upper) { return "at full depth, the rings would cut the same clay" }
  "the rings' bands, {extent(lower)} and {extent(upper)}, are within the gap"
}

// The edges are rounded outward, so that a band that reaches too far never seems just to touch.
fn extent(band: Band) -> Text { "along {rounded_outward(band.low, band.high)}" }
