// What the potter's own lines say about where the rings go. Every place here is a distance along
// the wall, however she gave it.
import ./zones { Band }

// `line` is where she asked for it, in the pot's file.
pub data Stretch { line: Int, from: Size, to: Size }

// An `only` line. `stamp` is a position in the pot's stamps.
pub data Permit { stamp: Size, stretch: Stretch }

// A `ring` line. `count` is none if the program may choose it.
pub data OwnRing { line: Int, stamp: Size, center: Size, count: Int? }

pub data Layout {
  plain: List<Stretch> = [],
  only: List<Permit> = [],
  rings: List<OwnRing> = [],  // from the foot up
}

pub fn OwnRing.is_made_by(self, band: Band, count: Int) -> Bool {
  band.stamp == @stamp and band.center == @center and (@count is none or @count == count)
}

// A band may touch the stretch's edge.
pub fn Stretch.is_reached_by(self, band: Band) -> Bool { band.low < @to and @from < band.high }

// Whether a plan may have this ring, either as one of the potter's or as one that's added.
pub fn Layout.admits(self, band: Band, count: Int) -> Bool {
  if not @rings.any(own => own.is_made_by(band, count)) { return @allows(band) }
  not @plain.any(stretch => stretch.is_reached_by(band))
}

// Whether the program may add a ring on this band.
pub fn Layout.allows(self, band: Band) -> Bool {
  claim result == (@keeps_plain(band) and @lets_stamp_go(band))

  if @plain.any(stretch => stretch.is_reached_by(band)) { return false }
  if @only.any(permit => permit.stamp == band.stamp) { return @permits_all_of(band) }
  not @rings.any(own => own.stamp == band.stamp)
}

// Walks up the band from one stretch to the next, so that those that touch or overlap are joined.
fn Layout.permits_all_of(self, band: Band) -> Bool {
  claim result == every place in band.low..band.high { @permits(band.stamp, place) }

  var reached = band.low
  while reached < band.high {
    permit = @only.first_where(each => {
      each.stamp == band.stamp and each.stretch.from <= reached < each.stretch.to
    }) else return false

    reached = permit.stretch.to
  }

  true
}

// The rest is what the claims mean.

pub spec fn Layout.keeps_plain(self, band: Band) -> Bool {
  every stretch in @plain { band.high <= stretch.from or stretch.to <= band.low }
}

// Either no line names the stamp, or its `only` lines cover every micrometer of the band.
pub spec fn Layout.lets_stamp_go(self, band: Band) -> Bool {
  if any permit in @only { permit.stamp == band.stamp } {
    every place in band.low..band.high { @permits(band.stamp, place) }
  } else {
    every own in @rings { own.stamp != band.stamp }
  }
}

spec fn Layout.permits(self, stamp: Int, place: Int) -> Bool {
  any permit in @only {
    permit.stamp == stamp and permit.stretch.from <= place < permit.stretch.to
  }
}
