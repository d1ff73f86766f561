// Which bands a ring rules out further up the wall, because their stamps would meet in the clay.
// Most rings rule out none, so the search only keeps track of those that do.
import ./zones { Band }

// A ring on `band` rules out some of the bands from `first` to `last`. All three are positions in
// the list of all bands.
pub data Obstacle { band: Size, first: Size, last: Size }

// Returns, for each band, the least height that its stamp cuts, or that of any later band does.
pub fn lowest_cuts(bands: [Band]) -> List<Int> {
  var lowest = bands.map(band => band.cut.heights().0)
  for i in reverse 1..lowest.size { lowest[i - 1] = min(lowest[i - 1], lowest[i]) }

  lowest
}

// Returns none if a ring on `band` rules out none of the bands from `start` on.
pub fn find(bands: [Band], lowest: [Int], band: Size, start: Size) -> Obstacle? {
  cut = bands[band].cut
  (_, top) = cut.heights()
  var found: Obstacle? = none
  for later in start..bands.size {
    if lowest[later] >= top { break }
    if cut.is_apart_from(bands[later].cut) { continue }
    found = Obstacle { band, first: found?.first else later, last: later }
  }

  found
}

pub fn Obstacle.rules_out(self, bands: [Band], later: Size) -> Bool {
  @first <= later <= @last and not bands[@band].cut.is_apart_from(bands[later].cut)
}
