// What the potter's own lines say about where the rings go. Every place here is a distance along
// the wall, however she gave it.
import ./zones { Band }

// `line` is where she asked for it, in the pot's file.
pub data Stretch { line: Int, from: Size, to: Size }

pub data Layout { plain: List<Stretch> = [] }

// A band may touch the stretch's edge.
pub fn Stretch.is_reached_by(self, band: Band) -> Bool { band.low < @to and @from < band.high }

// Whether the program may add a ring on this band.
pub fn Layout.allows(self, band: Band) -> Bool {
  not @plain.any(stretch => stretch.is_reached_by(band))
}
