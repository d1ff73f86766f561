// Pots that the tests of several modules share.
import ./pot_file
import ./pots { Pot }

pub fn pot(text: Str) -> Pot {
  pot_file.parse(text) catch e { panic("{e.describe()}") }
}

// A cylinder, 80 mm across and 100 mm tall.
pub const mug = "point 0 80\npoint 100 80\n"

// Two cones, each 50 mm along its slope, that meet at a sharp shoulder.
pub const bicone = "point 0 80\npoint 40 140 corner\npoint 80 80\n"
