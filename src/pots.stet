// What the potter brings: a pot, her stamps, and how she wants them spaced.
import ./layouts { Layout }
import ./lengths { Extent, Length, millimeter }
import ./shapes { Shape }
import ./walls { Wall }

pub const default_depth = 1 * millimeter
pub const most_symmetry = 360

// Degrees clockwise, as the potter faces the wall from outside.
pub type Turn = Int where -180 <= it <= 180

// The width and the height are those of the stamp held upright.
pub data Stamp {
  name: Text,
  shape: Shape,
  width: Extent,
  height: Extent,
  depth: Length = default_depth,  // how far from flat the wall can be, and still take all of it
  turn: Turn = 0,
}

// Returns what a drawing puts at the end of the stamp's label.
pub fn Stamp.turn_note(self) -> Text {
  if @turn == 0 { "" } else { ", turned {@turn}°" }
}

// How many times the whole pattern repeats around the pot.
pub type Symmetry = Int where 1 <= it <= most_symmetry

pub data Spacing {
  symmetry: Symmetry = 6,
  gap: Length = 2 * millimeter,     // the least clay between two impressions
  margin: Length = 5 * millimeter,  // left plain at the foot and the lip
}

pub data Pot { name: Text, wall: Wall, stamps: List<Stamp>, spacing: Spacing, layout: Layout }
