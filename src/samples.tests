// Pots that the tests of several modules share.
import ./pot_file
import ./pots { Pot, Spacing, Turn }

pub fn pot(text: Str) -> Pot {
  pot_file.parse(text) catch e { panic("{e.describe()}") }
}

// Gives the pot's stamps these turns, one after the other.
pub fn turned(take upright: Pot, turns: [Turn]) -> Pot {
  for i in 0..upright.stamps.size { upright.stamps[i].turn = turns[i % turns.size] }

  upright
}

// Takes away the pot's gap, margins and symmetry, so that there's nothing to spare.
pub fn packed(spaced: Pot) -> Pot {
  Pot { ..spaced, spacing: Spacing { symmetry: 1, gap: 0, margin: 0 } }
}

// A cylinder, 80 mm across and 100 mm tall.
pub const mug = "point 0 80\npoint 100 80\n"

// Two cones, each 50 mm along its slope, that meet at a sharp shoulder.
pub const bicone = "point 0 80\npoint 40 140 corner\npoint 80 80\n"

// Most of a ball that's 100 mm across.
pub fn globe() -> Text {
  var points = ""
  for degrees in -60..=60 by 5 {
    angle = F64(degrees).to_radians()
    points += "point {50.0 + 50.0 * angle.sin()} {100.0 * angle.cos()}\n"
  }

  points
}

// Its sharp shoulder is 79 mm along the wall.
pub const seed_jar = "point 0 80\npoint 45 210 corner\npoint 70 50\nstamp bar square 13x4 depth 3\n"

// A round jar with a tight shoulder and a waisted neck.
pub const jar = """
  point 0 76
  point 45 138
  point 95 170
  point 128 160
  point 146 116
  point 160 84
  point 182 74
  point 210 92
  stamp rosette rosette 16x16
  stamp leaf leaf 9x18
  stamp tooth triangle 9x8
  stamp seed dot 4x4
  """

// On each of these, a stamp's corners reach further than the wall under its middle suggests.
pub const awkward_pots: List<Text> = [
  "{bicone}stamp a square 20x10",
  "{bicone}stamp a square 24x6 depth 1.5",
  "symmetry 1\npoint 0 20\npoint 40 50\nstamp a square 24x4 depth 5",
  "point 0 80\npoint 40 80 corner\npoint 42 20 corner\npoint 60 20\nstamp a square 16x8",
  "point 0 70\npoint 120 150 corner\npoint 160 56\npoint 175 38\nstamp a diamond 12x18",
  jar,
]

type Rise = Int where 1 <= it <= 40
type Diameter = Int where 10 <= it <= 160
type Side = Int where 3 <= it <= 30
type Tenths = Int where 0 <= it <= 40
type Symmetry = Int where 1 <= it <= 12

// A pot for a test to generate. It's small, so that many can be tried, but may be any shape.
pub data Sketch {
  foot: Diameter,
  points: [(Rise, Diameter, Bool); 3],
  stamps: [(Side, Side, Tenths); 2],
  symmetry: Symmetry,
  gap: Tenths,
  margin: Tenths,
}

// `lift` is the height of the first point.
pub fn Sketch.pot(self, lift: Int = 0) -> Pot {
  var text = "symmetry {@symmetry}\ngap {@gap}e-1\nmargin {@margin}e-1\npoint {lift} {@foot}\n"
  var height = lift
  for (rise, diameter, is_corner) in @points {
    height += rise
    ending = if is_corner { "corner" } else { "" }
    text += "point {height} {diameter} {ending}\n"
  }

  for i, (width, tall, depth) in @stamps {
    text += "stamp s{i} square {width}x{tall} depth {depth}e-1\n"
  }

  pot(text)
}

type Slope = Int where 5 <= it <= 85

// Few sketches have a sharp shoulder. This is two cones that meet at one, at any angle.
pub data Shoulder { degrees_below: Slope, degrees_above: Slope, length: Tenths, rest: Sketch }

// Each cone is 20 to 24 mm long, and the stamps are short and deep.
pub fn Shoulder.pot(self) -> Pot {
  length = 20.0 + F64(@length) / 10.0
  (below, above) = (F64(@degrees_below).to_radians(), F64(@degrees_above).to_radians())
  widest = F64(@rest.foot) + 2.0 * length
  var text = "symmetry {@rest.symmetry}\ngap {@rest.gap}e-1\nmargin {@rest.margin}e-1\n"
  text += "point 0 {widest - 2.0 * length * below.cos()}\n"
  text += "point {length * below.sin()} {widest} corner\n"
  text += "point {length * (below.sin() + above.sin())} {widest - 2.0 * length * above.cos()}\n"
  for i, (width, tall, depth) in @rest.stamps {
    text += "stamp s{i} square {width}x{tall / 3} depth {depth + 20}e-1\n"
  }

  pot(text)
}
