const every_kind_of_line = """
  # A comment, and then a blank line.

  name Tea bowl
  symmetry 5
  gap 1.5
  margin 0
  point 0 40
  point 40 100 corner  # the shoulder
  point 60 100
  shape tooth 0,0 4,0 2,3
  stamp tooth tooth 8x6.5
  stamp willow leaf 9x20 depth 1.25
  plain 20 9999
  plain along 2.5 10
  only willow 4 20
  ring tooth along 20
  ring tooth 12 count 15
  """

test "reads every kind of line" {
  pot = parse(every_kind_of_line)
  expect pot.name == "Tea bowl"
  expect pot.spacing == Spacing { symmetry: 5, gap: 1500, margin: 0 }
  expect pot.wall.length == 70_000 and pot.wall.lip().radius == 50_000
  expect pot.stamps == [
    Stamp { name: "tooth", shape: Stock.triangle.shape(), width: 8000, height: 6500, depth: 1000 },
    Stamp { name: "willow", shape: Stock.leaf.shape(), width: 9000, height: 20_000, depth: 1250 },
  ]
  expect pot.layout.rings == [
    OwnRing { line: 17, stamp: 0, center: 15_000, count: 15 },
    OwnRing { line: 16, stamp: 0, center: 20_000, count: none },
  ]
  expect pot.layout.only
    == [Permit { stamp: 1, stretch: Stretch { line: 15, from: 5000, to: 25_000 } }]
  expect pot.layout.plain == [
    Stretch { line: 13, from: 25_000, to: 70_000 },
    Stretch { line: 14, from: 2500, to: 10_000 },
  ]
}

test "settings have defaults, and a file from Windows is read" {
  pot = parse("\u{feff}point 0 80\r\npoint\t90 80\r\nstamp a dot 5x5\r\n")
  expect pot.name == "Pot" and pot.spacing == Spacing { symmetry: 6, gap: 2000, margin: 5000 }
}

fn complaint(text: Str) -> Text {
  _ = parse(text) catch mistake { return mistake.describe() }
  "accepted"
}

test "says where and what each mistake is" {
  (text, expected) = each(
    ("", "the pot needs at least two `point` lines"),
    ("point 0 9\npoint 9 9", "the pot needs at least one `stamp` line"),
    (
      "\nhandle 3",
      "line 2: expected name, symmetry, gap, margin, point, shape, stamp, plain, ring or only",
    ),
    ("gap 1 2", "line 1: expected `gap MM`"),
    ("gap 1\ngap 2", "line 2: `gap` is given twice"),
    ("margin -1", "line 1: the margin has to be from 0 to 2000 millimeters, not -1"),
    ("symmetry 0", "line 1: the symmetry has to be a whole number from 1 to 360"),
    ("symmetry 2.5", "line 1: the symmetry has to be a whole number from 1 to 360"),
    ("point 0 0", "line 1: the diameter has to be from 1 to 2000 millimeters, not 0"),
    ("point 5 9\npoint 5 20", "line 2: each point has to be higher than the one before"),
    ("shape a 0,0 1,1", "line 1: expected `shape NAME X,Y X,Y X,Y ...`"),
    ("shape a 0,0 1,1 2", "line 1: expected a corner such as 3,4.5, not 2"),
    ("shape a 0,0 1,0 2,0", "line 1: the shape needs both a width and a height"),
    ("shape dot 0,0 1,0 1,1", "line 1: there's already a shape dot"),
    ("stamp a dot 5", "line 1: expected a size such as 12x18, not 5"),
    ("stamp a dot 5xnan", "line 1: the height has to be from 1 to 2000 millimeters, not nan"),
    ("stamp a dot 5x5\nstamp a dot 6x6", "line 2: there's already a stamp a"),
    ("plain 5", "line 1: expected `plain FROM TO` or `plain along FROM TO`"),
    ("plain -1 5", "line 1: a place has to be 0 or more millimeters, not -1"),
    ("plain 5 5.0", "line 1: FROM has to be below TO, but 5 isn't below 5.0"),
    ("plain along 9 5", "line 1: FROM has to be below TO, but 9 isn't below 5"),
    ("only a 5", "line 1: expected `only STAMP FROM TO` or `only STAMP along FROM TO`"),
    ("only a 9 5", "line 1: FROM has to be below TO, but 9 isn't below 5"),
    ("point 0 9\nonly b 0 9\npoint 9 9\nstamp a dot 5x5", "line 2: there's no stamp b"),
    ("point 0 9\nring b 5\npoint 9 9\nstamp a dot 5x5", "line 2: there's no stamp b"),
    ("ring a 5 count 0", "line 1: the count has to be a whole number above 0, not 0"),
    ("ring a along 5 count 2.5", "line 1: the count has to be a whole number above 0, not 2.5"),
    (
      "ring a 5 12",
      "line 1: expected `ring STAMP PLACE` or `ring STAMP along PLACE`, and then `count N` or nothing",
    ),
  )
  expect complaint(text) == expected
}

expect complaint("stamp a fish 5x5")
  .starts_with("line 1: fish isn't an earlier `shape`, or one of dot,")

test "a turn may come before or after the depth" (turn: Turn) {
  for (ending, depth) in [
    ("turn {turn}", 1000),
    ("turn {turn} depth 2", 2000),
    ("depth 2 turn {turn}", 2000),
  ] {
    expect parse("point 0 80\npoint 90 80\nstamp turn leaf 9x16 {ending}").stamps == [
      Stamp { name: "turn", shape: Stock.leaf.shape(), width: 9000, height: 16_000, depth, turn },
    ]
  }
}

test "a turn is a whole number from -180 to 180" {
  value = each("181", "-181", "360", "22.5", "30.0", "1e1", "30°", "left", "99999999999999999999")
  expect complaint("\nstamp a dot 5x5 turn {value}")
    == "line 2: the turn has to be a whole number from -180 to 180, not {value}"
}

test "a turn that lacks its value, or is given twice, is a mistake" {
  ending = each(
    "turn",
    "turn depth 2",
    "depth 2 turn",
    "turn 0 turn 0",
    "turn 9 depth 2 turn 9",
    "depth 2 turn 9 depth 2",
  )
  expect complaint("stamp a dot 5x5 {ending}")
    == "line 1: expected `stamp NAME SHAPE WIDTHxHEIGHT`, and then `depth MM`, `turn DEGREES`, "
      + "both or neither"
}

// Its wall is 50 mm long, and rises 4 mm in every 5.
const cone = "point 10 80\npoint 50 140\nstamp a dot 4x4"

test "a ring is centered on the nearest millimeter along the wall, or the lower on a tie" {
  (place, center) = each(
    ("30", 25),
    ("30.4", 25),
    ("30.401", 26),
    ("along 30.5", 30),
    ("along 30.501", 31),
    ("50", 50),
    ("along 50", 50),
    ("3", 0),
  )
  expect parse("ring a {place}\n{cone}").layout.rings[0].center == center * 1000
}

test "a ring that's even slightly past the lip is refused" {
  past = "line 1: the ring is past the lip, which is at"
  expect complaint("ring a 50.001\n{cone}") == "{past} height 50.0"
  expect complaint("ring a along 50.001\n{cone}") == "{past} along 50.0"
}

type Coordinate = Int where -100_000 <= it <= 100_000
type Step = Int where -30 <= it <= 30
type Exponent = Int where -20 <= it <= 20

// Corners along a line, in any order and units. They're exact as decimals, but seldom as floats.
data Row { start: [Coordinate; 2], stride: [Step; 2], places: [Step; 3], unit: Exponent }

// `aside` is how far the corner is from the line, in strides.
fn Row.corner(self, place: Int, aside: Int = 0) -> Text {
  x = @start[0] + place * @stride[0] - aside * @stride[1]
  y = @start[1] + place * @stride[1] + aside * @stride[0]
  "{x}e{@unit},{y}e{@unit}"
}

fn complaint_about_shape(corners: Str) -> Text {
  complaint("point 0 40\npoint 20 40\nshape mine {corners}\nstamp a mine 10x10")
}

test "a shape is refused unless one of its corners is out of line" (row: Row, position: u8) {
  var corners = row.places.map(place => row.corner(place))
  expect complaint_about_shape(corners.join(" ")).starts_with("line 3: the shape")
  corners.append([row.corner(0), row.corner(1)])
  expect complaint_about_shape(corners.join(" ")).starts_with("line 3: the shape")

  if row.stride == [0, 0] { return }
  corners.insert(position % 6, row.corner(0, aside: 1))
  expect complaint_about_shape(corners.join(" ")) == "accepted"
}

test "an outline may cross itself, or be a mere sliver" {
  expect complaint_about_shape(each("0,0 2,2 2,0 0,2", "0,0 1,1.000000001 2,2")) == "accepted"
}

test "a damaged file is read or refused, and never crashes" (position: u16, new_byte: u8?) {
  var input = copy every_kind_of_line.bytes
  index = Int(position) % input.size
  if new_byte is some(byte) { input[index] = byte } else { input.truncate(index) }
  _ = complaint(input.utf8_lossy())
}
