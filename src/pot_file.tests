const every_kind_of_line = """
  # A comment, and then a blank line.

  name Tea bowl
  symmetry 5
  gap 1.5
  margin 0
  point 0 40
  point 40 100 corner  # the shoulder
  point 60 100
  shape tooth 0,0 4,0 2,3
  stamp tooth tooth 8x6.5
  stamp willow leaf 9x20 depth 1.25
  """

test "reads every kind of line" {
  pot = parse(every_kind_of_line)
  expect pot.name == "Tea bowl"
  expect pot.spacing == Spacing { symmetry: 5, gap: 1500, margin: 0 }
  expect pot.wall.length == 70_000 and pot.wall.lip().radius == 50_000
  expect pot.stamps == [
    Stamp { name: "tooth", shape: Stock.triangle.shape(), width: 8000, height: 6500, depth: 1000 },
    Stamp { name: "willow", shape: Stock.leaf.shape(), width: 9000, height: 20_000, depth: 1250 },
  ]
}

test "settings have defaults, and a file from Windows is read" {
  pot = parse("\u{feff}point 0 80\r\npoint\t90 80\r\nstamp a dot 5x5\r\n")
  expect pot.name == "Pot" and pot.spacing == Spacing { symmetry: 6, gap: 2000, margin: 5000 }
}

fn complaint(text: Str) -> Text {
  _ = parse(text) catch mistake { return mistake.describe() }
  "accepted"
}

test "says where and what each mistake is" {
  (text, expected) = each(
    ("", "the pot needs at least two `point` lines"),
    ("point 0 9\npoint 9 9", "the pot needs at least one `stamp` line"),
    ("\nhandle 3", "line 2: expected name, symmetry, gap, margin, point, shape or stamp"),
    ("gap 1 2", "line 1: expected `gap MM`"),
    ("gap 1\ngap 2", "line 2: `gap` is given twice"),
    ("margin -1", "line 1: the margin has to be from 0 to 2000 millimeters, not -1"),
    ("symmetry 0", "line 1: the symmetry has to be a whole number from 1 to 360"),
    ("symmetry 2.5", "line 1: the symmetry has to be a whole number from 1 to 360"),
    ("point 0 0", "line 1: the diameter has to be from 1 to 2000 millimeters, not 0"),
    ("point 5 9\npoint 5 20", "line 2: each point has to be higher than the one before"),
    ("shape a 0,0 1,1", "line 1: expected `shape NAME X,Y X,Y X,Y ...`"),
    ("shape a 0,0 1,1 2", "line 1: expected a corner such as 3,4.5, not 2"),
    ("shape a 0,0 1,0 2,0", "line 1: the shape needs both a width and a height"),
    ("shape dot 0,0 1,0 1,1", "line 1: there's already a shape dot"),
    ("stamp a dot 5", "line 1: expected a size such as 12x18, not 5"),
    ("stamp a dot 5xnan", "line 1: the height has to be from 1 to 2000 millimeters, not nan"),
    ("stamp a dot 5x5\nstamp a dot 6x6", "line 2: there's already a stamp a"),
  )
  expect complaint(text) == expected
}

expect complaint("stamp a fish 5x5")
  .starts_with("line 1: fish isn't an earlier `shape`, or one of dot,")

test "a damaged file is read or refused, and never crashes" (position: u16, new_byte: u8?) {
  var input = copy every_kind_of_line.bytes
  index = Int(position) % input.size
  if new_byte is some(byte) { input[index] = byte } else { input.truncate(index) }
  _ = complaint(input.utf8_lossy())
}
