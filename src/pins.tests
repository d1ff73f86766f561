import ./samples { mug }

// The pot's first three lines.
const tiled = "{mug}stamp tile square 10x10\n"

fn complaint(text: Str) -> Text {
  pot = samples.pot(text)
  _ = of(pot, zones.all_bands(pot)) catch mistake { return mistake.describe() }
  "accepted"
}

test "a ring whose place or count can't be kept is refused, with each line that's involved" {
  (lines, expected) = each(
    ("ring tile 7", "line 4: tile doesn't fit along 7.0, and the nearest is along 10.0"),
    ("ring tile 100", "line 4: tile doesn't fit along 100.0, and the nearest is along 90.0"),
    ("ring tile 50\nsymmetry 21", "line 4: tile fits nowhere on this pot"),
    ("ring tile 50 count 20", "line 4: the count 20 isn't a multiple of the symmetry, 6"),
    ("ring tile 50 count 24", "line 4: 24 is too many, as at most 18 fit there"),
    ("ring tile 50 count 6000000", "line 4: 6000000 is too many, as at most 18 fit there"),
    (
      "plain 54.9 60\nplain 0 9\nring tile 50\nplain 30 45.1",
      "line 4, line 6, line 7: the ring's band, along 45.0 to 55.0, reaches into a plain stretch",
    ),
    (
      "ring tile 61\nring tile 20\nring tile 50",
      "line 4, line 6: the rings' bands, along 45.0 to 55.0 and along 56.0 to 66.0, are within the gap",
    ),
    ("ring tile 50 count 18\nring tile 62\nplain 0 45\nplain 67 70\nonly tile 0 1", "accepted"),
  )
  expect complaint("{tiled}{lines}") == expected
}

test "the nearest center ignores the other lines, and is the lower on a tie" {
  expect complaint("{tiled}ring tile 7\nplain 0 50\nonly tile 60 90").ends_with("along 10.0")
  shoulder = "{samples.bicone}stamp tile square 10x10\n"
  expect complaint("{shoulder}ring tile along 50").ends_with("nearest is along 45.0")
  expect complaint("{shoulder}ring tile along 51").ends_with("nearest is along 55.0")
}

test "a ring below a raised foot is told where it would fit" {
  expect complaint("point 20 80\npoint 90 80\nstamp tile square 10x10\nring tile 10")
    .ends_with("nearest is along 10.0")
}

test "the same ring can't be asked for twice" {
  expect complaint("{tiled}ring tile 50\nring tile 50").starts_with("line 4, line 5: ")
}

test "rings that meet in the clay are refused, even with another between them" {
  rings = "ring deep along 30\nring shallow along 40\nring deep along 70\n"
  disc = "point 0 100\npoint 5 200 corner\npoint 10 100\n"
  expect complaint("{rings}{disc}stamp deep square 4x4 depth 3\nstamp shallow square 4x4")
    == "line 1, line 3: at full depth, the rings would cut the same clay"
}

test "on a leaning wall, the message shows how the band runs past its stamp" {
  cone = "point 0 80\npoint 40 140\nstamp seed dot 4x4\n"
  expect complaint("{cone}ring seed along 20\nplain along 22 30").contains(" to 22.1, reaches")
}
