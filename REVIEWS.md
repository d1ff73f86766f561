# Reviews

## 2027-01-08, at 3472fcf

### Bugs, worst first

**1. A bottle with no layout gets a nearly empty ring that it doesn't need.**

    point 0 270
    point 160 280
    point 256 40
    point 320 50
    stamp s dot 7x7

- Right answer: every ring is at least half full. NOTES.md calls a sparser one "a last resort", and
  this pot has a plan without one. Add `plain along 0 6`, which only takes room away, and the
  program prints it: still 37 rings, in runs of 48, 96, 48, 24 and 12, each at least half full.
- What it did: 18 rings of 90, then **a ring of 6 where 83 fit**, and then runs of 48, 24 and 12.
  That's ring 19, along 192, with a least gap of 118.2 mm. It leaves an almost bare stripe on the
  shoulder, with no warning.
- README.md allows that the search may miss the best plan, but this breaks a rule. At least 17 of
  4,000 random bottles, with one stamp and the default settings, had such a needless ring.

**2. Near the middle of a lid, slanting neighbors are closer than the gap.** This is minor.

    symmetry 2
    gap 9
    margin 0
    point 0 100
    point 1 2
    stamp s square 2x8 turn 2
    ring s along 42 count 2

- Right answer: the ring is refused. NOTES.md says that "between slanting neighbors, the gap is kept
  in every direction, and not just around the pot". Each stamp is centered 8 mm from the axis and
  reaches 4 mm toward it, so they're 8.0 mm apart across the lid.
- What it did: it accepted the ring, and printed a least gap of 10.0.
- I only saw the gap broken with a count of 2 and a gap of 9 mm or more. Nothing overlapped.

### Known gaps, for the owner to decide
NOTES.md or README.md admits each of these. The first two go against rule 11, that a layout which
could be kept is never refused.
- **A slanting stamp is counted short, even on a plain mug.** With `point 0 80`, `point 100 80` and
  `stamp s leaf 5x11 turn 60`, `ring s 50 count 18` gets "at most 12 fit there". But 18 would leave
  2.2 mm, and the gap is 2. Left to itself, the program plans rings of 12, with 8.9 mm between leaves.
- **A thin slanting stamp can be refused on a whole pot.** With `point 0 100`, `point 40 70`,
  `point 80 100` and `stamp s square 2x20 turn 45`, `ring s 40` gets "s fits nowhere on this pot".
  The wall under it there departs from flat by 0.54 mm, and its depth is 1.
- **A ring may go where no hand can press it.** A `dot 4x4` is accepted at the bottom of a groove
  that's 6 to 8 mm wide and 30 mm deep.
- **A stamp may come out through the base.** `margin 0`, `point 0 200`, `point 20 60`,
  `stamp s dot 4x4 depth 3` and `ring s along 3` are accepted. That presses 3 mm down into a wall
  that's 0.8 mm above the table.
- **A shape with no area is planned like any other.** `shape z 0,0 1,0 1,1 1,0` gets a ring of 18 on
  the mug, whose outlines enclose nothing.

### What else I tried, and found sound
- 3,000 random pots (28,526 rings), mostly with turned stamps, against a 3D model of my own:
  flatness, margins, gaps between rings, neighbors at full depth, and cutting other parts of the wall.
- 2,500 layouts made from the program's own plans. None was refused with the plan's counts, and each
  accepted one kept its rings and nested. 5,000 more on pleated walls gave no crash or slow run.
- 11,000 upright walls with several stamps, none of which got a sparse ring.
- Both drawings of two turned pots, by eye. They agree with the table, and turn the right way.
- Markup and control characters in names, a stamp named `along`, odd turns and counts, repeated
  points, a file from a pipe, links in the folder, and a full disk for the output.
- Large inputs, at a symmetry of 1 or 2. The slowest, 30 stamps on a 600 mm pot, took 20 s.

## 2027-01-08, again, at 51393ec

The code is the same as above, so those bugs and gaps are still open.

### Bugs, worst first

**1. A plate's picture has no impressions in it.**

    point 0 140
    point 12 260
    stamp seed dot 4x4

- Right answer: a picture that shows the pattern. SPEC.md asks for "an SVG of the decorated pot", and
  rule 6 in NOTES.md says that the picture shows the same rings as the plan.
- What it did: it planned 7 rings and 546 impressions, and drew **none of them**, with no warning.
  pot.svg is a bare dark oval, with seven labels that point at nothing. The table and the wheel have
  the rings.
- A bowl with a wide rim loses its upper rings too. With `point 0 70`, `point 50 150 corner`,
  `point 56 220` and `stamp t triangle 9x8`, rings 7 and 8 have no impressions in pot.svg.
- README.md only says that the marks "that face you" are tested. Nothing tells the potter that a
  whole ring may be out of sight, and she can't choose another view.

**2. Ten tall, narrow stamps take minutes to plan.**

    symmetry 2
    point 0 250
    point 300 600
    point 550 300
    point 700 350
    stamp s0 square 2x40 depth 4
    stamp s1 square 3x41 depth 4
    # and so on, a millimeter more each way, up to
    stamp s9 square 11x49 depth 4

- Right answer: a plan in seconds. It has only 17 rings. Add an eleventh stamp, `stamp seed dot 4x4`,
  and the program plans 22 rings in 7 s.
- What it did: the release build took **112 s**, and 207 s with `-s 1`, before it printed anything.
  With `-s 6` it took 13 s.
- It doesn't need a low symmetry. With the default settings, the pot in test/large.sh and six such
  stamps, from 2x80 to 7x85, it took 314 s. Nor does it need tall stamps: on that pot, ten dots of 2
  to 10 mm with `gap 60` and `symmetry 1` were still running when I stopped them at 200 s.

**3. A listed zone can be too short for the ring that it was found for.** This is minor.

    point 0 96
    point 10 138
    stamp s dot 8x11
    only s along 5.5 17.6

- Right answer: one ring of 30. Without the last line, the program plans that ring, and lists the
  stamp's zone as "5.5 to 17.6". So the line allows all that the report says the stamp needs.
- What it did: "your layout leaves this pot plain", and then "s: 5.5 to 17.6 (not used)". With 17.7
  in the `only` line, the ring is back.
- Of 4,727 random pots with one stamp, copying all of its zones into `only` lines left 24 plain, and
  670 more with fewer rings.

### A known gap, for the owner to decide
- **On a plain mug, the potter's own ring may be made sparse without need.** README.md admits it, but
  NOTES.md says that an upright wall only has a sparse ring if her lines force it. Take `point 0 124`,
  `point 70 124`, stamps `a square 10x6`, `b square 3x5` and `c square 7x14`, `ring b 47 count 48` and
  `ring b 34`. The second ring gets 24 where 72 fit. With `count 48` on it, no ring is sparse, though
  the wall below it stays bare. I found 10 such cases in 40,000 random layouts.

### What else I tried, and found sound
- Rule 13, against a build from before `turn` (d16d842): 3,000 random files got the same output and
  drawings, byte for byte, and as quickly.
- 1,500 random files, each changed in ways that shouldn't matter: the turns' signs, a quarter turn
  with the sides swapped, the layout's lines reordered, a raised foot, and `-s` for `symmetry`. The
  plan never changed. Dropping a count, a plain stretch, the gap or the margin never got one refused.
- 20,000 layouts on upright walls, against a model of my own. All 515 refusals to nest were right.
- 4,931 plans, given back as `ring` lines. The program found room for another ring in none.
- 2,500 crowded layouts with deep stamps on round bellies, none of which crashed or took a second.
- The drawings of a lid, two bowls and a very deep stamp, by eye. Line endings, odd Unicode and
  numbers, a file given twice over, bad command lines, and three runs at once into one folder.
- 2,400 points, a shape with 20,000 corners, 8,000 `only` lines and 55 `ring` lines. The slowest of
  those took 21 s.
