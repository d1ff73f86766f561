# Reviews

## 2027-01-08, at 3472fcf

### Bugs, worst first

**1. A bottle with no layout gets a nearly empty ring that it doesn't need.**

    point 0 270
    point 160 280
    point 256 40
    point 320 50
    stamp s dot 7x7

- Right answer: every ring is at least half full. NOTES.md calls a sparser one "a last resort", and
  this pot has a plan without one. Add `plain along 0 6`, which only takes room away, and the
  program prints it: still 37 rings, in runs of 48, 96, 48, 24 and 12, each at least half full.
- What it did: 18 rings of 90, then **a ring of 6 where 83 fit**, and then runs of 48, 24 and 12.
  That's ring 19, along 192, with a least gap of 118.2 mm. It leaves an almost bare stripe on the
  shoulder, with no warning.
- README.md allows that the search may miss the best plan, but this breaks a rule. At least 17 of
  4,000 random bottles, with one stamp and the default settings, had such a needless ring.

**2. Near the middle of a lid, slanting neighbors are closer than the gap.** This is minor.

    symmetry 2
    gap 9
    margin 0
    point 0 100
    point 1 2
    stamp s square 2x8 turn 2
    ring s along 42 count 2

- Right answer: the ring is refused. NOTES.md says that "between slanting neighbors, the gap is kept
  in every direction, and not just around the pot". Each stamp is centered 8 mm from the axis and
  reaches 4 mm toward it, so they're 8.0 mm apart across the lid.
- What it did: it accepted the ring, and printed a least gap of 10.0.
- I only saw the gap broken with a count of 2 and a gap of 9 mm or more. Nothing overlapped.

### Known gaps, for the owner to decide
NOTES.md or README.md admits each of these. The first two go against rule 11, that a layout which
could be kept is never refused.
- **A slanting stamp is counted short, even on a plain mug.** With `point 0 80`, `point 100 80` and
  `stamp s leaf 5x11 turn 60`, `ring s 50 count 18` gets "at most 12 fit there". But 18 would leave
  2.2 mm, and the gap is 2. Left to itself, the program plans rings of 12, with 8.9 mm between leaves.
- **A thin slanting stamp can be refused on a whole pot.** With `point 0 100`, `point 40 70`,
  `point 80 100` and `stamp s square 2x20 turn 45`, `ring s 40` gets "s fits nowhere on this pot".
  The wall under it there departs from flat by 0.54 mm, and its depth is 1.
- **A ring may go where no hand can press it.** A `dot 4x4` is accepted at the bottom of a groove
  that's 6 to 8 mm wide and 30 mm deep.
- **A stamp may come out through the base.** `margin 0`, `point 0 200`, `point 20 60`,
  `stamp s dot 4x4 depth 3` and `ring s along 3` are accepted. That presses 3 mm down into a wall
  that's 0.8 mm above the table.
- **A shape with no area is planned like any other.** `shape z 0,0 1,0 1,1 1,0` gets a ring of 18 on
  the mug, whose outlines enclose nothing.

### What else I tried, and found sound
- 3,000 random pots (28,526 rings), mostly with turned stamps, against a 3D model of my own:
  flatness, margins, gaps between rings, neighbors at full depth, and cutting other parts of the wall.
- 2,500 layouts made from the program's own plans. None was refused with the plan's counts, and each
  accepted one kept its rings and nested. 5,000 more on pleated walls gave no crash or slow run.
- 11,000 upright walls with several stamps, none of which got a sparse ring.
- Both drawings of two turned pots, by eye. They agree with the table, and turn the right way.
- Markup and control characters in names, a stamp named `along`, odd turns and counts, repeated
  points, a file from a pipe, links in the folder, and a full disk for the output.
- Large inputs, at a symmetry of 1 or 2. The slowest, 30 stamps on a 600 mm pot, took 20 s.
