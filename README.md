# Bands Around a Pot

This program plans rings of stamps around a pot, so that no ring ends with half a space. You give it
your pot's measurements and your stamps. It finds where the wall is flat enough for each stamp,
fills that with rings that close evenly, and staggers them so that their motifs nest. It prints the
plan, and saves a picture of the pot and a dividing wheel to mark it by.

## A first pot
This is examples/cup.pot. Each `point` is a height and a diameter, and each `stamp` has a name, a
shape and a size. All lengths are in millimeters.

    name Little cup

    point 0 60
    point 30 78
    point 60 82

    stamp willow leaf 8x14
    stamp seed dot 4x4

Run these commands in this folder. The first builds the program, and you only need it once.

    stet release -o out/bands
    out/bands examples/cup.pot tmp/cup

The second saves pot.svg and wheel.svg in tmp/cup, replacing any earlier ones, and prints the plan:

    Little cup: 6 rings, 198 impressions, symmetry 6, every count a multiple of 18

    ring  stamp   count  on the spokes  height  along wall  least gap
       6  seed       36  space            52.5        54.0        3.1
       5  seed       36  impression       45.5        47.0        3.1
       4  seed       36  space            37.5        39.0        2.9
       3  seed       36  impression       30.6        32.0        2.8
       2  seed       36  space            23.7        25.0        2.5
       1  willow     18  impression       12.2        13.0        3.2

    Where each stamp fits, in mm along the wall from the foot:
      willow: 5.9 to 56.1
      seed: 5.9 to 56.1

To try another symmetry, whatever the file says, run this:

    out/bands examples/cup.pot tmp/cup --symmetry 8

### Reading the table
Each row is a ring, and the top ring comes first, as it does on the pot. So this cup starts with 18
willow leaves, whose middles are 12.2 mm above the table.
- The **count** is the number of impressions in the ring. It's always a multiple of the symmetry.
- With a symmetry of 6, six evenly spaced **spokes** run up the pot. On each spoke, a ring has the
  middle of an impression or the middle of a space, and that's what lines the pattern up.
- The **height** is that of the ring's middle above the table. **Along wall** is the same place, as
  a tape laid up the side from the foot would give it.
- The **least gap** is the clay that's left between two neighbors in the ring, on the surface. The
  strip of wall that a ring takes is its band, and the gap is measured around the band's narrow
  edge. If only the stamps' own corners keep the gap, as when they're wide and the wall leans, it's
  measured there. Between slanting neighbors, it's the shortest way over the wall.

The last lines list the zones where each stamp fits. They say `(not used)` if it got no ring.

### Using the wheel
1. Print wheel.svg at full size, and check its 50 mm bar with a ruler. If you shrink it to fit, the
   angles stay right, but the pot's foot may then cover the tracks.
2. Stand the pot on the circle that's marked "foot", and don't turn it until every ring is marked.
3. Find a ring in the key under the wheel, which gives its height and the letter of its track. The
   cup's willow leaves are on track A.
4. Carry each tick of that track up the wall to that height, and mark the clay there.
5. Press the stamp with its middle on each mark.

You can press each stamp all the way in, by its depth from where it first touches. Down there,
impressions may touch, but they don't cut the same clay, or come out through another part of the
wall. So rings keep back from a sharp shoulder, and a narrow neck takes fewer of a deep stamp.

### Looking at the picture
pot.svg shows the decorated pot. If the usual view hides a whole ring, as on a plate or under a rim,
the pot is shown from below as well. Each label points at its ring in a view that shows it, or else
ends with `, out of sight`.

## The pot's file
Lengths may be up to 2000 mm, and `#` starts a comment. examples/ has five more pots, and
examples/mug.pot has a shape of its own.

| Line | What it says |
|-|-|
| `point HEIGHT DIAMETER` | A measurement of the outside. Give two or more, from the foot up. The wall curves smoothly through each, unless you add `corner`. |
| `stamp NAME SHAPE WIDTHxHEIGHT` | A stamp, at least 1 mm each way. Add `depth MM` if it reaches more or less than 1 mm into the clay. A deeper stamp can go on a tighter curve, but needs more room in the clay. Add `turn DEGREES` to hold it turned. |
| `shape NAME X,Y X,Y X,Y ...` | A shape of your own, by its corners, in any units, with y running up. The outline may cross itself, but the corners can't all lie on one straight line. Put it before its stamp. |
| `symmetry NUMBER` | Every count is a multiple of this, from 1 to 360. The default is 6. |
| `gap MM` | The least clay between impressions, on the surface. The default is 2. |
| `margin MM` | What's left plain at the foot and the lip, measured along the wall. The default is 5. |
| `name WORDS` | The drawings' title. |

The stock shapes are dot, ring, square, diamond, triangle, chevron, arch, leaf, drop, star and
rosette.

### Turning a stamp
Put `turn DEGREES` after a stamp's size, before or after any `depth`. examples/wreath.pot has a
wreath of slanting leaves, and teeth that hang from the lip.

    stamp willow leaf 9x16 turn 30
    stamp fang triangle 9x8 turn 180

DEGREES is a whole number from -180 to 180, and the size is still that of the stamp held upright.
It's turned about its middle in all its rings, clockwise as you face the wall from outside, or
counterclockwise for a negative number. To use one stamp two ways, list it under two names.

The picture and the wheel's key show it turned, and say by how much. A tick is still the middle of
an impression. If any ring is turned, the table ends with a column of turns.

The stamp's whole rectangle turns with it, so it may need a taller band, or fit in other places. It
slants unless its turn is a multiple of 90. Slanting neighbors tuck in, with the tip of one above
the tail of the next, and still keep your gap. A count fits whenever they leave 0.1 mm more than
that, and don't meet at full depth.

### Laying out the design
Give any number of these lines, anywhere in the file. examples/jug.pot uses all three.

    plain 48 62
    ring flower 85 count 18
    only tooth along 0 30

| Line | What it says |
|-|-|
| `plain FROM TO` | Keep this stretch bare. A band may touch its edge. |
| `ring STAMP PLACE` | A ring of your own, centered on the nearest whole millimeter along the wall, or the lower on a tie. Add `count N`, or let the program choose. That stamp is then used just in your rings, unless it has an `only` line too. |
| `only STAMP FROM TO` | The program may add this stamp only where its whole band is in such a stretch. A stamp's stretches join where they touch or overlap. `plain` outranks this, and it doesn't limit your own rings. |

Places are heights from the table. Put `along` before the numbers to measure along the wall from the
foot. TO may be past the lip, by any amount. "Where each stamp fits" lists all of a stamp's zones,
whatever these lines say. Each is rounded outward to the tenth, so an `only ... along` line that's
copied from it allows every ring in it.

The program fills the rest wherever a ring can nest, even if it has to be sparse, as when a 6 joins
your 18 to your 24. Then each of your rings, from the foot up, gets an impression on the spokes if
all the rings can still nest.

It never moves, drops or recounts a ring of yours. It refuses the file, and names the lines, if:
- a ring is past the lip, or its stamp doesn't fit there, in which case it gives the nearest center;
- a count isn't a multiple of the symmetry, or is too many, in which case it gives the most that fit;
- a ring reaches into a plain stretch, or two are within the gap or would cut the same clay;
- your counts can't nest, whatever rings it puts between them.

### Exit codes
It exits with 1 for a mistake in the file, 2 for a bad command line or a file that it can't read,
and 3 if it can't write.

## How sure it is
**These things are proved** for every pot:
- A ring's marks are evenly spaced, all the way round, and line up on the spokes.
- When two rings nest, each impression of the sparser one is opposite the middle of a space in the
  other.
- The least gap, as the program measures it, is never less than your `gap` before it's rounded.
- A stamp that doesn't slant is planned at its true size.

**Every plan is checked** before anything is drawn, and the program would stop if one failed. It's
proved that in a plan that passes:
- Every count is a multiple of the symmetry, and each ring nests with the next.
- Every band holds its whole stamp, is inside the margins, and is at least the gap from the others.
- The wall under each stamp departs from flat by no more than the stamp's depth.
- As the program measures them, neighbors leave the gap, and no two impressions cut the same clay at
  full depth.
- Your own rings are there as you asked, plain stretches are bare, and `only` lines are kept.

**The rest is only tested,** mostly on generated pots, against slow models or by reading the
drawings back:
- The measuring that those proofs rely on is only tested. That's reading your file, tracing the wall
  at each tenth of a millimeter, finding your places and each band on it, tilting a stamp to lie
  there, and working out the clay that it cuts. It's also the arc under a stamp, the circle under
  its corners, and the room that a slanting stamp takes.
- Tests show that no stamp comes out through another part of the wall, or lies across a fold in it.
- Tests show that a plan is found, that it has no room for another ring, and that you aren't refused
  a place, a count or a layout that plainly fits. Without layout lines, a ring is only under half
  full if there's no other way. The proofs alone would allow a program that left every pot plain.
- Tests show that the table, the picture and the wheel agree with the plan, and that a failed,
  killed or simultaneous run never leaves the drawings of two different plans.

**You could meet these limits:**
- Nothing checks that there's room for a stamp's handle, or knows where the pot's inside and base
  are.
- Near the middle of a lid or a plate, the straight way between two impressions can be less than
  your `gap`, since it's measured around the pot unless the stamp slants. A very sparse ring of
  slanting stamps may also have a shortcut outside its band.
- The least gap is printed to the nearest tenth, so it can read up to 0.05 mm high.
- A stamp or a count that would only just fit may be refused.
- The search may miss the handsomest plan. With layout lines, it may also miss a way to avoid a ring
  that's under half full.
- A large pot with many tall, narrow stamps can take minutes to plan.
