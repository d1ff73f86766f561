# Bands Around a Pot

Give it your pot's profile and your stamps. It finds the zones that are flat enough for each stamp,
fills them with rings that close evenly, and staggers each ring so that it nests with the next.

    stet release -o out/bands
    out/bands examples/jar.pot tmp/jar
    out/bands examples/jar.pot tmp/jar --symmetry 8

It prints the plan, and saves two drawings in the folder that you name, replacing earlier ones:
- **pot.svg** is the decorated pot. If the usual view hides a whole ring, as on a plate or under a
  rim, the pot is shown from below as well. Each label points at its ring in a view that shows it,
  or else ends with `, out of sight`.
- **wheel.svg** is the dividing wheel. Print it at full size and stand the pot on it. Its key gives
  each ring's track and its height, both from the table and along the wall from the foot. Each tick
  on that track is the middle of an impression. If you shrink it to fit, the angles stay right,
  but the pot's foot may then cover the tracks.

The plan's **least gap** is the clay that's left between two neighbors in a ring, measured around
the pot at the band's narrow edge, on the surface. If only the stamps' own corners keep the gap, as
when they're wide and the wall leans, it's measured there. Between slanting neighbors, it's the
shortest way over the wall from one to the next.

You can press each stamp all the way in, by its depth from where it first touches. Down there,
impressions may touch, but they don't cut the same clay, or come out through another part of the
wall. So rings keep back from a sharp shoulder, and a narrow neck takes fewer of a deep stamp.

With a symmetry of 6, six spokes run up the pot. On each spoke, every ring has the middle of an
impression or the middle of a space, and that's what lines the pattern up.

## The pot's file
Lengths are in millimeters, up to 2000, and `#` starts a comment. examples/ has five more.

    name Tea bowl
    point 0 50
    point 30 105 corner
    point 80 110
    shape flag 0,0 4,2 0,4
    stamp pennant flag 9x9
    stamp daisy rosette 16x16 depth 1.5

| Line | What it says |
|-|-|
| `point HEIGHT DIAMETER` | A measurement of the outside. Give two or more, from the foot up. The wall curves smoothly through each, unless you add `corner`. |
| `stamp NAME SHAPE WIDTHxHEIGHT` | A stamp, at least 1 mm each way. Add `depth MM` if it reaches more or less than 1 mm into the clay. A deeper stamp can go on a tighter curve, but needs more room in the clay. Add `turn DEGREES` to hold it turned. |
| `shape NAME X,Y X,Y X,Y ...` | A shape of your own, by its corners, in any units, with y running up. The outline may cross itself, but the corners can't all lie on one straight line. Put it before its stamp. |
| `symmetry NUMBER` | Every count is a multiple of this, from 1 to 360. The default is 6. |
| `gap MM` | The least clay between impressions, on the surface. The default is 2. |
| `margin MM` | What's left plain at the foot and the lip. The default is 5. |
| `name WORDS` | The drawings' title. |

The stock shapes are dot, ring, square, diamond, triangle, chevron, arch, leaf, drop, star and
rosette.

### Turning a stamp
Put `turn DEGREES` after a stamp's size, before or after any `depth`. examples/wreath.pot has a
wreath of slanting leaves, and teeth that hang from the lip.

    stamp willow leaf 9x16 turn 30
    stamp fang triangle 9x8 turn 180

DEGREES is a whole number from -180 to 180, and the size is still that of the stamp held upright.
It's turned about its middle in all its rings, clockwise as you face the wall from outside, or
counterclockwise for a negative number. To use one stamp two ways, list it under two names.

The picture and the wheel's key show it turned, and say by how much. A tick is still the middle of
an impression. If any ring is turned, the table ends with a column of turns.

The stamp's whole rectangle turns with it, so it may need a taller band, or fit in other places.
Slanting neighbors tuck in, with the tip of one above the tail of the next, and still keep your gap.
A count fits whenever they leave 0.1 mm more than that, and don't meet at full depth.

### Laying out the design
Give any number of these lines, anywhere in the file. examples/jug.pot uses all three.

    plain 48 62
    ring flower 85 count 18
    only tooth along 0 30

| Line | What it says |
|-|-|
| `plain FROM TO` | Keep this stretch bare. A band may touch its edge. |
| `ring STAMP PLACE` | A ring of your own, centered on the nearest whole millimeter along the wall, or the lower on a tie. Add `count N`, or let the program choose. That stamp is then used just in your rings, unless it has an `only` line too. |
| `only STAMP FROM TO` | The program may add this stamp only where its whole band is in such a stretch. A stamp's stretches join where they touch or overlap. `plain` outranks this, and it doesn't limit your own rings. |

Places are heights from the table. Put `along` before the numbers to measure along the wall from the
foot. TO may be past the lip, by any amount. "Where each stamp fits" lists all of a stamp's zones,
whatever these lines say. Each is rounded outward to the tenth, so an `only ... along` line that's
copied from it allows every ring in it.

The program fills the rest wherever a ring can nest, even if it has to be sparse, as when a 6 joins
your 18 to your 24. Then each of your rings, from the foot up, gets an impression on the spokes if
all the rings can still nest.

It never moves, drops or recounts a ring of yours. It refuses the file, and names the lines, if:
- a ring is past the lip, or its stamp doesn't fit there, in which case it gives the nearest center;
- a count isn't a multiple of the symmetry, or is too many, in which case it gives the most that fit;
- a ring reaches into a plain stretch, or two are within the gap or would cut the same clay;
- your counts can't nest, whatever rings it puts between them.

### Exit codes
It exits with 1 for a mistake in the file, 2 for a bad command line or a file that it can't read,
and 3 if it can't write.

## How sure it is
**Proved:**
- A ring's marks are evenly spaced, including the step that closes it. That's as fractions of a
  turn, and making angles of them for the drawings is only tested.
- A count that's a multiple of the symmetry repeats at every spoke, and has the middle of an
  impression or of a space on each.
- Of two rings that nest, each impression of the sparser one is opposite the middle of a space, and
  none is centered directly above another.
- The least gap is never less than your `gap`, before it's rounded for printing. Unless the stamp
  slants, it's the distance from one mark to the next, less the arc under the stamp. That's around
  the band's narrow edge or, if that lacks the gap, the smallest circle under the stamp's sides.
- A stamp turned 180° is planned at its upright size, and one turned 90° with its width and height
  swapped.

**Checked on every run,** before anything is drawn. If the search ever failed the check, the program
would stop. It's proved that the check keeps the pot and the rings that it's given, and that in a
plan that passes:
- every count is a multiple of the symmetry, and each ring nests with the next;
- every band is inside the margins, and at least the gap from every other, along the wall;
- both edges of a band pass outside its stamp at true size, corners and all;
- all over a band, within the stamp's width, the wall departs from flat by no more than its depth,
  or if the stamp slants, just under its turned rectangle;
- the impressions leave the gap after each, measured as the least gap is;
- the angles that a ring's impressions take at their full depth add up to no more than a turn;
- in the pot's cross section, a straight line passes between the outlines of any two rings at their
  full depth;
- each ring that you ask for is there, with your stamp, center and count;
- no band reaches into a plain stretch;
- a ring that the program adds is wholly inside its stamp's `only` stretches, or else that stamp has
  no `ring` or `only` line.

**Where those proofs stop:**
- The wall is taken as given: a circle at each tenth of a millimeter along the profile, in whole
  micrometers. Finding a band's circles, and placing its edges between two of them, is only tested.
  They include the one just outside each edge, so the narrow edge may be taken a little too small.
- That the planner tilts each stamp to follow a leaning wall is only tested, and so is refusing a
  wall that folds back on itself.
- An arc's length comes from the library's arcsine, which they take on trust.
- Unless a stamp slants, they measure the gap in a ring around the pot. Near the middle of a lid or a
  plate, the straight way between two impressions is shorter, and can be less than your `gap`.
  Finding the smallest circle under a stamp's sides is only tested.
- A stamp slants unless its turn is a multiple of 90. The room that it then takes is only tested:
  the angle of its rectangle, the upright box around it, and the shortest way to its neighbor. That
  way is taken to be over wall like the band's, so a very sparse ring may have a shortcut outside it.
- The clay that a stamp cuts at full depth is taken as given, as an angle around the pot and an
  outline in its cross section. Working those out is only tested, to a few micrometers.
- They're about the wall inside a band. That a stamp at its full depth doesn't cut or come out
  through another part of the wall, such as the far side of a groove or a shoulder, is only tested.
  Nothing checks that there's room for its handle, or knows where the pot's inside and base are.
- They take your layout as distances along the wall. Reading your lines, turning heights into those
  distances and rounding a ring's center are only tested.
- A check that refused every ring would meet them, and so would a search that found none.

**Only tested,** mostly on generated pots:
- Against a model that presses each stamp into the wall in three dimensions: that its mark stays in
  its band, that it's deep enough, that a plainly flat wall is accepted, and that the printed gap
  is really there. At full depth, that no two impressions meet, and that a band has room for as many
  as really fit.
- Against the same model, at any turn: that a stamp's mark stays in its band, that it's deep enough,
  that no two impressions meet, and that the printed gap is there in every direction, except near
  the middle of a lid or a plate. Also that one more impression would leave less than 0.1 mm over the
  gap or would meet its neighbor, and that a slanting stamp needs little more depth than the wall
  under it asks for.
- By reading the drawings back: that the picture has each ring's own stamp, at its true size, turn
  and height, at every mark that faces you in either view, that each ring is left in sight where its
  label points, or is labeled as out of sight, that the wheel has a tick for every impression, and
  that the labels, the key and the table give each ring's turn.
- The printed table, that the listed zones allow all their rings, reading the file, and the curve
  through the measurements.
- That a failed, killed or simultaneous run never leaves the drawings of two different plans.
- That without a layout, the search always finds a plan, and leaves no room for another ring. It
  looks for a handsome plan, and may miss the best one.
- Against a model that tries every stack of rings: that without a layout, no ring is less than half
  full if the pot can be filled without one, that your counts are only refused if no plan could keep
  them, that no ring could be added and still nest, and that yours are on the spokes where they can
  be.
- On examples: each mistake's message, and that a layout gets no sparse ring that it doesn't force.
  Where your rings leave room in which nothing can nest, the search may miss a way to avoid one.
