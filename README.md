# Bands Around a Pot

Give it your pot's profile and your stamps. It finds the zones that are flat enough for each stamp,
fills them with rings that close evenly, and staggers each ring so that it nests with the next.

    stet release -o out/bands
    out/bands examples/jar.pot tmp/jar
    out/bands examples/jar.pot tmp/jar --symmetry 8

It prints the plan, and saves two drawings in the folder that you name, replacing earlier ones:
- **pot.svg** is the decorated pot.
- **wheel.svg** is the dividing wheel. Print it at full size and stand the pot on it. Its key gives
  each ring's track and its height, both from the table and along the wall from the foot. Each tick
  on that track is the middle of an impression. If you shrink it to fit, the angles stay right.

With a symmetry of 6, six spokes run up the pot. On each spoke, every ring has the middle of an
impression or the middle of a space, and that's what lines the pattern up.

## The pot's file
Lengths are in millimeters, up to 2000, and `#` starts a comment. examples/ has three more.

    name Tea bowl
    point 0 50
    point 30 105 corner
    point 80 110
    shape flag 0,0 4,2 0,4
    stamp pennant flag 9x9
    stamp daisy rosette 16x16 depth 1.5

| Line | What it says |
|-|-|
| `point HEIGHT DIAMETER` | A measurement of the outside. Give two or more, from the foot up. The wall curves smoothly through each, unless you add `corner`. |
| `stamp NAME SHAPE WIDTHxHEIGHT` | A stamp, at least 1 mm each way. Add `depth MM` if it reaches more or less than 1 mm into the clay. A deeper stamp can go on a tighter curve. |
| `shape NAME X,Y X,Y X,Y ...` | A shape of your own, by its corners, in any units, with y running up. Put it before its stamp. |
| `symmetry NUMBER` | Every count is a multiple of this, from 1 to 360. The default is 6. |
| `gap MM` | The least clay between impressions. The default is 2. |
| `margin MM` | What's left plain at the foot and the lip. The default is 5. |
| `name WORDS` | The drawings' title. |

The stock shapes are dot, ring, square, diamond, triangle, chevron, arch, leaf, drop, star and
rosette.

It exits with 1 for a mistake in the file, 2 for a bad command line or a file that it can't read,
and 3 if it can't write.

## How sure it is
**Proved:** a ring's marks are evenly spaced, including the step that closes it. A count that's a
multiple of the symmetry repeats at every spoke. Of two rings that nest, no impression is centered
directly above another.

**Checked on every run,** before anything is drawn. It's proved that a plan only passes the check if:
- every count is a multiple of the symmetry;
- every band is as tall as its stamp, and has room around it for all its impressions at full width,
  with the gap after each. That holds at each tenth of a millimeter up the band;
- bands are at least the gap apart, and each ring nests with the next.

The check also refuses a band that's too curved for its stamp.

**Only tested:** reading the file; the curve through the measurements; the measure of flatness; that
a stamp's corners stay in its band (on cones); that nesting puts a motif in the middle of a space;
that the search always finds a plan and leaves no usable zone plain; and the report and both
drawings, including that stamps are drawn at their true size. The search looks for a handsome plan,
and may miss the best one.
