# Notes

## Rules that must always hold
1. No ring ends with half a space. It holds a whole number of evenly spaced impressions, and that
   number is a multiple of my symmetry.
2. No two impressions overlap, in one ring or in two. That holds at a band's narrow edge, and in the
   clay with every stamp pressed to its full depth.
3. My stamps are never resized.
4. A stamp is only used where the wall is flat enough for it, and a zone that's too curved for every
   stamp stays plain.
5. No stamp, at its full depth, cuts or comes out through another part of the wall.
6. Neighboring rings nest, and the pattern lines up from foot to neck.
7. The table, the picture and the wheel show the same rings, with a mark for every impression, and
   each at the turn that I gave its stamp.
8. I can see every ring in the picture, or its label tells me that I can't.
9. My layout is kept, or my file is refused. Every ring that I ask for has my stamp, place and
   count, no band reaches into a plain stretch, and no stamp is added where my lines forbid it.
10. I'm never refused a count or a place that plainly fits, or a layout that some plan could keep
    along with the rules above.
11. Without layout lines, a ring is only under half full when there's no other way.

## Other rules that a user would notice

### Where a stamp fits
- A stamp is a rigid, flat rectangle, whatever its shape, so even a dot needs a taller band at
  `turn 45`. It's pressed straight in, and all of it has to land on the wall, so no corner hangs
  past a rim or a shoulder that it can't reach.
- A stamp is only as thick as it's deep, so a ring may go in a gourd's waist or under a flared lip.
  It may be deeper than the clay is thick, or reach below the base, but never to the pot's axis.
- Every ring is centered on a whole millimeter along the wall. On a leaning or curved wall, its band
  runs past the stamp on the side where the pot widens, as far as the corners land.
- A slanting stamp's band, and its distance from other rings and other parts of the wall, are those
  of the upright box around it.
- Flatness is judged under a slanting stamp's own rectangle, and about 0.1 mm above and below it.
  For other stamps, it's judged over the whole band at its narrowest radius. Either way, a stamp
  that would only just fit may be refused.
- A ring can slide along any one of its stamp's listed zones. Two zones may overlap at a shoulder,
  where the stamp can hang a little way over from either side, but can't lie across.

### How many fit in a ring
- A ring is full when it has as many as fit, both on the surface and at full depth.
- A stamp that doesn't slant is counted at its band's narrow edge, and also gets any count at which
  its own corners leave 0.1 mm more than the gap.
- A slanting count may be refused if it has less than 0.1 mm to spare or if, in a hollow, it only
  just stays apart at full depth.
- For slanting stamps, the least gap is about 0.02 mm short before it's rounded, and shorter in a
  sparse ring on a curved wall.

### Which rings are chosen
- From one ring to the next, the count stays the same, or is multiplied or divided by a whole
  number. That and the stagger carry on across a plain zone.
- The search prefers snug rings, small jumps in count and using every stamp, but it may leave a
  stamp out. The same file always gives the same plan.
- Counts are chosen first, and the stagger last. So room is only left unused where no ring could be
  added and still nest, however all the rings were then staggered.
- Two rings are kept as far apart as their stamps need at full depth, however they're staggered: a
  straight line has to pass between them in the pot's cross section. So beside a shoulder, or on a
  curve with a small gap, they may be more than the gap apart, and part of a zone may stay plain.
- Rings are placed from the foot up. Where a rim is only thick enough for rings on one side, it's
  mostly the underside that gets them, unless that would take a sparse ring.
- A pot that no stamp fits isn't an error. It's drawn plain, and its wheel has no tracks. The
  layout is only blamed for a plain pot if some stamp fits.

### The pot's file
- Each point has to be higher than the last, so a level shoulder needs a slight rise. The wall never
  bulges past the measurements, so measure the widest and narrowest places.
- An outline that retraces itself, such as `0,0 1,0 1,1 1,0`, is accepted.
- A turn is shown as it's given, so -180 and 180 look alike but keep their signs. `+30` is read as
  30, and `30.0` is a mistake, as it is for a count.
- A place can't be negative, but may be more than 2000. A stretch that's wholly past the lip, or
  below a raised foot, covers nothing and isn't a mistake. A ring below a raised foot is one whose
  stamp doesn't fit there.
- On a wall that's nearly level, a height marks a place only roughly. `along` is exact.
- Only one mistake is reported at a time. `nearest is along ...` is measured from the ring's center,
  after rounding. For counts that can't nest, it names the lowest run of the potter's rings that
  can't, leaving out any ring at either end that makes no difference.

### The drawings
- A view hides a ring unless the middle of some impression is in sight, with at least a tenth of its
  true area. So a dish whose rings are nearly edge on is shown from below too.
- The view from below is from straight below, unless a slanting one shows more of the hidden rings,
  or as many and more plainly. It's at the same scale, and only labels rings that the usual view
  hides. A ring that's out of sight is labeled beside the usual view.
- A label's line ends beside its ring. From below, or where a rim is in front of that place, it ends
  in a dot on one of the ring's impressions.
- A run that fails or is killed while it saves may leave wheel.svg empty. Runs that save in the same
  folder take turns, and a drawing never replaces the pot's own file.
