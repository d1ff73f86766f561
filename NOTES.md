# Notes

## Open questions about the spec
- **Does the rule that a count fits with 0.1 mm to spare cover stamps that don't slant?** Here it
  does, so on a plate, 12 of `leaf 20x4` fit where their corners leave 2.3 mm, though the band's
  narrow edge would leave only 1.6. The alternative measures them at that edge alone, and allows 6.

## Rules that must always hold
1. No ring ends with half a space. It holds a whole number of evenly spaced impressions, and that
   number is a multiple of my symmetry.
2. No impression overlaps another, at its band's narrow edge or in the next ring.
3. My stamps are never resized.
4. A stamp is only used where the wall is flat enough for it, and a zone that's too curved for every
   stamp stays plain.
5. Neighboring rings nest, and the pattern lines up from foot to neck.
6. The picture and the wheel show the same rings as the plan, with a mark for every impression.
7. No stamp, at its full depth, cuts or comes out through another part of the wall.
8. With every stamp pressed to its full depth, no two impressions cut the same clay, in one ring or
   in two.
9. Every ring that I ask for is in the plan, with my stamp, place and count, or my file is refused.
10. No band reaches into a plain stretch, and the program never adds a stamp where my lines forbid
    it.
11. My layout is never refused if some plan could keep it and the rules above.
12. Every impression is drawn at the turn that I gave its stamp, and the table, picture and wheel
    agree on it.
13. I can see every ring in the picture, or its label tells me that I can't.
14. I'm never refused a count or a place that plainly fits.
15. Without layout lines, a ring is only under half full when there's no other way.

## Other rules that a user would notice
- Rings nest by their stagger, each in a band of its own. Each motif of the sparser ring sits
  opposite the middle of a space in the denser one.
- The potter chooses the symmetry.
- Flat enough means within the stamp's depth. A stamp is a rigid, flat rectangle, and the wall under
  it may depart from flat by no more than that.
- A stamp needs no room for a handle. It's only as thick as it's deep, so a ring may be planned in a
  gourd's waist, or under a flared lip, with only a few millimeters to work in.
- From one ring to the next, the count stays the same, or is multiplied or divided by a whole
  number. That's the common rhythm, and it and the stagger carry on across a plain zone.
- Room that the layout allows is only left unused where no ring could be added and still nest,
  however all the rings were then staggered. That holds even if the rhythm makes the ring sparse.
  But a ring that's less than half full is a last resort, though with layout lines the search
  may miss a way to avoid one.
- Counts are chosen first, and the stagger last. Then each of the potter's rings, from the foot up,
  has an impression on the spokes if all the rings can still nest.
- A place can't be negative, but may be more than 2000, since a wall can be longer than that. A
  stretch that's wholly past the lip, or below a raised foot, covers nothing and isn't a mistake. A
  ring below a raised foot is one whose stamp doesn't fit there.
- On a wall that's nearly level, a height marks a place only roughly, since the wall is kept to the
  micrometer. `along` is exact.
- `nearest is along ...` is measured from the ring's center, after rounding.
- Only one mistake is reported at a time. For counts that can't nest, it names the lowest run of the
  potter's rings that can't, leaving out any ring at either end that makes no difference.
- A ring is full when it has as many as fit, both on the surface and at full depth.
- The search prefers snug rings, small jumps in count and using every stamp, but it may leave a
  stamp out. The report says so.
- A stamp takes up its whole rectangle, whatever its shape, and the rectangle turns with it. So even
  a dot needs a taller band at `turn 45`.
- A stamp slants unless its turn is a multiple of 90. Its band, and its distance from other rings and
  other parts of the wall, are then those of the upright box around it. Flatness is judged under the
  turned rectangle itself, and about 0.1 mm above and below it.
- Slanting neighbors may tuck in. A count fits whenever their turned rectangles leave 0.1 mm more
  than the gap, by the shortest way over the wall, and don't meet at full depth. One that leaves less
  to spare may be refused.
- A stamp that doesn't slant is counted at its band's narrow edge. But on a leaning wall its corners
  land further out, and it gets any larger count at which they leave 0.1 mm more than the gap.
- The least gap is never overstated, before it's rounded to the nearest tenth. For slanting stamps
  it's about 0.02 mm short, and shorter in a sparse ring on a curved wall.
- In a hollow, a slanting stamp may be taken to sink a little further than it does, so a count that
  only just stays apart at full depth may be refused.
- A turn is shown as it's given, so -180 and 180 look alike but keep their signs. `+30` is read as
  30, and `30.0` is a mistake, as it is for a count.
- A ring is centered on a whole millimeter along the wall. On a leaning or curved wall, its band
  runs past the stamp on the side where the pot widens, as far as the corners land.
- A stamp is pressed straight in, and all of it has to land on the wall, so no corner hangs past a
  rim or a shoulder that it can't reach. Unless it slants, flatness is judged over the whole band at
  its narrowest radius. Either way, a stamp that would only just fit may be refused.
- A stamp's full depth is its whole rectangle, pressed straight in by its `depth` from where it
  first touches the wall. Down there, impressions may touch. The gap is only kept on the surface.
- The base and the inside aren't "another part of the wall". So a stamp may be deeper than the clay
  is thick, and low on a wall that leans in, it may reach below the base.
- An outline that retraces itself, such as `0,0 1,0 1,1 1,0`, is accepted.
- No ring goes where its stamp, at its full depth, would get as far as the pot's axis.
- A stamp's zones leave out any place where it would cut or come out through another part of the
  wall, as deep in a groove, under a rim or beside a sharp shoulder.
- Two rings are kept as far apart as their stamps need at full depth, however they're staggered. In
  the pot's cross section, a straight line has to pass between all that one ring's stamp sweeps and
  all that the other's does. So beside a shoulder, or on a curve with a small gap, rings may be more
  than the gap apart, and part of a zone may stay plain.
- Rings are placed from the foot up. Where a rim is only thick enough for rings on one side, it's
  mostly the underside that gets them, unless that would take a sparse ring.
- A ring can slide along any one of its stamp's listed zones. Two zones may overlap at a shoulder,
  where the stamp can hang a little way over from either side, but can't lie across.
- Margins, and the gap between rings, are measured along the wall.
- Each point has to be higher than the last, so a level shoulder needs a slight rise. The wall never
  bulges past the measurements, so measure the widest and narrowest places.
- A pot that no stamp fits isn't an error. It's drawn plain, and its wheel has no tracks. The
  layout is only blamed for a plain pot if some stamp fits.
- A view hides a ring unless the middle of some impression is in sight, with at least a tenth of its
  true area. So a dish whose rings are nearly edge on is shown from below too.
- The view from below is from straight below, unless a slanting one shows more of the hidden rings,
  or as many and more plainly. It's at the same scale, and only labels rings that the usual view
  hides. A ring that's out of sight is labeled beside the usual view.
- A label's line ends beside its ring. From below, or where a rim is in front of that place, it ends
  in a dot on one of the ring's impressions.
- The same file always gives the same plan.
- A run that fails or is killed while it saves may leave wheel.svg empty, but never beside the
  picture of another plan. Runs that save in the same folder take turns.
- A drawing never replaces the pot's own file.
