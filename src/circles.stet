// How upright stamps share out one circle around the pot.
import ./lengths { Breadth }
import ./walls { Radius }

// Pi is rounded down, so that no ring counts on clay that isn't there.
fn circumference(radius: Radius) -> Size { radius * 628_318 / 100_000 }

// Returns how many stamps of this width fit, with the gap after each.
pub fn capacity(width: Breadth, gap: Size, radius: Radius) -> Size {
  // That many stamps at their full width, with a gap after each, don't reach all the way around.
  claim result * (width + gap) * 100_000 <= 2 * 314_159 * radius

  // Nor do the arcs that they cover, though one more would.
  claim every count in 1..=result { leaves_clay(gap, count, width, radius) }
  claim not leaves_clay(gap, result + 1, width, radius)

  if width > 2 * radius { return 0 }
  circumference(radius) / (arc_under(width, radius) + gap)
}

// A flat stamp covers a little more than its own width of a round wall.
fn arc_under(width: Breadth, radius: Radius) -> Size {
  require width <= 2 * radius

  claim result >= width
  claim arc_over(width, radius) == result

  arc = F64(2 * radius) * (F64(width) / F64(2 * radius)).asin()
  arc.ceil().to_int(width, 2 * width) else panic("an arc is 1 to 1.58 times as long as its chord")
}

// Returns the clay that's left after each of `count` stamps.
pub fn clay_between(count: Int, width: Breadth, radius: Radius) -> Int {
  require count >= 1, width <= 2 * radius

  claim every clay: Int { leaves_clay(clay, count, width, radius) == (clay <= result) }
  claim every clay in 0..=result { has_length_for(count, width + clay, radius) }

  circumference(radius) / count - arc_under(width, radius)
}

// The rest is what the claims mean.

// The arc over a chord, rounded up to the micrometer. Half the chord is the sine of half its angle,
// times the radius. No proof looks inside the arcsine.
spec fn arc_over(chord: Breadth, radius: Radius) -> Int? {
  (F64(2 * radius) * (F64(chord) / F64(2 * radius)).asin()).ceil().to_int()
}

// Whether each of `count` equal shares of a circle holds the arc under a stamp, and `clay` besides.
pub spec fn leaves_clay(clay: Int, count: Int, width: Breadth, radius: Radius) -> Bool {
  if count < 1 or width > 2 * radius { return false }
  arc_over(width, radius) is some(arc) and count * (arc + clay) * 100_000 <= 2 * 314_159 * radius
}

// Whether a circle is as long as `count` of these lengths, end to end.
pub spec fn has_length_for(count: Int, length: Int, radius: Int) -> Bool {
  count * length * 100_000 <= 2 * 314_159 * radius
}
