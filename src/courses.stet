// The ways that a stack of rings can go up the wall. Every stack has to take in each pin, and the
// pins divide the other bands into legs.
import ./lengths { Length }
import ./obstacles { Obstacle }
import ./rhythm { Count }
import ./zones { Band }

// Pins may leave room in which no ring can nest. Passing over room is far worse than putting sparse
// rings in it, and counts as this many of them.
const unused_room = 10_000.0

// A band that has to have a ring.
pub data Pin {
  band: Band,
  count: Count?,            // none if the search may choose it
  fallback: Count? = none,  // a count that's known to nest with the other pins' fallbacks
}

pub fn Pin.takes(self, count: Count) -> Bool { @count is none or @count == count }

// The bands from one pin up to the next, or the last leg, which ends at the lip and has no `pin`.
pub data Leg {
  end: Size,  // the position that's just past its bands, which is the pin's
  top: Size,  // the highest that any band before `end` reaches
  pin: Pin?,
}

// The bands are the pins' and those that are clear of them, in order of their lower edges.
pub type Course {
  pub readonly bands: List<Band>,
  pub readonly legs: List<Leg>,
  pub readonly gap: Length,
}

// `allowed` are the bands where a ring may be added. The pins have to be clear of one another.
pub fn Course.new(allowed: [Band], pins: [Pin], gap: Length) -> Course {
  var bands = allowed.filter(band => pins.all(pin => pin.band.is_clear_of(band, gap)))
  bands.append(pins.map(pin => pin.band))
  bands.sort_by_int(band => band.low)

  var legs = List<Leg>(), top = 0
  for index, band in bands {
    if pins.first_where(each => each.band == band) is some(pin) {
      legs.push(Leg { end: index, top, pin })
    }

    top = max(top, band.high)
  }

  legs.push(Leg { end: bands.size, top, pin: none })
  Course { bands, legs, gap }
}

// Returns the leg that has the band at a position, or ends there.
pub fn Course.leg_at(self, position: Size) -> Leg {
  @legs[@legs.partition_point(leg => leg.end < position)]
}

pub fn Course.pin_at(self, position: Size) -> Pin? {
  leg = @leg_at(position)
  if leg.end == position { leg.pin } else { none }
}

// Returns the position of the first band that's at least the gap above this one.
pub fn Course.first_above(self, band: Band) -> Size {
  @bands.partition_point(above => above.low < band.high + @gap)
}

// The bands that could come next, by their positions. `capacity` is the largest of theirs. `waste`
// is the cost of going straight to the end of the leg, in sparse rings.
pub data Successors { bands: List<Size> = [], capacity: Size = 0, waste: F64 = 0.0 }

// Finds the leg's bands from `first` on that no obstacle rules out, but not so high that another
// ring would fit below them. The leg's pin can always come next too.
pub fn Course.successors(self, first: Size, ahead: [Obstacle]) -> Successors {
  end = @leg_at(first).end
  var next = Successors {}, ceiling = Int.max_value()
  for index in first..end {
    if @bands[index].low >= ceiling { break }
    if ahead.any(obstacle => obstacle.rules_out(@bands, index)) { continue }
    ceiling = min(ceiling, @bands[index].high + @gap)
    next.bands.push(index)
  }

  // Without pins, a ring of the symmetry's count always nests, so no room is ever left.
  if not next.bands.is_empty() {
    next.waste = if @legs.size > 1 { unused_room } else { F64.infinity() }
  }

  if end < @bands.size { next.bands.push(end) }
  for index in next.bands { next.capacity = max(next.capacity, @bands[index].capacity) }

  next
}
