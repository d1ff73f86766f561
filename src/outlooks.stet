// How many sparse rings a draft still has ahead of it. The beam only sees what's below it, so it
// would drop the counts that suit a pin, a stamp or a narrow neck further up.
import ./courses { Course }
import ./pots { Symmetry }
import ./rhythm { Division }
import ./zones

// `costs` has a list for each of a course's bands, with a slot for each way to divide that band.
pub type Outlook { symmetry: Symmetry, costs: List<List<F32>> }

fn slot_of(division: Division, symmetry: Symmetry) -> Size {
  2 * (division.count / symmetry - 1) + Int(division.phase)
}

// Works down from the lip, as if no ring were an obstacle.
pub fn Outlook.new(course: Course, symmetry: Symmetry) -> Outlook {
  capacity = course.bands.map(band => band.capacity).max() else 0
  divisions = rhythm.openings(symmetry, capacity)  // These are in the order of their slots.
  sequels = divisions.map(division => {
    rhythm.sequels(division, symmetry, capacity).map(next => slot_of(next, symmetry))
  })

  // A band's `totals` are its `costs`, plus that of its own ring.
  var costs = List.filled(course.bands.size, List<F32>()), totals = copy costs
  for index, band in reverse course.bands {
    first = course.first_above(band)
    (leg, next) = (course.leg_at(first), course.successors(first, []))
    var cheapest = List.filled(divisions.size, F32.infinity())
    for later in next.bands {
      waste = F32(if later == leg.end { next.waste } else { 0.0 })
      for slot, total in totals[later] { cheapest[slot] = min(cheapest[slot], total + waste) }
    }

    pin = course.pin_at(index)
    for slot, division in divisions[..2 * (band.capacity / symmetry)] {
      var cost = if leg.pin is none { F32(next.waste) } else { F32.infinity() }
      for sequel in sequels[slot] { cost = min(cost, cheapest[sequel]) }
      costs[index].push(cost)
      totals[index].push(cost + own_cost(band, pin, division.count))
    }
  }

  Outlook { symmetry, costs }
}

fn own_cost(band: zones.Band, pin: courses.Pin?, count: rhythm.Count) -> F32 {
  if pin is some(pinned) and not pinned.takes(count) { return F32.infinity() }
  if band.is_sparse_with(count) { 1.0 } else { 0.0 }
}

// Returns the fewest sparse rings that have to go above this one, with the cost of any unused room.
// That's infinite at a dead end.
pub fn Outlook.above(self, band: Size, division: Division) -> F64 {
  F64(@costs[band][slot_of(division, @symmetry)])
}
