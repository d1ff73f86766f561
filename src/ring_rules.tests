// What the two slow models of the search share: which bands can be in one stack, and which counts
// and phases can nest. It's written apart from the code that it checks.
import ./pots { Pot }
import ./zones { Band }

// Returns none if the band is too near one of the stack's.
pub fn with_band(pot: Pot, stack: [Band], band: Band) -> List<Band>? {
  for other in stack {
    if max(band.low - other.high, other.low - band.high) < pot.spacing.gap { return none }
    if not band.cut.is_apart_from(other.cut) { return none }
  }

  (stack + [band]).sorted_by(each => each.center)
}

// `shift` is how many half steps the first impression is from the spoke.
pub data Marks { count: Int, shift: Int }

pub fn do_nest(a: Marks, b: Marks) -> Bool {
  (sparse, dense) = if a.count <= b.count { (a, b) } else { (b, a) }
  if dense.count % sparse.count != 0 { return false }
  sparse.shift * dense.count / sparse.count % 2 != dense.shift
}

// Whether each ring can take one of its choices, and nest with the next.
pub fn can_nest(choices: [List<Marks>]) -> Bool {
  var possible = List<Marks>()
  for i, ring in choices {
    possible = ring.filter(marks => i == 0 or possible.any(below => do_nest(below, marks)))
    if possible.is_empty() { return false }
  }

  true
}

pub fn either_shift(count: Int) -> List<Marks> {
  [Marks { count, shift: 0 }, Marks { count, shift: 1 }]
}

pub fn choices_on(pot: Pot, band: Band) -> List<Marks> {
  asked = pot.layout.rings.first_where(own => own.center == band.center)?.count
  List
    .filled_by(band.capacity, i => i + 1)
    .filter(count => count % pot.spacing.symmetry == 0 and (asked is none or asked == count))
    .flat_map(count => either_shift(count))
}
