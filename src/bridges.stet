// Decides whether the potter's rings can nest. A bridge is a ring that's added between two of hers
// so that they do, as a 6 joins an 18 to a 24.
//
// Unlike the beam search, this has no taste and misses nothing, so it alone may refuse her counts.
import ./courses { Pin }
import ./plans { Ring }
import ./pots { Spacing }
import ./rhythm { Count, Division }
import ./zones { Band }

// `pins` are in order from the foot. `counts` are the only ones that need to be tried.
data Problem { pins: [Pin], spacing: Spacing, counts: Set<Count> }

// The top ring of a chain. `below` is the position of the link that it extends.
data Link { ring: Ring, below: Size? }

// Returns a ring for each pin, with bridges between them, or none if there's no way for them to
// nest. `bands` are a course's.
pub fn find(bands: [Band], pins: [Pin], spacing: Spacing) -> List<Ring>? {
  require not pins.is_empty()

  Problem { pins, spacing, counts: useful_counts(bands, pins, spacing.symmetry) }.solve(bands)
}

// Of pins that can't nest, returns the first and last positions of the lowest run that can't, with
// none to spare at either end.
pub fn run_to_blame(bands: [Band], pins: [Pin], spacing: Spacing) -> (Int, Int) {
  positions = List.filled_by(pins.size, i => i)
  last = positions.partition_point(i => find(bands, pins[..i + 1], spacing) is not none)
  first = positions[1..last].partition_point(i => find(bands, pins[i..last + 1], spacing) is none)
  (first, last)
}

// A count needs no odd factor that's in neither the symmetry nor a pin's count. Leaving such
// factors out of every ring only makes counts smaller, and keeps each ratio whole, and odd or even.
fn useful_counts(bands: [Band], pins: [Pin], symmetry: pots.Symmetry) -> Set<Count> {
  given = Set.of(pins.filter_map(pin => pin.count))
  most = bands.map(band => band.capacity).max() else panic("a course has its pins' bands")
  var counts = Set<Count>()
  for count in symmetry..=most by symmetry {
    var needed = Int(symmetry)
    for other in given {
      common = count.gcd(other)
      needed *= common / needed.gcd(common)
    }

    if (count / needed).count_ones() == 1 { counts.add(count) }
  }

  counts
}

// Finds a chain as if bridges never met in the clay, and rules out bands until none do.
fn Problem.solve(self, take bands: List<Band>) -> List<Ring>? {
  loop {
    rings = try @chain(bands)
    used = rings.map(ring => ring.band)
    clashing = used.filter(band => used.any(other => @are_rivals(band, other)))
    if clashing.is_empty() { return rings }

    // A hopeless bridge goes first, or it would be tried again for each way to settle the others.
    bridge =
      clashing.first_where(band => @chain(@without_rivals(bands, band)) is none) else clashing[0]
    if @solve(@without_rivals(bands, bridge)) is some(solved) { return solved }

    // So any answer has one of its rivals, which rules out the bridge and others like it.
    rivals = bands.filter(band => @are_rivals(band, bridge))
    bands.retain(
      band => rivals.any(rival => rival == band or rival.is_clear_of(band, @spacing.gap))
    )
  }
}

// Whether two bands could be in one chain, but would cut the same clay.
fn Problem.are_rivals(self, a: Band, b: Band) -> Bool {
  not a.is_within(@spacing.gap, b) and not a.cut.is_apart_from(b.cut)
}

fn Problem.without_rivals(self, bands: [Band], bridge: Band) -> List<Band> {
  bands.filter(band => not @are_rivals(band, bridge))
}

// Returns rings that keep every rule, except that two bridges may cut the same clay.
fn Problem.chain(self, bands: [Band]) -> List<Ring>? {
  var links = rhythm.openings(@spacing.symmetry, @pins[0].band.capacity)
    .filter(division => @counts.has(division.count) and @pins[0].takes(division.count))
    .map(division => Link { ring: Ring { band: @pins[0].band, division }, below: none })

  var start = 0  // The links from here on have got as far as the latest pin.
  for i in 1..@pins.size {
    from = bands.partition_point(band => band.low < @pins[i - 1].band.high)
    to = bands.partition_point(band => band.low < @pins[i].band.low)
    @add_bridges(edit links, start, bands[from..to])
    arrivals = @arrivals(links, start, @pins[i])
    start = links.size
    links.append(arrivals)
  }

  if start == links.size { return none }
  var rings = List<Ring>(), next: Size? = start
  while next is some(index) {
    rings.push(links[index].ring)
    next = links[index].below
  }

  rings.reversed()
}

// Extends the links from `start` on by bridges, and those by more. Whatever can follow a bridge can
// follow a lower one of the same division, so only the lowest matters.
fn Problem.add_bridges(self, edit links: List<Link>, start: Size, between: [Band]) {
  capacity = between.map(band => band.capacity).max() else return
  bands = between.sorted_by(band => band.high)
  var lowest = Map<Division, Size>(), index = start
  while index < links.size {
    below = links[index].ring
    for division in @sequels(below.division, capacity) {
      band = bands.first_where(each => {
        each.low >= below.band.high + @spacing.gap and each.capacity >= division.count
      }) else continue

      if lowest.get(division) is some(high) and high <= band.high { continue }
      lowest[division] = band.high
      links.push(Link { ring: Ring { band, division }, below: index })
    }

    index += 1
  }
}

// Returns a link for each way to divide the pin that can follow one of the links from `start` on.
fn Problem.arrivals(self, links: [Link], start: Size, pin: Pin) -> List<Link> {
  var found = Map<Division, Link>()
  for index in start..links.size {
    for division in @sequels(links[index].ring.division, pin.band.capacity) {
      if found.has(division) or not pin.takes(division.count) { continue }
      found[division] = Link { ring: Ring { band: pin.band, division }, below: index }
    }
  }

  found.values()
}

fn Problem.sequels(self, previous: Division, capacity: Size) -> List<Division> {
  rhythm.sequels(previous, @spacing.symmetry, capacity).filter(next => @counts.has(next.count))
}
