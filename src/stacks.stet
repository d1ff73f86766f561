// Decides whether a pot with no layout can be filled with rings that are all at least half full.
//
// The beam may miss that where rings would meet in the clay. It forgets all but one way of getting
// to a band, and never passes over room that a higher ring is going to rule out. This has no taste,
// and misses nothing.
import ./courses { Course }
import ./obstacles { Obstacle }
import ./pots { Symmetry }
import ./rhythm { Division }
import ./zones { Band }

// All that a stack's bands mean for the rings above. Bands are named by their positions.
data Stage {
  first: Size,                  // the next band that leaves the gap
  ahead: List<Obstacle> = [],   // what the stack rules out from there on
  passed: List<Obstacle> = [],  // bands left empty with room, which a higher ring has to rule out
  excused: Size = 0,            // the bands below this one count as filled, even if they have room
}

const foot = Stage { first: 0 }

// The top ring of a stack, with each way to divide it. `below` is the position of the one under it.
data Layer { band: Size, divisions: List<Division>, stage: Stage, below: Size? }

// `obstacles` has what a ring on each of the course's bands would rule out.
data Climb { course: read Course, symmetry: Symmetry, obstacles: List<Obstacle?> }

// Returns the bands of such a stack from the foot up, or none if there isn't one.
pub fn half_full(course: Course, symmetry: Symmetry) -> List<Band>? {
  climb = Climb(course, symmetry)

  // There are very many ways to share out the two sides of a thin flange. So if the wall above one
  // is hopeless, that has to be found out before they're all tried.
  if climb.tops_of_flanges().reversed().any(top => climb.is_hopeless_from(top)) { return none }
  climb.search(foot)
}

fn Climb.new(course: Course, symmetry: Symmetry) -> Climb {
  lowest_cuts = obstacles.lowest_cuts(course.bands)
  ruled_out = List.filled_by(course.bands.size, index => {
    obstacles.find(course.bands, lowest_cuts, index, course.first_above(course.bands[index]))
  })

  Climb { course, symmetry, obstacles: ruled_out }
}

// Whether the bands from `start` on can't be filled, whatever is below them.
//
// This can't lose an answer, wherever `start` is. Take any answer, and remove its rings below
// `start`. The rest are still half full, nested and clear of one another. Any room that has opened
// up was in reach of a removed ring, so it's excused. So the search would find at least that stack.
fn Climb.is_hopeless_from(self, start: Size) -> Bool {
  excused = List.filled_by(start, band => @reach_of(band)).max() else start
  @search(Stage { first: start, excused }) is none
}

// Returns the position past each stretch in which a ring can rule out one that's not next to it.
// These only say where a look ahead is likely to save time.
fn Climb.tops_of_flanges(self) -> List<Size> {
  var tops = List<Size>()
  for obstacle in @obstacles.filter_map(each => each) {
    is_far = obstacle.last >= @first_above(@first_above(obstacle.band))
    if is_far and obstacle.last >= (tops.last() else 0) { tops.push(obstacle.last + 1) }
  }

  tops
}

// Returns the position from which no band is within the gap of this one, or is ruled out by it.
fn Climb.reach_of(self, band: Size) -> Size {
  if @obstacles[band] is some(obstacle) { obstacle.last + 1 } else { @first_above(band) }
}

// Returns bands that fill the wall from a stage on, where the first ring may have any count. It
// goes depth first, by the lowest bands, so a stack that works is mostly found at once.
fn Climb.search(self, start: Stage) -> List<Band>? {
  if @is_finished(start) { return [] }
  var layers = List<Layer>(), tried = Map<Stage, Set<Division>>()
  var waiting = @layers_on(start, none, none).reversed()
  while waiting.pop() is some(found) {
    edit known = tried.get_or_insert(found.stage, Set())
    layer = Layer {
      ..found,
      divisions: found.divisions.filter(division => not known.has(division)),
    }

    if layer.divisions.is_empty() { continue }
    known.extend(layer.divisions)

    layers.push(layer)
    if @is_finished(layer.stage) { return @bands_of(layers) }
    waiting.append(@layers_on(layer.stage, layer.divisions, layers.size - 1).reversed())
  }

  none
}

fn Climb.is_free(self, stage: Stage, band: Size) -> Bool {
  band >= stage.first and not stage.ahead.any(obstacle => obstacle.rules_out(@course.bands, band))
}

fn Climb.is_finished(self, stage: Stage) -> Bool {
  stage.passed.is_empty() and not any band in max(stage.first, stage.excused)..@course.bands.size {
    @is_free(stage, band)
  }
}

// Returns each ring that could come next, from the lowest. `divisions` are none for the first.
fn Climb.layers_on(self, stage: Stage, divisions: List<Division>?, below: Size?) -> List<Layer> {
  var free = List<Size>(), end = @course.bands.size
  for obstacle in stage.passed { end = min(end, obstacle.last + 1) }
  for index in stage.first..@course.bands.size {
    if index >= end { break }
    if not @is_free(stage, index) { continue }
    free.push(index)
    if index >= stage.excused { end = min(end, @reach_of(index)) }
  }

  capacity = free.map(index => @course.bands[index].capacity).max() else return []
  nesting = match divisions {
    some(lower) => Set.of(lower.flat_map(each => rhythm.sequels(each, @symmetry, capacity))).keys()
    none => rhythm.openings(@symmetry, capacity)
  }

  free.filter_map(index => {
    band = @course.bands[index]
    Layer {
      band: index,
      divisions: nesting.filter(
        each => each.count <= band.capacity and not band.is_sparse_with(each.count)
      ),
      stage: try @stage_after(stage, free, index),
      below,
    }
  })
}

// Returns none if a ring on `band` would leave room below it that nothing could rule out.
fn Climb.stage_after(self, stage: Stage, free: [Size], band: Size) -> Stage? {
  var next = Stage { first: @first_above(band), excused: stage.excused }
  next.ahead = stage.ahead.filter(obstacle => obstacle.last >= next.first)
  if @obstacles[band] is some(obstacle) { next.ahead.push(obstacle) }

  skipped = free
    .filter(index => index >= stage.excused and @first_above(index) <= band)
    .filter_map(index => @obstacles[index])
  next.passed = (stage.passed + skipped).filter(each => not each.rules_out(@course.bands, band))
  can_be_ruled_out = next.passed.all(each => {
    any later in each.first..=each.last {
      @is_free(next, later) and each.rules_out(@course.bands, later)
    }
  })

  if can_be_ruled_out { next } else { none }
}

fn Climb.first_above(self, band: Size) -> Size { @course.first_above(@course.bands[band]) }

// Returns the bands of the stack that ends with the last layer.
fn Climb.bands_of(self, layers: [Layer]) -> List<Band> {
  var bands = List<Band>(), next: Size? = layers.size - 1
  while next is some(index) {
    bands.push(@course.bands[layers[index].band])
    next = layers[index].below
  }

  bands.reversed()
}
