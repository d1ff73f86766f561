import ./drawings { attribute, between, elements, measure, numbers, strokes }
import ./samples { Sketch, mug }
import ./search

expect [0, 25, 26, 27, 702].map(index => letters(index)) == ["A", "Z", "AA", "AB", "AAA"]

// Returns the words of the key, after its headings, in rows of six.
fn key_rows(drawing: Str) -> List<List<Text>> {
  var cells = List<Text>()
  for line in between(drawing, ">stamp</text>", "</svg>").lines() {
    if line.starts_with("<text") { cells.push(between(line, ">", "<")) }
  }

  cells.chunks(6).map(cells_of_row => copy cells_of_row)
}

fn ticks_of(drawing: Str, track_name: Str) -> List<List<Point>> {
  strokes(between(drawing, "id=\"track{track_name}\" d=\"", "\""))
}

// Returns the two lines of a track's caption, which follow its ticks and its circle.
fn caption_of(drawing: Str, track_name: Str) -> List<Text> {
  elements(between(drawing, "id=\"track{track_name}\"", "</g>"), "text")[..2].map(line => line)
}

// Seen from above, with the front nearest.
fn toward(turn: F64) -> Point { vec2((tau * turn).sin(), (tau * turn).cos()) }

// This reads the drawing as the potter would: from a row of the key to its track.
test "each ring's track has a tick at each impression, outside the foot" (sketch: Sketch) {
  plan = search.best_plan(sketch.pot())
  if plan.rings.is_empty() { return }

  drawing = draw(plan)
  rows = key_rows(drawing).reversed()
  expect rows.size == plan.rings.size
  for index, ring in plan.rings {
    [ring_number, track_name, count, height, along, name] =
      rows[index] else panic("it has six cells")
    expect ring_number.to_int() == index + 1 and count.to_int() == Int(ring.division.count)
    expect lengths.parse(along) == ring.band.center
      and name == plan.pot.stamps[ring.band.stamp].name
    expect ((lengths.parse(height) else -99) - plan.pot.wall.at(ring.band.center).height).abs()
      <= 50

    ticks = ticks_of(drawing, track_name)
    expect ticks.size == ring.division.count
    stagger = if ring.division.phase is :space { 0.5 } else { 0.0 }
    radius = ticks[0][0].length()
    for i, tick in ticks {
      direction = toward((F64(i) + stagger) / F64(ticks.size))
      expect (tick[0] - direction.scale(radius)).length() < 0.02
      expect (tick[1] - direction.scale(radius + 2.6)).length() < 0.02
      expect tick[0].length() * 1000.0 > F64(plan.pot.wall.foot().radius)
    }

    // She finds the track by its letter, which is just inside it.
    caption = caption_of(drawing, track_name)
    expect caption.map(line => between(line, ">", "<")) == [track_name, count]
    expect caption.all(line => radius - 2.0 < measure(line, "y") < radius)
  }
}

test "the wheel is at full size, with the pot's foot, its spokes and tracks that are apart" (
  sketch: Sketch,
) {
  pot = sketch.pot()
  drawing = draw(search.best_plan(pot))
  expect drawings.is_full_size(drawing)
  bar = strokes(attribute(elements(drawing, "path")[0], "d"))[0]
  expect (bar[3].x - bar[0].x).is_near(50.0, 0.011) and drawing.contains(">50 mm at full size<")

  wheel = between(drawing, "<g transform=\"translate(", "</g>")
  expect wheel.count("transform") == 0 and wheel.lines()[0].ends_with(")\">")
  expect measure(elements(wheel, "circle")[0], "r").is_near(F64(sketch.foot) / 2.0, 0.006)

  paths = elements(wheel, "path")
  lines =
    paths.filter(path => not path.contains(" id=")).flat_map(path => strokes(attribute(path, "d")))
  expect lines.size == pot.spacing.symmetry
  rim = lines[0][1].length()
  for i, spoke in lines {
    expect spoke[0] == vec2(0.0, 0.0)
    expect (spoke[1] - toward(F64(i) / F64(lines.size)).scale(rim)).length() < 0.02
  }

  var clear_from = F64(sketch.foot) / 2.0
  for path in paths.filter(path => path.contains(" id=")) {
    tick = strokes(attribute(path, "d"))[0]
    expect clear_from < tick[0].length() and tick[1].length() < rim
    clear_from = tick[1].length()
  }

  [_, _, width, height] = numbers(attribute(drawing, "viewBox")) else panic("it's a box")
  [x, y] = numbers(wheel.cut(')').0) else panic("it's a point")
  expect rim < x < width - rim and rim < y < height - rim
}

test "each row of the key has a thumbnail of its ring's stamp" {
  plan = search.best_plan(samples.pot(samples.jar))
  icons = elements(between(draw(plan), ">stamp</text>", "</svg>"), "path")
    .filter(path => path.contains("scale("))
  expect icons.reversed().map(path => attribute(path, "d"))
    == plan.rings.map(ring => svg.stamp_path(plan.pot.stamps[ring.band.stamp]))
}

test "the key names a stamp's turn, and its thumbnail is turned and stays in its row" (
  sketch: Sketch,
  turns: [pots.Turn; 2],
) {
  plan = search.best_plan(samples.turned(sketch.pot(), turns))
  if plan.rings.is_empty() { return }

  drawing = draw(plan)
  rows = key_rows(drawing).reversed()
  icons = elements(drawing, "path").filter(path => path.contains("scale(")).reversed()
  for index, ring in plan.rings {
    (stamp, turn) = (plan.pot.stamps[ring.band.stamp], turns[ring.band.stamp])
    expect rows[index][5] == if turn == 0 { stamp.name } else { "{stamp.name}, turned {turn}°" }

    outline = attribute(icons[index], "d")
    expect drawings.is_outline_of(outline, stamp)
    scale = numbers(between(icons[index], "scale(", ")"))[0]
    expect strokes(outline)[0].all(point => scale * point.max_abs_component() < row_height / 2.0)
  }
}

test "the page is wide enough for a long name and its turn" {
  name = "w".repeat(60)
  turned = samples.turned(samples.pot("{mug}stamp {name} leaf 9x16"), [-30])
  as_long = samples.pot("{mug}stamp {name},_turned_-30° leaf 9x16")
  widths = [turned, as_long].map(pot => attribute(draw(search.best_plan(pot)), "width"))
  expect widths[0] == widths[1]
}

test "a plain pot's wheel says so, and has no tracks" {
  drawing = draw(search.best_plan(samples.pot("{mug}stamp a square 40x40")))
  expect drawing.contains("No stamp fits this pot.") and not drawing.contains("id=\"track")
}
