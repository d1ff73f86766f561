import ./samples { Sketch, mug }
import ./search

expect [0, 25, 26, 27, 702].map(index => letters(index)) == ["A", "Z", "AA", "AB", "AAA"]

fn between(text: Str, opening: Str, closing: Str) -> Str {
  (_, some(rest)) = text.cut_text(opening) else panic("the drawing has {opening}")
  rest.cut_text(closing).0
}

// Returns the words of the key, after its headings, in rows of six.
fn key_rows(drawing: Str) -> List<List<Text>> {
  var cells = List<Text>()
  for line in between(drawing, ">stamp</text>", "</svg>").lines() {
    if line.starts_with("<text") { cells.push(between(line, ">", "<")) }
  }

  cells.chunks(6).map(cells_of_row => copy cells_of_row)
}

fn tick_starts(drawing: Str, track_name: Str) -> List<Point> {
  between(drawing, "id=\"track{track_name}\" d=\"M", "\"").split('M').map(tick => {
    [x, y] = tick.cut('L').0.words().filter_map(word => word.to_float()) else panic("it's a point")
    vec2(x, y)
  })
}

// This reads the drawing as the potter would: from a row of the key to its track.
test "each ring's track has a tick at each impression, outside the foot" (sketch: Sketch) {
  plan = search.best_plan(sketch.pot())
  if plan.rings.is_empty() { return }

  drawing = draw(plan)
  rows = key_rows(drawing).reversed()
  expect rows.size == plan.rings.size
  for index, ring in plan.rings {
    [ring_number, track_name, count, height, along, name] =
      rows[index] else panic("it has six cells")
    expect ring_number.to_int() == index + 1 and count.to_int() == Int(ring.division.count)
    expect lengths.parse(along) == ring.band.center
      and name == plan.pot.stamps[ring.band.stamp].name
    expect ((lengths.parse(height) else -99) - plan.pot.wall.at(ring.band.center).height).abs()
      <= 50

    ticks = tick_starts(drawing, track_name)
    expect ticks.size == ring.division.count
    stagger = if ring.division.phase is :space { 0.5 } else { 0.0 }
    for i, tick in ticks {
      angle = tau * (F64(i) + stagger) / F64(ticks.size)
      expect (tick - vec2(angle.sin(), angle.cos()).scale(ticks[0].length())).length() < 0.02
      expect tick.length() * 1000.0 > F64(plan.pot.wall.foot().radius)
    }
  }
}

test "a plain pot's wheel says so, and has no tracks" {
  drawing = draw(search.best_plan(samples.pot("{mug}stamp a square 40x40")))
  expect drawing.contains("No stamp fits this pot.") and not drawing.contains("id=\"track")
}
