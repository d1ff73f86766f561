// Helpers for the tests that read a drawing back.
import vectors { vec2 }
import ./pots { Stamp }
import ./svg

pub fn between(text: Str, opening: Str, closing: Str) -> Text {
  (_, some(rest)) = text.cut_text(opening) else panic("the drawing has {opening}")
  rest.cut_text(closing).0
}

pub fn attribute(element: Str, name: Str) -> Text { between(element, " {name}=\"", "\"") }

pub fn measure(element: Str, name: Str) -> F64 {
  attribute(element, name).to_float() else panic("{name} is a number")
}

// Returns the elements of one kind, each of which is on a line of its own.
pub fn elements(text: Str, tag: Str) -> List<Text> {
  text.lines().filter(line => line.starts_with("<{tag} ")).map(line => "{line}")
}

pub fn numbers(text: Str) -> List<F64> {
  text.words().map(word => word.to_float() else panic("{word} is a number"))
}

// Returns the points of each line in a path's data.
pub fn strokes(path: Str) -> List<List<svg.Point>> {
  path.replace("Z", "").trim_prefix("M").split('M').map(stroke => {
    stroke.split('L').map(pair => {
      [x, y] = numbers(pair) else panic("{pair} is a point")
      vec2(x, y)
    })
  })
}

// Whether a path's data has each point of the stamp's shape at its true distance from the middle,
// and further round the clock by the stamp's turn.
pub fn is_outline_of(path: Str, stamp: Stamp) -> Bool {
  drawn = strokes(path).flat_map(stroke => stroke)
  upright = stamp.shape.outlines.flat_map(outline => outline)
  if drawn.size != upright.size { return false }
  for i, point in upright {
    hand = point.times(vec2(F64(stamp.width), F64(stamp.height))).scale(0.001)
    bearing = hand.x.atan2(hand.y) + F64(stamp.turn).to_radians()
    expected = vec2(bearing.sin(), -bearing.cos()).scale(hand.length())
    if (drawn[i] - expected).length() >= 0.01 { return false }
  }

  true
}

// Whether one unit of the drawing is one millimeter of the page.
pub fn is_full_size(drawing: Str) -> Bool {
  size = "{attribute(drawing, "width")} {attribute(drawing, "height")}"
  size.count("mm") == 2 and attribute(drawing, "viewBox") == "0 0 " + size.replace("mm", "")
}

// Returns each view of the pot in a picture, from the place that it's moved to.
pub fn views(picture: Str) -> List<Text> {
  picture.split_text("<g transform=\"translate(").list()[1..].map(view => "{view}")
}
