// Helpers for the tests that read a drawing back.
import vectors { vec2 }
import ./svg

pub fn between(text: Str, opening: Str, closing: Str) -> Text {
  (_, some(rest)) = text.cut_text(opening) else panic("the drawing has {opening}")
  rest.cut_text(closing).0
}

pub fn attribute(element: Str, name: Str) -> Text { between(element, " {name}=\"", "\"") }

pub fn measure(element: Str, name: Str) -> F64 {
  attribute(element, name).to_float() else panic("{name} is a number")
}

// Returns the elements of one kind, each of which is on a line of its own.
pub fn elements(text: Str, tag: Str) -> List<Text> {
  text.lines().filter(line => line.starts_with("<{tag} ")).map(line => "{line}")
}

pub fn numbers(text: Str) -> List<F64> {
  text.words().map(word => word.to_float() else panic("{word} is a number"))
}

// Returns the points of each line in a path's data.
pub fn strokes(path: Str) -> List<List<svg.Point>> {
  path.replace("Z", "").trim_prefix("M").split('M').map(stroke => {
    stroke.split('L').map(pair => {
      [x, y] = numbers(pair) else panic("{pair} is a point")
      vec2(x, y)
    })
  })
}

// Whether one unit of the drawing is one millimeter of the page.
pub fn is_full_size(drawing: Str) -> Bool {
  size = "{attribute(drawing, "width")} {attribute(drawing, "height")}"
  size.count("mm") == 2 and attribute(drawing, "viewBox") == "0 0 " + size.replace("mm", "")
}
