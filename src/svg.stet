// What the picture and the wheel share. Both are drawn in millimeters, with y running down.
import markup
import vectors { Vec2, vec2 }
import ./lengths { in_millimeters }
import ./pots { Stamp, Turn }
import ./shapes

pub type Point = Vec2<F64>

pub fn number(x: F64, places: Int = 2) -> Text {
  require 0 <= places <= 15

  // Adding zero turns -0 into 0.
  (x.round_to(places) + 0.0).without_exponent()
}

pub fn pair(point: Point) -> Text { "{number(point.x)} {number(point.y)}" }

pub fn document(title: Str, size: Point, paper: Str, body: [Html]) -> Text {
  (width, height) = (number(size.x), number(size.y))
  page: Html = """
    <svg xmlns="http://www.w3.org/2000/svg" width="{width}mm" height="{height}mm" viewBox="0 0 {width} {height}" font-family="Georgia, 'DejaVu Serif', serif">
    <title>{title}</title>
    <rect width="{width}" height="{height}" fill="{paper}"/>
    {body}</svg>

    """
  page.xml()
}

pub type Anchor = start | middle | end

pub data Lettering { size: F64, color: Str = "#33261c", anchor: Anchor = :start }

// `at` is level with the middle of the letters.
pub fn label(at: Point, words: Str, style: Lettering) -> Html {
  """
    <text x="{number(at.x)}" y="{number(at.y + 0.35 * style.size)}" font-size="{number(style.size)}" fill="{style.color}" text-anchor="{style.anchor.name}">{words}</text>

    """
}

// An SVG can't measure its text, so this is a generous guess, for choosing a page's width.
pub fn label_width(words: Str, size: F64) -> F64 { 0.62 * size * F64(words.char_count()) }

pub fn line(points: [Point], color: Str, width: F64) -> Html {
  """
    <path d="M{points.map(point => pair(point)).join("L")}" fill="none" stroke="{color}" stroke-width="{number(width)}"/>

    """
}

// Returns a stamp's outline at its true size and turn, centered on the origin, as a path's data.
pub fn stamp_path(stamp: Stamp) -> Text {
  size = vec2(in_millimeters(stamp.width), -in_millimeters(stamp.height))
  var path = ""
  for outline in stamp.shape.outlines {
    corners = outline.map(point => pair(clockwise(point.times(size), stamp.turn)))
    path += "M" + corners.join("L") + "Z"
  }

  path
}

fn clockwise(point: Point, turn: Turn) -> Point {
  angle = F64(turn).to_radians()
  point.scale(angle.cos()) + vec2(-point.y, point.x).scale(angle.sin())
}

expect number(1.5) == "1.5" and number(-0.001) == "0" and number(2.0 / 3.0, 4) == "0.6667"

test "a stamp's path has its true size, and points up" {
  stamp = Stamp { name: "a", shape: shapes.Stock.triangle.shape(), width: 9000, height: 8000 }
  expect stamp_path(stamp) == "M-4.5 4L4.5 4L0 -4Z"
}

test "a turned stamp points right, left or down" {
  stamp = Stamp { name: "a", shape: shapes.Stock.triangle.shape(), width: 9000, height: 8000 }
  expect stamp_path(Stamp { ..stamp, turn: 90 }) == "M-4 -4.5L-4 4.5L4 0Z"
  expect stamp_path(Stamp { ..stamp, turn: -90 }) == "M4 4.5L4 -4.5L-4 0Z"
  expect stamp_path(Stamp { ..stamp, turn: each(180, -180) }) == "M4.5 -4L-4.5 -4L0 4Z"
}
