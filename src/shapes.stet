// The outlines of stamps.
import math { pi, tau }
import vectors { Vec2, vec2 }

// x runs to the right, and y runs up the pot.
pub type Point = Vec2<F64>

// A closed line. One that lies inside another cuts a hole in it.
pub type Outline = List<Point>

// The outlines exactly fill a square from -0.5 to 0.5, so a stamp's size is its shape's size.
pub type Shape { pub readonly outlines: List<Outline> }

pub table Flaw | message: Str {
  no_size      | "the shape needs both a width and a height"
  straight     | "the shape's corners all lie on one straight line"
}

// Accepts outlines in any units.
pub fn Shape.of(outlines: [Outline]) -> Shape {
  points = outlines.flat_map(outline => outline)
  var low = points.first() else fail Flaw.no_size
  var high = low
  for point in points {
    if not point.is_finite() { fail Flaw.no_size }
    low = low.min(point)
    high = high.max(point)
  }

  size = high - low
  if not (size.is_finite() and size.x > 0.0 and size.y > 0.0) { fail Flaw.no_size }
  shape = Shape {
    outlines: outlines.map(
      outline => outline.map(point => (point - low).over(size) - vec2(0.5, 0.5))
    ),
  }

  // A corner such as 0.1,0.3 was rounded as it was read, by more the further it is from 0,0.
  rounding = low.abs().max(high.abs()).over(size).scale(5.0 * F64.epsilon())
  if shape.is_straight(rounding.x + rounding.y) { fail Flaw.straight }
  shape
}

// A straight line that fills the square is one of its two diagonals.
fn Shape.is_straight(self, tolerance: F64) -> Bool {
  [1.0, -1.0].any(slope => {
    @outlines.all(outline => outline.all(point => point.y.is_near(slope * point.x, tolerance)))
  })
}

// The shapes that a potter can name without drawing them.
pub type Stock =
  | dot
  | ring
  | square
  | diamond
  | triangle
  | chevron
  | arch
  | leaf
  | drop
  | star
  | rosette

pub fn Stock.shape(self) -> Shape {
  outlines: List<Outline> = match self {
    :dot => [circle(1.0)]
    :ring => [circle(1.0), circle(0.6), circle(0.25)]
    :square => [polygon([(0, 0), (1, 0), (1, 1), (0, 1)])]
    :diamond => [diamond(5), diamond(2)]
    :triangle => [polygon([(0, 0), (2, 0), (1, 1)])]
    :chevron => [polygon([(0, 0), (1, 4), (2, 0), (2, 3), (1, 7), (0, 3)])]
    :arch => [arch(1.0, 0.74), arch(0.54, 0.28)]
    :leaf => leaf()
    :drop => [traced(32, turn => vec2((turn * tau).sin() * (turn * pi).sin(), (turn * tau).cos()))]
    :star => [List.filled_by(16, i => polar(F64(i) / 16.0, if i % 2 == 0 { 1.0 } else { 0.45 }))]
    :rosette => List.filled_by(8, i => petal(F64(i) / 8.0)) + [circle(0.17)]
  }

  Shape.of(outlines) catch _ { panic("a stock shape has an area") }
}

fn polygon(corners: [(Int, Int)]) -> Outline { corners.map(((x, y)) => vec2(F64(x), F64(y))) }

// Samples a curve from 0 to 1, including both ends.
fn traced(pieces: Size, curve: fn(F64) -> Point) -> Outline {
  List.filled_by(pieces + 1, i => curve(F64(i) / F64(pieces)))
}

fn polar(turn: F64, radius: F64) -> Point {
  vec2((turn * tau).cos(), (turn * tau).sin()).scale(radius)
}

fn circle(radius: F64) -> Outline { traced(32, turn => polar(turn, radius)) }

fn diamond(reach: Int) -> Outline { polygon([(reach, 0), (0, reach), (-reach, 0), (0, -reach)]) }

fn arch(outer: F64, inner: F64) -> Outline {
  traced(16, t => polar(t / 2.0, outer)) + traced(16, t => polar((1.0 - t) / 2.0, inner))
}

// A blade with a vein up its middle.
fn leaf() -> List<Outline> { [lens(1.0, 1.0), lens(0.13, 0.72)] }

fn lens(width: F64, height: F64) -> Outline {
  traced(32, turn => {
    around = polar(turn, 1.0)
    vec2(around.x * around.x.abs() * width, around.y * height)
  })
}

fn petal(direction: F64) -> Outline {
  outward = polar(direction, 1.0)
  sideways = polar(direction + 0.25, 1.0)
  traced(20, turn => {
    half_width = 0.24 * (turn * tau).sin() * (turn * pi).sin()
    outward.scale(0.62 - 0.38 * (turn * tau).cos()) + sideways.scale(half_width)
  })
}

test "every stock shape reaches each side of its square, and no further" {
  points = each(Stock.all).shape().outlines.flat_map(outline => outline)
  expect points.all(point => point.max_abs_component() <= 0.5)
  expect points.any(point => point.x == -0.5) and points.any(point => point.x == 0.5)
  expect points.any(point => point.y == -0.5) and points.any(point => point.y == 0.5)
}

test "a drawn shape may be in any units" {
  expect Shape.of([polygon([(10, -3), (50, -3), (30, 4)])]) == Stock.triangle.shape()
}

test "a shape needs a width and a height" {
  expect Shape.of([]) fails :no_size
  expect Shape.of([polygon([(0, 1), (1, 1), (2, 1)])]) fails :no_size
  expect Shape.of([[vec2(0.0, 0.0), vec2(1.0, 1.0), vec2(F64.nan(), 0.0)]]) fails :no_size
}
