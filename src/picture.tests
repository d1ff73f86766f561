// These tests read the finished picture, and work out for themselves what it should show.
import math { tau }
import ./drawings { attribute, between, elements, measure, numbers, strokes }
import ./footprints
import ./plans { Ring }
import ./pots { Pot, Turn }
import ./samples { Sketch }
import ./search
import ./shapes
import ./svg { Point }

const usual_tilt = 0.2

// Returns where a radius and a height appear on the page, when they're turned from the front.
fn seen(point: Point, angle: F64, tilt: F64) -> Point {
  vec2(point.x * angle.sin(), point.x * angle.cos() * tilt.sin() - point.y * tilt.cos())
}

fn place(pot: Pot, distance: Int) -> Point { pot.wall.at(distance).point().scale(0.001) }

// The direction of a ring's stamps, from their lower ends to their upper ones.
fn slope(pot: Pot, ring: Ring) -> Point {
  reach = footprints.of(pot.stamps[ring.band.stamp]).height.ceil_div(200) * 100
  (
    place(pot, min(ring.band.center + reach, pot.wall.length))
      - place(pot, ring.band.center - reach)
  ).normalize_or_zero()
}

fn distance_to_segment(point: Point, from: Point, to: Point) -> F64 {
  share = (point - from).dot(to - from) / max((to - from).length_squared(), 1e-12)
  (point - from.mix(to, share.clamp(0.0, 1.0))).length()
}

fn expect_impression(element: Str, pot: Pot, ring: Ring, angle: F64, tilt: F64) {
  expect attribute(element, "href") == "#stamp{ring.band.stamp}"
  [a, b, c, d, x, y] = numbers(between(element, "matrix(", ")")) else panic("it's a matrix")

  // It lies along the wall, upright, and a millimeter of it is a millimeter of the pot.
  up = slope(pot, ring)
  expect (vec2(a, b) - seen(vec2(1.0, 0.0), angle + tau / 4.0, tilt)).length() < 1e-4
  expect (vec2(c, d) + seen(up, angle, tilt)).length() < 1e-4

  // It's pressed straight in at the ring's center line, by no more than its depth.
  center = place(pot, ring.band.center)
  press = vec2(up.y, -up.x).scale(F64(pot.stamps[ring.band.stamp].depth) / 1000.0)
  (raised, sunk) = (seen(center + press.scale(0.5), angle, tilt), seen(center - press, angle, tilt))
  expect distance_to_segment(vec2(x, y), raised, sunk) < 0.01
}

fn discs_in(view: Str) -> List<Text> {
  elements(view, "ellipse").filter(disc => disc.contains("#lean"))
}

// Tells which of the views from below this is, by how round its first disc looks.
fn tilt_of(view: Str) -> F64 {
  disc = discs_in(view)[0]
  roundness = measure(disc, "ry") / measure(disc, "rx")
  views.from_below.map(each => each.eye.y.asin()).min_by(tilt => (tilt.sin() + roundness).abs())
    else panic("there are views from below")
}

fn expect_rings(pot: Pot) {
  plan = search.best_plan(pot)
  drawn = drawings.views(draw(plan))
  expect_rings_in(drawn[0], plan, "ring", usual_tilt)
  for below in drawn[1..] { expect_rings_in(below, plan, "below", tilt_of(below)) }
}

fn expect_rings_in(view: Str, plan: Plan, id: Str, tilt: F64) {
  pot = plan.pot
  expect view.count("<g id=\"{id}") == plan.rings.size
  for index, ring in plan.rings {
    drawn = between(view, "<g id=\"{id}{index + 1}\">\n", "</g>").lines()
    up = slope(pot, ring)
    stagger = if ring.division.phase is :space { 0.5 } else { 0.0 }
    var found = 0
    for mark in 0..ring.division.count {
      angle = tau * (F64(mark) + stagger) / F64(ring.division.count)
      facing = up.y * angle.cos() * tilt.cos() - up.x * tilt.sin()
      if facing <= 0.0 { continue }
      expect found < drawn.size
      expect_impression(drawn[found], pot, ring, angle, tilt)
      found += 1
    }

    expect found == drawn.size
  }
}

test "each ring shows its own stamp, at its own height, at each mark in view" (sketch: Sketch) {
  expect_rings(sketch.pot())
}

test "rings show their own stamps at each mark on a shoulder, and on a pot with several" {
  expect_rings(samples.pot(each(samples.awkward_pots)))
}

test "each stamp is drawn in its own shape, at its true size" {
  pot = samples.pot(samples.jar)
  picture = draw(search.best_plan(pot))
  expect drawings.is_full_size(picture) and not picture.contains("scale(")
  for index, stamp in pot.stamps {
    layers = between(picture, "<g id=\"stamp{index}\">", "\n")
    expect layers.count("<use href=\"#outline{index}\"") == 3 and layers.count("<use") == 3
    expect layers.contains("url(#hollow{index})") and not layers.contains("transform")
    expect between(picture, "id=\"hollow{index}\">", "</") == "<use href=\"#outline{index}\"/>"

    outlines = strokes(attribute(between(picture, "<path id=\"outline{index}\"", ">"), "d"))
    expect outlines.map(outline => outline.size)
      == stamp.shape.outlines.map(outline => outline.size)
    for i, outline in stamp.shape.outlines {
      for j, point in outline {
        size = vec2(F64(stamp.width), -F64(stamp.height)).scale(0.001)
        expect (outlines[i][j] - point.times(size)).length() < 0.01
      }
    }
  }
}

// The turn is in the outline, which `expect_rings` sees laid on the wall the right way up.
test "each ring is drawn and labeled at its stamp's turn" (sketch: Sketch, turns: [Turn; 2]) {
  var pot = samples.turned(sketch.pot(), turns)
  pot.stamps[0].shape = shapes.Stock.triangle.shape()
  expect_rings(pot)

  plan = search.best_plan(pot)
  picture = draw(plan)
  for index, ring in plan.rings {
    (stamp, turn) = (pot.stamps[ring.band.stamp], turns[ring.band.stamp])
    outline = between(picture, "<path id=\"outline{ring.band.stamp}\"", ">")
    expect drawings.is_outline_of(attribute(outline, "d"), stamp)

    ending = if turn == 0 { "" } else { ", turned {turn}°" }
    words = "{index + 1}. {stamp.name} × {ring.division.count}{ending}"
    expect picture.contains(">{words}</text>") != picture.contains(">{words}, out of sight</text>")
  }
}

test "on a globe, a slanting stamp is drawn no deeper than it can go" {
  expect_rings(samples.pot("{samples.globe()}stamp a square 13x13 turn 45"))
}

fn is_disc_of(element: Str, place: Point, tilt: F64 = usual_tilt) -> Bool {
  measure(element, "cx") == 0.0
    and measure(element, "cy").is_near(-place.y * tilt.cos(), 0.006)
    and measure(element, "rx").is_near(place.x, 0.006)
    and measure(element, "ry").is_near(place.x * tilt.sin().abs(), 0.006)
}

// What's drawn later is on top, so a ring that came too early would be buried.
test "the wall is painted from foot to lip, and each ring goes on once its band is there" (
  sketch: Sketch,
) {
  pot = sketch.pot()
  plan = search.best_plan(pot)
  stretches = drawings.views(draw(plan))[0].split_text("<g id=\"ring").list()
  tops: List<Int> = plan.rings.map(ring => Int(ring.band.high)) + [pot.wall.length]
  for index, top in tops {
    discs = discs_in(stretches[index])
    bottom = if index == 0 { 0 } else { tops[index - 1] }
    expect is_disc_of(discs[0], place(pot, bottom))
    expect is_disc_of(discs[discs.size - 1], place(pot, top))
    expect discs.size * max(pot.wall.length / 1000, 100) >= top - bottom
  }

  rim = elements(stretches[plan.rings.size], "ellipse").last_items(2)[0]
  expect is_disc_of(rim, pot.wall.lip().point().scale(0.001))
}

test "from below, it's painted from lip to foot, and ends with its base" (sketch: Sketch) {
  pot = sketch.pot()
  plan = search.best_plan(pot)
  for view in drawings.views(draw(plan))[1..] {
    (stretches, tilt) = (view.split_text("<g id=\"below").list(), tilt_of(view))
    bottoms: List<Int> = plan.rings.reversed().map(ring => Int(ring.band.low)) + [0]
    for index, bottom in bottoms {
      discs = discs_in(stretches[index])
      top = if index == 0 { pot.wall.length } else { bottoms[index - 1] }
      expect is_disc_of(discs[0], place(pot, top), tilt)
      expect is_disc_of(discs[discs.size - 1], place(pot, bottom), tilt)
    }

    expect is_disc_of(elements(view, "ellipse").last_items(1)[0], place(pot, 0), tilt)
  }
}

// sights.tests looks at the other end of each line.
test "each ring's label names its stamp and count, and has a line to it" (sketch: Sketch) {
  pot = sketch.pot()
  plan = search.best_plan(pot)
  picture = draw(plan)
  leaders = elements(picture, "path").filter(path => path.starts_with("<path d="))
  labels = elements(picture, "text").filter(text => text.contains("×"))
  expect leaders.size == plan.rings.size and labels.size == plan.rings.size
  for index, ring in plan.rings {
    words = "{index + 1}. {pot.stamps[ring.band.stamp].name} × {ring.division.count}"
    row = labels.find_where(
      label => between(label, ">", "<").trim_suffix(", out of sight") == words
    ) else panic("there's a label for {words}")

    leader = strokes(attribute(leaders[row], "d"))[0]
    middle = measure(labels[row], "y") - 0.35 * measure(labels[row], "font-size")
    expect leader[leader.size - 1].y.is_near(middle, 0.02)
  }
}

test "the views are on the page, one above the other, with only a border below them" (
  sketch: Sketch,
  lift: u8,
) {
  picture = draw(search.best_plan(sketch.pot(lift)))
  [_, _, width, height] = numbers(attribute(picture, "viewBox")) else panic("it's a box")
  var bottom = 0.0
  for view in drawings.views(picture) {
    [x, y] = numbers(view.cut(')').0) else panic("it's a point")
    top = bottom
    for disc in discs_in(view) {
      (rx, ry) = (measure(disc, "rx"), measure(disc, "ry"))
      expect rx < x < width - rx and top + ry < y + measure(disc, "cy") < height - ry
      bottom = max(bottom, y + measure(disc, "cy") + ry)
    }
  }

  expect height - bottom < 0.12 * max(width, height)
}

test "a pot that's measured from below its foot gets the same page as one that isn't" {
  pages = ["point 0 80\npoint 50 80", "point 300 80\npoint 350 80"].map(profile => {
    attribute(draw(search.best_plan(samples.pot("{profile}\nstamp a square 10x10"))), "viewBox")
  })

  expect pages[0] == pages[1]
}

const plate = "point 0 140\npoint 12 260\nstamp seed dot 4x4"
const rimmed_bowl = "point 0 70\npoint 50 150 corner\npoint 56 220\nstamp t triangle 9x8"

test "a plate's picture has all of its impressions" {
  picture = draw(search.best_plan(samples.pot(plate)))
  expect picture.contains("546 impressions") and picture.count("<use href=\"#stamp0\"") == 546
}

test "the rings under a bowl's rim are drawn from below" {
  plan = search.best_plan(samples.pot(rimmed_bowl))
  (picture, ring) = (draw(plan), each(6, 7, 8))
  expect picture.contains("<g id=\"below{ring}\">")
  expect between(picture, "<g id=\"below{ring}\">", "</g>").count("<use")
    == plan.rings[ring - 1].division.count
}

test "a mug and a jar keep their single view" {
  pot = samples.pot(each("{samples.mug}stamp a square 10x10", samples.jar))
  expect drawings.views(draw(search.best_plan(pot))).size == 1
}

// Returns the labels beside each view.
fn labels_of(pot: Str) -> List<List<Text>> {
  drawings.views(draw(search.best_plan(samples.pot(pot)))).map(view => {
    elements(view, "text").map(text => between(text, ">", "<")).filter(words => words.contains("×"))
  })
}

test "the rings that a rim hides are labeled in the view from below" {
  expect labels_of(rimmed_bowl).map(labels => labels.map(label => label.first_bytes(1)).join(""))
    == ["12345", "678"]
}

test "an upright wall under a wide rim is seen from an angle that shows it" {
  stand = "point 0 60\npoint 20 60 corner\npoint 21 300\nstamp a dot 4x4\nring a 12 count 24"
  expect labels_of(stand) == [[], ["1. a × 24"]]
}

test "a ring that's deep in a groove is out of sight" {
  groove = "point 0 140\npoint 20 140 corner\npoint 21 40 corner\npoint 25 40 corner\n"
  rest = "point 26 140 corner\npoint 46 140\nstamp a dot 3x3 turn 180\nring a along 72 count 6"
  expect labels_of("{groove}{rest}") == [["1. a × 6, turned 180°, out of sight"], []]
}
