// These tests read the finished picture, and work out for themselves what it should show.
import math { tau }
import ./drawings { attribute, between, elements, measure, numbers, strokes }
import ./footprints
import ./plans { Ring }
import ./pots { Pot, Turn }
import ./samples { Sketch }
import ./search
import ./shapes

const tilt = 0.2

// Returns where a radius and a height appear on the page, when they're turned from the front.
fn seen(point: Point, angle: F64) -> Point {
  vec2(point.x * angle.sin(), point.x * angle.cos() * tilt.sin() - point.y * tilt.cos())
}

fn place(pot: Pot, distance: Int) -> Point { pot.wall.at(distance).point().scale(0.001) }

// The direction of a ring's stamps, from their lower ends to their upper ones.
fn slope(pot: Pot, ring: Ring) -> Point {
  reach = footprints.of(pot.stamps[ring.band.stamp]).height.ceil_div(200) * 100
  (
    place(pot, min(ring.band.center + reach, pot.wall.length))
      - place(pot, ring.band.center - reach)
  ).normalize_or_zero()
}

fn distance_to_segment(point: Point, from: Point, to: Point) -> F64 {
  share = (point - from).dot(to - from) / max((to - from).length_squared(), 1e-12)
  (point - from.mix(to, share.clamp(0.0, 1.0))).length()
}

fn expect_impression(element: Str, pot: Pot, ring: Ring, angle: F64) {
  expect attribute(element, "href") == "#stamp{ring.band.stamp}"
  [a, b, c, d, x, y] = numbers(between(element, "matrix(", ")")) else panic("it's a matrix")

  // It lies along the wall, upright, and a millimeter of it is a millimeter of the pot.
  up = slope(pot, ring)
  expect (vec2(a, b) - seen(vec2(1.0, 0.0), angle + tau / 4.0)).length() < 1e-4
  expect (vec2(c, d) + seen(up, angle)).length() < 1e-4

  // It's pressed straight in at the ring's center line, by no more than its depth.
  center = place(pot, ring.band.center)
  press = vec2(up.y, -up.x).scale(F64(pot.stamps[ring.band.stamp].depth) / 1000.0)
  (raised, sunk) = (seen(center + press.scale(0.5), angle), seen(center - press, angle))
  expect distance_to_segment(vec2(x, y), raised, sunk) < 0.01
}

fn expect_rings(pot: Pot) {
  plan = search.best_plan(pot)
  picture = draw(plan)
  expect picture.count("<g id=\"ring") == plan.rings.size
  for index, ring in plan.rings {
    drawn = between(picture, "<g id=\"ring{index + 1}\">\n", "</g>").lines()
    up = slope(pot, ring)
    stagger = if ring.division.phase is :space { 0.5 } else { 0.0 }
    var found = 0
    for mark in 0..ring.division.count {
      angle = tau * (F64(mark) + stagger) / F64(ring.division.count)
      facing = up.y * angle.cos() * tilt.cos() - up.x * tilt.sin()
      if facing <= 0.0 { continue }
      expect found < drawn.size
      expect_impression(drawn[found], pot, ring, angle)
      found += 1
    }

    expect found == drawn.size
  }
}

test "each ring shows its own stamp, at its own height, at each mark in view" (sketch: Sketch) {
  expect_rings(sketch.pot())
}

test "so do the rings on a shoulder, and those of a pot with several stamps" {
  expect_rings(samples.pot(each(samples.awkward_pots)))
}

test "each stamp is drawn in its own shape, at its true size" {
  pot = samples.pot(samples.jar)
  picture = draw(search.best_plan(pot))
  expect drawings.is_full_size(picture) and not picture.contains("scale(")
  for index, stamp in pot.stamps {
    layers = between(picture, "<g id=\"stamp{index}\">", "\n")
    expect layers.count("<use href=\"#outline{index}\"") == 3 and layers.count("<use") == 3
    expect layers.contains("url(#hollow{index})") and not layers.contains("transform")
    expect between(picture, "id=\"hollow{index}\">", "</") == "<use href=\"#outline{index}\"/>"

    outlines = strokes(attribute(between(picture, "<path id=\"outline{index}\"", ">"), "d"))
    expect outlines.map(outline => outline.size)
      == stamp.shape.outlines.map(outline => outline.size)
    for i, outline in stamp.shape.outlines {
      for j, point in outline {
        size = vec2(F64(stamp.width), -F64(stamp.height)).scale(0.001)
        expect (outlines[i][j] - point.times(size)).length() < 0.01
      }
    }
  }
}

// The turn is in the outline, which `expect_rings` sees laid on the wall the right way up.
test "each ring is drawn and labeled at its stamp's turn" (sketch: Sketch, turns: [Turn; 2]) {
  var pot = samples.turned(sketch.pot(), turns)
  pot.stamps[0].shape = shapes.Stock.triangle.shape()
  expect_rings(pot)

  plan = search.best_plan(pot)
  picture = draw(plan)
  for index, ring in plan.rings {
    (stamp, turn) = (pot.stamps[ring.band.stamp], turns[ring.band.stamp])
    outline = between(picture, "<path id=\"outline{ring.band.stamp}\"", ">")
    expect drawings.is_outline_of(attribute(outline, "d"), stamp)

    ending = if turn == 0 { "" } else { ", turned {turn}°" }
    expect picture.contains(">{index + 1}. {stamp.name} × {ring.division.count}{ending}</text>")
  }
}

test "on a globe, a slanting stamp is drawn no deeper than it can go" {
  expect_rings(samples.pot("{samples.globe()}stamp a square 13x13 turn 45"))
}

fn is_disc_of(element: Str, place: Point) -> Bool {
  measure(element, "cx") == 0.0
    and measure(element, "cy").is_near(-place.y * tilt.cos(), 0.006)
    and measure(element, "rx").is_near(place.x, 0.006)
    and measure(element, "ry").is_near(place.x * tilt.sin(), 0.006)
}

// What's drawn later is on top, so a ring that came too early would be buried.
test "the wall is painted from foot to lip, and each ring goes on once its band is there" (
  sketch: Sketch,
) {
  pot = sketch.pot()
  plan = search.best_plan(pot)
  stretches = draw(plan).split_text("<g id=\"ring").list()
  tops: List<Int> = plan.rings.map(ring => Int(ring.band.high)) + [pot.wall.length]
  for index, top in tops {
    discs = elements(stretches[index], "ellipse").filter(disc => disc.contains("#lean"))
    bottom = if index == 0 { 0 } else { tops[index - 1] }
    expect is_disc_of(discs[0], place(pot, bottom))
    expect is_disc_of(discs[discs.size - 1], place(pot, top))
    expect discs.size * max(pot.wall.length / 1000, 100) >= top - bottom
  }

  rim = elements(stretches[plan.rings.size], "ellipse").last_items(2)[0]
  expect is_disc_of(rim, pot.wall.lip().point().scale(0.001))
}

test "each ring's label names its stamp and count, and points at it" (sketch: Sketch) {
  pot = sketch.pot()
  plan = search.best_plan(pot)
  margin = between(draw(plan), "fill=\"url(#inside)\"/>\n", "</g>")
  (leaders, labels) = (elements(margin, "path"), elements(margin, "text"))
  expect leaders.size == plan.rings.size and labels.size == plan.rings.size
  for index, ring in plan.rings {
    expect between(labels[index], ">", "<")
      == "{index + 1}. {pot.stamps[ring.band.stamp].name} × {ring.division.count}"

    leader = strokes(attribute(leaders[index], "d"))[0]
    side = seen(place(pot, ring.band.center), tau / 4.0)
    expect leader[0].y.is_near(side.y, 0.006) and leader[0].x > side.x

    middle = measure(labels[index], "y") - 0.35 * measure(labels[index], "font-size")
    expect leader[leader.size - 1].y.is_near(middle, 0.02)
  }
}

test "all of the pot is on the page, with only a border below it" (sketch: Sketch, lift: u8) {
  picture = draw(search.best_plan(sketch.pot(lift)))
  [_, _, width, height] = numbers(attribute(picture, "viewBox")) else panic("it's a box")
  [x, y] = numbers(between(picture, "<g transform=\"translate(", ")\">")) else panic("it's a point")
  var bottom = 0.0
  for disc in elements(picture, "ellipse").filter(disc => disc.contains("#lean")) {
    (rx, ry) = (measure(disc, "rx"), measure(disc, "ry"))
    expect rx < x < width - rx and ry < y + measure(disc, "cy") < height - ry
    bottom = max(bottom, y + measure(disc, "cy") + ry)
  }

  expect height - bottom < 0.12 * max(width, height)
}

test "a pot that's measured from below its foot gets the same page as one that isn't" {
  pages = ["point 0 80\npoint 50 80", "point 300 80\npoint 350 80"].map(profile => {
    attribute(draw(search.best_plan(samples.pot("{profile}\nstamp a square 10x10"))), "viewBox")
  })

  expect pages[0] == pages[1]
}

const plate = "point 0 140\npoint 12 260\nstamp seed dot 4x4"
const rimmed_bowl = "point 0 70\npoint 50 150 corner\npoint 56 220\nstamp t triangle 9x8"

test "a plate's picture has all of its impressions" {
  picture = draw(search.best_plan(samples.pot(plate)))
  expect picture.contains("546 impressions") and picture.count("<use href=\"#stamp0\"") == 546
}

test "the rings under a bowl's rim are drawn from below" {
  plan = search.best_plan(samples.pot(rimmed_bowl))
  (picture, ring) = (draw(plan), each(6, 7, 8))
  expect picture.contains("<g id=\"below{ring}\">")
  expect between(picture, "<g id=\"below{ring}\">", "</g>").count("<use")
    == plan.rings[ring - 1].division.count
}
