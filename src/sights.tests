// Reads the finished picture as an eye would, to see what's left showing once it's all painted.
import vectors { vec2 }
import ./drawings { attribute, between, elements, measure, numbers, strokes }
import ./picture
import ./plans { Plan }
import ./pots { Pot, Turn }
import ./samples { Shoulder, Sketch }
import ./search
import ./svg { Point }

data Disc { center: Point, radii: Point }

// `share` is how much of its true area it has on the page. `below` is how many discs are under it.
data Mark { ring: Int, center: Point, share: F64, below: Size }

data Label { words: Text, tip: Point }

// One view of the pot.
data Scene { discs: List<Disc> = [], marks: List<Mark> = [], labels: List<Label> = [] }

fn read_scene(view: Str) -> Scene {
  var scene = Scene {}, ring = 0, tips = List<Point>()
  for line in view.lines() {
    if line.starts_with("<g id=\"ring") or line.starts_with("<g id=\"below") {
      ring = attribute(line, "id").trim_prefix("ring").trim_prefix("below").to_int()
        else panic("a ring has a number")
    } else if line.starts_with("<use ") {
      [a, b, c, d, x, y] = numbers(between(line, "matrix(", ")")) else panic("it's a matrix")
      share = a * d - b * c
      scene.marks.push(Mark { ring, center: vec2(x, y), share, below: scene.discs.size })
    } else if line.starts_with("<ellipse ") {
      scene.discs.push(Disc {
        center: vec2(measure(line, "cx"), measure(line, "cy")),
        radii: vec2(measure(line, "rx"), measure(line, "ry")),
      })
    } else if line.starts_with("<path d=") {
      tips.push(strokes(attribute(line, "d"))[0][0])
    }
  }

  for i, text in elements(view, "text").filter(text => text.contains("×")) {
    scene.labels.push(Label { words: between(text, ">", "<"), tip: tips[i] })
  }

  scene
}

// Whether a place is under a disc that's painted after the first `below`. Each is `slack` larger.
fn Scene.hides(self, place: Point, below: Size, slack: F64) -> Bool {
  @discs[below..].any(disc => {
    (place - disc.center).over(disc.radii + vec2(slack, slack)).length() < 1.0
  })
}

// The drawing's numbers are rounded, and its discs are a little way apart, so a mark that's only
// just in sight may be judged either way.
table Judge | slack: F64 | least_share: F64 {
  strict    | 0.25       | 0.101
  lenient   | -0.02      | 0.099
}

fn Scene.in_sight(self, ring: Int, judge: Judge) -> List<Mark> {
  @marks.filter(mark => {
    mark.ring == ring
      and mark.share >= judge.least_share
      and not @hides(mark.center, mark.below, judge.slack)
  })
}

// A label points at a mark that's in sight, or at the ring's side, if nothing is in front of that.
fn expect_label_to_point_at(ring: Int, label: Label, scene: Scene, plan: Plan) {
  marks = scene.in_sight(ring, :lenient)
  expect not marks.is_empty()
  if marks.any(mark => (mark.center - label.tip).length() < 0.02) { return }

  side = plan.center_of(plan.rings[ring - 1]).point().scale(0.001)
  expect label.tip.y.is_near(-side.y * 0.2.cos(), 0.006) and label.tip.x > side.x
  expect not scene.hides(label.tip, marks[0].below, Judge.lenient.slack)
}

fn expect_every_ring_accounted_for(pot: Pot) {
  plan = search.best_plan(pot)
  scenes = drawings.views(picture.draw(plan)).map(view => read_scene(view))
  rings = List.filled_by(plan.rings.size, i => i + 1)
  expect scenes.sum(scene => scene.labels.size) == rings.size
  for ring in rings {
    scene = scenes.first_where(
      each => each.labels.any(label => label.words.starts_with("{ring}. "))
    ) else panic("ring {ring} has a label")
    for label in scene.labels.filter(label => label.words.starts_with("{ring}. ")) {
      if label.words.ends_with(", out of sight") {
        expect scenes.size == 2 and scenes.all(each => each.in_sight(ring, :strict).is_empty())
      } else {
        expect_label_to_point_at(ring, label, scene, plan)
      }
    }
  }

  if rings.all(ring => not scenes[0].in_sight(ring, :strict).is_empty()) { expect scenes.size == 1 }
}

test "each ring can be seen where its label points, or else its label says that it can't" (
  sketch: Sketch,
  turns: [Turn; 2],
) {
  expect_every_ring_accounted_for(sketch.pot())
  expect_every_ring_accounted_for(samples.turned(sketch.pot(), turns))
}

test "each ring on both sides of a shoulder is in sight, or is labeled as not" (
  shoulder: Shoulder,
) {
  expect_every_ring_accounted_for(shoulder.pot())
}

test "a ring on a dish of any depth, or of one or two impressions, is in sight or labeled as not" {
  expect_every_ring_accounted_for(
    samples.pot(
      each(
        "point 0 140\npoint {each(1, 12, 13, 20, 30, 60)} 260\nstamp a dot 9x9",
        "symmetry 1\npoint 0 20\npoint 50 20\nstamp a square 9x9 depth 2\ngap {each(9, 30)}",
      )
    )
  )
}
