// Lays out the picture: the decorated pot, with a label beside each ring. If that hides a whole
// ring, the pot is shown again from below.
import markup
import vectors { vec2 }
import ./painting
import ./plans { Plan, Ring }
import ./report
import ./svg { Lettering, Point, number }
import ./views { View }

const paper = "#f5efe4"
const faint = "#a08f7b"
const dark = "#5c4a3a"

// An impression that has this much of its true area on the page is easy to judge.
const plain_share = 0.5

// One view of the pot. `rings` are the positions of those that are labeled beside it.
data Panel { view: View, rings: List<Int> }

// The pot is drawn at its true size. The lettering and the borders grow with it, in `unit`s.
pub fn draw(plan: Plan) -> Text {
  (low, high) = bounds(plan, views.usual)
  unit = max(high.y - low.y, high.x - low.x) / 60.0
  column = high.x + 5.0 * unit
  panels = panels_for(plan)
  labels = panels.map(panel => ring_labels(plan, panel, column, unit))
  var drawing_width = 0.0
  for (_, width) in labels { drawing_width = max(drawing_width, column + width - low.x) }

  summary = report.summary(plan)
  heading_width =
    max(svg.label_width(plan.pot.name, 3.0 * unit), svg.label_width(summary, 1.3 * unit))
  width = max(drawing_width, heading_width) + 12.0 * unit
  small = Lettering { size: 1.3 * unit, anchor: :middle }
  var body: List<Html> = [
    svg.label(vec2(width / 2.0, 5.0 * unit), plan.pot.name, Lettering {
      ..small,
      size: 3.0 * unit,
    }),
    svg.label(vec2(width / 2.0, 8.6 * unit), summary, small),
  ]

  var level = 13.0 * unit
  for index, panel in panels {
    (top_left, bottom_right) = bounds(plan, panel.view)
    origin = vec2((width - drawing_width) / 2.0, level) - top_left
    preface = if panel.view.is_from_below() {
      svg.label(vec2(0.0, top_left.y - 2.0 * unit), "From below", small)
    } else {
      painting.definitions(plan)
    }

    body.push("""
      <g transform="translate({svg.pair(origin)})">
      {preface}{painting.draw(plan, panel.view)}{labels[index].0}</g>

      """)
    level += bottom_right.y - top_left.y + 7.0 * unit
  }

  svg.document(plan.pot.name, vec2(width, level), paper, body)
}

// A ring is labeled in the usual view, unless only the one from below shows it.
fn panels_for(plan: Plan) -> List<Panel> {
  all = List.filled_by(plan.rings.size, i => i)
  hidden = all.filter(i => best_share(plan, plan.rings[i], views.usual) is none)
  if hidden.is_empty() { return [Panel { view: views.usual, rings: all }] }

  view = views.from_below.max_by(each => {
    shares = hidden.filter_map(i => best_share(plan, plan.rings[i], each))
    (shares.size, shares.count(share => share >= plain_share))
  }) else panic("there are views from below")

  shown = hidden.filter(i => best_share(plan, plan.rings[i], view) is not none)
  [
    Panel { view: views.usual, rings: all.filter(i => not shown.has(i)) },
    Panel { view, rings: shown },
  ]
}

// Returns none if the view hides the whole ring.
fn best_share(plan: Plan, ring: Ring, view: View) -> F64? {
  painting.sightings(plan, ring, view).first()?.share
}

// Returns the top left and the bottom right of the pot on the page.
fn bounds(plan: Plan, view: View) -> (Point, Point) {
  var low = view.ellipse_of(plan.pot.wall.foot()).0, high = low
  for station in plan.pot.wall.stations {
    (center, radii) = view.ellipse_of(station)
    low = low.min(center - radii)
    high = high.max(center + radii)
  }

  (low, high)
}

// Returns the labels, which start at `column`, and their width.
fn ring_labels(plan: Plan, panel: Panel, column: F64, unit: F64) -> (List<Html>, F64) {
  view = panel.view
  edges = panel.rings.map(index => {
    (center, radii) = view.ellipse_of(plan.center_of(plan.rings[index]))
    vec2(radii.x + 0.6 * unit, center.y)
  })

  (low, high) = bounds(plan, view)
  line_height = min(2.1 * unit, (high.y - low.y) / F64(max(edges.size, 1)))
  levels = spread_out(edges.map(edge => edge.y), line_height, low.y)
  style = Lettering { size: 0.7 * line_height }

  var labels = List<Html>(), width = 0.0
  for row, index in panel.rings {
    (ring, edge, end) = (plan.rings[index], edges[row], vec2(column - unit, levels[row]))
    nearest =
      painting.sightings(plan, ring, view).min_by(each => (each.place - end).length())?.place

    // From below, or behind a rim, a line to the ring's edge wouldn't tell it from the others.
    is_edge_unclear = view.is_from_below() or painting.is_painted_over(edge, plan, ring, view)
    labels.push(
      if is_edge_unclear and nearest is some(impression) {
        pointer(impression, end, unit)
      } else {
        svg.line([edge, vec2(column - 4.0 * unit, edge.y), end], faint, 0.06 * unit)
      }
    )

    stamp = plan.stamp_of(ring)
    ending = if nearest is none { ", out of sight" } else { "" }
    words = "{index + 1}. {stamp.name} × {ring.division.count}{stamp.turn_note()}{ending}"
    labels.push(svg.label(vec2(column, levels[row]), words, style))
    width = max(width, svg.label_width(words, style.size))
  }

  (labels, width)
}

// This line crosses other rings, so it has a dot on the impression that it means.
fn pointer(impression: Point, end: Point, unit: F64) -> Html {
  """
    {svg.line([impression, end], dark, 0.06 * unit)}<circle cx="{number(impression.x)}" cy="{number(impression.y)}" r="{number(0.16 * unit)}" fill="{paper}"/>

    """
}

// Moves levels, which run up the page, until they're `apart` and none is above `top`.
fn spread_out(wanted: [F64], apart: F64, top: F64) -> List<F64> {
  var levels = copy wanted
  for i in 1..levels.size { levels[i] = min(levels[i], levels[i - 1] - apart) }

  var ceiling = top
  for i in reverse 0..levels.size {
    levels[i] = max(levels[i], ceiling)
    ceiling = levels[i] + apart
  }

  levels
}

expect spread_out([10.0, 9.0, 1.0, 0.5], 2.0, 0.0) == [10.0, 8.0, 2.0, 0.0]
