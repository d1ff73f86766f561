// Lays out the picture: the decorated pot, with a label beside each ring. If that hides a whole
// ring, the pot is shown again from below.
import markup
import vectors { vec2 }
import ./labels
import ./painting
import ./plans { Plan, Ring }
import ./report
import ./svg { Lettering }
import ./views { View }

// An impression that has this much of its true area on the page is easy to judge.
const plain_share = 0.5

// One view of the pot. `rings` are the positions of those that are labeled beside it.
data Panel { view: View, rings: List<Int>, caption: Text? = none }

// The pot is drawn at its true size. The lettering and the borders grow with it, in `unit`s.
pub fn draw(plan: Plan) -> Text {
  (low, high) = views.usual.bounds(plan.pot.wall)
  unit = max(high.y - low.y, high.x - low.x) / 60.0
  label_left = high.x + 5.0 * unit
  panels = panels_for(plan)
  columns = panels.map(panel => labels.column(plan, panel.rings, panel.view, label_left, unit))
  var drawing_width = 0.0
  for column in columns {
    drawing_width = max(drawing_width, label_left + column.width - low.x)
  }

  summary = report.summary(plan)
  heading_width =
    max(svg.label_width(plan.pot.name, 3.0 * unit), svg.label_width(summary, 1.3 * unit))
  width = max(drawing_width, heading_width) + 12.0 * unit
  small = Lettering { size: 1.3 * unit, anchor: :middle }
  var body: List<Html> = [
    svg.label(vec2(width / 2.0, 5.0 * unit), plan.pot.name, Lettering {
      ..small,
      size: 3.0 * unit,
    }),
    svg.label(vec2(width / 2.0, 8.6 * unit), summary, small),
  ]

  var level = 13.0 * unit
  for index, panel in panels {
    (top_left, bottom_right) = panel.view.bounds(plan.pot.wall)
    origin = vec2((width - drawing_width) / 2.0, level) - top_left

    // The first panel carries the definitions for the whole page.
    var opening = List<Html>()
    if index == 0 { opening.push(painting.definitions(plan)) }
    if panel.caption is some(words) {
      opening.push(svg.label(vec2(0.0, top_left.y - 2.0 * unit), words, small))
    }

    body.push("""
      <g transform="translate({svg.pair(origin)})">
      {opening}{painting.draw(plan, panel.view)}{columns[index].parts}</g>

      """)
    level += bottom_right.y - top_left.y + 7.0 * unit
  }

  svg.document(plan.pot.name, vec2(width, level), painting.paper, body)
}

// A ring is labeled in the usual view, unless only the one from below shows it.
fn panels_for(plan: Plan) -> List<Panel> {
  all = List.filled_by(plan.rings.size, i => i)
  hidden = all.filter(i => best_share(plan, plan.rings[i], views.usual) is none)
  if hidden.is_empty() { return [Panel { view: views.usual, rings: all }] }

  view = views.from_below.max_by(each => {
    shares = hidden.filter_map(i => best_share(plan, plan.rings[i], each))
    (shares.size, shares.count(share => share >= plain_share))
  }) else panic("there are views from below")

  shown = hidden.filter(i => best_share(plan, plan.rings[i], view) is not none)
  [
    Panel { view: views.usual, rings: all.filter(i => not shown.has(i)) },
    Panel { view, rings: shown, caption: "From below" },
  ]
}

// Returns none if the view hides the whole ring.
fn best_share(plan: Plan, ring: Ring, view: View) -> F64? {
  painting.sightings(plan, ring, view).first()?.share
}
