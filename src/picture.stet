// Lays out the picture: the decorated pot, with a label beside each ring.
import markup
import vectors { vec2 }
import ./clay
import ./plans { Plan }
import ./report
import ./svg { Lettering, Point }

const paper = "#f5efe4"
const faint = "#a08f7b"

// The pot is drawn at its true size. The lettering and the borders grow with it, in `unit`s.
pub fn draw(plan: Plan) -> Text {
  (low, high) = bounds(plan)
  unit = max(high.y - low.y, high.x - low.x) / 60.0
  column = high.x + 5.0 * unit
  (labels, labels_width) = ring_labels(plan, low.y, high.y, column, unit)

  summary = report.summary(plan)
  drawing_width = column + labels_width - low.x
  heading_width =
    max(svg.label_width(plan.pot.name, 3.0 * unit), svg.label_width(summary, 1.3 * unit))
  size = vec2(max(drawing_width, heading_width) + 12.0 * unit, high.y - low.y + 20.0 * unit)
  origin = vec2((size.x - drawing_width) / 2.0, 13.0 * unit) - low
  drawing: Html = """
    <g transform="translate({svg.pair(origin)})">
    {clay.draw(plan)}{labels}</g>

    """
  svg.document(plan.pot.name, size, paper, [
    svg.label(vec2(size.x / 2.0, 5.0 * unit), plan.pot.name, Lettering {
      size: 3.0 * unit,
      anchor: :middle,
    }),
    svg.label(vec2(size.x / 2.0, 8.6 * unit), summary, Lettering {
      size: 1.3 * unit,
      anchor: :middle,
    }),
    drawing,
  ])
}

// Returns the top left and the bottom right of the pot on the page.
fn bounds(plan: Plan) -> (Point, Point) {
  var low = clay.ellipse_of(plan.pot.wall.foot()).0, high = low
  for station in plan.pot.wall.stations {
    (center, radii) = clay.ellipse_of(station)
    low = low.min(center - radii)
    high = high.max(center + radii)
  }

  (low, high)
}

// Returns the labels, which start at `column`, and their width.
fn ring_labels(plan: Plan, top: F64, bottom: F64, column: F64, unit: F64) -> (List<Html>, F64) {
  edges = plan.rings.map(ring => {
    (center, radii) = clay.ellipse_of(plan.center_of(ring))
    vec2(radii.x + 0.6 * unit, center.y)
  })

  line_height = min(2.1 * unit, (bottom - top) / F64(max(edges.size, 1)))
  levels = spread_out(edges.map(edge => edge.y), line_height, top)
  style = Lettering { size: 0.7 * line_height }

  var labels = List<Html>(), width = 0.0
  for index, ring in plan.rings {
    stamp = plan.stamp_of(ring)
    words = "{index + 1}. {stamp.name} × {ring.division.count}{stamp.turn_note()}"
    elbow = vec2(column - 4.0 * unit, edges[index].y)
    labels.push(
      svg.line([edges[index], elbow, vec2(column - unit, levels[index])], faint, 0.06 * unit)
    )
    labels.push(svg.label(vec2(column, levels[index]), words, style))
    width = max(width, svg.label_width(words, style.size))
  }

  (labels, width)
}

// Moves levels, which run up the page, until they're `apart` and none is above `top`.
fn spread_out(wanted: [F64], apart: F64, top: F64) -> List<F64> {
  var levels = copy wanted
  for i in 1..levels.size { levels[i] = min(levels[i], levels[i - 1] - apart) }

  var ceiling = top
  for i in reverse 0..levels.size {
    levels[i] = max(levels[i], ceiling)
    ceiling = levels[i] + apart
  }

  levels
}

expect spread_out([10.0, 9.0, 1.0, 0.5], 2.0, 0.0) == [10.0, 8.0, 2.0, 0.0]
