// The column of labels beside one view of the pot, each with a line to its ring.
import markup
import vectors { vec2 }
import ./painting
import ./plans { Plan, Ring }
import ./svg { Lettering, Point, number }
import ./views { View }

const faint = "#a08f7b"
const dark = "#5c4a3a"

// What a view shows of one ring, for its label to point at.
data Target {
  edge: Point,               // just outside the ring's right side
  is_edge_clear: Bool,       // whether a line to there would tell this ring from the others
  impressions: List<Point>,  // those that are in sight
}

pub data Column { parts: List<Html>, width: F64 }

// Labels the `rings`, which are positions in the plan. The words start at `left`, and the lettering
// and the lines are sized in `unit`s.
pub fn column(plan: Plan, rings: [Int], view: View, left: F64, unit: F64) -> Column {
  targets = rings.map(index => target_of(plan, plan.rings[index], view, unit))
  (top_left, bottom_right) = view.bounds(plan.pot.wall)
  line_height = min(2.1 * unit, (bottom_right.y - top_left.y) / F64(max(rings.size, 1)))
  levels = spread_out(targets.map(target => target.edge.y), line_height, top_left.y)
  style = Lettering { size: 0.7 * line_height }

  var parts = List<Html>(), width = 0.0
  for row, target in targets {
    words = words_for(plan, rings[row], is_in_sight: not target.impressions.is_empty())
    parts.push(line_to(target, vec2(left, levels[row]), unit))
    parts.push(svg.label(vec2(left, levels[row]), words, style))
    width = max(width, svg.label_width(words, style.size))
  }

  Column { parts, width }
}

fn target_of(plan: Plan, ring: Ring, view: View, unit: F64) -> Target {
  (center, radii) = view.ellipse_of(plan.center_of(ring))
  edge = vec2(radii.x + 0.6 * unit, center.y)
  Target {
    edge,
    is_edge_clear: not view.is_from_below()
      and not painting.is_painted_over(edge, plan, ring, view),
    impressions: painting.sightings(plan, ring, view).map(each => each.place),
  }
}

fn words_for(plan: Plan, index: Int, is_in_sight: Bool) -> Text {
  ring = plan.rings[index]
  stamp = plan.stamp_of(ring)
  ending = if is_in_sight { "" } else { ", out of sight" }
  "{index + 1}. {stamp.name} × {ring.division.count}{stamp.turn_note()}{ending}"
}

// Draws the line from a ring to its label, which starts at `label`.
fn line_to(target: Target, label: Point, unit: F64) -> Html {
  end = vec2(label.x - unit, label.y)
  nearest = target.impressions.min_by(place => (place - end).length())
  if not target.is_edge_clear and nearest is some(impression) {
    return pointer(impression, end, unit)
  }

  svg.line([target.edge, vec2(label.x - 4.0 * unit, target.edge.y), end], faint, 0.06 * unit)
}

// This line crosses other rings, so it has a dot on the impression that it means.
fn pointer(impression: Point, end: Point, unit: F64) -> Html {
  """
    {svg.line([impression, end], dark, 0.06 * unit)}<circle cx="{number(impression.x)}" cy="{number(impression.y)}" r="{number(0.16 * unit)}" fill="{painting.paper}"/>

    """
}

// Moves levels, which run up the page, until they're `apart` and none is above `top`.
fn spread_out(wanted: [F64], apart: F64, top: F64) -> List<F64> {
  var levels = copy wanted
  for i in 1..levels.size { levels[i] = min(levels[i], levels[i - 1] - apart) }

  var ceiling = top
  for i in reverse 0..levels.size {
    levels[i] = max(levels[i], ceiling)
    ceiling = levels[i] + apart
  }

  levels
}

expect spread_out([10.0, 9.0, 1.0, 0.5], 2.0, 0.0) == [10.0, 8.0, 2.0, 0.0]
