// The plan in words, for the terminal.
import printf
import unicode
import ./lengths { rounded, rounded_outward }
import ./plans { Plan }
import ./zones

pub fn summary(plan: Plan) -> Text {
  if plan.is_plain_by_layout() { return "your layout leaves this pot plain" }
  beat = plan.beat() else return "no stamp fits this pot, so it's left plain"
  rings = plan.rings.size.with_noun("ring", "rings")
  total = plan.rings.sum(ring => ring.division.count).with_noun("impression", "impressions")
  "{rings}, {total}, symmetry {plan.pot.spacing.symmetry}, every count a multiple of {beat}"
}

pub fn text(plan: Plan) -> Text {
  var lines: List<Text> = ["{shown(plan.pot.name)}: {summary(plan)}", ""]
  if not plan.rings.is_empty() { lines.push(ring_table(plan)) }
  lines.push("Where each stamp fits, in mm along the wall from the foot:")
  lines.append(zone_lines(plan))
  lines.join("\n") + "\n"
}

fn shown(name: Str) -> Text { printf.replace_control_chars(name) }

// The top ring comes first, as it does on the pot.
fn ring_table(plan: Plan) -> Text {
  var rows: List<List<Text>> = [
    ["ring", "stamp", "count", "on the spokes", "height", "along wall", "least gap", "turn"],
  ]
  for index, ring in reverse plan.rings {
    rows.push([
      "{index + 1}",
      shown(plan.stamp_of(ring).name),
      "{ring.division.count}",
      ring.division.phase.name,
      rounded(plan.center_of(ring).height),
      rounded(ring.band.center),
      rounded(plan.least_gap(ring)),
      "{plan.stamp_of(ring).turn}",
    ])
  }

  if plan.rings.all(ring => plan.stamp_of(ring).turn == 0) {
    for edit row in rows { _ = row.pop() }
  }

  unicode.format_table(rows, [:right, :left, :right, :left, :right, :right, :right, :right])
}

fn zone_lines(plan: Plan) -> List<Text> {
  var lines = List<Text>()
  for index, stamp in plan.pot.stamps {
    listed = zones.zones_of(plan.bands, index).map(zone => rounded_outward(zone.low, zone.high))
    places = if listed.is_empty() {
      "nowhere, since the wall is too curved, narrow or short"
    } else if plan.rings.any(ring => ring.band.stamp == index) {
      listed.join(", ")
    } else {
      listed.join(", ") + " (not used)"
    }

    lines.push("  {shown(stamp.name)}: {places}")
  }

  lines
}
