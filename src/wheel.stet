// Draws the dividing wheel, to be printed at full size and put under the pot.
//
// Rings that divide the circle in the same way share a track, which has a tick for each impression.
// The tracks lie outside the pot's foot. The wheel is seen from above, with the first spoke
// nearest.
import markup
import math { tau }
import vectors { vec2 }
import ./footprints
import ./lengths { in_millimeters, rounded }
import ./plans { Plan, Ring }
import ./pots
import ./rhythm { Division }
import ./svg { Lettering, Point, number }

const border = 10.0
const least_page_width = 190.0  // the printable width of A4
const tick_length = 2.6
const track_width = 5.5  // a tick, and room for the track's letter
const row_height = 3.9
const ink = "#33261c"
const faint = "#b9ad9f"
const inks: List<Text> = ["#b5451b", "#1c6a8c", "#4c7a22", "#7a3b8f", "#a06a00", "#b02a5b"]

// `radius` is where the ticks start.
data Track { name: Text, division: Division, radius: F64, color: Text }

// The densest track is outermost, where there's most room for its ticks.
fn tracks_of(plan: Plan) -> List<Track> {
  divisions = Set.of(plan.rings.map(ring => ring.division)).keys()
  innermost = in_millimeters(plan.pot.wall.foot().radius) + track_width
  var tracks = List<Track>()
  for i, division in divisions.sorted_by(each => (each.count, Int(each.phase))) {
    radius = innermost + F64(i) * track_width
    tracks.push(Track { name: letters(i), division, radius, color: inks[i % inks.size] })
  }

  tracks
}

// Counts A to Z, and then AA, AB and so on.
fn letters(index: Size) -> Text {
  last = "{Char(u8(65 + index % 26))}"
  if index < 26 { last } else { letters(index / 26 - 1) + last }
}

pub fn draw(plan: Plan) -> Text {
  tracks = tracks_of(plan)
  foot = in_millimeters(plan.pot.wall.foot().radius)
  rim = foot + track_width * F64(tracks.size + 1)
  title = "{plan.pot.name}: dividing wheel"
  widest_name = plan.pot.stamps.map(stamp => svg.label_width(key_name(stamp), 3.0)).max() else 0.0
  content_width = max(max(2.0 * rim, svg.label_width(title, 5.0)), name_column + widest_name)
  width = max(content_width + 2.0 * border, least_page_width)
  center = vec2(width / 2.0, 24.0 + rim)
  key_top = center.y + rim + 9.0
  page: Html = """
    {heading(title, width)}<g transform="translate({svg.pair(center)})">
    {spokes(plan.pot.spacing.symmetry, rim)}{foot_circle(foot)}{tracks.map(each => track(each))}</g>
    <g transform="translate({number(border)} {number(key_top)})">
    {key(plan, tracks)}</g>

    """
  height = key_top + row_height * F64(plan.rings.size) + border
  svg.document(title, vec2(width, height), "white", [page])
}

fn heading(title: Str, page_width: F64) -> List<Html> {
  note = Lettering { size: 2.8 }
  right = page_width - border
  bar = [vec2(right - 50.0, 15.5), vec2(right - 50.0, 18.0), vec2(right, 18.0), vec2(right, 15.5)]
  [
    svg.label(vec2(border, 9.0), title, Lettering { size: 5.0 }),
    svg.label(vec2(border, 15.0), "Center the pot, and carry each tick up to its ring.", note),
    svg.label(vec2(border, 19.0), "A tick is the middle of an impression.", note),
    svg.line(bar, ink, 0.25),
    svg.label(vec2(right - 25.0, 15.5), "50 mm at full size", Lettering {
      ..note,
      anchor: :middle,
    }),
  ]
}

fn at(angle: F64, radius: F64) -> Point { vec2(angle.sin(), angle.cos()).scale(radius) }

fn circle(radius: F64, color: Str, width: F64) -> Html {
  """
    <circle r="{number(radius)}" fill="none" stroke="{color}" stroke-width="{number(width)}"/>

    """
}

fn spokes(symmetry: pots.Symmetry, rim: F64) -> List<Html> {
  var parts = List.filled_by(symmetry, i => {
    svg.line([vec2(0.0, 0.0), at(tau * F64(i) / F64(symmetry), rim)], faint, 0.2)
  })

  parts.push(svg.label(at(0.0, rim + 2.0), "front", Lettering { size: 2.8, anchor: :middle }))
  parts
}

fn foot_circle(radius: F64) -> List<Html> {
  caption = svg.label(vec2(0.0, 2.5 - radius), "foot", Lettering { size: 2.8, anchor: :middle })
  [circle(radius, ink, 0.4), circle(0.4, ink, 0.8), caption]
}

fn track(track: Track) -> Html {
  ticks = track.division.angles().map(angle => {
    "M{svg.pair(at(angle, track.radius))}L{svg.pair(at(angle, track.radius + tick_length))}"
  })

  tick_width = min(0.45, 0.4 * tau * track.radius / F64(ticks.size))
  style = Lettering { size: 2.4, color: track.color }
  caption: List<Html> = [
    svg.label(vec2(-0.7, track.radius - 1.5), track.name, Lettering { ..style, anchor: :end }),
    svg.label(vec2(0.7, track.radius - 1.5), "{track.division.count}", style),
  ]

  """
    <path id="track{track.name}" d="{ticks.join("")}" stroke="{track.color}" stroke-width="{number(tick_width, 3)}"/>
    {circle(track.radius, track.color, 0.15)}{caption}
    """
}

// The key's columns of numbers, by their right edges. The stamp's picture and name come after.
const columns: List<(Text, F64)> = [
  ("ring", 8.0),
  ("track", 22.0),
  ("count", 38.0),
  ("height, mm", 62.0),
  ("along wall, mm", 92.0),
]

const icon_column = 102.0
const name_column = 106.0

// The top ring comes first, as it does on the pot.
fn key(plan: Plan, tracks: [Track]) -> List<Html> {
  if plan.rings.is_empty() {
    reason = if plan.is_plain_by_layout() {
      "There are no tracks, since your layout leaves this pot plain."
    } else {
      "No stamp fits this pot."
    }

    return [svg.label(vec2(0.0, 0.0), reason, Lettering { size: 3.0 })]
  }

  var parts = row(0.0, columns.map(column => column.0), "stamp", ink)
  parts.push(svg.line([vec2(0.0, 2.2), vec2(least_page_width - 2.0 * border, 2.2)], faint, 0.2))
  for index, ring in reverse plan.rings {
    y = row_height * F64(plan.rings.size - index) + 0.5
    own = tracks.first_where(each => each.division == ring.division) else panic("each has a track")
    cells: List<Text> = [
      "{index + 1}",
      own.name,
      "{ring.division.count}",
      rounded(plan.center_of(ring).height),
      rounded(ring.band.center),
    ]
    parts.append(row(y, cells, key_name(plan.stamp_of(ring)), own.color))
    parts.push(icon(plan, ring, vec2(icon_column, y), own.color))
  }

  parts
}

fn key_name(stamp: pots.Stamp) -> Text { stamp.name + stamp.turn_note() }

fn row(y: F64, cells: [Text], stamp_name: Str, color: Str) -> List<Html> {
  style = Lettering { size: 3.0, color }
  var parts = List.filled_by(cells.size, i => {
    svg.label(vec2(columns[i].1, y), cells[i], Lettering { ..style, anchor: :end })
  })

  parts.push(svg.label(vec2(name_column, y), stamp_name, style))
  parts
}

// A thumbnail, which is only there to help find the stamp.
fn icon(plan: Plan, ring: Ring, center: Point, color: Str) -> Html {
  stamp = plan.stamp_of(ring)
  footprint = footprints.of(stamp)
  scale = 0.85 * row_height / in_millimeters(max(footprint.width, footprint.height))
  """
    <path d="{svg.stamp_path(stamp)}" fill="{color}" fill-rule="evenodd" transform="translate({svg.pair(center)}) scale({number(scale, 4)})"/>

    """
}
