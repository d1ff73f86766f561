// Draws the decorated pot, and says which of its impressions are left in sight.
//
// The pot is painted as a pile of thin discs, from the end that's furthest from the eye, and each
// ring goes on as soon as its band is there. So whatever is nearer hides what's behind it.
import markup
import vectors { vec2, vec3 }
import ./faces
import ./lengths { in_millimeters }
import ./plans { Plan, Ring }
import ./svg { number }
import ./views { Vector, View }
import ./walls { Station, Wall }

pub const paper = "#f5efe4"  // what the pot is painted on

const light = vec3(-0.5, 0.55, 0.67)
const unshaded = "#e6a97c"
const most_discs = 1200

// An impression that's so nearly edge on as to have less of its area than this is only a line.
const least_share = 0.1

// Returns a radius and a height as a vector, turned from the first spoke.
fn turned(point: walls.Point, angle: F64) -> Vector {
  vec3(point.x * angle.sin(), point.y, point.x * angle.cos())
}

// The page needs the plan's `definitions` too.
pub fn draw(plan: Plan, view: View) -> List<Html> {
  wall = plan.pot.wall
  (far_end, near_end) = far_and_near(view, 0, wall.length)
  var order = List.filled_by(plan.rings.size, i => i)
  if view.is_from_below() { order.reverse() }

  var parts = List<Html>(), painted = far_end
  for index in order {
    ring = plan.rings[index]
    (_, near_edge) = far_and_near(view, ring.band.low, ring.band.high)
    parts.append(discs(wall, painted, near_edge, view))
    parts.push(impressions(plan, ring, ring_id(index, view), view))
    painted = near_edge
  }

  parts.append(discs(wall, painted, near_end, view))
  if view.is_from_below() {
    parts.push(underside(wall.foot(), view))
  } else {
    parts.insert(0, shadow(wall.foot(), view))
    parts.push(mouth(wall.lip(), view))
  }

  parts
}

// Puts two distances along the wall in the order that they're painted.
fn far_and_near(view: View, low: Size, high: Size) -> (Size, Size) {
  if view.is_from_below() { (high, low) } else { (low, high) }
}

fn ring_id(index: Int, view: View) -> Text {
  if view.is_from_below() { "below{index + 1}" } else { "ring{index + 1}" }
}

// Whether a place on the page is painted over, once a ring is there.
pub fn is_painted_over(place: svg.Point, plan: Plan, ring: Ring, view: View) -> Bool {
  wall = plan.pot.wall
  (_, near_edge) = far_and_near(view, ring.band.low, ring.band.high)
  (_, near_end) = far_and_near(view, 0, wall.length)
  view.is_covered(place, wall.between(min(near_edge, near_end), max(near_edge, near_end)))
}

// An impression whose middle can be seen. `share` is how much of its true area it has on the page.
pub data Sighting { place: svg.Point, share: F64 }

// Returns those on the pot's right half, from the front, where they're plainest. The left half is
// its mirror image.
pub fn sightings(plan: Plan, ring: Ring, view: View) -> List<Sighting> {
  on_the_right = ring.division.marks().count(mark => mark <= ring.division.count)
  half = placements(plan, ring)[..on_the_right]
    .map(each => Sighting { place: view.project(each.center), share: each.share_in(view) })

  // Whatever hides one impression hides those that are further round.
  half.first_items(half.partition_point(each => {
    each.share >= least_share and not is_painted_over(each.place, plan, ring, view)
  }))
}

pub fn definitions(plan: Plan) -> Html {
  var parts = List<Html>()
  for degrees in -90..=90 { parts.push(shading(degrees)) }
  for index, stamp in plan.pot.stamps { parts.push(pressed(index, svg.stamp_path(stamp))) }

  """
    <defs>
    <radialGradient id="shadow"><stop offset="0.65" stop-color="#3a2414" stop-opacity="0.45"/><stop offset="1" stop-color="#3a2414" stop-opacity="0"/></radialGradient>
    <linearGradient id="inside"><stop offset="0" stop-color="#32180d"/><stop offset="0.55" stop-color="#5a2d18"/><stop offset="1" stop-color="#a35f38"/></linearGradient>
    {parts}</defs>

    """
}

// The light across a disc whose wall leans out by this many degrees.
fn shading(degrees: Int) -> Html {
  lean = F64(degrees).to_radians()
  var stops = List<Html>()
  for around in -90..=90 by 15 {
    angle = F64(around).to_radians()
    color = terracotta(turned(vec2(lean.cos(), -lean.sin()), angle))
    stops.push("""
      <stop offset="{number((1.0 + angle.sin()) / 2.0, 3)}" stop-color="{color}"/>
      """)
  }

  """
    <linearGradient id="lean{degrees}">{stops}</linearGradient>

    """
}

// The light wraps around, as it does in a bright room, so that the pattern shows on the far side.
fn terracotta(normal: Vector) -> Text {
  brightness = ((1.0 + normal.dot(light)) / 2.0).powi(2)
  color = vec3(128.0, 66.0, 40.0).mix(vec3(232.0, 160.0, 112.0), brightness)
  "#" + [color.x, color.y, color.z].map(part => part.to_int_clamped(0, 255).hex(2)).join("")
}

// A hollow in the clay: dark, with a shadow inside its upper left rim and light on its lower right.
fn pressed(stamp: Int, path: Str) -> Html {
  """
    <path id="outline{stamp}" d="{path}" fill-rule="evenodd" clip-rule="evenodd"/>
    <clipPath id="hollow{stamp}"><use href="#outline{stamp}"/></clipPath>
    <g id="stamp{stamp}"><use href="#outline{stamp}" x="0.22" y="0.26" fill="#ffe2bd" opacity="0.55"/><use href="#outline{stamp}" fill="#3f1b0c"/><g clip-path="url(#hollow{stamp})"><use href="#outline{stamp}" x="0.35" y="0.42" fill="#74391e"/></g></g>

    """
}

// Paints the wall from one distance to another, which may be up it or down it.
fn discs(wall: Wall, from: Int, to: Int, view: View) -> List<Html> {
  (low, high) = (min(from, to), max(from, to))
  thickness = max(wall.length / most_discs, walls.station_spacing)
  var parts = List<Html>()
  for distance in low..high by thickness { parts.push(disc(wall, distance, view)) }
  parts.push(disc(wall, high, view))
  if from > to { parts.reverse() }
  parts
}

fn disc(wall: Wall, distance: Int, view: View) -> Html {
  reach = 3 * walls.station_spacing
  near = wall.between(max(distance - reach, 0), min(distance + reach, wall.length))
  slope = near[near.size - 1].point() - near[0].point()
  degrees = slope.x.atan2(slope.y).to_degrees().round().to_int_clamped(-90, 90)
  (center, radii) = view.ellipse_of(wall.at(distance))

  // The light moves with the eye, or the underside would be too dark to show its pattern.
  lean = if view.is_from_below() { -degrees } else { degrees }
  ellipse(center, radii, "url(#lean{lean})")
}

fn ellipse(center: svg.Point, radii: svg.Point, fill: Str) -> Html {
  """
    <ellipse cx="{number(center.x)}" cy="{number(center.y)}" rx="{number(radii.x)}" ry="{number(radii.y)}" fill="{fill}"/>

    """
}

fn shadow(foot: Station, view: View) -> Html {
  (center, radii) = view.ellipse_of(foot)
  ellipse(center + radii.times(vec2(0.14, 0.1)), radii.times(vec2(1.3, 1.45)), "url(#shadow)")
}

fn underside(foot: Station, view: View) -> Html {
  (center, radii) = view.ellipse_of(foot)
  ellipse(center, radii, unshaded)
}

fn mouth(lip: Station, view: View) -> Html {
  (center, radii) = view.ellipse_of(lip)
  opening = radii.scale(max(1.0 - 3.5 / radii.x, 0.7))
  "{ellipse(center, radii, unshaded)}{ellipse(center, opening, "url(#inside)")}"
}

// A stamp lying flat on the wall. `across` and `up` are each one millimeter long, at right angles,
// so the stamp is only moved and turned, and never stretched.
data Placement { center: Vector, across: Vector, up: Vector }

fn placements(plan: Plan, ring: Ring) -> List<Placement> {
  face = ring.band.face(plan.pot)
  (up, outward) = (face.up(), face.outward())

  // The stamp sinks until its sides meet the wall, or they'd stick out past the pot's outline. It
  // goes straight in, since on a leaning wall any other way would slide it off its ring.
  bulge = (face.center.point() - face.first.point()).dot(outward)
  to_sides = bulge / 2.0 + F64(faces.sagitta(face.width, face.center.radius)) * up.y

  // The box around a slanting stamp may need more depth than the stamp has.
  depth = F64(plan.stamp_of(ring).depth)
  sunk = to_sides.clamp(-depth / 2.0, depth)
  center = (face.center.point() - outward.scale(sunk)).scale(in_millimeters(1))
  ring.division.angles().map(angle => Placement {
    center: turned(center, angle),
    across: vec3(angle.cos(), 0.0, -angle.sin()),
    up: turned(up, angle),
  })
}

// Returns how much of its true area it has on the page. That's negative if it faces away.
fn Placement.share_in(self, view: View) -> F64 { @across.cross(@up).dot(view.eye) }

fn Placement.matrix(self, view: View) -> Text {
  (right, down) = (view.project(@across), view.project(@up.scale(-1.0)))
  axes = [right.x, right.y, down.x, down.y].map(part => number(part, 4)).join(" ")
  "matrix({axes} {svg.pair(view.project(@center))})"
}

fn impressions(plan: Plan, ring: Ring, id: Str, view: View) -> Html {
  var parts = List<Html>()
  for placement in placements(plan, ring) {
    if placement.share_in(view) <= 0.0 { continue }
    parts.push("""
      <use href="#stamp{ring.band.stamp}" transform="{placement.matrix(view)}"/>

      """)
  }

  """
    <g id="{id}">
    {parts}</g>

    """
}
