// Draws the decorated pot, seen from the front and a little above. The origin is on its axis, at
// height 0.
//
// The pot is painted as a pile of thin discs, from the foot up, and each ring goes on as soon as
// its band is there. So whatever is higher hides what's behind it.
import markup
import vectors { Vec3, vec2, vec3 }
import ./faces
import ./lengths { in_millimeters }
import ./plans { Plan, Ring }
import ./svg { number }
import ./walls { Station, Wall }

// In millimeters. x runs to the right, y up the pot's axis, and z toward the first spoke.
type Vector = Vec3<F64>

const tilt = 0.2  // radians above the horizon
const eye = vec3(0.0, tilt.sin(), tilt.cos())
const light = vec3(-0.5, 0.55, 0.67)
const most_discs = 1200

fn project(v: Vector) -> svg.Point { vec2(v.x, v.z * tilt.sin() - v.y * tilt.cos()) }

// Returns the center of a station's circle on the page, and its half width and half height.
pub fn ellipse_of(station: Station) -> (svg.Point, svg.Point) {
  radius = in_millimeters(station.radius)
  (project(vec3(0.0, in_millimeters(station.height), 0.0)), vec2(radius, radius * tilt.sin()))
}

// Returns a radius and a height as a vector, turned from the first spoke.
fn turned(point: walls.Point, angle: F64) -> Vector {
  vec3(point.x * angle.sin(), point.y, point.x * angle.cos())
}

pub fn draw(plan: Plan) -> List<Html> {
  wall = plan.pot.wall
  var parts: List<Html> = [definitions(plan), shadow(wall.foot())], painted = 0
  for index, ring in plan.rings {
    parts.append(discs(wall, painted, ring.band.high))
    parts.push(impressions(plan, ring, index + 1))
    painted = ring.band.high
  }

  parts.append(discs(wall, painted, wall.length))
  parts.push(mouth(wall.lip()))
  parts
}

fn definitions(plan: Plan) -> Html {
  var parts = List<Html>()
  for degrees in -90..=90 { parts.push(shading(degrees)) }
  for index, stamp in plan.pot.stamps { parts.push(pressed(index, svg.stamp_path(stamp))) }

  """
    <defs>
    <radialGradient id="shadow"><stop offset="0.65" stop-color="#3a2414" stop-opacity="0.45"/><stop offset="1" stop-color="#3a2414" stop-opacity="0"/></radialGradient>
    <linearGradient id="inside"><stop offset="0" stop-color="#32180d"/><stop offset="0.55" stop-color="#5a2d18"/><stop offset="1" stop-color="#a35f38"/></linearGradient>
    {parts}</defs>

    """
}

// The light across a disc whose wall leans out by this many degrees.
fn shading(degrees: Int) -> Html {
  lean = F64(degrees).to_radians()
  var stops = List<Html>()
  for around in -90..=90 by 15 {
    angle = F64(around).to_radians()
    color = terracotta(turned(vec2(lean.cos(), -lean.sin()), angle))
    stops.push("""
      <stop offset="{number((1.0 + angle.sin()) / 2.0, 3)}" stop-color="{color}"/>
      """)
  }

  """
    <linearGradient id="lean{degrees}">{stops}</linearGradient>

    """
}

// The light wraps around, as it does in a bright room, so that the pattern shows on the far side.
fn terracotta(normal: Vector) -> Text {
  brightness = ((1.0 + normal.dot(light)) / 2.0).powi(2)
  color = vec3(128.0, 66.0, 40.0).mix(vec3(232.0, 160.0, 112.0), brightness)
  "#" + [color.x, color.y, color.z].map(part => part.to_int_clamped(0, 255).hex(2)).join("")
}

// A hollow in the clay: dark, with a shadow inside its upper left rim and light on its lower right.
fn pressed(stamp: Int, path: Str) -> Html {
  """
    <path id="outline{stamp}" d="{path}" fill-rule="evenodd" clip-rule="evenodd"/>
    <clipPath id="hollow{stamp}"><use href="#outline{stamp}"/></clipPath>
    <g id="stamp{stamp}"><use href="#outline{stamp}" x="0.22" y="0.26" fill="#ffe2bd" opacity="0.55"/><use href="#outline{stamp}" fill="#3f1b0c"/><g clip-path="url(#hollow{stamp})"><use href="#outline{stamp}" x="0.35" y="0.42" fill="#74391e"/></g></g>

    """
}

fn discs(wall: Wall, low: Int, high: Int) -> List<Html> {
  thickness = max(wall.length / most_discs, walls.station_spacing)
  var parts = List<Html>()
  for distance in low..high by thickness { parts.push(disc(wall, distance)) }
  parts.push(disc(wall, high))
  parts
}

fn disc(wall: Wall, distance: Int) -> Html {
  reach = 3 * walls.station_spacing
  near = wall.between(max(distance - reach, 0), min(distance + reach, wall.length))
  slope = near[near.size - 1].point() - near[0].point()
  degrees = slope.x.atan2(slope.y).to_degrees().round().to_int_clamped(-90, 90)
  (center, radii) = ellipse_of(wall.at(distance))
  ellipse(center, radii, "url(#lean{degrees})")
}

fn ellipse(center: svg.Point, radii: svg.Point, fill: Str) -> Html {
  """
    <ellipse cx="{number(center.x)}" cy="{number(center.y)}" rx="{number(radii.x)}" ry="{number(radii.y)}" fill="{fill}"/>

    """
}

fn shadow(foot: Station) -> Html {
  (center, radii) = ellipse_of(foot)
  ellipse(center + radii.times(vec2(0.14, 0.1)), radii.times(vec2(1.3, 1.45)), "url(#shadow)")
}

fn mouth(lip: Station) -> Html {
  (center, radii) = ellipse_of(lip)
  opening = radii.scale(max(1.0 - 3.5 / radii.x, 0.7))
  "{ellipse(center, radii, "#e6a97c")}{ellipse(center, opening, "url(#inside)")}"
}

// A stamp lying flat on the wall. `across` and `up` are each one millimeter long, at right angles,
// so the stamp is only moved and turned, and never stretched.
data Placement { center: Vector, across: Vector, up: Vector }

fn placements(plan: Plan, ring: Ring) -> List<Placement> {
  face = plan.face_of(ring)
  up = face.up()
  outward = vec2(up.y, -up.x)

  // The stamp sinks until its sides meet the wall, or they'd stick out past the pot's outline. It
  // goes straight in, since on a leaning wall any other way would slide it off its ring.
  bulge = (face.center.point() - face.first.point()).dot(outward)
  to_sides = bulge / 2.0 + F64(faces.sagitta(face.width, face.center.radius)) * up.y

  // The box around a slanting stamp may need more depth than the stamp has.
  sunk = min(to_sides, F64(plan.stamp_of(ring).depth))
  center = (face.center.point() - outward.scale(sunk)).scale(in_millimeters(1))
  ring.division.angles().map(angle => Placement {
    center: turned(center, angle),
    across: vec3(angle.cos(), 0.0, -angle.sin()),
    up: turned(up, angle),
  })
}

fn Placement.faces_the_eye(self) -> Bool { @across.cross(@up).dot(eye) > 0.0 }

fn Placement.matrix(self) -> Text {
  (right, down) = (project(@across), project(@up.scale(-1.0)))
  axes = [right.x, right.y, down.x, down.y].map(part => number(part, 4)).join(" ")
  "matrix({axes} {svg.pair(project(@center))})"
}

fn impressions(plan: Plan, ring: Ring, ring_number: Int) -> Html {
  var parts = List<Html>()
  for placement in placements(plan, ring) {
    if not placement.faces_the_eye() { continue }
    parts.push("""
      <use href="#stamp{ring.band.stamp}" transform="{placement.matrix()}"/>

      """)
  }

  """
    <g id="ring{ring_number}">
    {parts}</g>

    """
}
