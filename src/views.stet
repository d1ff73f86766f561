// The directions that the pot is drawn from. All are at one scale, with no perspective, and the
// page's origin is on the pot's axis, at height 0.
import math { pi }
import vectors { Vec3, vec2, vec3 }
import ./lengths { in_millimeters }
import ./svg { Point }
import ./walls { Station, Wall }

// In millimeters. x runs to the right, y up the pot's axis, and z toward the first spoke.
pub type Vector = Vec3<F64>

// `eye` is the direction from the pot toward whoever is looking.
pub type View { pub readonly eye: Vector }

// `tilt` is in radians above the horizon.
fn tilted(tilt: F64) -> View { View { eye: vec3(0.0, tilt.sin(), tilt.cos()) } }

// From the front, and a little above.
pub const usual = tilted(0.2)

// The first is from straight below, which suits a plate. The others see past a wide foot, or show
// an upright wall that's under a rim.
pub const from_below = [-pi / 2.0, -1.2, -0.9, -0.6, -0.3].map(tilt => tilted(tilt))

pub fn View.is_from_below(self) -> Bool { @eye.y < 0.0 }

pub fn View.project(self, v: Vector) -> Point { vec2(v.x, v.z * @eye.y - v.y * @eye.z) }

// Returns the center of a station's circle on the page, and its half width and half height.
pub fn View.ellipse_of(self, station: Station) -> (Point, Point) {
  radius = in_millimeters(station.radius)
  (@project(vec3(0.0, in_millimeters(station.height), 0.0)), vec2(radius, radius * @eye.y.abs()))
}

// Returns the top left and the bottom right of the pot on the page.
pub fn View.bounds(self, wall: Wall) -> (Point, Point) {
  (foot, _) = @ellipse_of(wall.foot())
  var low = foot, high = foot
  for station in wall.stations {
    (center, radii) = @ellipse_of(station)
    low = low.min(center - radii)
    high = high.max(center + radii)
  }

  (low, high)
}

// Whether a place on the page is inside any of these circles.
pub fn View.is_covered(self, place: Point, stations: [Station]) -> Bool {
  stations.any(station => {
    (center, radii) = @ellipse_of(station)
    (place - center).over(radii).length_squared() < 1.0
  })
}
