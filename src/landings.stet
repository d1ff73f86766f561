// Where a place on a stamp's flat face lands on the round wall, when it's pressed straight in.
import vectors { Vec2, vec2 }
import ./faces { Face }
import ./walls { Station, Strip, station_spacing }

// A place on the stamp's face, from its middle. x runs across the wall, and y up it.
pub type Spot = Vec2<F64>

// Where a spot lands. `distance` is along the wall from the strip's first station, and `angle` is
// around the pot from the stamp's middle.
pub data Landing { spot: Spot, distance: F64, angle: F64, radius: F64 }

pub fn land(face: Face, under: Strip, spot: Spot) -> Landing {
  (stations, up) = (under.stations, face.up())
  index = 1 + stations[1..stations.size - 1].partition_point(
    each => height_on(face, up, each, spot) < spot.y
  )
  (below, above) = (stations[index - 1], stations[index])
  (low, high) = (height_on(face, up, below, spot), height_on(face, up, above, spot))
  share = if spot.y <= low {
    0.0
  } else if spot.y >= high {
    1.0
  } else {
    (spot.y - low) / (high - low)
  }

  radius = below.point().mix(above.point(), share).x
  Landing {
    spot,
    distance: F64((index - 1) * station_spacing) + share * (above.point() - below.point()).length(),
    angle: (spot.x / radius).asin(),
    radius,
  }
}

// Returns how far up the face a station's circle passes, in line with a spot.
inline fn height_on(face: Face, up: walls.Point, station: Station, spot: Spot) -> F64 {
  circle = station.point()
  (vec2((circle.x * circle.x - spot.x * spot.x).sqrt(), circle.y) - face.center.point()).dot(up)
}
