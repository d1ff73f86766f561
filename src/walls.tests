import math { pi }
import ./samples { Sketch }

fn measured(height: Int, diameter: Int, is_corner: Bool = false) -> Measurement {
  Measurement { height: height * 1000, diameter: diameter * 1000, is_corner }
}

test "a cone's wall is straight, and is measured along its slope" {
  wall = Wall([measured(0, 40), measured(40, 100)])
  expect wall.length == 50_000 and wall.stations.size == 501
  expect wall.at(25_000) == Station { radius: 35_000, height: 20_000 }
  expect wall.strip(10_000, 30_000).narrowest == 26_000
}

test "a place between two stations is on the line between them, right up to the lip" {
  wall = Wall([measured(0, 40), Measurement { height: 200, diameter: 40_300 }])
  expect wall.length == 250
  distance = 5 * each(0..=50)
  expect wall.exactly_at(distance)
    == Station { radius: 20_000 + distance * 3 / 5, height: distance * 4 / 5 }
}

test "a corner stays sharp, and a waist is narrowest in its middle" {
  wall = Wall([measured(0, 100), measured(40, 40, is_corner: true), measured(80, 100)])
  expect wall.length == 100_000
  expect wall.strip(40_000, 60_000).narrowest == 20_000
}

test "a few measurements of a globe give a round wall" {
  wall = Wall(List.filled_by(7, i => {
    angle = F64(i - 3) * pi / 9.0
    Measurement { height: nearest(1e5 + 1e5 * angle.sin()), diameter: nearest(2e5 * angle.cos()) }
  }))

  for station in wall.stations {
    expect (station.point() - vec2(0.0, 1e5)).length().is_near(1e5, 300.0)
  }
}

test "the shortest wall still has a foot and a lip" {
  wall = Wall([measured(0, 1), Measurement { height: 1, diameter: 1000 }])
  expect wall.length == 1 and wall.foot().height == 0 and wall.lip().height == 1
}

test "the wall rises from foot to lip, and never bulges past its measurements" (
  foot: u8,
  steps: [(u16, u8, Bool); 4],
) {
  var profile: List<Measurement> = [measured(0, 1 + Int(foot))], height = 0
  for (rise, diameter, is_corner) in steps {
    height += 1 + Int(rise)
    profile.push(Measurement { height, diameter: 1000 + 200 * Int(diameter), is_corner })
  }

  wall = Wall(profile)
  expect wall.foot().height == 0 and wall.lip().height == height
  expect wall.stations.size == wall.length.ceil_div(station_spacing) + 1
  for i in 1..wall.stations.size {
    station = wall.stations[i]
    expect wall.stations[i - 1].height <= station.height
    expect (station.point() - wall.stations[i - 1].point()).length() < 102.0

    around = profile.filter(each => each.height < station.height).last_items(1)
      + profile.filter(each => each.height == station.height)
      + profile.filter(each => each.height > station.height).first_items(1)
    expect around.any(each => each.diameter <= 2 * station.radius)
    expect around.any(each => each.diameter >= 2 * station.radius)
  }
}

test "the wall is at a height, at the distance that's found for it" (sketch: Sketch, share: u16) {
  wall = sketch.pot(lift: 7).wall
  height = 7000 + (wall.lip().height - 7000) * Int(share) / 65_535
  expect (wall.exactly_at(wall.distance_at(height)).height - height).abs() <= 1
  expect wall.distance_at(0) == 0 and wall.distance_at(wall.lip().height + 1) == wall.length
}

test "a height is found on a plate that's nearly level" {
  plate = samples.pot("point 0 200\npoint 0.5 2000\nstamp a dot 4x4").wall
  expect (plate.distance_at(250) - 450_000).abs() <= station_spacing
}
