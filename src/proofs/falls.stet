// Why narrowing a circle's falls loses no point that the stamp may cover.
part of falls

proof fn is_between_levels(face: Face, station: Station, falls: Falls, x: Int) {
  spec near = falls.least * face.run
  spec far = falls.most * face.run
  spec scale = face.scale_rounded_up()

  require falls.has(station.radius - x)

  claim (face.along(station) - max(near, far)).floor_div(scale) <= level_of(face, station, x)
  claim level_of(face, station, x) <= (face.along(station) - min(near, far)).floor_div(scale)
}

// The further across a point of a circle is, the further it has fallen back.
proof fn falls_further_across(radius: Radius, x: Int, nearest: Int, furthest: Int) {
  require 0 <= x <= radius, 0 <= nearest <= across_at(radius, x) <= furthest <= radius

  claim fall_at(nearest, radius) <= radius - x <= fall_at(min(furthest + 1, radius), radius)

  prove nearest * nearest <= radius * radius - x * x < (furthest + 1) * (furthest + 1)
}
