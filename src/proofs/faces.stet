// Why the tests in whole numbers, with their rounded square roots, give the exact geometry.
part of faces

proof fn falls_within_width(face: Face, station: Station, radius: Int, sag: Length) {
  require radius <= station.radius, is_sagitta(sag, face.width, radius)

  claim face.falls_within(station, Falls { least: 0, most: sag })
}

proof fn is_between_levels(face: Face, station: Station, falls: Falls, x: Int) {
  spec near = falls.least * face.run
  spec far = falls.most * face.run
  spec scale = face.scale_rounded_up()

  require falls.has(station.radius - x)

  claim (face.along(station) - max(near, far)).floor_div(scale) <= face.level_of(station, x)
  claim face.level_of(station, x) <= (face.along(station) - min(near, far)).floor_div(scale)
}

// The further across a point of a circle is, the further it has fallen back.
proof fn falls_further_across(radius: Radius, x: Int, nearest: Int, furthest: Int) {
  require 0 <= x <= radius, 0 <= nearest <= across_at(radius, x) <= furthest <= radius

  claim fall_at(nearest, radius) <= radius - x <= fall_at(min(furthest + 1, radius), radius)

  prove nearest * nearest <= radius * radius - x * x < (furthest + 1) * (furthest + 1)
}

proof fn circle_stays_between(
  face: Face,
  station: Station,
  falls: Falls,
  lowest: Int,
  highest: Int,
) {
  spec near = face.elevation(station) - falls.least * face.rise
  spec far = face.elevation(station) - falls.most * face.rise

  require face.falls_within(station, falls)
  require lowest <= min(near, far), max(near, far) <= highest

  claim face.stays_between(station, lowest, highest)
}

proof fn within_depth(face: Face, scaled: Int, depth: Int, scale: Int) {
  require scale * scale <= face.run * face.run + face.rise * face.rise
  require -depth * scale <= scaled <= depth * scale

  claim face.is_within(scaled, depth)
}

proof fn both_are_reached(
  face: Face,
  a: Station,
  b: Station,
  lowest: Int,
  highest: Int,
  depth: Int,
  scale: Int,
) {
  require face.stays_between(a, lowest, highest), face.stays_between(b, lowest, highest)
  require scale * scale <= face.run * face.run + face.rise * face.rise
  require highest - lowest <= depth * scale

  claim face.reaches_both(a, b, depth)

  prove every ax: Int, bx: Int {
    if face.may_cover(a, ax) and face.may_cover(b, bx) {
      face.is_within((ax - bx) * face.rise - (a.height - b.height) * face.run, depth)
    }
  } by {
    if face.may_cover(a, ax) and face.may_cover(b, bx) {
      within_depth(face, (ax - bx) * face.rise - (a.height - b.height) * face.run, depth, scale)
    }
  }
}
