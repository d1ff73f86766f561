// Why the tests in whole numbers, with their rounded square roots, give the exact geometry.
part of flatness

proof fn falls_within_width(face: Face, station: Station, radius: Int, sag: Length) {
  require radius <= station.radius, is_sagitta(sag, face.width, radius)

  claim falls_within(face, station, Falls { least: 0, most: sag })
}

proof fn within_depth(face: Face, scaled: Int, depth: Int, scale: Int) {
  require scale * scale <= face.run * face.run + face.rise * face.rise
  require -depth * scale <= scaled <= depth * scale

  claim is_within(face, scaled, depth)
}

proof fn both_are_reached(
  face: Face,
  a: Station,
  b: Station,
  relief: Relief,
  depth: Int,
  scale: Int,
) {
  require stays_within(face, a, relief), stays_within(face, b, relief)
  require scale * scale <= face.run * face.run + face.rise * face.rise
  require relief.highest - relief.lowest <= depth * scale

  claim reaches_both(face, a, b, depth)

  prove every ax: Int, bx: Int {
    if may_cover(face, a, ax) and may_cover(face, b, bx) {
      is_within(face, (ax - bx) * face.rise - (a.height - b.height) * face.run, depth)
    }
  } by {
    if may_cover(face, a, ax) and may_cover(face, b, bx) {
      within_depth(face, (ax - bx) * face.rise - (a.height - b.height) * face.run, depth, scale)
    }
  }
}
