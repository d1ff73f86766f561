// Why the test in whole numbers, with its rounded square roots, gives the exact geometry.
part of edges

// A wider circle is flatter, so the sagitta of the narrowest one covers them all.
proof fn falls_back_at_most(width: Int, station: Station, x: Int, radius: Int, sag: Int) {
  require 0 <= x <= station.radius, 4 * (station.radius * station.radius - x * x) <= width * width
  require radius <= station.radius, is_sagitta(sag, width, radius)

  claim station.radius - x <= sag
}

proof fn circle_is_clear(face: Face, station: Station, sign: Int, sag: Int, scale: Int) {
  require sign == 1 or sign == -1, is_sagitta(sag, face.width, station.radius)
  require scale >= 0, scale * scale >= face.run * face.run + face.rise * face.rise
  require 2 * (sign * face.along(station) - max(sign * face.run, 0) * sag) >= face.height * scale

  claim is_clear_of(face, station, sign)

  prove every x: Int {
    if face.spans(station, x) {
      is_past_an_end(
        face,
        sign * (
          (x - face.center.radius) * face.run + (station.height - face.center.height) * face.rise
        ),
      )
    }
  } by {
    if face.spans(station, x) {
      falls_back_at_most(face.width, station, x, station.radius, sag)
      past_an_end(
        face,
        sign * (
          (x - face.center.radius) * face.run + (station.height - face.center.height) * face.rise
        ),
        scale,
      )
    }
  }
}

proof fn past_an_end(face: Face, scaled: Int, scale: Int) {
  require scale >= 0, scale * scale >= face.run * face.run + face.rise * face.rise
  require 2 * scaled >= face.height * scale

  claim is_past_an_end(face, scaled)
}
