import ./imprints
import ./pots { Turn }
import ./shapes { Stock }

fn tile(width: Extent, height: Extent, turn: Turn) -> Stamp {
  Stamp { name: "tile", shape: Stock.square.shape(), width, height, turn }
}

test "a half turn takes the same room, and a quarter turn swaps the sides" {
  expect of(tile(9000, 16_000, each(0, 180, -180))) == Footprint { width: 9000, height: 16_000 }
  expect of(tile(9000, 16_000, each(90, -90))) == Footprint { width: 16_000, height: 9000 }
}

test "a slanting stamp's flanks are the sides that face its neighbors" {
  stamp = each(tile(9000, 16_000, 30), tile(9000, 16_000, -150), tile(16_000, 9000, 120))
  slant = leaning(thickness: 9000, length: 16_000, lean: 30)
  expect of(stamp) == Footprint { width: 15_795, height: 18_357, slant }
}

fn expect_snug_box(stamp: Stamp) {
  (box, reach) = (of(stamp), imprints.reach(stamp))
  expect -0.001 < F64(box.width) - 2.0 * reach.x < 1.001
  expect -0.001 < F64(box.height) - 2.0 * reach.y < 1.001
}

test "the box just holds the turned stamp's corners" (width: Extent, height: Extent, turn: Turn) {
  expect_snug_box(tile(width, height, turn))
}

test "the box just holds the corners of the largest and smallest stamps, at every turn" {
  (width, height) = (each(millimeter, longest), each(millimeter, longest))
  for turn in -180..=180 { expect_snug_box(tile(width, height, turn)) }
}
