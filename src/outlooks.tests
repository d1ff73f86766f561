import ./samples
import ./search

// Hundreds of seeds fit around this drum, so it has far more counts than the beam can hold.
fn sparse_rings(lines: Str) -> Int {
  drum = "symmetry 1\npoint 0 400\npoint 70 400\nstamp seed dot 3x4\n"
  plan = search.best_plan(samples.pot("{drum}{lines}"))
  plan.rings.count(ring => 2 * ring.division.count < ring.band.capacity)
}

test "the rings below one of the potter's take up its rhythm from the foot" {
  expect sparse_rings("only seed 0 70\nring seed 60 count {each(127, 131, 150)}") == 0
}

test "her sparse ring doesn't make the others sparse" {
  expect sparse_rings("only seed 0 70\nring seed 60 count 71") == 1
}

test "stamps that she keeps apart share a rhythm, with no sparse ring" {
  stamps = "stamp bar square {each(20, 30, 41)}x4 depth 2\nstamp slab square 60x4 depth 3\n"
  expect sparse_rings("{stamps}only seed 0 25\nonly bar 25 45\nonly slab 45 70") == 0
}

test "two counts that share no rhythm are joined by just one sparse ring" {
  expect sparse_rings("only seed 0 70\nring seed 20 count 127\nring seed 60 count 131") == 1
}
