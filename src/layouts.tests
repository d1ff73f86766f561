import ./samples { mug }
import ./search

fn centers(lines: Str) -> List<Int> {
  plan = search.best_plan(samples.pot("{lines}\n{mug}stamp tile square 10x10"))
  plan.rings.map(ring => ring.band.center / 1000)
}

test "rings go right up to a plain stretch, with no gap" {
  expect centers("plain 0 40\nplain 50 120") == [45]
  expect centers("plain along 15 85") == [10, 90]
  expect centers("plain 0 40.001\nplain 50 120") == []
}

test "a plain stretch that no band could reach changes nothing" {
  expect centers(each("plain 0 5", "plain 100 120", "plain along 2500 3000")) == centers("")
}

test "a stamp's stretches join where they touch or overlap, in any order" {
  expect centers(
    each(
      "only tile 40 50",
      "only tile 45 50\nonly tile along 40 45",
      "only tile 40 47\nonly tile 41 42\nonly tile 44 50",
    )
  ) == [45]
  expect centers("only tile 40 45\nonly tile 45.001 50") == []
  expect centers("only tile 100 200") == []
}

test "one stamp's stretches neither limit another stamp, nor join its stretches" {
  other = "stamp huge dot 60x60\nonly huge 45 50"
  expect centers(other) == centers("")
  expect centers("{other}\nonly tile 40 45") == []
}
