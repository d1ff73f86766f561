import ./samples { mug }
import ./search

fn centers(lines: Str) -> List<Int> {
  plan = search.best_plan(samples.pot("{lines}\n{mug}stamp tile square 10x10"))
  plan.rings.map(ring => ring.band.center / 1000)
}

test "rings go right up to a plain stretch, with no gap" {
  expect centers("plain 0 40\nplain 50 120") == [45]
  expect centers("plain along 15 85") == [10, 90]
  expect centers("plain 0 40.001\nplain 50 120") == []
}

test "a plain stretch that no band could reach changes nothing" {
  expect centers(each("plain 0 5", "plain 100 120", "plain along 2500 3000")) == centers("")
}
