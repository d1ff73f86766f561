import ./samples { Sketch, mug }
import ./search

test "a stamp is only moved and turned, and there's one for each impression" (sketch: Sketch) {
  plan = search.best_plan(sketch.pot())
  for ring in plan.rings {
    placed = placements(plan, ring)
    expect placed.size == ring.division.count
    for stamp in placed {
      expect stamp.center.is_finite()
      expect stamp.across.length().is_near(1.0, 1e-9) and stamp.up.length().is_near(1.0, 1e-9)
      expect stamp.across.dot(stamp.up).is_near(0.0, 1e-9)
    }
  }
}

test "a mug shows the near half of a ring, with the front impression upright at full width" {
  plan = search.best_plan(samples.pot("{mug}stamp a square 10x10"))
  ring =
    plan.rings.first_where(ring => ring.division.phase is :impression) else panic("they alternate")
  drawn = impressions(plan, ring, "ring1", views.usual).text()
  expect drawn.count("<use") == 9
  expect drawn.contains("matrix(1 0 0 0.9801 0 ")
}
