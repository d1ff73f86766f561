import math { pi }
import ./lengths { Length }

test "capacity leaves room for the arc under each stamp, and wastes little" (
  width: Breadth,
  gap: Length,
  radius: Radius,
) {
  count = F64(capacity(width, gap, radius))
  if width > 2 * radius {
    expect count == 0.0
    return
  }

  arc = 2.0 * F64(radius) * (F64(width) / F64(2 * radius)).asin()
  around = 2.0 * pi * F64(radius)
  expect count * (arc + F64(gap)) <= around
  expect (count + 1.0) * (arc + 1.0 + F64(gap)) > around * 0.99999 - 1.0
}

expect capacity(1000, 0, 770) == 4
