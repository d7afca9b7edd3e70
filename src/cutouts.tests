test "a shape is at least its own size, and no more" {
  rectangle = Shape.rectangle(200, 100)
  expect rectangle.is_at_least(200, 100)
  expect not rectangle.is_at_least(201, 100) and not rectangle.is_at_least(200, 101)
  expect not rectangle.is_at_least(100, 200)

  circle = Shape.circle(200)
  expect circle.is_at_least(200, 200)
  expect not circle.is_at_least(201, 1) and not circle.is_at_least(1, 201)
}

fn is_smaller(a: Shape, b: Shape) -> Bool { a.scaled_area() < b.scaled_area() }

test "a circle's area falls between the rectangles on either side of it" {
  // This one's area is 785,398.16.
  expect is_smaller(:rectangle(785_398, 1), :circle(1000))
  expect is_smaller(:circle(1000), :rectangle(785_399, 1))

  // This one's is 3,141,592,653,589,793,238.46.
  expect is_smaller(:rectangle(2_000_000_000, 1_570_796_326), :circle(2_000_000_000))
  expect is_smaller(:circle(2_000_000_000), :rectangle(2_000_000_000, 1_570_796_327))
}

test "the largest shapes have an area" {
  expect is_smaller(:circle(2_147_483_647), :rectangle(2_147_483_647, 2_147_483_647))
}
