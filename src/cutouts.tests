test "a shape is at least its own size, and no more" {
  rectangle = Shape.rectangle(200, 100)
  expect rectangle.is_at_least(200, 100)
  expect not rectangle.is_at_least(201, 100) and not rectangle.is_at_least(200, 101)
  expect not rectangle.is_at_least(100, 200)

  circle = Shape.circle(200)
  expect circle.is_at_least(200, 200)
  expect not circle.is_at_least(201, 1) and not circle.is_at_least(1, 201)
}

fn has_less_area(a: Shape, b: Shape) -> Bool { a.scaled_area() < b.scaled_area() }

test "a circle's area falls between the rectangles on either side of it" {
  // This one's area is 785,398.16.
  expect has_less_area(:rectangle(785_398, 1), :circle(1000))
  expect has_less_area(:circle(1000), :rectangle(785_399, 1))

  // This one's is 3,141,592,653,589,793,238.46.
  expect has_less_area(:rectangle(2_000_000_000, 1_570_796_326), :circle(2_000_000_000))
  expect has_less_area(:circle(2_000_000_000), :rectangle(2_000_000_000, 1_570_796_327))
}

// These were found with pi to 60 places, by Machin's formula. Each pair's areas differ by less than
// one part in 10^22, which is far too little for floating point to see.
test "a circle and a rectangle of nearly the same area are told apart" {
  expect has_less_area(:rectangle(1_764_181_901, 445_197_967), :circle(1_000_007_660))
  expect has_less_area(:circle(1_000_225_969), :rectangle(1_754_156_035, 447_938_005))
}

test "the largest shapes have an area" {
  expect has_less_area(:circle(2_147_483_647), :rectangle(2_147_483_647, 2_147_483_647))
}
