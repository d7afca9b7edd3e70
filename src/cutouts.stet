// The cutouts that a catalog holds, and their sizes.
must not panic

// In tenths of a millimetre. The catalog library keeps its numbers in 32 bits.
pub type Length = Int where 1 <= it <= 2_147_483_647

pub type Shape = rectangle(length: Length, width: Length) | circle(diameter: Length)
pub data Cutout { number: Int, shape: Shape }

// Whether the shape measures at least this much from end to end, and from side to side.
pub fn Shape.is_at_least(self, length: Int, width: Int) -> Bool {
  match self {
    :rectangle(own_length, own_width) => own_length >= length and own_width >= width
    :circle(diameter) => diameter >= length and diameter >= width
  }
}

// A convergent of pi's continued fraction. The next one's denominator is above the square of any
// Length, so no circle and rectangle compare differently by this fraction than by pi itself.
const pi_numerator = 2_646_693_125_139_304_345
const pi_denominator = 842_468_587_426_513_207

// The area times 4 * pi_denominator, which is a whole number for a circle too.
pub fn Shape.scaled_area(self) -> i128 {
  match self {
    :rectangle(length, width) => i128(length * width) * 4 * pi_denominator
    :circle(diameter) => i128(diameter * diameter) * pi_numerator
  }
}

// Scaling keeps the order of areas. Circles against rectangles are in the tests.
pub proof fn scaled_areas_keep_their_order(a: Shape, b: Shape) {
  claim if a is :rectangle(a_length, a_width) and b is :rectangle(b_length, b_width) {
    (a.scaled_area() < b.scaled_area()) == (a_length * a_width < b_length * b_width)
  }

  claim if a is :circle(a_diameter) and b is :circle(b_diameter) {
    (a.scaled_area() < b.scaled_area()) == (a_diameter < b_diameter)
  }
}
