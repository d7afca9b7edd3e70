// The cutouts that a catalog holds, and their sizes.
must not panic

// In tenths of a millimetre. The catalog library keeps its numbers in 32 bits.
pub type Length = Int where 1 <= it <= 2_147_483_647

// The outline of a cutout, or of a part.
pub type Shape = rectangle(length: Length, width: Length) | circle(diameter: Length)
pub data Cutout { number: Int, shape: Shape }

// Whether the shape measures at least this much from end to end, and from side to side.
pub fn Shape.is_at_least(self, length: Int, width: Int) -> Bool {
  match self {
    :rectangle(own_length, own_width) => own_length >= length and own_width >= width
    :circle(diameter) => diameter >= length and diameter >= width
  }
}

// The length and width of the box that the shape takes up, which for a circle is a square.
pub fn Shape.box_size(self) -> (Length, Length) {
  match self {
    :rectangle(length, width) => (length, width)
    :circle(diameter) => (diameter, diameter)
  }
}

// A convergent of pi's continued fraction. No circle and rectangle compare differently by this
// fraction than by pi itself, as `scaled_areas_keep_their_order` proves.
const pi_numerator = 2_646_693_125_139_304_345
const pi_denominator = 842_468_587_426_513_207

// The area times 4 * pi_denominator, which is a whole number for a circle too.
pub fn Shape.scaled_area(self) -> i128 {
  match self {
    :rectangle(length, width) => i128(length * width) * 4 * pi_denominator
    :circle(diameter) => i128(diameter * diameter) * pi_numerator
  }
}

// Pi times 10^45, rounded down.
spec fn pi_digits() -> Int {
  (3_141592653_589793238 * 10.power(18) + 462643383_279502884) * 10.power(9) + 197169399
}

// Whether a's true area is less than b's, by schoolbook formulas. Where that takes pi, it's only
// true if it is for every number that begins with pi's digits.
spec fn is_smaller(a: Shape, b: Shape) -> Bool {
  match (a, b) {
    (:rectangle(a_length, a_width), :rectangle(b_length, b_width)) =>
      a_length * a_width < b_length * b_width
    (:circle(a_diameter), :circle(b_diameter)) => a_diameter < b_diameter
    (:rectangle(length, width), :circle(diameter)) =>
      4 * length * width * 10.power(45) < diameter * diameter * pi_digits()
    (:circle(diameter), :rectangle(length, width)) =>
      diameter * diameter * (pi_digits() + 1) < 4 * length * width * 10.power(45)
  }
}

pub proof fn scaled_areas_keep_their_order(a: Shape, b: Shape) {
  claim (a.scaled_area() < b.scaled_area()) == is_smaller(a, b)

  // No circle has a rectangle's area, so those digits always settle which is smaller.
  claim if a is :circle(_) and b is :rectangle(_, _) { is_smaller(a, b) or is_smaller(b, a) }

  if a is :rectangle(length, width) and b is :circle(diameter) {
    fraction_acts_as_pi(length * width, diameter)
  }
}

// Unless they tie, two scaled areas differ by at least 1, and the fraction's error adds up to less
// than that for the largest circle.
proof fn fraction_acts_as_pi(area: Int, diameter: Length) {
  require 1 <= area <= 2_147_483_647 * 2_147_483_647

  spec square = diameter * diameter
  claim if 4 * area * pi_denominator < square * pi_numerator {
    4 * area * 10.power(45) < square * pi_digits()
  } else {
    square * pi_numerator < 4 * area * pi_denominator
      and square * (pi_digits() + 1) < 4 * area * 10.power(45)
  }

  // A tie would need a square that's 4 * pi_denominator.
  if 4 * area * pi_denominator == square * pi_numerator {
    // The fraction is in its lowest terms, as these factors from Euclid's algorithm show.
    spec times = 4 * area * 705_591_851_959_325_867 - square * 2_216_682_178_548_235_102
    prove square == times * pi_denominator and 4 * area == times * pi_numerator
    prove 1 <= times <= 5
    numerator_is_odd(area, times)
  }

  prove square != 4 * pi_denominator by {
    // That falls between this number's square and the next one's.
    cases diameter <= 1_835_721_751
  }
}

proof fn numerator_is_odd(area: Int, times: Int) {
  require 4 * area == times * pi_numerator, 1 <= times <= 5
  claim times == 4
}
