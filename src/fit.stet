// The rules for fitting one part: its clearance, its turn, and which cutout it gets.
must not panic

import ./cutouts { Cutout, Length, Shape }

const clearance = 30  // 3 mm, on each side.

pub data Part { name: Text, shape: Shape }

// Unturned, a part's length lies along its cutout's length.
pub table Turn   | degrees: Int | is_sideways: Bool {
  unturned       | 0            | false
  quarter        | 90           | true
  half           | 180          | false
  three_quarters | 270          | true
}

claim every turn: Turn { turn.degrees is 0 | 90 | 180 | 270 }

// The turned part's outline, whose length is along its cutout's length.
fn Part.footprint(self, turn: Turn) -> Shape {
  match @shape {
    :rectangle(length, width) => if turn.is_sideways { :rectangle(width, length) } else { @shape }
    :circle(_) => @shape
  }
}

// The clearance rule, for a part that's centred in the shape and turned by the printed degrees.
pub spec fn has_clearance(part: Part, turn: Turn, shape: Shape) -> Bool {
  match part.shape {
    :rectangle(length, width) if turn.degrees % 180 == 0 => clears_rectangle(shape, length, width)
    :rectangle(length, width) => clears_rectangle(shape, width, length)
    :circle(diameter) => clears_disc(shape, diameter)
  }
}

spec fn clears_rectangle(shape: Shape, along: Length, across: Length) -> Bool {
  match shape {
    :rectangle(length, width) => length - along >= 2 * 30 and width - across >= 2 * 30
    :circle(diameter) => diameter >= 2 * 30
      and along * along + across * across <= (diameter - 2 * 30) * (diameter - 2 * 30)
  }
}

spec fn clears_disc(shape: Shape, across: Length) -> Bool {
  match shape {
    :rectangle(length, width) => length - across >= 2 * 30 and width - across >= 2 * 30
    :circle(diameter) => diameter - across >= 2 * 30
  }
}

fn Part.fits(self, turn: Turn, shape: Shape) -> Bool {
  claim result == has_clearance(self, turn, shape)

  (along, across) = @footprint(turn).box_size()
  if @shape is :rectangle(_, _) and shape is :circle(diameter) {
    // The corners are nearest to the wall, so it's the diagonal that has to fit.
    room = diameter - 2 * clearance
    return room >= 0 and along * along + across * across <= room * room
  }

  shape.is_at_least(along + 2 * clearance, across + 2 * clearance)
}

// The sizes to ask the catalog for, which are the part's footprints with their clearance.
pub fn Part.sizes_needed(self) -> List<(Length, Length)> {
  // Asking for these misses no cutout that fits.
  claim every shape: Shape, turn: Turn {
    if has_clearance(self, turn, shape) { result.any(size => shape.is_at_least(size.0, size.1)) }
  }

  // No cutout can be larger than a Length.
  (own_length, own_width) = @shape.box_size()
  length = Length.of(own_length + 2 * clearance) else return []
  width = Length.of(own_width + 2 * clearance) else return []
  if length == width { [(length, width)] } else { [(length, width), (width, length)] }
}

pub data Placement { cutout: Cutout, turn: Turn }

// A part and where it goes. It has no placement if it's too large.
pub type Fitting { pub readonly part: Part, pub readonly placement: Placement? }
  claim if @placement is some(placed) { has_clearance(@part, placed.turn, placed.cutout.shape) }

  // The turn is 0 if the part has its clearance that way, and otherwise 90.
  claim if @placement is some(placed) {
    placed.turn.degrees == if has_clearance(@part, :unturned, placed.cutout.shape) { 0 } else { 90 }
  }

  // So a round part is never turned.
  claim if @part.shape is :circle(_) and @placement is some(placed) { placed.turn.degrees == 0 }

// If the other cutout fits, by any turn, the part is placed, and that cutout isn't a better one.
pub spec fn Fitting.is_as_good_as(self, other: Cutout) -> Bool {
  every turn: Turn {
    if has_clearance(@part, turn, other.shape) {
      @placement is some(placed) and is_no_worse(placed.cutout, other)
    }
  }
}

// Gives the part the smallest of these cutouts that fits it, by the least turn.
pub fn Fitting.best(part: Part, cutouts: [Cutout]) -> Fitting {
  claim result.part == part
  claim if result.placement is some(placed) { cutouts.has(placed.cutout) }

  claim every other in cutouts { result.is_as_good_as(other) }

  // A round part is placed if any circle is 6 mm wider than it. If it gets a circle, that's the
  // narrowest of those, and then the one with the lowest number.
  claim every other in cutouts {
    if part.shape is :circle(own) and other.shape is :circle(offered) and offered >= own + 60 {
      result.placement is some(placed)
        and if placed.cutout.shape is :circle(given) {
          given < offered or (given == offered and placed.cutout.number <= other.number)
        }
    }
  }

  var best: Placement? = none
  for cutout in cutouts {
    turn = part.least_turn(cutout.shape) else continue
    if best is some(placed) and rank(placed.cutout) <= rank(cutout) { continue }
    best = Placement { cutout, turn }
  }

  Fitting { part, placement: best }
}

// The same placement, for another part of the same shape and size.
pub fn Fitting.renamed(self, name: Str) -> Fitting {
  Fitting { part: Part { name, shape: @part.shape }, placement: @placement }
}

// The same part in the same cutout, once that's been laid the other way round. The part is still
// only turned if it has to be.
pub fn Fitting.crosswise(self) -> Fitting {
  placed = @placement else return self
  :rectangle(length, width) = placed.cutout.shape else return self
  cutout = Cutout { ..placed.cutout, shape: :rectangle(width, length) }
  turn: Turn = if @part.fits(:unturned, cutout.shape) { :unturned } else { :quarter }
  Fitting { part: @part, placement: Placement { cutout, turn } }
}

// Another half turn leaves a part's footprint as it was, so only two turns are worth trying.
fn Part.least_turn(self, shape: Shape) -> Turn? {
  if @fits(:unturned, shape) { :unturned } else if @fits(:quarter, shape) { :quarter } else { none }
}

fn rank(cutout: Cutout) -> (i128, Int) { (cutout.shape.scaled_area(), cutout.number) }

spec fn is_no_worse(chosen: Cutout, other: Cutout) -> Bool {
  chosen.shape.scaled_area() < other.shape.scaled_area()
    or (chosen.shape.scaled_area() == other.shape.scaled_area() and chosen.number <= other.number)
}

// Whether a point is in the shape. It's measured from the centre in twentieths of a millimetre,
// so that the edge of a shape of any size is at a whole number.
spec fn is_inside(shape: Shape, x: Int, y: Int) -> Bool {
  match shape {
    :rectangle(length, width) => -length <= x <= length and -width <= y <= width
    :circle(diameter) => x * x + y * y <= diameter * diameter
  }
}

// The harm to rule out is a part that's pinched. One that fits can slide 3 mm in any direction, and
// every point of it is still in the cutout.
pub proof fn part_can_slide(
  part: Part,
  turn: Turn,
  shape: Shape,
  x: Int,
  y: Int,
  slide_x: Int,
  slide_y: Int,
) {
  require part.fits(turn, shape)
  require is_inside(part.footprint(turn), x, y)
  require slide_x * slide_x + slide_y * slide_y <= 60 * 60
  claim is_inside(shape, x + slide_x, y + slide_y)

  match shape {
    :rectangle(_, _) => {
      side_is_no_longer(slide_x, slide_y, 60)  // It slides at most 3 mm along the cutout,
      side_is_no_longer(slide_y, slide_x, 60)  // and at most 3 mm across it.
    }
    :circle(diameter) => distances_add_up(x, y, diameter - 60, slide_x, slide_y, 60)
  }
}

// This is the triangle inequality.
proof fn distances_add_up(x: Int, y: Int, a: Int, u: Int, v: Int, b: Int) {
  require a >= 0 and x * x + y * y <= a * a
  require b >= 0 and u * u + v * v <= b * b
  claim (x + u) * (x + u) + (y + v) * (y + v) <= (a + b) * (a + b)

  spec dot = x * u + y * v
  spec cross = x * v - y * u

  // By Lagrange's identity, the dot product is at most the product of the two distances.
  prove dot * dot + cross * cross == (x * x + y * y) * (u * u + v * v)
  product_grows(x * x + y * y, u * u + v * v, a * a, b * b)
  side_is_no_longer(dot, cross, a * b)
}

// Neither side of a right triangle is longer than its hypotenuse.
proof fn side_is_no_longer(side: Int, other: Int, most: Int) {
  require most >= 0 and side * side + other * other <= most * most
  claim -most <= side <= most
}
