// One tray of foam, and where there's room on it for another pocket.
must not panic

import ./cutouts { Length }

// The size of a tray, and the least foam to leave around each pocket.
pub data Foam { length: Length, width: Length, wall: Length }

// The room that a pocket takes up, from its corner with the least X and Y. Its length is along X.
pub data Box { x: Length, y: Length, length: Length, width: Length }

pub spec fn Foam.holds(self, box: Box) -> Bool {
  box.x >= @wall
    and box.y >= @wall
    and @length - (box.x + box.length) >= @wall
    and @width - (box.y + box.width) >= @wall
}

pub spec fn Foam.keeps_apart(self, a: Box, b: Box) -> Bool {
  b.x - (a.x + a.length) >= @wall
    or a.x - (b.x + b.length) >= @wall
    or b.y - (a.y + a.width) >= @wall
    or a.y - (b.y + b.width) >= @wall
}

pub spec fn Box.has_sides(self, a: Length, b: Length) -> Bool {
  (@length == a and @width == b) or (@length == b and @width == a)
}

// The least Y wins, then the least X, and then the box that has its longer side along X.
pub spec fn Box.is_no_worse(self, other: Box) -> Bool {
  if @y != other.y { return @y < other.y }
  if @x != other.x { return @x < other.x }
  @length >= other.length
}

pub type Tray { pub readonly foam: Foam, pub readonly boxes: List<Box> }
  claim every j in 0..@boxes.size {
    every i in 0..j { @boxes[i].y <= @boxes[j].y }
  }

pub spec fn Tray.is_free(self, box: Box) -> Bool {
  @foam.holds(box) and every other in @boxes { @foam.keeps_apart(box, other) }
}

pub fn Tray.new(foam: Foam) -> Tray { Tray { foam, boxes: [] } }

pub fn Tray.add(edit self, box: Box) {
  claim @foam == old @foam
  claim every other: Box {
    @boxes.has(other) == (other == box or (old @boxes).has(other))
  }

  @boxes.insert(@boxes.partition_point(other => other.y <= box.y), box)
}

// The free spot with the least Y and then the least X, over both ways round. If the box can lie
// both ways there, its longer side goes along X.
pub fn Tray.best_spot(self, length: Length, width: Length) -> Box? {
  claim if result is some(best) { best.has_sides(length, width) and @is_free(best) }
  claim every box: Box {
    if box.has_sides(length, width) and @is_free(box) {
      result is some(best) and best.is_no_worse(box)
    }
  }

  (long, short) = (max(length, width), min(length, width))
  lengthways = @lowest_spot(long, short) else return @lowest_spot(short, long)
  sideways = @lowest_spot(short, long) else return lengthways
  if (sideways.y, sideways.x) < (lengthways.y, lengthways.x) { sideways } else { lengthways }
}

// The same for one way round.
fn Tray.lowest_spot(self, length: Length, width: Length) -> Box? {
  claim if result is some(best) {
    best.length == length and best.width == width and @is_free(best)
  }

  claim every box: Box {
    if box.length == length and box.width == width and @is_free(box) {
      result is some(best) and best.is_no_worse(box)
    }
  }

  xs = @xs_to_try(length)
  ys = @lowest_ys(xs, length, width)
  prove every box: Box {
    if box.length == length and box.width == width and @is_free(box) {
      any i in 0..xs.size { xs[i] <= box.x and ys[i] <= box.y }
    }
  } by {
    slides_to_a_tried_x(self, xs, box)
  }

  at = try ys.find_min_by(y => y)
  if ys[at] + width + @foam.wall > @foam.width { return none }
  Box { x: xs[at], y: ys[at], length, width }
}

// The best spot can't slide toward a smaller X, so it's just the wall from the edge or from a box.
fn Tray.xs_to_try(self, length: Length) -> List<Int> {
  claim is_rising(result)
  claim every x in result { @foam.wall <= x <= @foam.length - @foam.wall - length }
  claim @has_every_stop(result, length)

  var xs = @boxes.map(box => box.x + box.length + @foam.wall)
  xs.push(@foam.wall)
  xs.retain(x => x + length + @foam.wall <= @foam.length)
  xs.sort()
  xs.dedup()
  xs
}

// Whether xs has each X at which a box of this length can stop, as it slides toward a smaller X.
spec fn Tray.has_every_stop(self, xs: [Int], length: Int) -> Bool {
  last = @foam.length - @foam.wall - length
  (@foam.wall > last or xs.has(@foam.wall)) and every box in @boxes {
    box.x + box.length + @foam.wall > last or xs.has(box.x + box.length + @foam.wall)
  }
}

proof fn slides_to_a_tried_x(tray: Tray, xs: [Int], box: Box) {
  require tray.is_free(box), tray.has_every_stop(xs, box.length)
  decreases box.x
  claim any i in 0..xs.size {
    xs[i] <= box.x and every other in tray.boxes {
      not meets(xs[i], box.y, box.length, box.width, other, tray.foam.wall)
    }
  }

  if not xs.has(box.x) { slides_to_a_tried_x(tray, xs, Box { ..box, x: box.x - 1 }) }
}

spec fn is_rising(xs: [Int]) -> Bool {
  every j in 0..xs.size {
    every i in 0..j { xs[i] < xs[j] }
  }
}

// Whether a box of this size at this spot is nearer than the wall to the other.
spec fn meets(x: Int, y: Int, length: Int, width: Int, other: Box, wall: Int) -> Bool {
  other.x - wall - length < x < other.x + other.length + wall
    and other.y - wall - width < y < other.y + other.width + wall
}

// The least Y that clears the other boxes, for each X. The new box starts at the bottom, and is
// lifted over each box that it meets, from the lowest up.
fn Tray.lowest_ys(self, xs: [Int], length: Length, width: Length) -> List<Int> {
  proved require is_rising(xs)
  claim result.size == xs.size
  claim every i in 0..xs.size { @foam.wall <= result[i] <= 3 * 2_147_483_647 }  // No overflow.
  claim every i in 0..xs.size {
    every box in @boxes { not meets(xs[i], result[i], length, width, box, @foam.wall) }
  }

  claim every i in 0..xs.size {
    every y in @foam.wall..result[i] {
      any box in @boxes { meets(xs[i], y, length, width, box, @foam.wall) }
    }
  }

  wall = @foam.wall
  var ys = List.filled(xs.size, Int(wall))
  for box in @boxes {
    first = xs.partition_point(x => x <= box.x - wall - length)
    end = xs.partition_point(x => x < box.x + box.length + wall)
    lift(edit ys[first..end], box.y - wall - width, box.y + box.width + wall)
  }

  ys
}

// A large tray spends most of its time here, so this has no branch.
fn lift(edit ys: [Int], under: Int, over: Int) {
  claim every i in 0..ys.size {
    ys[i] == if under < (old ys)[i] < over { over } else { (old ys)[i] }
  }

  for edit y in ys {
    y = if y <= under { y } else { max(y, over) }
  }
}
