// One tray of foam, and where there's room on it for another pocket.
must not panic

import ./cutouts { Length }

// The size of a tray, and the least foam to leave around each pocket.
pub data Foam { length: Length, width: Length, wall: Length }

// The room that a pocket takes up, from its corner with the least X and Y. Its length is along X.
pub data Box { x: Length, y: Length, length: Length, width: Length }

// The boxes are in order of Y.
pub type Tray { pub readonly foam: Foam, pub readonly boxes: List<Box> }

pub fn Tray.new(foam: Foam) -> Tray { Tray { foam, boxes: [] } }

pub fn Tray.add(edit self, box: Box) {
  @boxes.insert(@boxes.partition_point(other => other.y <= box.y), box)
}

// The free spot with the least Y and then the least X, over both ways round. If the box can lie
// both ways there, its longer side goes along X.
pub fn Tray.best_spot(self, length: Length, width: Length) -> Box? {
  (long, short) = (max(length, width), min(length, width))
  lengthways = @lowest_spot(long, short) else return @lowest_spot(short, long)
  sideways = @lowest_spot(short, long) else return lengthways
  if (sideways.y, sideways.x) < (lengthways.y, lengthways.x) { sideways } else { lengthways }
}

// The same for one way round. The new box starts out lowest at each X that's worth trying, and is
// lifted over each box that it meets there, from the lowest up.
fn Tray.lowest_spot(self, length: Length, width: Length) -> Box? {
  wall = @foam.wall
  xs = @xs_to_try(length)
  var ys = List.filled(xs.size, Int(wall))
  for box in @boxes {
    first = xs.partition_point(x => x + length + wall <= box.x)
    end = xs.partition_point(x => x < box.x + box.length + wall)
    lift(edit ys[first..end], box.y - wall - width, box.y + box.width + wall)
  }

  at = try ys.find_min_by(y => y)
  if ys[at] + width + wall > @foam.width { return none }
  Box { x: xs[at], y: ys[at], length, width }
}

// The best spot can't slide toward a smaller X, so it's just the wall from the edge or from a box.
fn Tray.xs_to_try(self, length: Length) -> List<Int> {
  var xs = @boxes.map(box => box.x + box.length + @foam.wall)
  xs.push(@foam.wall)
  xs.retain(x => x + length + @foam.wall <= @foam.length)
  xs.sort()
  xs.dedup()
  xs
}

// A large tray spends most of its time here, so this has no branch.
fn lift(edit ys: [Int], under: Int, over: Int) {
  for edit y in ys {
    y = if y <= under { y } else { max(y, over) }
  }
}
