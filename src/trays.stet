// One tray of foam, and where there's room on it for another pocket.
must not panic

import ./cutouts { Length }

// The size of a tray, and the least foam to leave around each pocket.
pub data Foam { length: Length, width: Length, wall: Length }

// The room that a pocket takes up, from its corner with the least X and Y. Its length is along X.
pub data Box { x: Length, y: Length, length: Length, width: Length }

// The boxes are in order of Y.
pub type Tray { pub readonly foam: Foam, pub readonly boxes: List<Box> }

pub fn Tray.new(foam: Foam) -> Tray { Tray { foam, boxes: [] } }

pub fn Tray.add(edit self, box: Box) {
  @boxes.insert(@boxes.partition_point(other => other.y <= box.y), box)
}

// The free spot with the least Y and then the least X, over both ways round. If the box can lie
// both ways there, its longer side goes along X.
pub fn Tray.best_spot(self, length: Length, width: Length) -> Box? {
  (long, short) = (max(length, width), min(length, width))
  lengthways = @lowest_spot(long, short) else return @lowest_spot(short, long)
  sideways = @lowest_spot(short, long) else return lengthways
  if (sideways.y, sideways.x) < (lengthways.y, lengthways.x) { sideways } else { lengthways }
}

// The same for one way round. It sweeps up the tray, and at each Y looks only at the boxes that are
// level with the new one. Looking at all of them there would be too slow for a tray of thousands.
fn Tray.lowest_spot(self, length: Length, width: Length) -> Box? {
  wall = @foam.wall
  var y: Int = wall, reached = 0, level = List<Box>()  // `level` is in order of X.
  while y + width + wall <= @foam.width {
    level.retain(box => box.y + box.width + wall > y)
    while reached < @boxes.size and @boxes[reached].y < y + width + wall {
      box = @boxes[reached]
      if box.y + box.width + wall > y {
        level.insert(level.partition_point(other => other.x <= box.x), box)
      }

      reached += 1
    }

    (x, next_y) = first_gap(@foam, level, length)
    if x + length + wall <= @foam.length { return Box { x, y, length, width } }
    y = next_y
  }

  none
}

// The least X at which this length clears all of the boxes, which are in order of X. With it comes
// the least Y that clears one of those that were in the way, below which no smaller X can open up.
fn first_gap(foam: Foam, level: [Box], length: Length) -> (Int, Int) {
  var x: Int = foam.wall, next_y: Int = foam.width
  for box in level {
    if box.x >= x + length + foam.wall { break }
    if box.x + box.length + foam.wall > x {
      x = box.x + box.length + foam.wall
      next_y = min(next_y, box.y + box.width + foam.wall)
    }
  }

  (x, next_y)
}
