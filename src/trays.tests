fn box(x: Length, y: Length, length: Length, width: Length) -> Box { Box { x, y, length, width } }

// A tray of 100 x 60, with walls of 5.
fn tray_with(boxes: [Box]) -> Tray {
  var tray = Tray(Foam { length: 100, width: 60, wall: 5 })
  for laid in boxes { tray.add(laid) }
  tray
}

test "exactly the wall from the edges is enough, and a tenth less isn't" {
  expect tray_with([]).best_spot(90, 50) == box(5, 5, 90, 50)
  expect tray_with([]).best_spot(91, 50) is none
  expect tray_with([]).best_spot(90, 51) is none
}

test "exactly the wall from another box is enough, and a tenth less isn't" {
  expect tray_with([box(5, 5, 30, 50)]).best_spot(55, 50) == box(40, 5, 55, 50)
  expect tray_with([box(5, 5, 30, 50)]).best_spot(56, 50) is none
  expect tray_with([box(5, 5, 90, 20)]).best_spot(90, 25) == box(5, 30, 90, 25)
  expect tray_with([box(5, 5, 90, 20)]).best_spot(90, 26) is none
}

test "the longer side goes along X, unless the other way gets a lower spot" {
  expect tray_with([]).best_spot(10, 40) == box(5, 5, 40, 10)
  expect tray_with([box(5, 5, 70, 10)]).best_spot(40, 10) == box(80, 5, 10, 40)
}

test "a gap under an earlier box is used" {
  tray = tray_with([box(5, 30, 90, 10), box(5, 5, 40, 20), box(75, 5, 20, 20)])
  expect tray.best_spot(20, 20) == box(50, 5, 20, 20)
}

test "the largest sizes don't overflow" {
  largest = 2_147_483_647
  expect Tray(Foam { length: largest, width: largest, wall: largest }).best_spot(largest, 1) is none

  var tray = Tray(Foam { length: largest, width: largest, wall: 1 })
  tray.add(box(1, 1, largest - 2, largest - 4))
  expect tray.best_spot(1, largest - 2) == box(1, largest - 2, largest - 2, 1)
}

// Tries every spot in turn.
fn plain_best_spot(foam: Foam, boxes: [Box], sides: (Length, Length)) -> Box? {
  (long, short) = if sides.0 > sides.1 { sides } else { (sides.1, sides.0) }
  for y in foam.wall..foam.width {
    for x in foam.wall..foam.length {
      for (length, width) in [(long, short), (short, long)] {
        if min(foam.length - x - length, foam.width - y - width) < foam.wall { continue }
        is_clear = boxes.all(other => {
          gap_x = max(other.x - x - length, x - other.x - other.length)
          gap_y = max(other.y - y - width, y - other.y - other.width)
          max(gap_x, gap_y) >= foam.wall
        })

        if is_clear { return box(x, y, length, width) }
      }
    }
  }

  none
}

type Side = Int where 1 <= it <= 12
type TraySide = Int where 10 <= it <= 40
type Wall = Int where 1 <= it <= 3

test "each box gets the spot that trying them all would give it" (
  length: TraySide,
  width: TraySide,
  wall: Wall,
  sizes: List<(Side, Side)>,
) {
  foam = Foam { length, width, wall }
  var tray = Tray(foam), boxes = List<Box>()
  for (first, second) in sizes {
    spot = tray.best_spot(first, second)
    expect spot == plain_best_spot(foam, boxes, (first, second))
    if spot is some(laid) {
      tray.add(laid)
      boxes.push(laid)
    }
  }
}
