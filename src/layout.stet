// Lays a kit's pockets out on trays.
must not panic

import ./cutouts { Length }
import ./fit { Fitting }
import ./trays { Box, Foam, Tray }

// Trays are counted from 0.
pub data Spot { tray: Size, x: Length, y: Length }

// With a spot, the fitting's cutout is the pocket as it lies, with its length along X. Without one,
// it's as the catalog gave it.
pub data Piece { fitting: Fitting, spot: Spot? }

// The pieces are in the kit's order.
pub data Layout { foam: Foam, tray_count: Size, pieces: List<Piece> }

pub fn lay_out(fittings: [Fitting], foam: Foam) -> Layout {
  var pieces = fittings.map(fitting => Piece { fitting, spot: none })
  var stack = List<Tray>()
  for at in laying_order(fittings) {
    fitting = fittings[at]
    placed = fitting.placement else continue
    (length, width) = placed.cutout.shape.box_size()
    (tray, box) = find_room(stack, foam, length, width) else continue
    if tray == stack.size { stack.push(Tray(foam)) }
    stack[tray].add(box)
    pieces[at] = Piece {
      fitting: if box.length == length { fitting } else { fitting.crosswise() },
      spot: Spot { tray, x: box.x, y: box.y },
    }
  }

  Layout { foam, tray_count: stack.size, pieces }
}

// The parts' places in the kit, with the largest box first and ties in the kit's order.
fn laying_order(fittings: [Fitting]) -> List<Int> {
  List.filled_by(fittings.size, at => at).sorted_by(at => (-box_area(fittings[at]), at))
}

fn box_area(fitting: Fitting) -> Int {
  placed = fitting.placement else return 0
  (length, width) = placed.cutout.shape.box_size()
  length * width
}

// The first tray that has a free spot, and that spot. The tray after the last is a new one.
fn find_room(stack: [Tray], foam: Foam, length: Length, width: Length) -> (Size, Box)? {
  on_new_tray = try Tray(foam).best_spot(length, width)
  for at, tray in stack {
    if tray.best_spot(length, width) is some(box) { return (at, box) }
  }

  (stack.size, on_new_tray)
}
