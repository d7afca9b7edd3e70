// Lays a kit's pockets out on trays.
must not panic

import ./cutouts { Length }
import ./fit { Fitting }
import ./trays { Box, Foam, Tray }

// Trays are counted from 0.
pub data Spot { tray: Size, x: Length, y: Length }

// With a spot, the fitting's cutout is the pocket as it lies, with its length along X. Without one,
// it's as the catalog gave it.
pub data Piece { fitting: Fitting, spot: Spot? }

// The pieces are in the kit's order.
pub type Layout {
  pub readonly foam: Foam,
  pub readonly tray_count: Size,
  pub readonly pieces: List<Piece>,
}
  // No pocket is nearer than the wall to its tray's edge, or to another pocket on that tray.
  claim every piece in @pieces { piece.is_on_the_foam(@foam, @tray_count) }
  claim every i in 0..@pieces.size {
    every j in 0..@pieces.size {
      if i != j and @pieces[i].spot is some(spot) {
        @pieces[j].leaves_room(@foam, spot.tray, @pieces[i].box())
      }
    }
  }

pub fn lay_out(fittings: [Fitting], foam: Foam) -> Layout {
  // Every part is there exactly once, with the cutout that it was given.
  claim result.foam == foam and result.pieces.size == fittings.size
  claim every i in 0..fittings.size { result.pieces[i].is_for(fittings[i]) }

  // It's on a tray just if its pocket fits an empty one.
  claim every i in 0..fittings.size {
    (result.pieces[i].spot is not none) == fits_empty_tray(fittings[i], foam)
  }

  // No part had a better spot, on its own tray or an earlier one, among those laid before it.
  claim every i in 0..fittings.size {
    every tray: Size, box: Box {
      if was_free_for(fittings, result.pieces, foam, i, tray, box) {
        result.pieces[i].is_no_worse(tray, box)
      }
    }
  }

  // No tray is empty.
  claim every tray in 0..result.tray_count { result.pieces.any(piece => piece.is_on(tray)) }

  var pieces = fittings.map(fitting => Piece { fitting, spot: none })
  var stack = List<Tray>()
  order = laying_order(fittings)
  for step, at in order {
    // The claims hold of the parts that have had their turn.
    invariant pieces.size == fittings.size and stack.size <= step
    invariant every i in 0..pieces.size { pieces[i].is_for(fittings[i]) }
    invariant every i in 0..pieces.size {
      (pieces[i].spot is not none) == (order[..step].has(i) and fits_empty_tray(fittings[i], foam))
    }

    invariant every i in 0..pieces.size { pieces[i].is_on_the_foam(foam, stack.size) }
    invariant every i in 0..pieces.size {
      every j in 0..pieces.size {
        if i != j and pieces[i].spot is some(spot) {
          pieces[j].leaves_room(foam, spot.tray, pieces[i].box())
        }
      }
    }

    invariant every tray in 0..stack.size { pieces.any(piece => piece.is_on(tray)) }
    invariant every k in 0..step {
      every tray: Size, box: Box {
        if was_free_for(fittings, pieces, foam, order[k], tray, box) {
          pieces[order[k]].is_no_worse(tray, box)
        }
      }
    }

    // The trays hold those parts' boxes, and no others.
    invariant every tray in stack { tray.foam == foam }
    invariant every i in 0..pieces.size {
      if pieces[i].spot is some(spot) { stack[spot.tray].boxes.has(pieces[i].box()) }
    }

    invariant every tray in 0..stack.size {
      every box in stack[tray].boxes {
        any i in 0..pieces.size { pieces[i].is_on(tray) and pieces[i].box() == box }
      }
    }

    // So the search below misses no spot that the rules call free.
    prove every i in 0..pieces.size {
      if pieces[i].spot is not none { is_laid_before(fittings, i, at) }
    }

    prove every tray: Size, box: Box {
      if was_free_for(fittings, pieces, foam, at, tray, box) { is_free_on(stack, foam, tray, box) }
    }

    fitting = fittings[at]
    placed = fitting.placement else continue
    (length, width) = placed.cutout.shape.box_size()
    (tray, box) = find_room(stack, foam, length, width) else continue
    if tray == stack.size { stack.push(Tray(foam)) }
    stack[tray].add(box)
    pieces[at] = Piece {
      fitting: if box.length == length { fitting } else { fitting.crosswise() },
      spot: Spot { tray, x: box.x, y: box.y },
    }
  }

  Layout { foam, tray_count: stack.size, pieces }
}

// The parts' places in the kit, with the largest box first and ties in the kit's order.
fn laying_order(fittings: [Fitting]) -> List<Int> {
  claim result.size == fittings.size
  claim every at in result { 0 <= at < fittings.size }
  claim every at in 0..fittings.size { result.has(at) }
  claim every j in 0..result.size {
    every i in 0..j { is_laid_before(fittings, result[i], result[j]) }
  }

  List.filled_by(fittings.size, at => at).sorted_by(at => (-box_area(fittings[at]), at))
}

fn box_area(fitting: Fitting) -> Int {
  claim result == area(fitting)

  placed = fitting.placement else return 0
  (length, width) = placed.cutout.shape.box_size()
  length * width
}

// The first tray that has a free spot, and that spot. The tray after the last is a new one.
fn find_room(stack: [Tray], foam: Foam, length: Length, width: Length) -> (Size, Box)? {
  proved require every tray in stack { tray.foam == foam }
  claim (result is not none) == fits_either_way(length, width, foam)
  claim if result is some((at, best)) {
    at <= stack.size and best.has_sides(length, width) and is_free_on(stack, foam, at, best)
  }

  claim every tray: Size, box: Box {
    if box.has_sides(length, width) and is_free_on(stack, foam, tray, box) {
      result is some((at, best)) and (at < tray or (at == tray and best.is_no_worse(box)))
    }
  }

  spec corner = Box { x: foam.wall, y: foam.wall, length, width }
  prove fits_either_way(length, width, foam)
    == (Tray(foam).is_free(corner)
      or Tray(foam).is_free(Box { ..corner, length: width, width: length }))
  on_new_tray = try Tray(foam).best_spot(length, width)
  for at, tray in stack {
    if tray.best_spot(length, width) is some(box) { return (at, box) }
  }

  (stack.size, on_new_tray)
}

spec fn is_free_on(stack: [Tray], foam: Foam, tray: Size, box: Box) -> Bool {
  if tray < stack.size { stack[tray].is_free(box) } else { foam.holds(box) }
}

// What a part's pocket measures along X and along Y, going by the shape that the sheet prints.
spec fn sides(fitting: Fitting) -> (Length, Length) {
  placed = fitting.placement else return (1, 1)
  match placed.cutout.shape {
    :rectangle(length, width) => (length, width)
    :circle(diameter) => (diameter, diameter)
  }
}

// This only means something for a piece that has a spot.
spec fn Piece.box(self) -> Box {
  spot = @spot else Spot { tray: 0, x: 1, y: 1 }
  Box { x: spot.x, y: spot.y, length: sides(@fitting).0, width: sides(@fitting).1 }
}

spec fn Piece.is_on_the_foam(self, foam: Foam, tray_count: Int) -> Bool {
  if @spot is some(spot) {
    @fitting.placement is not none and spot.tray < tray_count and foam.holds(@box())
  }
}

spec fn Piece.is_on(self, tray: Int) -> Bool { @spot is some(spot) and spot.tray == tray }

spec fn Piece.leaves_room(self, foam: Foam, tray: Int, box: Box) -> Bool {
  if @is_on(tray) { foam.keeps_apart(box, @box()) }
}

// Whether this is the same part with the same cutout, which can only lie crosswise on a tray.
spec fn Piece.is_for(self, fitting: Fitting) -> Bool {
  if @fitting == fitting { return true }
  @spot is not none
    and @fitting.part == fitting.part
    and @fitting.placement is some(laid)
    and fitting.placement is some(given)
    and laid.cutout.number == given.cutout.number
    and given.cutout.shape is :rectangle(length, width)
    and laid.cutout.shape == :rectangle(width, length)
}

spec fn fits_empty_tray(fitting: Fitting, foam: Foam) -> Bool {
  fitting.placement is not none and fits_either_way(sides(fitting).0, sides(fitting).1, foam)
}

spec fn fits_either_way(a: Length, b: Length, foam: Foam) -> Bool {
  (length, width) = (foam.length - 2 * foam.wall, foam.width - 2 * foam.wall)
  (a <= length and b <= width) or (b <= length and a <= width)
}

// Whether the part at this place in the kit could have had this box, when its turn came.
spec fn was_free_for(
  fittings: [Fitting],
  pieces: [Piece],
  foam: Foam,
  at: Int,
  tray: Int,
  box: Box,
) -> Bool {
  fitting = fittings.get(at) else return false
  fitting.placement is not none
    and box.has_sides(sides(fitting).0, sides(fitting).1)
    and foam.holds(box)
    and every i in 0..pieces.size {
      if is_laid_before(fittings, i, at) { pieces[i].leaves_room(foam, tray, box) }
    }
}

spec fn Piece.is_no_worse(self, tray: Int, box: Box) -> Bool {
  @spot is some(spot) and (spot.tray < tray or (spot.tray == tray and @box().is_no_worse(box)))
}

spec fn is_laid_before(fittings: [Fitting], i: Int, j: Int) -> Bool {
  if not (0 <= i < fittings.size and 0 <= j < fittings.size) { return false }
  area(fittings[i]) > area(fittings[j]) or (area(fittings[i]) == area(fittings[j]) and i < j)
}

spec fn area(fitting: Fitting) -> Int {
  if fitting.placement is none { 0 } else { sides(fitting).0 * sides(fitting).1 }
}
