import ./cutouts { Cutout, Shape }
import ./fit { Part }

// Lays out a small part in each of these pockets.
fn layout_of(shapes: [Shape], length: Length, width: Length) -> Layout {
  part = Part { name: "bit", shape: :rectangle(20, 10) }
  fittings = shapes.map(shape => Fitting.best(part, [Cutout { number: 1, shape }]))
  lay_out(fittings, Foam { length, width, wall: 10 })
}

fn Layout.spots(self) -> List<(Int, Int, Int)?> {
  @pieces.map(piece => piece.spot.map(spot => (Int(spot.tray), Int(spot.x), Int(spot.y))))
}

test "the largest box is laid first, and ties go in the kit's order" {
  layout = layout_of([:rectangle(100, 100), :rectangle(200, 100), :rectangle(100, 200)], 1000, 500)
  expect layout.spots() == [(0, 430, 10), (0, 10, 10), (0, 220, 10)]
}

test "a circle is laid by the square around it, and not by its own area" {
  expect layout_of([:rectangle(100, 99), :circle(100)], 1000, 500).spots()
    == [(0, 120, 10), (0, 10, 10)]
}

test "a box goes back to the first tray that has room, even if a later one has a lower spot" {
  layout = layout_of([:rectangle(300, 200), :rectangle(190, 200), :circle(100)], 320, 330)
  expect layout.spots() == [(0, 10, 10), (1, 10, 10), (0, 10, 220)]
  expect layout.tray_count == 2
}

test "a pocket is given as it lies, or else as the catalog has it" {
  layout = layout_of([:rectangle(100, 300), :rectangle(100, 301)], 320, 320)
  expect layout.pieces.map(piece => piece.fitting.placement?.cutout.shape)
    == [Shape.rectangle(300, 100), Shape.rectangle(100, 301)]
}

test "a part that's too large for the tray, or has no cutout, starts no tray" {
  layout = layout_of([:rectangle(301, 100), :circle(5)], 320, 320)
  expect layout.spots() == [none, none]
  expect layout.tray_count == 0
}
