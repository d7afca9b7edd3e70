// Lays out the cut sheet.
import unicode
import ./cutouts { Length, Shape }
import ./fit { Fitting, Part }

// The placed parts and then those that are too large, each in the kit's order.
pub fn format(fittings: [Fitting]) -> Text {
  var placed = List<List<Text>>(), too_large = List<List<Text>>()
  for fitting in fittings {
    cells = part_cells(fitting.part)
    if fitting.placement is some(placement) {
      cutout = placement.cutout
      placed.push(cells + ["{placement.turn.degrees}", "{cutout.number}", describe(cutout.shape)])
    } else {
      too_large.push(cells)
    }
  }

  section("Placed", ["Part", "Size (mm)", "Turn", "Cutout", "Shape (mm)"], placed)
    + "\n"
    + section("Too large", ["Part", "Size (mm)"], too_large)
}

fn section(title: Str, take headings: List<Text>, take rows: List<List<Text>>) -> Text {
  title_line = "{title}: {rows.size.with_noun("part", "parts")}\n"
  if rows.is_empty() { return title_line }
  rows.insert(0, headings)
  title_line + unicode.format_table(rows, [:left, :left, :right, :right, :left])
}

fn part_cells(part: Part) -> List<Text> { [part.name, dimensions(part.length, part.width)] }

fn describe(shape: Shape) -> Text {
  match shape {
    :rectangle(length, width) => "rectangle {dimensions(length, width)}"
    :circle(diameter) => "circle {millimetres(diameter)}"
  }
}

fn dimensions(length: Length, width: Length) -> Text {
  "{millimetres(length)} x {millimetres(width)}"
}

fn millimetres(tenths: Length) -> Text { "{tenths / 10}.{tenths % 10}" }
