// Lays out the cut sheet.
import unicode
import ./cutouts { Length, Shape }
import ./fit { Fitting }

const placed_headings: List<Text> = ["Part", "Size (mm)", "Turn", "Cutout", "Shape (mm)"]
const too_large_headings: List<Text> = ["Part", "Size (mm)"]
const alignments: List<unicode.Align> = [:left, :left, :right, :right, :left]

// The placed parts and then those that are too large, each in the kit's order.
pub fn format(fittings: [Fitting]) -> Text {
  // Each part has one row, in the section that it belongs in, and there are no other rows.
  claim result
    == section("Placed", placed_headings, placed_rows(fittings))
      + "\n"
      + section("Too large", too_large_headings, too_large_rows(fittings))

  var placed = List<List<Text>>(), too_large = List<List<Text>>()
  for at, fitting in fittings {
    invariant placed == placed_rows(fittings[..at])
    invariant too_large == too_large_rows(fittings[..at])

    cells = row(fitting)
    if fitting.placement is none { too_large.push(cells) } else { placed.push(cells) }
  }

  section("Placed", placed_headings, placed)
    + "\n"
    + section("Too large", too_large_headings, too_large)
}

fn section(title: Str, take headings: List<Text>, take rows: List<List<Text>>) -> Text {
  // The title counts the rows, and the table has all of them.
  spec given = old rows
  spec table_text = unicode.format_table([old headings] + given, alignments)
  claim result
    == "{title}: {given.size.with_noun("part", "parts")}\n"
      + if given.is_empty() { "" } else { table_text }

  title_line = "{title}: {rows.size.with_noun("part", "parts")}\n"
  if rows.is_empty() { return title_line }
  rows.insert(0, headings)
  title_line + unicode.format_table(rows, alignments)
}

fn row(fitting: Fitting) -> List<Text> {
  claim result == expected_row(fitting)

  cells: List<Text> = [fitting.part.name, dimensions(fitting.part.length, fitting.part.width)]
  placement = fitting.placement else return cells
  cutout = placement.cutout
  cells + ["{placement.turn.degrees}", "{cutout.number}", describe(cutout.shape)]
}

fn describe(shape: Shape) -> Text {
  match shape {
    :rectangle(length, width) => "rectangle {dimensions(length, width)}"
    :circle(diameter) => "circle {millimetres(diameter)}"
  }
}

fn dimensions(length: Length, width: Length) -> Text {
  "{millimetres(length)} x {millimetres(width)}"
}

fn millimetres(tenths: Length) -> Text { "{tenths / 10}.{tenths % 10}" }

spec fn placed_rows(fittings: [Fitting]) -> List<List<Text>> {
  fittings.filter(fitting => fitting.placement is not none).map(expected_row)
}

spec fn too_large_rows(fittings: [Fitting]) -> List<List<Text>> {
  fittings.filter(fitting => fitting.placement is none).map(expected_row)
}

// What the sheet should say about a part, cell by cell. It shares no helper with the code above,
// so that a slip there can't change both.
spec fn expected_row(fitting: Fitting) -> List<Text> {
  part = fitting.part
  size = "{in_mm(part.length)} x {in_mm(part.width)}"
  placed = fitting.placement else return [part.name, size]
  shape = match placed.cutout.shape {
    :rectangle(length, width) => "rectangle {in_mm(length)} x {in_mm(width)}"
    :circle(diameter) => "circle {in_mm(diameter)}"
  }

  [part.name, size, "{placed.turn.degrees}", "{placed.cutout.number}", shape]
}

spec fn in_mm(tenths: Length) -> Text { "{tenths / 10}.{tenths % 10}" }
