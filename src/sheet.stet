// Lays out the cut sheet.
import unicode
import ./cutouts { Length, Shape }
import ./fit { Fitting }
import ./layout { Layout, Piece }

// Each column's heading and alignment.
type Column = (Text, unicode.Align)

// Columns come in these groups.
const part_columns: List<Column> = [("Part", :left), ("Size (mm)", :left)]
const turn_columns: List<Column> = [("Turn", :right)]
const cutout_columns: List<Column> = [("Cutout", :right), ("Shape (mm)", :left)]
const spot_columns: List<Column> = [("X (mm)", :right), ("Y (mm)", :right)]

// Each section's table is some of those groups.
const placed_columns: List<Column> = part_columns + turn_columns + cutout_columns
const tray_columns: List<Column> = placed_columns + spot_columns
const off_tray_columns: List<Column> = part_columns + cutout_columns
const too_large_columns: List<Column> = part_columns

// The placed parts and then those that are too large, each in the kit's order.
pub fn format(fittings: [Fitting]) -> Text {
  // Each part has one row, in the section that it belongs in, and there are no other rows.
  claim result
    == section("Placed", placed_columns, placed_rows(fittings))
      + "\n"
      + section("Too large", too_large_columns, too_large_rows(fittings))

  var placed = List<List<Text>>(), too_large = List<List<Text>>()
  for at, fitting in fittings {
    invariant placed == placed_rows(fittings[..at])
    invariant too_large == too_large_rows(fittings[..at])

    cells = row(fitting)
    if fitting.placement is none { too_large.push(cells) } else { placed.push(cells) }
  }

  section("Placed", placed_columns, placed)
    + "\n"
    + section("Too large", too_large_columns, too_large)
}

// Each tray, then the parts that are too large for a tray, and then those that no cutout fits.
pub fn format_layout(layout: Layout) -> Text {
  // Each part has one row, in the section that it belongs in, and there are no other rows.
  claim result
    == summary(layout)
      + tray_sections(rows_by_tray(layout.pieces, layout.tray_count))
      + "\n"
      + section("Too large for the tray", off_tray_columns, off_tray_rows(layout.pieces))
      + "\n"
      + section("Too large", too_large_columns, too_large_rows(fittings_of(layout.pieces)))

  var on_trays = List.filled(layout.tray_count, List<List<Text>>())
  var off_tray = List<List<Text>>(), too_large = List<List<Text>>()
  for at, piece in layout.pieces {
    invariant on_trays.size == layout.tray_count
    invariant every tray in 0..on_trays.size {
      on_trays[tray] == tray_rows(layout.pieces[..at], tray)
    }

    invariant off_tray == off_tray_rows(layout.pieces[..at])
    invariant too_large == too_large_rows(fittings_of(layout.pieces[..at]))

    cells = piece_row(piece)
    if piece.spot is some(spot) {
      on_trays[spot.tray].push(cells)
    } else if piece.fitting.placement is none {
      too_large.push(cells)
    } else {
      off_tray.push(cells)
    }
  }

  prove on_trays == rows_by_tray(layout.pieces, layout.tray_count)
  summary(layout)
    + tray_sections(on_trays)
    + "\n"
    + section("Too large for the tray", off_tray_columns, off_tray)
    + "\n"
    + section("Too large", too_large_columns, too_large)
}

fn tray_sections(on_trays: [List<List<Text>>]) -> Text {
  claim result == range_list(0, on_trays.size)
    .flat_map(tray => ("\n" + section("Tray {tray + 1}", tray_columns, on_trays[tray])).bytes)

  var sections = ""
  for tray, rows in on_trays {
    sections += "\n" + section("Tray {tray + 1}", tray_columns, rows)
  }

  sections
}

fn summary(layout: Layout) -> Text {
  spec placed = layout.pieces.filter(piece => piece.spot is not none).size
  spec foam = layout.foam
  claim result
    == "Placed: {placed.with_noun("part", "parts")} on {layout.tray_count.with_noun("tray", "trays")}"
      + " ({in_mm(foam.length)} x {in_mm(foam.width)} mm, walls {in_mm(foam.wall)} mm)\n"

  parts = layout.pieces.count(piece => piece.spot is not none).with_noun("part", "parts")
  trays = layout.tray_count.with_noun("tray", "trays")
  size = dimensions(layout.foam.length, layout.foam.width)
  "Placed: {parts} on {trays} ({size} mm, walls {millimetres(layout.foam.wall)} mm)\n"
}

fn section(title: Str, columns: [Column], take rows: List<List<Text>>) -> Text {
  // The title counts the rows, and the table has all of them.
  spec given = old rows
  spec table_text =
    unicode.format_table([columns.map(column => column.0)] + given, columns.map(column => column.1))
  claim result
    == "{title}: {given.size.with_noun("part", "parts")}\n"
      + if given.is_empty() { "" } else { table_text }

  title_line = "{title}: {rows.size.with_noun("part", "parts")}\n"
  if rows.is_empty() { return title_line }
  rows.insert(0, columns.map(column => column.0))
  title_line + unicode.format_table(rows, columns.map(column => column.1))
}

// The cells for `placed_columns`, or for `too_large_columns` if the part has no cutout.
fn row(fitting: Fitting) -> List<Text> {
  claim result == expected_row(fitting)

  part = fitting.part
  placed = fitting.placement else return [part.name, part_size(part.shape)]
  cutout = placed.cutout
  turn = "{placed.turn.degrees}"
  [part.name, part_size(part.shape), turn, "{cutout.number}", describe(cutout.shape)]
}

// The cells for `tray_columns`, `off_tray_columns` or `too_large_columns`.
fn piece_row(piece: Piece) -> List<Text> {
  claim result == expected_piece_row(piece)

  fitting = piece.fitting
  if piece.spot is some(spot) {
    return row(fitting) + [millimetres(spot.x), millimetres(spot.y)]
  }

  placed = fitting.placement else return row(fitting)

  // A pocket that isn't on a tray doesn't lie either way, so its part has no turn.
  cutout = placed.cutout
  [fitting.part.name, part_size(fitting.part.shape), "{cutout.number}", describe(cutout.shape)]
}

fn part_size(shape: Shape) -> Text {
  match shape {
    :rectangle(length, width) => dimensions(length, width)
    :circle(diameter) => "round {millimetres(diameter)}"
  }
}

fn describe(shape: Shape) -> Text {
  match shape {
    :rectangle(length, width) => "rectangle {dimensions(length, width)}"
    :circle(diameter) => "circle {millimetres(diameter)}"
  }
}

fn dimensions(length: Length, width: Length) -> Text {
  "{millimetres(length)} x {millimetres(width)}"
}

fn millimetres(tenths: Length) -> Text { "{tenths / 10}.{tenths % 10}" }

spec fn placed_rows(fittings: [Fitting]) -> List<List<Text>> {
  fittings.filter(fitting => fitting.placement is not none).map(expected_row)
}

spec fn too_large_rows(fittings: [Fitting]) -> List<List<Text>> {
  fittings.filter(fitting => fitting.placement is none).map(expected_row)
}

// What the sheet should say about a part, cell by cell. It shares no helper with the code above,
// so that a slip there can't change both.
spec fn expected_row(fitting: Fitting) -> List<Text> {
  part = fitting.part
  size = match part.shape {
    :rectangle(length, width) => "{in_mm(length)} x {in_mm(width)}"
    :circle(diameter) => "round {in_mm(diameter)}"
  }

  placed = fitting.placement else return [part.name, size]
  shape = match placed.cutout.shape {
    :rectangle(length, width) => "rectangle {in_mm(length)} x {in_mm(width)}"
    :circle(diameter) => "circle {in_mm(diameter)}"
  }

  [part.name, size, "{placed.turn.degrees}", "{placed.cutout.number}", shape]
}

spec fn rows_by_tray(pieces: [Piece], tray_count: Int) -> List<List<List<Text>>> {
  range_list(0, tray_count).map(tray => tray_rows(pieces, tray))
}

spec fn tray_rows(pieces: [Piece], tray: Int) -> List<List<Text>> {
  pieces.filter(piece => piece.spot is some(spot) and spot.tray == tray).map(expected_piece_row)
}

spec fn off_tray_rows(pieces: [Piece]) -> List<List<Text>> {
  pieces
    .filter(piece => piece.spot is none and piece.fitting.placement is not none)
    .map(expected_piece_row)
}

spec fn fittings_of(pieces: [Piece]) -> List<Fitting> { pieces.map(piece => piece.fitting) }

spec fn expected_piece_row(piece: Piece) -> List<Text> {
  cells = expected_row(piece.fitting)
  if piece.spot is some(spot) { return cells + [in_mm(spot.x), in_mm(spot.y)] }
  if cells is [name, size, _, cutout, shape] { [name, size, cutout, shape] } else { cells }
}

spec fn in_mm(tenths: Length) -> Text { "{tenths / 10}.{tenths % 10}" }
