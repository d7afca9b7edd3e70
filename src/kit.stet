// Reads a kit list: a CSV file with the columns name, length and width, and perhaps quantity.
import csv
import system { no_limit }
import unicode
import ./cutouts { Length, Shape }
import ./fit { Part }

data Row { name: Name, length: Length, width: Width, quantity: Quantity? }
type Name = Text where it.chars.any(c => is_visible(c)), "can't be blank"
type Quantity = Int where 1 <= it <= 1000

Row is csv.Csv

// A number is read first and has its range checked afterwards, so that each has its own message.
type Width = NumberOrRound
  where it is not :number(tenths) or Length.of(tenths) is not none, "must be 1 to 2147483647"

type NumberOrRound = number(Int) | round

NumberOrRound is Shown {
  fn text(self) -> Text {
    if self is :number(tenths) { "{tenths}" } else { "round" }
  }
}

NumberOrRound is FromText {
  misfit = "must be a whole number, or round"

  fn read(text: Str) -> NumberOrRound? {
    if text.equals_no_case_ascii("round") { :round } else { :number(try text.to_int()) }
  }
}

pub table NumberColumn | rule: Str {
  length               | "a size is a whole number of tenths of a millimetre"
  width                | "a size is a whole number of tenths of a millimetre"
  quantity             | "a quantity is a whole number of pieces"
}

// What's valid CSV, but would give a wrong sheet.
pub type Mistake = line_break(line: Int) | decimal_point(column: NumberColumn, line: Int)

pub Mistake is Shown {
  fn text(self) -> Text {
    match self {
      :line_break(line) =>
        "a cell has a line break in it, but a row has to be one line, on line {line}"
      :decimal_point(column, line) =>
        "{column.name}: has a decimal point, but {column.rule}, on line {line}"
    }
  }
}

// A kit with several mistakes gets the message of the first pass that finds one, whatever its line.
pub fn parse(text: Str) -> List<Part> {
  // No line of the kit is hidden inside another line's cell.
  claim if succeeds { has_no_line_break(cells_of(text)) }

  // No size in millimetres is taken for tenths, and no quantity of 1.000 for 1.
  claim if succeeds { kit_has_no_decimal_point(cells_of(text)) }

  // `csv.decode` accepts line breaks and decimal points, and its rows keep no trace of most. So
  // each gets a pass over the cells as they were written. Line breaks and bad CSV come first, since
  // after a stray quote the cells aren't the ones that the user meant.
  check_rows_are_lines(text)

  // This comes before decoding, which would refuse 10.5 without saying that sizes are in tenths.
  check_numbers_have_no_point(text)

  // `csv.decode` only knows a heading by its exact spelling, so the third pass respells them. It
  // comes after the checks, so that they and the claims above are about the user's own text.
  respelled = with_plain_headings(text)

  // The last pass reads the rows, and finds every other mistake.
  options = csv.RecordOptions { trim_cells: true, allow_missing: ["quantity"] }
  csv.decode<Row>(respelled, ',', options).flat_map(row => row.pieces())
}

fn Row.pieces(self) -> List<Part> {
  shape: Shape = match @width {
    :number(width) => :rectangle(@length, width)
    :round => :circle(@length)
  }

  List.filled(@quantity else 1, Part { name: @name, shape })
}

// Ditto marks in two rows are valid CSV for one long cell, which would swallow the parts between.
fn check_rows_are_lines(text: Str) {
  claim succeeds == (is_csv(csv.without_bom(text, true)) and has_no_line_break(cells_of(text)))

  var reader = csv.reader(text, ',')
  loop {
    invariant is_csv(csv.without_bom(text, true)) == is_csv(reader.remaining())
    invariant has_no_line_break(cells_of(text))
      == has_no_line_break(csv.table_of(reader.remaining(), ','))

    has_row = reader.next() catch e {
      // A lone ditto mark runs on to the next quote, but it's the mark that has to be mended.
      if e.line > reader.line { fail Mistake.line_break(reader.line) }
      fail e
    }

    if not has_row { return }

    // The first such cell starts on the same line as its row.
    if reader.row.any(cell => cell.has('\n') or cell.has('\r')) {
      fail Mistake.line_break(reader.line)
    }
  }
}

// `csv.decode` takes 185.0 for 185, though someone who writes a size that way means millimetres.
fn check_numbers_have_no_point(text: Str) {
  claim if succeeds { kit_has_no_decimal_point(cells_of(text)) }
  claim if fails Mistake(_) { not kit_has_no_decimal_point(cells_of(text)) }

  var reader = csv.named_reader(text, ',')
  proof csv.table_splits_at_first_record(reader.names, csv.without_bom(text, true), ',')
  columns = reader.names.map(heading => number_column(heading))
  loop {
    invariant if cells_of(text).size > 0 {
      kit_has_no_decimal_point(cells_of(text))
        == rows_have_no_decimal_point(cells_of(text)[0], csv.table_of(reader.remaining(), ','))
    }

    if not reader.next() { return }
    for at, cell in reader.row {
      if columns[at] is some(column) and cell.has('.') {
        fail Mistake.decimal_point(column, reader.line)
      }
    }
  }
}

// Both names and headings rest on this. A name is blank unless it has a visible character, and a
// heading is read by its visible characters alone. So a change here changes both rules.
fn is_visible(c: Char) -> Bool { not c.is_space() and not unicode.is_default_ignorable(c) }

// The rule for headings is that each stands for the column that this names. `number_column` applies
// it to the check for decimal points, and `with_plain_headings` to the reading of the rows.
fn column_name(heading: Str) -> Text {
  Text.from_chars(heading.char_list().filter(is_visible)).lower_ascii()
}

fn number_column(heading: Str) -> NumberColumn? {
  claim (result is not none) == is_number_heading(heading)

  NumberColumn.from_name(column_name(heading))
}

// Spells Row's own headings as `csv.decode` needs them, which then refuses one that's there twice.
// The others stay as they are, so that `Note` and `note` don't clash.
fn with_plain_headings(text: Str) -> Text {
  header = csv.named_reader(text, ',')
  var changes = List<csv.Change>()
  for at, heading in header.names {
    name = column_name(heading)
    if csv.column_names<Row>().has(name) { changes.push(:set(header.row_number, at, name)) }
  }

  csv.with_changes(text, csv.Writer.for_programs(','), changes)
}

spec fn is_csv(text: [u8]) -> Bool { csv.is_table(text, ',', no_limit) }

// Each row's cells as CSV defines them, with the headings first.
spec fn cells_of(text: Str) -> List<List<List<u8>>> {
  csv.table_of(csv.without_bom(text, true), ',')
}

spec fn has_no_line_break(rows: [List<List<u8>>]) -> Bool {
  every row in rows {
    every cell in row { not cell.has('\n') and not cell.has('\r') }
  }
}

// This takes the whole kit, whose first row is its headings.
spec fn kit_has_no_decimal_point(rows: [List<List<u8>>]) -> Bool {
  rows.is_empty() or rows_have_no_decimal_point(rows[0], rows[1..])
}

// This takes any of the rows below the headings, such as those that are still to be checked.
spec fn rows_have_no_decimal_point(headings: [List<u8>], rows: [List<List<u8>>]) -> Bool {
  every row in rows {
    every at in 0..min(headings.size, row.size) {
      if is_number_heading(headings[at]) { not row[at].has('.') }
    }
  }
}

spec fn is_number_heading(heading: [u8]) -> Bool {
  text = heading.utf8() else return false
  word = Text.from_chars(text.char_list().filter(is_visible)).lower_ascii()
  word == "length" or word == "width" or word == "quantity"
}
