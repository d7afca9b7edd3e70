// Reads a kit list: a CSV file with the columns name, length and width.
import csv
import system { no_limit }
import unicode
import ./cutouts { Length }
import ./fit { Part }

data Row { name: Name, length: Length, width: Length }
type Name = Text where it.chars.any(c => is_visible(c)), "can't be blank"

Row is csv.Csv

// What's valid CSV, but would give a wrong sheet.
pub type Mistake = line_break(line: Int)

pub Mistake is Shown {
  fn text(self) -> Text {
    match self {
      :line_break(line) =>
        "a cell has a line break in it, but a row has to be one line, on line {line}"
    }
  }
}

fn is_visible(c: Char) -> Bool { not c.is_space() and not unicode.is_default_ignorable(c) }

pub fn parse(text: Str) -> List<Part> {
  // No line of the kit is hidden inside another line's cell.
  claim if succeeds { has_no_line_break(cells_of(text)) }

  // No size in millimetres is taken for tenths.
  claim if succeeds and cells_of(text).size > 0 {
    has_no_decimal_point(cells_of(text)[0], cells_of(text)[1..])
  }

  check_rows_are_lines(text)
  rows = csv.decode<Row>(text, ',', csv.RecordOptions { trim_cells: true })
  rows.map(row => Part { name: row.name, length: row.length, width: row.width })
}

// Ditto marks in two rows are valid CSV for one long cell, which would swallow the parts between.
fn check_rows_are_lines(text: Str) {
  claim succeeds == (is_csv(csv.without_bom(text, true)) and has_no_line_break(cells_of(text)))

  var reader = csv.reader(text, ',')
  loop {
    invariant is_csv(csv.without_bom(text, true)) == is_csv(reader.remaining())
    invariant has_no_line_break(cells_of(text))
      == has_no_line_break(csv.table_of(reader.remaining(), ','))

    has_row = reader.next() catch e {
      // A lone ditto mark runs on to the next quote, but it's the mark that has to be mended.
      if e.line > reader.line { fail Mistake.line_break(reader.line) }
      fail e
    }

    if not has_row { return }

    // The first such cell starts on the same line as its row.
    if reader.row.any(cell => cell.has('\n') or cell.has('\r')) {
      fail Mistake.line_break(reader.line)
    }
  }
}

spec fn is_csv(text: [u8]) -> Bool { csv.is_table(text, ',', no_limit) }

// Each row's cells as CSV defines them, with the headings first.
spec fn cells_of(text: Str) -> List<List<List<u8>>> {
  csv.table_of(csv.without_bom(text, true), ',')
}

spec fn has_no_line_break(rows: [List<List<u8>>]) -> Bool {
  every row in rows {
    every cell in row { not cell.has('\n') and not cell.has('\r') }
  }
}

spec fn has_no_decimal_point(headings: [List<u8>], rows: [List<List<u8>>]) -> Bool {
  every row in rows {
    every at in 0..min(headings.size, row.size) {
      if is_number_heading(headings[at]) { not row[at].has('.') }
    }
  }
}

spec fn is_number_heading(heading: [u8]) -> Bool {
  word = heading.trim_chars(ascii_set(" \t"))
  word == "length" or word == "width"
}
