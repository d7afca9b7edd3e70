// Reads a kit list: a CSV file with the columns name, length and width.
import csv
import unicode
import ./cutouts { Length }
import ./fit { Part }

data Row { name: Name, length: Length, width: Length }
type Name = Text where it.chars.any(c => is_visible(c)), "can't be blank"

Row is csv.Csv

fn is_visible(c: Char) -> Bool { not c.is_space() and not unicode.is_default_ignorable(c) }

pub fn parse(text: Str) -> List<Part> {
  // No line of the kit is hidden inside another line's cell.
  claim if succeeds { has_no_line_break(cells_of(text)) }

  rows = csv.decode<Row>(text, ',', csv.RecordOptions { trim_cells: true })
  rows.map(row => Part { name: row.name, length: row.length, width: row.width })
}

// Each row's cells as CSV defines them, with the headings first.
spec fn cells_of(text: Str) -> List<List<List<u8>>> {
  csv.table_of(csv.without_bom(text, true), ',')
}

spec fn has_no_line_break(rows: [List<List<u8>>]) -> Bool {
  every row in rows {
    every cell in row { not cell.has('\n') and not cell.has('\r') }
  }
}
