// Reads a kit list: a CSV file with the columns name, length and width.
import csv
import unicode
import ./cutouts { Length }
import ./fit { Part }

data Row { name: Name, length: Length, width: Length }
type Name = Text where it.chars.any(c => is_visible(c)), "can't be blank"

Row is csv.Csv

fn is_visible(c: Char) -> Bool { not c.is_space() and not unicode.is_default_ignorable(c) }

pub fn parse(text: Str) -> List<Part> {
  rows = csv.decode<Row>(text, ',', csv.RecordOptions { trim_cells: true })
  rows.map(row => Part { name: row.name, length: row.length, width: row.width })
}
