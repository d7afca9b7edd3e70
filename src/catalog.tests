// These tests call the real C library.

fn open(name: Str) -> Catalog { Catalog.open(grants.readable("testdata/catalogs/{name}")) }

test "it lists the cutouts of at least a size, as they lie" {
  catalog = Catalog.open(grants.readable("testdata/catalog.txt"))
  expect catalog.at_least(1, 1).cutouts.map(cutout => cutout.number)
    == [101, 102, 103, 104, 201, 202]
  expect catalog.at_least(1060, 460).cutouts.map(cutout => cutout.number) == [101, 103, 202]
  expect catalog.at_least(1061, 460).cutouts.map(cutout => cutout.number) == [103, 202]
  expect catalog.at_least(1060, 461).cutouts.map(cutout => cutout.number) == [103, 202]
  expect catalog.at_least(460, 1060).cutouts.map(cutout => cutout.number) == [104, 202]
  expect catalog.at_least(2601, 1).cutouts.is_empty()
}

test "it reads a byte-order mark, tabs, CR LF, comments and a last line with no end" {
  expect open("untidy.txt").at_least(1, 1).cutouts == [
    Cutout { number: 0, shape: :circle(7) },
    Cutout { number: 9, shape: :rectangle(2_147_483_647, 1) },
  ]
}

test "a catalog may be empty" { expect open("empty.txt").at_least(1, 1).cutouts.is_empty() }

fn refusal(name: Str) -> Text {
  _ = open(name) catch glue.LibraryError(e) { return e.message }
  "it was loaded"
}

test refusal {
  "unknown-shape.txt"   => "line 3: expected NUMBER rectangle LENGTH WIDTH, or NUMBER circle DIAMETER"
  "extra-word.txt"      => "line 1: expected NUMBER rectangle LENGTH WIDTH, or NUMBER circle DIAMETER"
  "zero-size.txt"       => "line 1: a size is a whole number from 1 to 2147483647"
  "huge-size.txt"       => "line 1: a size is a whole number from 1 to 2147483647"
  "fraction.txt"        => "line 1: a size is a whole number from 1 to 2147483647"
  "negative-number.txt" => "line 1: a catalog number is a whole number from 0 to 2147483647"
  "cr-line-ends.txt"    => "line 1: a line has to end in LF or CR LF"
  "repeated-number.txt" => "two cutouts have the number 7"
}

test "a folder isn't taken for an empty catalog" {
  expect Catalog.open(grants.readable("testdata/catalogs")) fails glue.LibraryError {
    message: "Is a directory",
  }
}

fn checksum(name: Str) -> u64 { open(name).at_least(1, 1).catalog_checksum }

test "the checksum follows the cutouts, and not how they're written" {
  expect checksum("tidy.txt") == checksum("untidy.txt")
  expect checksum("tidy.txt") != checksum("tidy-but-{each("square", "shorter", "wider")}.txt")
}

test "a file has the checksum that its answers carry" {
  name = each("tidy.txt", "tidy-but-wider.txt", "empty.txt")
  expect Catalogs.checksum_of(grants.readable("testdata/catalogs/{name}")) == checksum(name)
}
