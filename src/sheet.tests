import ./cutouts { Cutout }
import ./fit { Part }

fn fitting(name: Str, length: Length, width: Length) -> Fitting {
  Fitting.best(Part { name, length, width }, [
    Cutout { number: 7, shape: :rectangle(465, 1060) },
    Cutout { number: 201, shape: :circle(560) },
  ])
}

test "placed parts come first, and then those that are too large" {
  fittings = [fitting("saw", 5000, 1205), fitting("pliers", 1000, 400), fitting("clé", 251, 5)]
  expect format(fittings) == """
    Placed: 2 parts
    Part    Size (mm)     Turn  Cutout  Shape (mm)
    pliers  100.0 x 40.0    90       7  rectangle 46.5 x 106.0
    clé     25.1 x 0.5       0     201  circle 56.0

    Too large: 1 part
    Part  Size (mm)
    saw   500.0 x 120.5

    """
}

test "a section with no parts has no headings" {
  expect format([]) == "Placed: 0 parts\n\nToo large: 0 parts\n"
}

test "a name can't add a line to the sheet, or control the terminal" {
  lines = format([fitting("a\nb\x1b", 5000, 10)]).lines().map(line => "{line}")
  expect lines[4..] == ["a\u{fffd}b\u{fffd}  500.0 x 1.0"]
}

// The proofs stop at the rows that `unicode.format_table` is given, so this reads its lines.
test "whatever its name, a part has one line, which ends with its own cells" (
  parts: List<(Text, Bool)>,
) {
  var fittings = List<Fitting>(), placed = List<Text>(), too_large = List<Text>()
  for index, (name, fits) in parts {
    width = index % 300 + 1
    fittings.push(fitting(name, if fits { 1000 } else { 5000 }, width))
    width_mm = (F64(width) / 10.0).to_fixed(1)
    if fits {
      placed.push("100.0 x {width_mm} 90 7 rectangle 46.5 x 106.0")
    } else {
      too_large.push("500.0 x {width_mm}")
    }
  }

  sheet = format(fittings)
  (top, some(bottom)) = sheet.cut_text("\n\n") else panic("the sheet has no second section")
  expect_rows(top, placed)
  expect_rows(bottom, too_large)
}

fn expect_rows(section_text: Str, endings: [Text]) {
  lines = section_text.lines()
  expect lines.size == if endings.is_empty() { 1 } else { 2 + endings.size }
  for index, ending in endings {
    expect lines[2 + index].words().list().join(" ").ends_with(ending)
  }
}
