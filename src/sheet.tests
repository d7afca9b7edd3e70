import ./cutouts { Cutout }
import ./fit { Part }
import ./layout { lay_out }
import ./trays { Foam }

fn fitting(name: Str, length: Length, width: Length) -> Fitting {
  Fitting.best(Part { name, shape: :rectangle(length, width) }, [
    Cutout { number: 7, shape: :rectangle(465, 1060) },
    Cutout { number: 201, shape: :circle(560) },
  ])
}

test "placed parts come first, and then those that are too large" {
  fittings = [fitting("saw", 5000, 1205), fitting("pliers", 1000, 400), fitting("clé", 251, 5)]
  expect format(fittings) == """
    Placed: 2 parts
    Part    Size (mm)     Turn  Cutout  Shape (mm)
    pliers  100.0 x 40.0    90       7  rectangle 46.5 x 106.0
    clé     25.1 x 0.5       0     201  circle 56.0

    Too large: 1 part
    Part  Size (mm)
    saw   500.0 x 120.5

    """
}

test "a round part's size is its diameter" {
  fittings = [260, 501].map(
    diameter => Fitting.best(Part { name: "socket", shape: :circle(diameter) }, [
      Cutout { number: 201, shape: :circle(560) },
    ])
  )
  expect format(fittings) == """
    Placed: 1 part
    Part    Size (mm)   Turn  Cutout  Shape (mm)
    socket  round 26.0     0     201  circle 56.0

    Too large: 1 part
    Part    Size (mm)
    socket  round 50.1

    """
}

test "a section with no parts has no headings" {
  expect format([]) == "Placed: 0 parts\n\nToo large: 0 parts\n"
}

test "each tray has a section, and then each kind of part that's too large" {
  fittings = [
    fitting("clé", 251, 5),
    fitting("saw", 5000, 1205),
    fitting("pliers", 1000, 400),
    fitting("file", 400, 1000),
  ]
  expect format_layout(lay_out(fittings, Foam { length: 1200, width: 565, wall: 5 })) == """
    Placed: 2 parts on 2 trays (120.0 x 56.5 mm, walls 0.5 mm)

    Tray 1: 1 part
    Part    Size (mm)     Turn  Cutout  Shape (mm)              X (mm)  Y (mm)
    pliers  100.0 x 40.0     0       7  rectangle 106.0 x 46.5     0.5     0.5

    Tray 2: 1 part
    Part  Size (mm)     Turn  Cutout  Shape (mm)              X (mm)  Y (mm)
    file  40.0 x 100.0    90       7  rectangle 106.0 x 46.5     0.5     0.5

    Too large for the tray: 1 part
    Part  Size (mm)   Cutout  Shape (mm)
    clé   25.1 x 0.5     201  circle 56.0

    Too large: 1 part
    Part  Size (mm)
    saw   500.0 x 120.5

    """
}

test "an empty kit takes no trays" {
  expect format_layout(lay_out([], Foam { length: 10, width: 10, wall: 100 }))
    == "Placed: 0 parts on 0 trays (1.0 x 1.0 mm, walls 10.0 mm)\n"
      + "\nToo large for the tray: 0 parts\n\nToo large: 0 parts\n"
}

test "a count has a thousands separator, and a tray's number doesn't" {
  fittings = List.filled(1000, fitting("bit", 250, 70))
  sheet = format_layout(lay_out(fittings, Foam { length: 600, width: 600, wall: 1 }))
  expect sheet.starts_with("Placed: 1,000 parts on 1,000 trays (")
  expect sheet.contains("\nTray 1000: 1 part\n")
}

test "a name can't add a line to the sheet, or control the terminal" {
  lines = format([fitting("a\nb\x1b", 5000, 10)]).lines().map(line => "{line}")
  expect lines[4..] == ["a\u{fffd}b\u{fffd}  500.0 x 1.0"]
}

// The proofs stop at the rows that `unicode.format_table` is given, so this reads its lines.
test "whatever its name, a part has one line, which ends with its own cells" (
  parts: List<(Text, Bool)>,
) {
  var fittings = List<Fitting>(), placed = List<Text>(), too_large = List<Text>()
  for index, (name, fits) in parts {
    width = index % 300 + 1
    fittings.push(fitting(name, if fits { 1000 } else { 5000 }, width))
    width_mm = (F64(width) / 10.0).to_fixed(1)
    if fits {
      placed.push("100.0 x {width_mm} 90 7 rectangle 46.5 x 106.0")
    } else {
      too_large.push("500.0 x {width_mm}")
    }
  }

  sheet = format(fittings)
  (top, some(bottom)) = sheet.cut_text("\n\n") else panic("the sheet has no second section")
  expect_rows(top, placed)
  expect_rows(bottom, too_large)
}

fn expect_rows(section_text: Str, endings: [Text]) {
  lines = section_text.lines()
  expect lines.size == if endings.is_empty() { 1 } else { 2 + endings.size }
  for index, ending in endings {
    expect lines[2 + index].words().list().join(" ").ends_with(ending)
  }
}
