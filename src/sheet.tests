import ./cutouts { Cutout }

fn fitting(name: Str, length: Length, width: Length) -> Fitting {
  Fitting.best(Part { name, length, width }, [
    Cutout { number: 7, shape: :rectangle(465, 1060) },
    Cutout { number: 201, shape: :circle(560) },
  ])
}

test "placed parts come first, and then those that are too large" {
  fittings = [fitting("saw", 5000, 1205), fitting("pliers", 1000, 400), fitting("clé", 251, 5)]
  expect format(fittings) == """
    Placed: 2 parts
    Part    Size (mm)     Turn  Cutout  Shape (mm)
    pliers  100.0 x 40.0    90       7  rectangle 46.5 x 106.0
    clé     25.1 x 0.5       0     201  circle 56.0

    Too large: 1 part
    Part  Size (mm)
    saw   500.0 x 120.5

    """
}

test "a section with no parts has no headings" {
  expect format([]) == "Placed: 0 parts\n\nToo large: 0 parts\n"
}

test "a name can't add a line to the sheet, or control the terminal" {
  lines = format([fitting("a\nb\x1b", 5000, 10)]).lines().map(line => "{line}")
  expect lines[4..] == ["a\u{fffd}b\u{fffd}  500.0 x 1.0"]
}
