// These tests run the real main and the real C library, on a simulated machine. So do those in
// end_to_end/, which has a file for each subject.
import server/scenarios { CommandResult, run_command, start_command }

// Runs the command line on a machine where kit.csv holds this kit. The catalog has to be in
// testdata/, since the library can't see the simulated disk.
pub fn run_with_kit(command_line: Str, kit_text: [u8]) -> CommandResult {
  var result = CommandResult {}
  scenarios.run(main, autostart: false, files: [("kit.csv", kit_text)], () => {
    result = run_command(command_line)
  })

  result
}

pub fn refused(message: Str) -> CommandResult {
  CommandResult { exit_code: 2, stderr: "foamfit: {message}\n" }
}

const sample_kit: [u8] = embed "../testdata/kit.csv"

const sample_sheet = """
  Placed: 3 parts
  Part          Size (mm)     Turn  Cutout  Shape (mm)
  pliers        100.0 x 40.0     0     101  rectangle 106.0 x 46.0
  screwdriver   210.0 x 30.0    90     102  rectangle 40.0 x 220.0
  tape measure  40.0 x 30.0      0     201  circle 56.0

  Too large: 1 part
  Part     Size (mm)
  hacksaw  420.0 x 130.0

  """

test "it prints the cut sheet, and the parts that it couldn't place" with scenarios {
  expect run_with_kit("testdata/catalog.txt kit.csv", sample_kit)
    == CommandResult { stdout: sample_sheet }
}

test "parts of one size get one cutout, and each keeps its own name and turn" with scenarios {
  kit_text = """
    name,length,width,quantity
    pliers,1000,400,2
    cutters,400,1000,1
    socket,500,round,2
    block,500,500,1
    grips,1000,400,1
    lid,501,round,1

    """
  stdout = """
    Placed: 8 parts
    Part     Size (mm)     Turn  Cutout  Shape (mm)
    pliers   100.0 x 40.0     0     101  rectangle 106.0 x 46.0
    pliers   100.0 x 40.0     0     101  rectangle 106.0 x 46.0
    cutters  40.0 x 100.0    90     101  rectangle 106.0 x 46.0
    socket   round 50.0       0     201  circle 56.0
    socket   round 50.0       0     201  circle 56.0
    block    50.0 x 50.0      0     104  rectangle 80.0 x 110.0
    grips    100.0 x 40.0     0     101  rectangle 106.0 x 46.0
    lid      round 50.1       0     104  rectangle 80.0 x 110.0

    Too large: 0 parts

    """
  expect run_with_kit("testdata/catalog.txt kit.csv", kit_text) == CommandResult { stdout }
}

test "in an untidy catalog, a tie goes to the lower number, and a diagonal fits exactly"
    with scenarios {
  kit_text = "name,length,width\npliers,1000,400\ntape measure,400,300\nlevel,401,300\n"
  stdout = """
    Placed: 3 parts
    Part          Size (mm)     Turn  Cutout  Shape (mm)
    pliers        100.0 x 40.0    90       9  rectangle 48.0 x 125.0
    tape measure  40.0 x 30.0      0       0  circle 56.0
    level         40.1 x 30.0      0       9  rectangle 48.0 x 125.0

    Too large: 0 parts

    """
  expect run_with_kit("testdata/catalogs/untidy-tie.txt kit.csv", kit_text)
    == CommandResult { stdout }
}

test "an empty catalog makes every part too large" with scenarios {
  kit_text = "name,length,width\npliers,1000,400\nsocket,260,round\n"
  stdout = """
    Placed: 0 parts

    Too large: 2 parts
    Part    Size (mm)
    pliers  100.0 x 40.0
    socket  round 26.0

    """
  expect run_with_kit("testdata/catalogs/empty.txt kit.csv", kit_text) == CommandResult { stdout }
}

test "a mistake in either file is reported, and no sheet is printed" with scenarios {
  kit_text = "name,length,width\nbit,250,20\nsaw,0,20\n"
  expect run_with_kit("testdata/catalog.txt kit.csv", kit_text)
    == refused("kit.csv: length: must be 1 to 2147483647, on line 3")
  expect run_with_kit("testdata/catalog.txt missing.csv", kit_text)
    == refused("missing.csv: no such file or folder")
  expect run_with_kit("testdata/catalogs/repeated-number.txt kit.csv", kit_text)
    == refused("testdata/catalogs/repeated-number.txt: two cutouts have the number 7")
}

test "a rectangle and a circle can't share a number" with scenarios {
  kit_text = "name,length,width\npliers,1000,400\n"
  expect run_with_kit("testdata/catalogs/repeated-across-shapes.txt kit.csv", kit_text)
    == refused("testdata/catalogs/repeated-across-shapes.txt: two cutouts have the number 7")
}

test "a reader that goes away ends the tool with 141" with scenarios {
  scenarios.run(main, autostart: false, files: [("kit.csv", sample_kit)], () => {
    process = start_command("testdata/catalog.txt kit.csv")
    process.close_output()
    expect process.wait_for_exit(1m) == 141
  })
}
