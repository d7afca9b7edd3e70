// These tests run the real main and the real C library, on a simulated machine.
import server/scenarios { CommandResult, run_command, start_command }

const sample_kit: [u8] = embed "../testdata/kit.csv"

fn with_kit(contents: [u8], scene: fn()) {
  scenarios.run(main, autostart: false, files: [("kit.csv", contents)], scene)
}

const sample_sheet = """
  Placed: 3 parts
  Part          Size (mm)     Turn  Cutout  Shape (mm)
  pliers        100.0 x 40.0     0     101  rectangle 106.0 x 46.0
  screwdriver   210.0 x 30.0    90     102  rectangle 40.0 x 220.0
  tape measure  40.0 x 30.0      0     201  circle 56.0

  Too large: 1 part
  Part     Size (mm)
  hacksaw  420.0 x 130.0

  """

test "it prints the cut sheet, and the parts that it couldn't place" with scenarios {
  with_kit(sample_kit, () => {
    expect run_command("testdata/catalog.txt kit.csv") == CommandResult { stdout: sample_sheet }
  })
}

fn refused(message: Str) -> CommandResult {
  CommandResult { exit_code: 2, stderr: "foamfit: {message}\n" }
}

test "a mistake in either file is reported, and no sheet is printed" with scenarios {
  with_kit("name,length,width\nbit,250,20\nsaw,0,20\n", () => {
    expect run_command("testdata/catalog.txt kit.csv")
      == refused("kit.csv: length: must be 1 to 2147483647, on line 3")
    expect run_command("testdata/catalog.txt missing.csv")
      == refused("missing.csv: no such file or folder")
    expect run_command("testdata/catalogs/repeated-number.txt kit.csv")
      == refused("testdata/catalogs/repeated-number.txt: two cutouts have the number 7")
  })
}

test "a reader that goes away ends the tool with 141" with scenarios {
  with_kit(sample_kit, () => {
    process = start_command("testdata/catalog.txt kit.csv")
    process.close_output()
    expect process.wait_for_exit(1m) == 141
  })
}

fn expect_result(kit_text: Str, expected: CommandResult) {
  with_kit(kit_text, () => {
    expect run_command("testdata/catalogs/sockets.txt kit.csv") == expected
  })
}

const line_break = "a cell has a line break in it, but a row has to be one line"

test "ditto marks are refused, since the parts between them would vanish" with scenarios {
  kit_text = """
    name,length,width,note
    ratchet,2000,350,chrome
    socket 10,180,180,"
    socket 13,220,220,spare
    socket 19,260,260,"
    pliers,1850,550,red

    """
  expect_result(kit_text, refused("kit.csv: {line_break}, on line 3"))
}

test "a note of two lines is refused at its first" with scenarios {
  expect_result(
    "name,length,width,note\r\nratchet,2000,350,chrome\r\n\r\npliers,1850,550,\"red\r\nhandles\"\r\n",
    refused("kit.csv: {line_break}, on line 4"),
  )
}

test "a cell on one line may have commas, doubled quotes and points" with scenarios {
  kit_text = "name,length,width,note\n"
    + "\"ratchet, 1/2\"\"\",2000,350,\"chrome, rev 2.0\"\n"
    + "socket 5.5,180,180,\"\"\"\"\n"
    + "socket 13,220,220,\"\"\"\"\n"
  stdout = """
    Placed: 3 parts
    Part           Size (mm)     Turn  Cutout  Shape (mm)
    ratchet, 1/2"  200.0 x 35.0     0     101  rectangle 250.0 x 50.0
    socket 5.5     18.0 x 18.0      0     201  circle 32.0
    socket 13      22.0 x 22.0      0     202  circle 40.0

    Too large: 0 parts

    """
  expect_result(kit_text, CommandResult { stdout })
}

const point = "has a decimal point, but a size is a whole number of tenths of a millimetre"

test "millimetres are refused, and not taken for tenths" with scenarios {
  expect_result(
    "name,length,width\npliers,185.0,55.0\n",
    refused("kit.csv: length: {point}, on line 2"),
  )
}

test "the message names the column that has the point" with scenarios {
  expect_result(
    "name,length,width\nratchet,2000,350\npliers,1850,550.00\n",
    refused("kit.csv: width: {point}, on line 3"),
  )
}

test "a quantity gets a pocket, or a row as too large, for each piece" with scenarios {
  kit_text = """
    name,length,width,quantity
    screwdriver,2100,320,4
    hacksaw,4200,1300,2
    pliers,1850,550,
    socket 10,180,180,1

    """
  stdout = """
    Placed: 6 parts
    Part         Size (mm)     Turn  Cutout  Shape (mm)
    screwdriver  210.0 x 32.0     0     101  rectangle 250.0 x 50.0
    screwdriver  210.0 x 32.0     0     101  rectangle 250.0 x 50.0
    screwdriver  210.0 x 32.0     0     101  rectangle 250.0 x 50.0
    screwdriver  210.0 x 32.0     0     101  rectangle 250.0 x 50.0
    pliers       185.0 x 55.0    90     102  rectangle 70.0 x 220.0
    socket 10    18.0 x 18.0      0     201  circle 32.0

    Too large: 2 parts
    Part     Size (mm)
    hacksaw  420.0 x 130.0
    hacksaw  420.0 x 130.0

    """
  expect_result(kit_text, CommandResult { stdout })
}

test "a quantity of 0 is refused" with scenarios {
  expect_result(
    "name,length,width,quantity\nratchet,2000,350,1\nsocket 10,180,180,0\n",
    refused("kit.csv: quantity: must be 1 to 1000, on line 3"),
  )
}

test "headings match whatever their capitals, and qty is ignored" with scenarios {
  stdout = """
    Placed: 3 parts
    Part       Size (mm)     Turn  Cutout  Shape (mm)
    socket 13  22.0 x 22.0      0     202  circle 40.0
    socket 13  22.0 x 22.0      0     202  circle 40.0
    pliers     185.0 x 55.0    90     102  rectangle 70.0 x 220.0

    Too large: 0 parts

    """
  expect_result(
    "Quantity,NAME,Width,Length,qty\n2,socket 13,220,220,5\n1,pliers,550,1850,5\n",
    CommandResult { stdout },
  )
}
