// These tests run the real main and the real C library, on a simulated machine.
import server/scenarios { CommandResult, run_command, start_command }

const sample_kit: [u8] = embed "../testdata/kit.csv"

// Runs the command line on a machine where kit.csv holds this kit. The catalog has to be in
// testdata/, since the library can't see the simulated disk.
fn run_with_kit(command_line: Str, kit_text: [u8]) -> CommandResult {
  var result = CommandResult {}
  scenarios.run(main, autostart: false, files: [("kit.csv", kit_text)], () => {
    result = run_command(command_line)
  })

  result
}

const sample_sheet = """
  Placed: 3 parts
  Part          Size (mm)     Turn  Cutout  Shape (mm)
  pliers        100.0 x 40.0     0     101  rectangle 106.0 x 46.0
  screwdriver   210.0 x 30.0    90     102  rectangle 40.0 x 220.0
  tape measure  40.0 x 30.0      0     201  circle 56.0

  Too large: 1 part
  Part     Size (mm)
  hacksaw  420.0 x 130.0

  """

test "it prints the cut sheet, and the parts that it couldn't place" with scenarios {
  expect run_with_kit("testdata/catalog.txt kit.csv", sample_kit)
    == CommandResult { stdout: sample_sheet }
}

fn refused(message: Str) -> CommandResult {
  CommandResult { exit_code: 2, stderr: "foamfit: {message}\n" }
}

test "a mistake in either file is reported, and no sheet is printed" with scenarios {
  kit_text = "name,length,width\nbit,250,20\nsaw,0,20\n"
  expect run_with_kit("testdata/catalog.txt kit.csv", kit_text)
    == refused("kit.csv: length: must be 1 to 2147483647, on line 3")
  expect run_with_kit("testdata/catalog.txt missing.csv", kit_text)
    == refused("missing.csv: no such file or folder")
  expect run_with_kit("testdata/catalogs/repeated-number.txt kit.csv", kit_text)
    == refused("testdata/catalogs/repeated-number.txt: two cutouts have the number 7")
}

test "a reader that goes away ends the tool with 141" with scenarios {
  scenarios.run(main, autostart: false, files: [("kit.csv", sample_kit)], () => {
    process = start_command("testdata/catalog.txt kit.csv")
    process.close_output()
    expect process.wait_for_exit(1m) == 141
  })
}

const line_break = "a cell has a line break in it, but a row has to be one line"

test "ditto marks are refused, since the parts between them would vanish" with scenarios {
  kit_text = """
    name,length,width,note
    ratchet,2000,350,chrome
    socket 10,180,180,"
    socket 13,220,220,spare
    socket 19,260,260,"
    pliers,1850,550,red

    """
  expect run_with_kit("testdata/catalogs/sockets.txt kit.csv", kit_text)
    == refused("kit.csv: {line_break}, on line 3")
}

test "a note of two lines is refused at its first" with scenarios {
  kit_text = "name,length,width,note\r\nratchet,2000,350,chrome\r\n\r\n"
    + "pliers,1850,550,\"red\r\nhandles\"\r\n"
  expect run_with_kit("testdata/catalogs/sockets.txt kit.csv", kit_text)
    == refused("kit.csv: {line_break}, on line 4")
}

test "a cell on one line may have commas, doubled quotes and points" with scenarios {
  kit_text = "name,length,width,note\n"
    + "\"ratchet, 1/2\"\"\",2000,350,\"chrome, rev 2.0\"\n"
    + "socket 5.5,180,180,\"\"\"\"\n"
    + "socket 13,220,220,\"\"\"\"\n"
  stdout = """
    Placed: 3 parts
    Part           Size (mm)     Turn  Cutout  Shape (mm)
    ratchet, 1/2"  200.0 x 35.0     0     101  rectangle 250.0 x 50.0
    socket 5.5     18.0 x 18.0      0     201  circle 32.0
    socket 13      22.0 x 22.0      0     202  circle 40.0

    Too large: 0 parts

    """
  expect run_with_kit("testdata/catalogs/sockets.txt kit.csv", kit_text) == CommandResult { stdout }
}

const point = "has a decimal point, but a size is a whole number of tenths of a millimetre"

test "millimetres are refused, and not taken for tenths" with scenarios {
  kit_text = "name,length,width\npliers,185.0,55.0\n"
  expect run_with_kit("testdata/catalogs/sockets.txt kit.csv", kit_text)
    == refused("kit.csv: length: {point}, on line 2")
}

test "the message names the column that has the point" with scenarios {
  kit_text = "name,length,width\nratchet,2000,350\npliers,1850,550.00\n"
  expect run_with_kit("testdata/catalogs/sockets.txt kit.csv", kit_text)
    == refused("kit.csv: width: {point}, on line 3")
}

test "a quantity gets a pocket, or a row as too large, for each piece" with scenarios {
  kit_text = """
    name,length,width,quantity
    screwdriver,2100,320,4
    hacksaw,4200,1300,2
    pliers,1850,550,
    socket 10,180,180,1

    """
  stdout = """
    Placed: 6 parts
    Part         Size (mm)     Turn  Cutout  Shape (mm)
    screwdriver  210.0 x 32.0     0     101  rectangle 250.0 x 50.0
    screwdriver  210.0 x 32.0     0     101  rectangle 250.0 x 50.0
    screwdriver  210.0 x 32.0     0     101  rectangle 250.0 x 50.0
    screwdriver  210.0 x 32.0     0     101  rectangle 250.0 x 50.0
    pliers       185.0 x 55.0    90     102  rectangle 70.0 x 220.0
    socket 10    18.0 x 18.0      0     201  circle 32.0

    Too large: 2 parts
    Part     Size (mm)
    hacksaw  420.0 x 130.0
    hacksaw  420.0 x 130.0

    """
  expect run_with_kit("testdata/catalogs/sockets.txt kit.csv", kit_text) == CommandResult { stdout }
}

test "a quantity of 0 is refused" with scenarios {
  kit_text = "name,length,width,quantity\nratchet,2000,350,1\nsocket 10,180,180,0\n"
  expect run_with_kit("testdata/catalogs/sockets.txt kit.csv", kit_text)
    == refused("kit.csv: quantity: must be 1 to 1000, on line 3")
}

test "headings match whatever their capitals, and qty is ignored" with scenarios {
  stdout = """
    Placed: 3 parts
    Part       Size (mm)     Turn  Cutout  Shape (mm)
    socket 13  22.0 x 22.0      0     202  circle 40.0
    socket 13  22.0 x 22.0      0     202  circle 40.0
    pliers     185.0 x 55.0    90     102  rectangle 70.0 x 220.0

    Too large: 0 parts

    """
  kit_text = "Quantity,NAME,Width,Length,qty\n2,socket 13,220,220,5\n1,pliers,550,1850,5\n"
  expect run_with_kit("testdata/catalogs/sockets.txt kit.csv", kit_text) == CommandResult { stdout }
}

test "with a tray, each pocket gets a spot" with scenarios {
  kit_text = """
    name,length,width
    pliers,1000,400
    screwdriver,2100,300
    tape measure,400,300
    hacksaw,4200,1300

    """
  stdout = """
    Placed: 3 parts on 1 tray (300.0 x 200.0 mm, walls 10.0 mm)

    Tray 1: 3 parts
    Part          Size (mm)     Turn  Cutout  Shape (mm)              X (mm)  Y (mm)
    pliers        100.0 x 40.0    90     101  rectangle 46.0 x 106.0   240.0    10.0
    screwdriver   210.0 x 30.0     0     102  rectangle 220.0 x 40.0    10.0    10.0
    tape measure  40.0 x 30.0      0     201  circle 56.0               10.0    60.0

    Too large for the tray: 0 parts

    Too large: 1 part
    Part     Size (mm)
    hacksaw  420.0 x 130.0

    """
  expect run_with_kit("testdata/catalogs/three.txt kit.csv --tray 3000x2000", kit_text)
    == CommandResult { stdout }
}

test "a kit spills onto a second tray, and small parts fill the first one's gaps" with scenarios {
  kit_text = """
    name,length,width,quantity
    ratchet,2000,350,1
    socket 10,180,180,2
    socket 13,220,220,2
    socket 19,260,260,1
    tape roll,800,800,1
    pliers,1850,550,1
    screwdriver,2100,320,4
    hammer,3300,1200,1
    hacksaw,4200,1300,1
    torch,1450,330,1
    bit,250,70,10

    """
  stdout = """
    Placed: 24 parts on 2 trays (425.0 x 284.0 mm, walls 10.0 mm)

    Tray 1: 10 parts
    Part       Size (mm)      Turn  Cutout  Shape (mm)               X (mm)  Y (mm)
    socket 10  18.0 x 18.0       0     202  circle 32.0                60.0   230.0
    socket 10  18.0 x 18.0       0     202  circle 32.0               102.0   230.0
    socket 13  22.0 x 22.0       0     203  circle 40.0               350.0   220.0
    socket 13  22.0 x 22.0       0     203  circle 40.0                10.0   230.0
    tape roll  80.0 x 80.0       0     109  rectangle 100.0 x 100.0   240.0   150.0
    pliers     185.0 x 55.0      0     106  rectangle 220.0 x 70.0     10.0   150.0
    hammer     330.0 x 120.0     0     108  rectangle 350.0 x 130.0    10.0    10.0
    torch      145.0 x 33.0     90     104  rectangle 40.0 x 200.0    370.0    10.0
    bit        25.0 x 7.0        0     202  circle 32.0               144.0   230.0
    bit        25.0 x 7.0        0     202  circle 32.0               186.0   230.0

    Tray 2: 14 parts
    Part         Size (mm)     Turn  Cutout  Shape (mm)              X (mm)  Y (mm)
    ratchet      200.0 x 35.0     0     105  rectangle 250.0 x 50.0    10.0    10.0
    socket 19    26.0 x 26.0      0     204  circle 60.0               10.0   190.0
    screwdriver  210.0 x 32.0    90     105  rectangle 50.0 x 250.0   270.0    10.0
    screwdriver  210.0 x 32.0    90     105  rectangle 50.0 x 250.0   330.0    10.0
    screwdriver  210.0 x 32.0     0     105  rectangle 250.0 x 50.0    10.0    70.0
    screwdriver  210.0 x 32.0     0     105  rectangle 250.0 x 50.0    10.0   130.0
    bit          25.0 x 7.0       0     202  circle 32.0               80.0   190.0
    bit          25.0 x 7.0       0     202  circle 32.0              122.0   190.0
    bit          25.0 x 7.0       0     202  circle 32.0              164.0   190.0
    bit          25.0 x 7.0       0     202  circle 32.0              206.0   190.0
    bit          25.0 x 7.0       0     202  circle 32.0               80.0   232.0
    bit          25.0 x 7.0       0     202  circle 32.0              122.0   232.0
    bit          25.0 x 7.0       0     202  circle 32.0              164.0   232.0
    bit          25.0 x 7.0       0     202  circle 32.0              206.0   232.0

    Too large for the tray: 0 parts

    Too large: 1 part
    Part     Size (mm)
    hacksaw  420.0 x 130.0

    """
  expect run_with_kit("testdata/catalogs/stock.txt kit.csv --tray 4250x2840", kit_text)
    == CommandResult { stdout }
}

test "exactly the wall is enough" with scenarios {
  kit_text = "name,length,width,quantity\nfile,940,340,4\n"
  stdout = """
    Placed: 4 parts on 1 tray (215.0 x 95.0 mm, walls 5.0 mm)

    Tray 1: 4 parts
    Part  Size (mm)    Turn  Cutout  Shape (mm)              X (mm)  Y (mm)
    file  94.0 x 34.0     0       7  rectangle 100.0 x 40.0     5.0     5.0
    file  94.0 x 34.0     0       7  rectangle 100.0 x 40.0   110.0     5.0
    file  94.0 x 34.0     0       7  rectangle 100.0 x 40.0     5.0    50.0
    file  94.0 x 34.0     0       7  rectangle 100.0 x 40.0   110.0    50.0

    Too large for the tray: 0 parts

    Too large: 0 parts

    """
  expect run_with_kit(
    "--tray 2150x950 --wall 50 testdata/catalogs/one-rectangle.txt kit.csv",
    kit_text,
  ) == CommandResult { stdout }
}

test "a tenth less than the wall isn't enough" with scenarios {
  kit_text = "name,length,width,quantity\nfile,940,340,4\n"
  stdout = """
    Placed: 4 parts on 4 trays (214.9 x 94.9 mm, walls 5.0 mm)

    Tray 1: 1 part
    Part  Size (mm)    Turn  Cutout  Shape (mm)              X (mm)  Y (mm)
    file  94.0 x 34.0     0       7  rectangle 100.0 x 40.0     5.0     5.0

    Tray 2: 1 part
    Part  Size (mm)    Turn  Cutout  Shape (mm)              X (mm)  Y (mm)
    file  94.0 x 34.0     0       7  rectangle 100.0 x 40.0     5.0     5.0

    Tray 3: 1 part
    Part  Size (mm)    Turn  Cutout  Shape (mm)              X (mm)  Y (mm)
    file  94.0 x 34.0     0       7  rectangle 100.0 x 40.0     5.0     5.0

    Tray 4: 1 part
    Part  Size (mm)    Turn  Cutout  Shape (mm)              X (mm)  Y (mm)
    file  94.0 x 34.0     0       7  rectangle 100.0 x 40.0     5.0     5.0

    Too large for the tray: 0 parts

    Too large: 0 parts

    """
  expect run_with_kit(
    "testdata/catalogs/one-rectangle.txt kit.csv --tray 2149x949 --wall 50",
    kit_text,
  ) == CommandResult { stdout }
}

test "a part keeps its cutout, even if only a larger one would fit the tray" with scenarios {
  kit_text = """
    name,length,width
    ratchet,2000,300
    hacksaw,4200,1300
    pliers,2100,600
    brush,500,1400
    disc,1300,1300

    """
  stdout = """
    Placed: 2 parts on 1 tray (170.0 x 240.0 mm, walls 10.0 mm)

    Tray 1: 2 parts
    Part    Size (mm)     Turn  Cutout  Shape (mm)              X (mm)  Y (mm)
    pliers  210.0 x 60.0    90       2  rectangle 70.0 x 220.0    10.0    10.0
    brush   50.0 x 140.0     0       3  rectangle 60.0 x 150.0    90.0    10.0

    Too large for the tray: 2 parts
    Part     Size (mm)      Cutout  Shape (mm)
    ratchet  200.0 x 30.0        1  rectangle 300.0 x 40.0
    disc     130.0 x 130.0       4  circle 200.0

    Too large: 1 part
    Part     Size (mm)
    hacksaw  420.0 x 130.0

    """
  expect run_with_kit("testdata/catalogs/long.txt kit.csv --tray 1700x2400", kit_text)
    == CommandResult { stdout }
}

test "the largest tray takes the largest pockets" with scenarios {
  kit_text = """
    name,length,width,quantity
    slab,2147483585,1073741762,3
    plate,1500000000,1500000000,

    """
  stdout = """
    Placed: 3 parts on 2 trays (214748364.7 x 214748364.7 mm, walls 0.1 mm)

    Tray 1: 2 parts
    Part  Size (mm)                  Turn  Cutout  Shape (mm)                           X (mm)       Y (mm)
    slab  214748358.5 x 107374176.2     0       1  rectangle 214748364.5 x 107374182.2     0.1          0.1
    slab  214748358.5 x 107374176.2     0       1  rectangle 214748364.5 x 107374182.2     0.1  107374182.4

    Tray 2: 1 part
    Part  Size (mm)                  Turn  Cutout  Shape (mm)                           X (mm)  Y (mm)
    slab  214748358.5 x 107374176.2     0       1  rectangle 214748364.5 x 107374182.2     0.1     0.1

    Too large for the tray: 1 part
    Part   Size (mm)                  Cutout  Shape (mm)
    plate  150000000.0 x 150000000.0       2  circle 214748364.7

    Too large: 0 parts

    """
  expect run_with_kit(
    "testdata/catalogs/huge.txt kit.csv --tray 2147483647x2147483647 --wall 1",
    kit_text,
  ) == CommandResult { stdout }
}

test "a kit that's too large for the tray takes no trays" with scenarios {
  kit_text = "name,length,width\nbit,250,70\n"
  stdout = """
    Placed: 0 parts on 0 trays (52.0 x 51.9 mm, walls 10.0 mm)

    Too large for the tray: 1 part
    Part  Size (mm)   Cutout  Shape (mm)
    bit   25.0 x 7.0       1  circle 32.0

    Too large: 0 parts

    """
  expect run_with_kit("testdata/catalogs/one-circle.txt kit.csv --tray 520x519", kit_text)
    == CommandResult { stdout }
}

const one_bit = "name,length,width\nbit,250,70\n"
const size_rule = "tenths of a millimetre, in digits alone, from 1 to 2147483647"

test "a tray that isn't two sizes in digits is refused" with scenarios {
  tray = each(
    "425.0x284.0",
    "4250",
    "4250x",
    "x2840",
    "4250X2840",
    "4250x2840x50",
    "+4250x2840",
    "4250x-2840",
    "0x2840",
    "4250x2147483648",
  )
  expect run_with_kit("testdata/catalogs/one-circle.txt kit.csv --tray {tray}", one_bit)
    == refused("--tray must be LENGTHxWIDTH, each in {size_rule} (see --help)")
}

test "a wall that isn't a size in digits is refused" with scenarios {
  wall = each("0", "-80", "+80", "8.0", "1e2", "1_0", "2147483648", "99999999999999999999")
  expect run_with_kit(
    "testdata/catalogs/one-circle.txt kit.csv --tray 4250x2840 --wall {wall}",
    one_bit,
  ) == refused("--wall must be {size_rule} (see --help)")
}

test "a wall needs a tray, even if it's the usual one" with scenarios {
  expect run_with_kit("testdata/catalogs/one-circle.txt kit.csv --wall {each(80, 100)}", one_bit)
    == refused("--wall needs --tray (see --help)")
}

test "a second value can't hide a wrong one" with scenarios {
  expect run_with_kit(
    "testdata/catalogs/one-circle.txt kit.csv --tray 0x0 --tray 4250x2840",
    one_bit,
  ) == refused("--tray was given twice (see --help)")
}

test "a round part gets a narrower circle than a square of its size" with scenarios {
  kit_text = """
    name,length,width
    ratchet,2000,350
    socket 19,260,round
    square nut,260,260
    tape roll,800,round
    bit,250,70

    """
  stdout = """
    Placed: 5 parts
    Part        Size (mm)     Turn  Cutout  Shape (mm)
    ratchet     200.0 x 35.0     0     105  rectangle 250.0 x 50.0
    socket 19   round 26.0       0     202  circle 32.0
    square nut  26.0 x 26.0      0     204  circle 60.0
    tape roll   round 80.0       0     205  circle 90.0
    bit         25.0 x 7.0       0     202  circle 32.0

    Too large: 0 parts

    """
  expect run_with_kit("testdata/catalogs/socket-set.txt kit.csv", kit_text)
    == CommandResult { stdout }
}

test "exactly 6 mm is enough for a round part, and a tie goes to the lower number" with scenarios {
  kit_text = """
    name,length,width
    exact,260,round
    over,261,round
    pin,1,round
    wire,2,round
    largest,340,round
    disc,341,round

    """
  stdout = """
    Placed: 5 parts
    Part     Size (mm)   Turn  Cutout  Shape (mm)
    exact    round 26.0     0       4  circle 32.0
    over     round 26.1     0       7  circle 40.0
    pin      round 0.1      0       8  circle 6.1
    wire     round 0.2      0       4  circle 32.0
    largest  round 34.0     0       7  circle 40.0

    Too large: 1 part
    Part  Size (mm)
    disc  round 34.1

    """
  expect run_with_kit("testdata/catalogs/near-circles.txt kit.csv", kit_text)
    == CommandResult { stdout }
}

test "round may have capitals, padding or quotes, and may be a part's name" with scenarios {
  kit_text = "Width,Quantity,Name,Length\r\n"
    + "ROUND,2,socket 10,180\r\n"
    + " \tRound ,,socket 13,220\r\n"
    + "\"round\",1,magnet,300\r\n"
    + "350,1,round,2000\r\n"
  stdout = """
    Placed: 5 parts
    Part       Size (mm)     Turn  Cutout  Shape (mm)
    socket 10  round 18.0       0     201  circle 25.0
    socket 10  round 18.0       0     201  circle 25.0
    socket 13  round 22.0       0     202  circle 32.0
    magnet     round 30.0       0     203  circle 40.0
    round      200.0 x 35.0     0     105  rectangle 250.0 x 50.0

    Too large: 0 parts

    """
  expect run_with_kit("testdata/catalogs/socket-set.txt kit.csv", kit_text)
    == CommandResult { stdout }
}

test "round parts are laid on trays like any others" with scenarios {
  kit_text = """
    name,length,width,quantity
    socket,260,round,3
    driver,1400,300,1
    tape roll,840,round,1
    cutting disc,1150,round,1
    saw blade,1900,round,1

    """
  stdout = """
    Placed: 5 parts on 2 trays (180.0 x 120.0 mm, walls 8.0 mm)

    Tray 1: 3 parts
    Part       Size (mm)   Turn  Cutout  Shape (mm)   X (mm)  Y (mm)
    socket     round 26.0     0       2  circle 32.0   106.0     8.0
    socket     round 26.0     0       2  circle 32.0   106.0    48.0
    tape roll  round 84.0     0       3  circle 90.0     8.0     8.0

    Tray 2: 2 parts
    Part    Size (mm)     Turn  Cutout  Shape (mm)              X (mm)  Y (mm)
    socket  round 26.0       0       2  circle 32.0                8.0    56.0
    driver  140.0 x 30.0     0       1  rectangle 150.0 x 40.0     8.0     8.0

    Too large for the tray: 1 part
    Part          Size (mm)    Cutout  Shape (mm)
    cutting disc  round 115.0       4  circle 130.0

    Too large: 1 part
    Part       Size (mm)
    saw blade  round 190.0

    """
  expect run_with_kit("testdata/catalogs/discs.txt kit.csv --tray 1800x1200 --wall 80", kit_text)
    == CommandResult { stdout }
}

test "the largest circle takes a round part that's 6 mm less" with scenarios {
  kit_text = """
    name,length,width
    exact,2147483587,round
    over,2147483588,round
    largest,2147483647,round

    """
  stdout = """
    Placed: 1 part
    Part   Size (mm)          Turn  Cutout  Shape (mm)
    exact  round 214748358.7     0       1  circle 214748364.7

    Too large: 2 parts
    Part     Size (mm)
    over     round 214748358.8
    largest  round 214748364.7

    """
  expect run_with_kit("testdata/catalogs/huge-circle.txt kit.csv", kit_text)
    == CommandResult { stdout }
}

test "a round part gets a rectangle if no circle is large enough" with scenarios {
  kit_text = "name,length,width\ntape roll,840,round\nlid,841,round\ncoil,1240,round\n"
  stdout = """
    Placed: 3 parts
    Part       Size (mm)    Turn  Cutout  Shape (mm)
    tape roll  round 84.0      0     205  circle 90.0
    lid        round 84.1      0     109  rectangle 100.0 x 100.0
    coil       round 124.0     0     108  rectangle 350.0 x 130.0

    Too large: 0 parts

    """
  expect run_with_kit("testdata/catalogs/stock.txt kit.csv", kit_text) == CommandResult { stdout }
}

test "round is refused as a length" with scenarios {
  kit_text = "name,length,width\nsocket 19,round,260\n"
  expect run_with_kit("testdata/catalogs/socket-set.txt kit.csv", kit_text)
    == refused("kit.csv: length: must be a whole number, on line 2")
}

test "any other word is refused as a width" with scenarios {
  kit_text = "name,length,width\nsocket 19,260,round\nhandle,260,oval\n"
  expect run_with_kit("testdata/catalogs/socket-set.txt kit.csv", kit_text)
    == refused("kit.csv: width: must be a whole number, or round, on line 3")
}

test "a diameter in millimetres is refused" with scenarios {
  kit_text = "name,length,width\nsocket 19,26.0,round\n"
  expect run_with_kit("testdata/catalogs/socket-set.txt kit.csv", kit_text)
    == refused("kit.csv: length: {point}, on line 2")
}

test "a quantity counts, though its heading has a character that can't be seen" with scenarios {
  heading = each("quantity\u{a0}", "quan\u{200b}tity", "quan\u{ad}tity")
  stdout = """
    Placed: 3 parts
    Part    Size (mm)     Turn  Cutout  Shape (mm)
    pliers  100.0 x 40.0     0     101  rectangle 106.0 x 46.0
    pliers  100.0 x 40.0     0     101  rectangle 106.0 x 46.0
    pliers  100.0 x 40.0     0     101  rectangle 106.0 x 46.0

    Too large: 0 parts

    """
  kit_text = "name,length,width,{heading}\npliers,1000,400,3\n"
  expect run_with_kit("testdata/catalog.txt kit.csv", kit_text) == CommandResult { stdout }
}

test "a second byte-order mark doesn't hide the first heading" with scenarios {
  kit_text = "\u{feff}\u{feff}Quantity,name,length,width\r\n"
    + "2,pliers,1000,400\r\n"
    + "2,hacksaw,4200,1300\r\n"
  stdout = """
    Placed: 2 parts
    Part    Size (mm)     Turn  Cutout  Shape (mm)
    pliers  100.0 x 40.0     0     101  rectangle 106.0 x 46.0
    pliers  100.0 x 40.0     0     101  rectangle 106.0 x 46.0

    Too large: 2 parts
    Part     Size (mm)
    hacksaw  420.0 x 130.0
    hacksaw  420.0 x 130.0

    """
  expect run_with_kit("testdata/catalog.txt kit.csv", kit_text) == CommandResult { stdout }
}

test "unseen characters are left out of all four headings, but not of a name" with scenarios {
  kit_text = "\u{200b}Name,\u{a0}length\u{3000},wid\u{ad}th,quan\u{200b}tity\n"
    + "no\u{a0}break,2100,300,2\n"
    + "socket,260,round,\n"
  stdout = """
    Placed: 3 parts
    Part      Size (mm)     Turn  Cutout  Shape (mm)
    no\u{a0}break  210.0 x 30.0    90     102  rectangle 40.0 x 220.0
    no\u{a0}break  210.0 x 30.0    90     102  rectangle 40.0 x 220.0
    socket    round 26.0       0     201  circle 56.0

    Too large: 0 parts

    """
  expect run_with_kit("testdata/catalog.txt kit.csv", kit_text) == CommandResult { stdout }
}

test "two headings that both read as quantity are refused" with scenarios {
  kit_text = "name,length,width,quantity,quantity\u{a0}\npliers,1000,400,1,3\n"
  expect run_with_kit("testdata/catalog.txt kit.csv", kit_text)
    == refused("kit.csv: two columns have the same name, on line 1")
}

test "a decimal point is refused under a heading that reads as quantity" with scenarios {
  rule = "a quantity is a whole number of pieces"
  kit_text = "name,length,width,quantity\u{200b}\npliers,1000,400,1.000\n"
  expect run_with_kit("testdata/catalog.txt kit.csv", kit_text)
    == refused("kit.csv: quantity: has a decimal point, but {rule}, on line 2")
}

test "other headings are ignored, even two that look the same" with scenarios {
  stdout = """
    Placed: 1 part
    Part    Size (mm)     Turn  Cutout  Shape (mm)
    pliers  100.0 x 40.0     0     101  rectangle 106.0 x 46.0

    Too large: 0 parts

    """
  kit_text = "name,length,width,Quantity (pcs),note,note\u{a0}\npliers,1000,400,3,red,spare\n"
  expect run_with_kit("testdata/catalog.txt kit.csv", kit_text) == CommandResult { stdout }
}

test "parts of one size get one cutout, and each keeps its own name and turn" with scenarios {
  kit_text = """
    name,length,width,quantity
    pliers,1000,400,2
    cutters,400,1000,1
    socket,500,round,2
    block,500,500,1
    grips,1000,400,1
    lid,501,round,1

    """
  stdout = """
    Placed: 8 parts
    Part     Size (mm)     Turn  Cutout  Shape (mm)
    pliers   100.0 x 40.0     0     101  rectangle 106.0 x 46.0
    pliers   100.0 x 40.0     0     101  rectangle 106.0 x 46.0
    cutters  40.0 x 100.0    90     101  rectangle 106.0 x 46.0
    socket   round 50.0       0     201  circle 56.0
    socket   round 50.0       0     201  circle 56.0
    block    50.0 x 50.0      0     104  rectangle 80.0 x 110.0
    grips    100.0 x 40.0     0     101  rectangle 106.0 x 46.0
    lid      round 50.1       0     104  rectangle 80.0 x 110.0

    Too large: 0 parts

    """
  expect run_with_kit("testdata/catalog.txt kit.csv", kit_text) == CommandResult { stdout }
}
