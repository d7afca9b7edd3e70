// Round parts: how they're written, and which cutouts they get.
import server/scenarios { CommandResult }
import ../main { refused, run_with_kit }

test "round may have capitals, padding or quotes, and may be a part's name" with scenarios {
  kit_text = "Width,Quantity,Name,Length\r\n"
    + "ROUND,2,socket 10,180\r\n"
    + " \tRound ,,socket 13,220\r\n"
    + "\"round\",1,magnet,300\r\n"
    + "350,1,round,2000\r\n"
  stdout = """
    Placed: 5 parts
    Part       Size (mm)     Turn  Cutout  Shape (mm)
    socket 10  round 18.0       0     201  circle 25.0
    socket 10  round 18.0       0     201  circle 25.0
    socket 13  round 22.0       0     202  circle 32.0
    magnet     round 30.0       0     203  circle 40.0
    round      200.0 x 35.0     0     105  rectangle 250.0 x 50.0

    Too large: 0 parts

    """
  expect run_with_kit("testdata/catalogs/socket-set.txt kit.csv", kit_text)
    == CommandResult { stdout }
}

test "round is refused as a length" with scenarios {
  kit_text = "name,length,width\nsocket 19,round,260\n"
  expect run_with_kit("testdata/catalogs/socket-set.txt kit.csv", kit_text)
    == refused("kit.csv: length: must be a whole number, on line 2")
}

test "any other word is refused as a width" with scenarios {
  kit_text = "name,length,width\nsocket 19,260,round\nhandle,260,oval\n"
  expect run_with_kit("testdata/catalogs/socket-set.txt kit.csv", kit_text)
    == refused("kit.csv: width: must be a whole number, or round, on line 3")
}

test "a round part gets a narrower circle than a square of its size" with scenarios {
  kit_text = """
    name,length,width
    ratchet,2000,350
    socket 19,260,round
    square nut,260,260
    tape roll,800,round
    bit,250,70

    """
  stdout = """
    Placed: 5 parts
    Part        Size (mm)     Turn  Cutout  Shape (mm)
    ratchet     200.0 x 35.0     0     105  rectangle 250.0 x 50.0
    socket 19   round 26.0       0     202  circle 32.0
    square nut  26.0 x 26.0      0     204  circle 60.0
    tape roll   round 80.0       0     205  circle 90.0
    bit         25.0 x 7.0       0     202  circle 32.0

    Too large: 0 parts

    """
  expect run_with_kit("testdata/catalogs/socket-set.txt kit.csv", kit_text)
    == CommandResult { stdout }
}

test "exactly 6 mm is enough for a round part, and a tie goes to the lower number" with scenarios {
  kit_text = """
    name,length,width
    exact,260,round
    over,261,round
    pin,1,round
    wire,2,round
    largest,340,round
    disc,341,round

    """
  stdout = """
    Placed: 5 parts
    Part     Size (mm)   Turn  Cutout  Shape (mm)
    exact    round 26.0     0       4  circle 32.0
    over     round 26.1     0       7  circle 40.0
    pin      round 0.1      0       8  circle 6.1
    wire     round 0.2      0       4  circle 32.0
    largest  round 34.0     0       7  circle 40.0

    Too large: 1 part
    Part  Size (mm)
    disc  round 34.1

    """
  expect run_with_kit("testdata/catalogs/near-circles.txt kit.csv", kit_text)
    == CommandResult { stdout }
}

test "the largest circle takes a round part that's 6 mm less" with scenarios {
  kit_text = """
    name,length,width
    exact,2147483587,round
    over,2147483588,round
    largest,2147483647,round

    """
  stdout = """
    Placed: 1 part
    Part   Size (mm)          Turn  Cutout  Shape (mm)
    exact  round 214748358.7     0       1  circle 214748364.7

    Too large: 2 parts
    Part     Size (mm)
    over     round 214748358.8
    largest  round 214748364.7

    """
  expect run_with_kit("testdata/catalogs/huge-circle.txt kit.csv", kit_text)
    == CommandResult { stdout }
}

test "a round part gets a rectangle if no circle is large enough" with scenarios {
  kit_text = "name,length,width\ntape roll,840,round\nlid,841,round\ncoil,1240,round\n"
  stdout = """
    Placed: 3 parts
    Part       Size (mm)    Turn  Cutout  Shape (mm)
    tape roll  round 84.0      0     205  circle 90.0
    lid        round 84.1      0     109  rectangle 100.0 x 100.0
    coil       round 124.0     0     108  rectangle 350.0 x 130.0

    Too large: 0 parts

    """
  expect run_with_kit("testdata/catalogs/stock.txt kit.csv", kit_text) == CommandResult { stdout }
}

test "round parts are laid on trays like any others" with scenarios {
  kit_text = """
    name,length,width,quantity
    socket,260,round,3
    driver,1400,300,1
    tape roll,840,round,1
    cutting disc,1150,round,1
    saw blade,1900,round,1

    """
  stdout = """
    Placed: 5 parts on 2 trays (180.0 x 120.0 mm, walls 8.0 mm)

    Tray 1: 3 parts
    Part       Size (mm)   Turn  Cutout  Shape (mm)   X (mm)  Y (mm)
    socket     round 26.0     0       2  circle 32.0   106.0     8.0
    socket     round 26.0     0       2  circle 32.0   106.0    48.0
    tape roll  round 84.0     0       3  circle 90.0     8.0     8.0

    Tray 2: 2 parts
    Part    Size (mm)     Turn  Cutout  Shape (mm)              X (mm)  Y (mm)
    socket  round 26.0       0       2  circle 32.0                8.0    56.0
    driver  140.0 x 30.0     0       1  rectangle 150.0 x 40.0     8.0     8.0

    Too large for the tray: 1 part
    Part          Size (mm)    Cutout  Shape (mm)
    cutting disc  round 115.0       4  circle 130.0

    Too large: 1 part
    Part       Size (mm)
    saw blade  round 190.0

    """
  expect run_with_kit("testdata/catalogs/discs.txt kit.csv --tray 1800x1200 --wall 80", kit_text)
    == CommandResult { stdout }
}

test "a round part isn't turned on a tray, even in a rectangle that is" with scenarios {
  kit_text =
    "name,length,width\nsocket,260,round\ncap,261,round\ntape roll,840,round\nlid,841,round\n"
  stdout = """
    Placed: 3 parts on 1 tray (220.0 x 110.0 mm, walls 10.0 mm)

    Tray 1: 3 parts
    Part       Size (mm)   Turn  Cutout  Shape (mm)              X (mm)  Y (mm)
    socket     round 26.0     0       1  rectangle 32.0 x 32.0    170.0    56.2
    cap        round 26.1     0       2  circle 36.2              170.0    10.0
    tape roll  round 84.0     0       3  rectangle 150.0 x 90.0    10.0    10.0

    Too large for the tray: 0 parts

    Too large: 1 part
    Part  Size (mm)
    lid   round 84.1

    """
  expect run_with_kit("testdata/catalogs/square-or-circle.txt kit.csv --tray 2200x1100", kit_text)
    == CommandResult { stdout }
}
