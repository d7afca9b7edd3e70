// Where the pockets go on trays.
import server/scenarios { CommandResult }
import ../main { refused, run_with_kit }

test "with a tray, each pocket gets a spot" with scenarios {
  kit_text = """
    name,length,width
    pliers,1000,400
    screwdriver,2100,300
    tape measure,400,300
    hacksaw,4200,1300

    """
  stdout = """
    Placed: 3 parts on 1 tray (300.0 x 200.0 mm, walls 10.0 mm)

    Tray 1: 3 parts
    Part          Size (mm)     Turn  Cutout  Shape (mm)              X (mm)  Y (mm)
    pliers        100.0 x 40.0    90     101  rectangle 46.0 x 106.0   240.0    10.0
    screwdriver   210.0 x 30.0     0     102  rectangle 220.0 x 40.0    10.0    10.0
    tape measure  40.0 x 30.0      0     201  circle 56.0               10.0    60.0

    Too large for the tray: 0 parts

    Too large: 1 part
    Part     Size (mm)
    hacksaw  420.0 x 130.0

    """
  expect run_with_kit("testdata/catalogs/three.txt kit.csv --tray 3000x2000", kit_text)
    == CommandResult { stdout }
}

test "a kit spills onto a second tray, and small parts fill the first one's gaps" with scenarios {
  kit_text = """
    name,length,width,quantity
    ratchet,2000,350,1
    socket 10,180,180,2
    socket 13,220,220,2
    socket 19,260,260,1
    tape roll,800,800,1
    pliers,1850,550,1
    screwdriver,2100,320,4
    hammer,3300,1200,1
    hacksaw,4200,1300,1
    torch,1450,330,1
    bit,250,70,10

    """
  stdout = """
    Placed: 24 parts on 2 trays (425.0 x 284.0 mm, walls 10.0 mm)

    Tray 1: 10 parts
    Part       Size (mm)      Turn  Cutout  Shape (mm)               X (mm)  Y (mm)
    socket 10  18.0 x 18.0       0     202  circle 32.0                60.0   230.0
    socket 10  18.0 x 18.0       0     202  circle 32.0               102.0   230.0
    socket 13  22.0 x 22.0       0     203  circle 40.0               350.0   220.0
    socket 13  22.0 x 22.0       0     203  circle 40.0                10.0   230.0
    tape roll  80.0 x 80.0       0     109  rectangle 100.0 x 100.0   240.0   150.0
    pliers     185.0 x 55.0      0     106  rectangle 220.0 x 70.0     10.0   150.0
    hammer     330.0 x 120.0     0     108  rectangle 350.0 x 130.0    10.0    10.0
    torch      145.0 x 33.0     90     104  rectangle 40.0 x 200.0    370.0    10.0
    bit        25.0 x 7.0        0     202  circle 32.0               144.0   230.0
    bit        25.0 x 7.0        0     202  circle 32.0               186.0   230.0

    Tray 2: 14 parts
    Part         Size (mm)     Turn  Cutout  Shape (mm)              X (mm)  Y (mm)
    ratchet      200.0 x 35.0     0     105  rectangle 250.0 x 50.0    10.0    10.0
    socket 19    26.0 x 26.0      0     204  circle 60.0               10.0   190.0
    screwdriver  210.0 x 32.0    90     105  rectangle 50.0 x 250.0   270.0    10.0
    screwdriver  210.0 x 32.0    90     105  rectangle 50.0 x 250.0   330.0    10.0
    screwdriver  210.0 x 32.0     0     105  rectangle 250.0 x 50.0    10.0    70.0
    screwdriver  210.0 x 32.0     0     105  rectangle 250.0 x 50.0    10.0   130.0
    bit          25.0 x 7.0       0     202  circle 32.0               80.0   190.0
    bit          25.0 x 7.0       0     202  circle 32.0              122.0   190.0
    bit          25.0 x 7.0       0     202  circle 32.0              164.0   190.0
    bit          25.0 x 7.0       0     202  circle 32.0              206.0   190.0
    bit          25.0 x 7.0       0     202  circle 32.0               80.0   232.0
    bit          25.0 x 7.0       0     202  circle 32.0              122.0   232.0
    bit          25.0 x 7.0       0     202  circle 32.0              164.0   232.0
    bit          25.0 x 7.0       0     202  circle 32.0              206.0   232.0

    Too large for the tray: 0 parts

    Too large: 1 part
    Part     Size (mm)
    hacksaw  420.0 x 130.0

    """
  expect run_with_kit("testdata/catalogs/stock.txt kit.csv --tray 4250x2840", kit_text)
    == CommandResult { stdout }
}

test "exactly the wall is enough" with scenarios {
  kit_text = "name,length,width,quantity\nfile,940,340,4\n"
  stdout = """
    Placed: 4 parts on 1 tray (215.0 x 95.0 mm, walls 5.0 mm)

    Tray 1: 4 parts
    Part  Size (mm)    Turn  Cutout  Shape (mm)              X (mm)  Y (mm)
    file  94.0 x 34.0     0       7  rectangle 100.0 x 40.0     5.0     5.0
    file  94.0 x 34.0     0       7  rectangle 100.0 x 40.0   110.0     5.0
    file  94.0 x 34.0     0       7  rectangle 100.0 x 40.0     5.0    50.0
    file  94.0 x 34.0     0       7  rectangle 100.0 x 40.0   110.0    50.0

    Too large for the tray: 0 parts

    Too large: 0 parts

    """
  expect run_with_kit(
    "--tray 2150x950 --wall 50 testdata/catalogs/one-rectangle.txt kit.csv",
    kit_text,
  ) == CommandResult { stdout }
}

test "a tenth less than the wall isn't enough" with scenarios {
  kit_text = "name,length,width,quantity\nfile,940,340,4\n"
  stdout = """
    Placed: 4 parts on 4 trays (214.9 x 94.9 mm, walls 5.0 mm)

    Tray 1: 1 part
    Part  Size (mm)    Turn  Cutout  Shape (mm)              X (mm)  Y (mm)
    file  94.0 x 34.0     0       7  rectangle 100.0 x 40.0     5.0     5.0

    Tray 2: 1 part
    Part  Size (mm)    Turn  Cutout  Shape (mm)              X (mm)  Y (mm)
    file  94.0 x 34.0     0       7  rectangle 100.0 x 40.0     5.0     5.0

    Tray 3: 1 part
    Part  Size (mm)    Turn  Cutout  Shape (mm)              X (mm)  Y (mm)
    file  94.0 x 34.0     0       7  rectangle 100.0 x 40.0     5.0     5.0

    Tray 4: 1 part
    Part  Size (mm)    Turn  Cutout  Shape (mm)              X (mm)  Y (mm)
    file  94.0 x 34.0     0       7  rectangle 100.0 x 40.0     5.0     5.0

    Too large for the tray: 0 parts

    Too large: 0 parts

    """
  expect run_with_kit(
    "testdata/catalogs/one-rectangle.txt kit.csv --tray 2149x949 --wall 50",
    kit_text,
  ) == CommandResult { stdout }
}

test "a part keeps its cutout, even if only a larger one would fit the tray" with scenarios {
  kit_text = """
    name,length,width
    ratchet,2000,300
    hacksaw,4200,1300
    pliers,2100,600
    brush,500,1400
    disc,1300,1300

    """
  stdout = """
    Placed: 2 parts on 1 tray (170.0 x 240.0 mm, walls 10.0 mm)

    Tray 1: 2 parts
    Part    Size (mm)     Turn  Cutout  Shape (mm)              X (mm)  Y (mm)
    pliers  210.0 x 60.0    90       2  rectangle 70.0 x 220.0    10.0    10.0
    brush   50.0 x 140.0     0       3  rectangle 60.0 x 150.0    90.0    10.0

    Too large for the tray: 2 parts
    Part     Size (mm)      Cutout  Shape (mm)
    ratchet  200.0 x 30.0        1  rectangle 300.0 x 40.0
    disc     130.0 x 130.0       4  circle 200.0

    Too large: 1 part
    Part     Size (mm)
    hacksaw  420.0 x 130.0

    """
  expect run_with_kit("testdata/catalogs/long.txt kit.csv --tray 1700x2400", kit_text)
    == CommandResult { stdout }
}

test "the largest tray takes the largest pockets" with scenarios {
  kit_text = """
    name,length,width,quantity
    slab,2147483585,1073741762,3
    plate,1500000000,1500000000,

    """
  stdout = """
    Placed: 3 parts on 2 trays (214748364.7 x 214748364.7 mm, walls 0.1 mm)

    Tray 1: 2 parts
    Part  Size (mm)                  Turn  Cutout  Shape (mm)                           X (mm)       Y (mm)
    slab  214748358.5 x 107374176.2     0       1  rectangle 214748364.5 x 107374182.2     0.1          0.1
    slab  214748358.5 x 107374176.2     0       1  rectangle 214748364.5 x 107374182.2     0.1  107374182.4

    Tray 2: 1 part
    Part  Size (mm)                  Turn  Cutout  Shape (mm)                           X (mm)  Y (mm)
    slab  214748358.5 x 107374176.2     0       1  rectangle 214748364.5 x 107374182.2     0.1     0.1

    Too large for the tray: 1 part
    Part   Size (mm)                  Cutout  Shape (mm)
    plate  150000000.0 x 150000000.0       2  circle 214748364.7

    Too large: 0 parts

    """
  expect run_with_kit(
    "testdata/catalogs/huge.txt kit.csv --tray 2147483647x2147483647 --wall 1",
    kit_text,
  ) == CommandResult { stdout }
}

test "a kit that's too large for the tray takes no trays" with scenarios {
  kit_text = "name,length,width\nbit,250,70\n"
  stdout = """
    Placed: 0 parts on 0 trays (52.0 x 51.9 mm, walls 10.0 mm)

    Too large for the tray: 1 part
    Part  Size (mm)   Cutout  Shape (mm)
    bit   25.0 x 7.0       1  circle 32.0

    Too large: 0 parts

    """
  expect run_with_kit("testdata/catalogs/one-circle.txt kit.csv --tray 520x519", kit_text)
    == CommandResult { stdout }
}

test "a kit of only blank rows takes no trays" with scenarios {
  kit_text = "name,length,width\n,,\n"
  stdout = """
    Placed: 0 parts on 0 trays (425.0 x 284.0 mm, walls 10.0 mm)

    Too large for the tray: 0 parts

    Too large: 0 parts

    """
  expect run_with_kit("testdata/catalogs/one-of-each.txt kit.csv --tray 4250x2840", kit_text)
    == CommandResult { stdout }
}
