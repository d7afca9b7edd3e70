// What a kit's cells may hold: notes, sizes, names and quantities.
import server/scenarios { CommandResult }
import ../main { refused, run_with_kit }

const line_break = "a cell has a line break in it, but a row has to be one line"

test "ditto marks are refused, since the parts between them would vanish" with scenarios {
  kit_text = """
    name,length,width,note
    ratchet,2000,350,chrome
    socket 10,180,180,"
    socket 13,220,220,spare
    socket 19,260,260,"
    pliers,1850,550,red

    """
  expect run_with_kit("testdata/catalogs/sockets.txt kit.csv", kit_text)
    == refused("kit.csv: {line_break}, on line 3")
}

test "a note of two lines is refused at its first" with scenarios {
  kit_text = "name,length,width,note\r\nratchet,2000,350,chrome\r\n\r\n"
    + "pliers,1850,550,\"red\r\nhandles\"\r\n"
  expect run_with_kit("testdata/catalogs/sockets.txt kit.csv", kit_text)
    == refused("kit.csv: {line_break}, on line 4")
}

test "a cell on one line may have commas, doubled quotes and points" with scenarios {
  kit_text = "name,length,width,note\n"
    + "\"ratchet, 1/2\"\"\",2000,350,\"chrome, rev 2.0\"\n"
    + "socket 5.5,180,180,\"\"\"\"\n"
    + "socket 13,220,220,\"\"\"\"\n"
  stdout = """
    Placed: 3 parts
    Part           Size (mm)     Turn  Cutout  Shape (mm)
    ratchet, 1/2"  200.0 x 35.0     0     101  rectangle 250.0 x 50.0
    socket 5.5     18.0 x 18.0      0     201  circle 32.0
    socket 13      22.0 x 22.0      0     202  circle 40.0

    Too large: 0 parts

    """
  expect run_with_kit("testdata/catalogs/sockets.txt kit.csv", kit_text) == CommandResult { stdout }
}

const point = "has a decimal point, but a size is a whole number of tenths of a millimetre"

test "millimetres are refused, and not taken for tenths" with scenarios {
  kit_text = "name,length,width\npliers,185.0,55.0\n"
  expect run_with_kit("testdata/catalogs/sockets.txt kit.csv", kit_text)
    == refused("kit.csv: length: {point}, on line 2")
}

test "a diameter in millimetres is refused" with scenarios {
  kit_text = "name,length,width\nsocket 19,26.0,round\n"
  expect run_with_kit("testdata/catalogs/socket-set.txt kit.csv", kit_text)
    == refused("kit.csv: length: {point}, on line 2")
}

test "the message names the column that has the point" with scenarios {
  kit_text = "name,length,width\nratchet,2000,350\npliers,1850,550.00\n"
  expect run_with_kit("testdata/catalogs/sockets.txt kit.csv", kit_text)
    == refused("kit.csv: width: {point}, on line 3")
}

test "a name that can't be seen is refused" with scenarios {
  kit_text = "name,length,width\npliers,1000,400\n\u{200b}\u{a0},260,round\n"
  expect run_with_kit("testdata/catalogs/one-of-each.txt kit.csv", kit_text)
    == refused("kit.csv: name: can't be blank, on line 3")
}

test "a quantity gets a pocket, or a row as too large, for each piece" with scenarios {
  kit_text = """
    name,length,width,quantity
    screwdriver,2100,320,4
    hacksaw,4200,1300,2
    pliers,1850,550,
    socket 10,180,180,1

    """
  stdout = """
    Placed: 6 parts
    Part         Size (mm)     Turn  Cutout  Shape (mm)
    screwdriver  210.0 x 32.0     0     101  rectangle 250.0 x 50.0
    screwdriver  210.0 x 32.0     0     101  rectangle 250.0 x 50.0
    screwdriver  210.0 x 32.0     0     101  rectangle 250.0 x 50.0
    screwdriver  210.0 x 32.0     0     101  rectangle 250.0 x 50.0
    pliers       185.0 x 55.0    90     102  rectangle 70.0 x 220.0
    socket 10    18.0 x 18.0      0     201  circle 32.0

    Too large: 2 parts
    Part     Size (mm)
    hacksaw  420.0 x 130.0
    hacksaw  420.0 x 130.0

    """
  expect run_with_kit("testdata/catalogs/sockets.txt kit.csv", kit_text) == CommandResult { stdout }
}

test "a quantity of 0 is refused" with scenarios {
  kit_text = "name,length,width,quantity\nratchet,2000,350,1\nsocket 10,180,180,0\n"
  expect run_with_kit("testdata/catalogs/sockets.txt kit.csv", kit_text)
    == refused("kit.csv: quantity: must be 1 to 1000, on line 3")
}
