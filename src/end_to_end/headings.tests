// How a kit's headings are matched.
import server/scenarios { CommandResult }
import ../main { refused, run_with_kit }

test "headings match whatever their capitals, and qty is ignored" with scenarios {
  stdout = """
    Placed: 3 parts
    Part       Size (mm)     Turn  Cutout  Shape (mm)
    socket 13  22.0 x 22.0      0     202  circle 40.0
    socket 13  22.0 x 22.0      0     202  circle 40.0
    pliers     185.0 x 55.0    90     102  rectangle 70.0 x 220.0

    Too large: 0 parts

    """
  kit_text = "Quantity,NAME,Width,Length,qty\n2,socket 13,220,220,5\n1,pliers,550,1850,5\n"
  expect run_with_kit("testdata/catalogs/sockets.txt kit.csv", kit_text) == CommandResult { stdout }
}

test "a quantity counts, though its heading has a character that can't be seen" with scenarios {
  heading = each("quantity\u{a0}", "quan\u{200b}tity", "quan\u{ad}tity")
  stdout = """
    Placed: 3 parts
    Part    Size (mm)     Turn  Cutout  Shape (mm)
    pliers  100.0 x 40.0     0     101  rectangle 106.0 x 46.0
    pliers  100.0 x 40.0     0     101  rectangle 106.0 x 46.0
    pliers  100.0 x 40.0     0     101  rectangle 106.0 x 46.0

    Too large: 0 parts

    """
  kit_text = "name,length,width,{heading}\npliers,1000,400,3\n"
  expect run_with_kit("testdata/catalog.txt kit.csv", kit_text) == CommandResult { stdout }
}

test "a second byte-order mark doesn't hide the first heading" with scenarios {
  kit_text = "\u{feff}\u{feff}Quantity,name,length,width\r\n"
    + "2,pliers,1000,400\r\n"
    + "2,hacksaw,4200,1300\r\n"
  stdout = """
    Placed: 2 parts
    Part    Size (mm)     Turn  Cutout  Shape (mm)
    pliers  100.0 x 40.0     0     101  rectangle 106.0 x 46.0
    pliers  100.0 x 40.0     0     101  rectangle 106.0 x 46.0

    Too large: 2 parts
    Part     Size (mm)
    hacksaw  420.0 x 130.0
    hacksaw  420.0 x 130.0

    """
  expect run_with_kit("testdata/catalog.txt kit.csv", kit_text) == CommandResult { stdout }
}

test "unseen characters are left out of all four headings, but not of a name" with scenarios {
  kit_text = "\u{200b}Name,\u{a0}length\u{3000},wid\u{ad}th,quan\u{200b}tity\n"
    + "no\u{a0}break,2100,300,2\n"
    + "socket,260,round,\n"
  stdout = """
    Placed: 3 parts
    Part      Size (mm)     Turn  Cutout  Shape (mm)
    no\u{a0}break  210.0 x 30.0    90     102  rectangle 40.0 x 220.0
    no\u{a0}break  210.0 x 30.0    90     102  rectangle 40.0 x 220.0
    socket    round 26.0       0     201  circle 56.0

    Too large: 0 parts

    """
  expect run_with_kit("testdata/catalog.txt kit.csv", kit_text) == CommandResult { stdout }
}

test "two headings that both read as quantity are refused" with scenarios {
  kit_text = "name,length,width,quantity,quantity\u{a0}\npliers,1000,400,1,3\n"
  expect run_with_kit("testdata/catalog.txt kit.csv", kit_text)
    == refused("kit.csv: two columns have the same name, on line 1")
}

test "a decimal point is refused under a heading that reads as quantity" with scenarios {
  rule = "a quantity is a whole number of pieces"
  kit_text = "name,length,width,quantity\u{200b}\npliers,1000,400,1.000\n"
  expect run_with_kit("testdata/catalog.txt kit.csv", kit_text)
    == refused("kit.csv: quantity: has a decimal point, but {rule}, on line 2")
}

test "other headings are ignored, even two that look the same" with scenarios {
  stdout = """
    Placed: 1 part
    Part    Size (mm)     Turn  Cutout  Shape (mm)
    pliers  100.0 x 40.0     0     101  rectangle 106.0 x 46.0

    Too large: 0 parts

    """
  kit_text = "name,length,width,Quantity (pcs),note,note\u{a0}\npliers,1000,400,3,red,spare\n"
  expect run_with_kit("testdata/catalog.txt kit.csv", kit_text) == CommandResult { stdout }
}
