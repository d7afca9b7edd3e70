// Reading --tray and --wall.
import server/scenarios { CommandResult }
import ../main { refused, run_with_kit }

const one_bit = "name,length,width\nbit,250,70\n"
const size_rule = "tenths of a millimetre, in digits alone, from 1 to 2147483647"

test "sizes may have leading zeros, and a wall may leave no room" with scenarios {
  kit_text = "name,length,width\ncutters,400,1000\nsocket,260,round\nhacksaw,4200,1300\n"
  stdout = """
    Placed: 0 parts on 0 trays (300.0 x 200.0 mm, walls 100.0 mm)

    Too large for the tray: 2 parts
    Part     Size (mm)     Cutout  Shape (mm)
    cutters  40.0 x 100.0     101  rectangle 106.0 x 46.0
    socket   round 26.0       201  circle 56.0

    Too large: 1 part
    Part     Size (mm)
    hacksaw  420.0 x 130.0

    """
  expect run_with_kit(
    "testdata/catalogs/one-of-each.txt kit.csv --tray 03000x02000 --wall 01000",
    kit_text,
  ) == CommandResult { stdout }
}

test "a tray that isn't two sizes in digits is refused" with scenarios {
  tray = each(
    "425.0x284.0",
    "4250",
    "4250x",
    "x2840",
    "4250X2840",
    "4250x2840x50",
    "+4250x2840",
    "4250x-2840",
    "0x2840",
    "4250x2147483648",
  )
  expect run_with_kit("testdata/catalogs/one-circle.txt kit.csv --tray {tray}", one_bit)
    == refused("--tray must be LENGTHxWIDTH, each in {size_rule} (see --help)")
}

test "a wall that isn't a size in digits is refused" with scenarios {
  wall = each("0", "-80", "+80", "8.0", "1e2", "1_0", "2147483648", "99999999999999999999")
  expect run_with_kit(
    "testdata/catalogs/one-circle.txt kit.csv --tray 4250x2840 --wall {wall}",
    one_bit,
  ) == refused("--wall must be {size_rule} (see --help)")
}

test "a wall needs a tray, even if it's the usual one" with scenarios {
  expect run_with_kit("testdata/catalogs/one-circle.txt kit.csv --wall {each(80, 100)}", one_bit)
    == refused("--wall needs --tray (see --help)")
}

test "a second value can't hide a wrong one" with scenarios {
  expect run_with_kit(
    "testdata/catalogs/one-circle.txt kit.csv --tray 0x0 --tray 4250x2840",
    one_bit,
  ) == refused("--tray was given twice (see --help)")
}
