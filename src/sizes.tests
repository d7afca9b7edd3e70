test "a size reads back as it's written" (wall: Tenths, tray: TraySize) {
  expect Tenths.read("{wall}") == wall
  expect TraySize.read("{tray}") == tray
}

test "leading zeros are digits too" {
  expect TraySize.read("04250x{"0".repeat(30)}1") == TraySize { length: 4250, width: 1 }
}

test "a size can't be empty, or have spaces" {
  expect Tenths.read(each("", " 80", "80 ", "8 0")) is none
  expect TraySize.read(each("", "x", "4250 x 2840")) is none
}
