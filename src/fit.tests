fn part(length: Length, width: Length) -> Part { Part { name: "part", length, width } }

test "exactly 3 mm on each side is enough, and a tenth less isn't" {
  expect part(1000, 400).fits(:unturned, :rectangle(1060, 460))
  expect not part(1000, 400).fits(:unturned, :rectangle(1059, 460))
  expect not part(1000, 400).fits(:unturned, :rectangle(1060, 459))
}

test "an odd number of quarter turns swaps a part's sides" {
  fitting = Turn.all.filter(turn => part(1000, 400).fits(turn, :rectangle(460, 1060)))
  expect fitting.map(turn => turn.degrees) == [90, 270]
}

test "a circle has to clear the part's corners" {
  // The diagonal is 500.
  expect part(400, 300).fits(each(Turn.all), :circle(560))
  expect not part(400, 300).fits(each(Turn.all), :circle(559))
}

test "a circle that's smaller than the clearance holds nothing" {
  expect not part(1, 1).fits(:unturned, :circle(each(1, 60, 61)))
}

test "the largest part fits nothing" {
  largest = 2_147_483_647
  expect not part(largest, largest).fits(:unturned, :circle(largest))
  expect not part(largest, largest).fits(:unturned, :rectangle(largest, largest))
}
