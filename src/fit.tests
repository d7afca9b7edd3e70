fn part(length: Length, width: Length) -> Part {
  Part { name: "part", shape: :rectangle(length, width) }
}

test "exactly 3 mm on each side is enough, and a tenth less isn't" {
  expect part(1000, 400).fits(:unturned, :rectangle(1060, 460))
  expect not part(1000, 400).fits(:unturned, :rectangle(1059, 460))
  expect not part(1000, 400).fits(:unturned, :rectangle(1060, 459))
}

test "an odd number of quarter turns swaps a part's sides" {
  fitting = Turn.all.filter(turn => part(1000, 400).fits(turn, :rectangle(460, 1060)))
  expect fitting.map(turn => turn.degrees) == [90, 270]
}

test "a circle has to clear the part's corners" {
  // The diagonal is 500.
  expect part(400, 300).fits(each(Turn.all), :circle(560))
  expect not part(400, 300).fits(each(Turn.all), :circle(559))
}

test "a circle that's smaller than the clearance holds nothing" {
  expect not part(1, 1).fits(:unturned, :circle(each(1, 60, 61)))
}

test "the largest part fits nothing" {
  largest = 2_147_483_647
  expect not part(largest, largest).fits(:unturned, :circle(largest))
  expect not part(largest, largest).fits(:unturned, :rectangle(largest, largest))
}

fn cutout(number: Int, take shape: Shape) -> Cutout { Cutout { number, shape } }

// The catalog number and the degrees that a part of 100 x 40 mm gets.
fn choice(cutouts: [Cutout]) -> (Int, Int)? {
  placed = try Fitting.best(part(1000, 400), cutouts).placement
  (placed.cutout.number, placed.turn.degrees)
}

test "the smallest cutout that fits wins, wherever it's listed" {
  var cutouts = [
    cutout(1, :rectangle(2000, 2000)),
    cutout(3, :rectangle(1100, 500)),
    cutout(2, :rectangle(1000, 400)),
  ]
  if each(false, true) { cutouts.reverse() }
  expect choice(cutouts) == (3, 0)
}

test "a part is turned to get a smaller cutout, and not otherwise" {
  expect choice([cutout(1, :rectangle(1100, 500)), cutout(2, :rectangle(460, 1060))]) == (2, 90)
  expect choice([cutout(1, :rectangle(1100, 1100))]) == (1, 0)
}

test "a tie goes to the lower number, even if that takes a turn" {
  var cutouts = [cutout(10, :rectangle(1200, 500)), cutout(9, :rectangle(480, 1250))]
  if each(false, true) { cutouts.reverse() }
  expect choice(cutouts) == (9, 90)
}

test "a circle competes by its own area, and not by the square around it" {
  expect choice([cutout(1, :rectangle(1100, 1100)), cutout(2, :circle(1200))]) == (2, 0)
  expect choice([cutout(1, :rectangle(1060, 1060)), cutout(2, :circle(1200))]) == (1, 0)
}

test "a part that nothing fits has no placement" {
  expect choice([]) is none
  expect choice([cutout(1, :rectangle(1059, 1059)), cutout(2, :circle(1100))]) is none
}

fn crosswise_in(shape: Shape) -> (Shape, Int)? {
  placed = try Fitting.best(part(1000, 400), [cutout(1, shape)]).crosswise().placement
  (placed.cutout.shape, placed.turn.degrees)
}

test "in a cutout that's laid the other way round, a part is only turned if it has to be" {
  expect crosswise_in(:rectangle(1060, 460)) == (:rectangle(460, 1060), 90)
  expect crosswise_in(:rectangle(460, 1060)) == (:rectangle(1060, 460), 0)
  expect crosswise_in(:rectangle(1060, 2000)) == (:rectangle(2000, 1060), 0)
  expect crosswise_in(:circle(2000)) == (:circle(2000), 0)
}

test "the catalog is asked for each way that a part can lie" {
  expect part(1000, 400).sizes_needed() == [(1060, 460), (460, 1060)]
  expect part(400, 400).sizes_needed() == [(460, 460)]
  expect part(2_147_483_588, 1).sizes_needed().is_empty()
  expect part(1, 2_147_483_588).sizes_needed().is_empty()
}

fn disc(diameter: Length) -> Part { Part { name: "disc", shape: :circle(diameter) } }

test "a round part needs exactly 6 mm more than its diameter, however it's turned" {
  turn = each(Turn.all)
  expect disc(260).fits(turn, :circle(320)) and disc(260).fits(turn, :rectangle(320, 320))
  expect not disc(260).fits(turn, each(:circle(319), :rectangle(319, 900), :rectangle(900, 319)))
}

// The catalog number that a round part of 26 mm gets.
fn disc_choice(cutouts: [Cutout]) -> Int? {
  placed = try Fitting.best(disc(260), cutouts).placement
  expect placed.turn.degrees == 0
  placed.cutout.number
}

test "a round part gets the narrowest circle that fits, and of two the lower number" {
  var cutouts = [
    cutout(1, :circle(319)),
    cutout(2, :circle(321)),
    cutout(4, :circle(320)),
    cutout(3, :circle(320)),
  ]
  if each(false, true) { cutouts.reverse() }
  expect disc_choice(cutouts) == 3
}

test "a round part gets a rectangle just if that's the smallest cutout that fits" {
  square = cutout(1, :rectangle(320, 320))
  expect disc_choice([square, cutout(2, :circle(361))]) == 2
  expect disc_choice([square, cutout(2, :circle(362))]) == 1
  expect disc_choice([square, cutout(2, :circle(319))]) == 1
  expect disc_choice([cutout(1, :rectangle(2000, 319)), cutout(2, :circle(319))]) is none
}

test "a round part isn't turned when its cutout is laid the other way round" {
  expect Fitting.best(disc(260), [cutout(1, :rectangle(320, 900))]).crosswise().placement
    == Placement { cutout: cutout(1, :rectangle(900, 320)), turn: :unturned }
}

test "the catalog is asked once for a round part" {
  expect disc(260).sizes_needed() == [(320, 320)]
  expect disc(2_147_483_588).sizes_needed().is_empty()
}
