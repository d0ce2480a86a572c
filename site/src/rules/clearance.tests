import ./samples { gliding }

const minute = 60_000

test "shelves in neighboring lanes are as clear as the lanes are apart" {
  east = gliding(0, 0, 1000, 0)
  west = gliding(10_000, 1300, -1000, 0)

  expect are_clear(east, west, 499_000, minute) and are_clear(west, east, 499_000, minute)
  expect not are_clear(east, west, 501_000, minute)
}

test "centers that miss by a meter aren't clear if the outlines touch" {
  east = gliding(-5000, 0, 1000, 0)
  south = gliding(0, -6500, 0, 1000)

  expect not are_clear(east, south, 1, minute)
}

test "a square crossing is measured from corner to corner" {
  // The second shelf is 3 m behind. The outlines take up 2.2 m of that, which leaves 0.8 / √2.
  east = gliding(-5000, 0, 1000, 0)
  south = gliding(0, -8000, 0, 1000)

  expect are_clear(east, south, 564_000, minute)
  expect not are_clear(east, south, 566_000, minute)
}

test "shelves that meet head on are clear only until they get there" {
  east = gliding(0, 0, 1000, 0)
  west = gliding(10_000, 0, -1000, 0)

  expect are_clear(east, west, 500_000, 4000)
  expect not are_clear(east, west, 500_000, 4100)
  expect not are_clear(east, west, 1, minute)
}

test "shelves that move as one keep the gap that they have" {
  expect are_clear(gliding(0, 0, 700, 0), gliding(2000, 0, 700, 0), 590_000, minute)
  expect not are_clear(gliding(0, 0, 700, 0), gliding(2000, 0, 700, 0), 610_000, minute)
}
