import ./samples { gliding }

test "the corners are those of a shelf of 1.4 by 0.8 meters" {
  found = corners(gliding(3000, 1000, 0, 500), 2000)

  expect found.map(corner => "{corner.x.to_fixed(2)} {corner.y.to_fixed(2)}")
    == ["3.40 2.70", "2.60 2.70", "2.60 1.30", "3.40 1.30"]
}

test "a square crossing is closest from one's back corner to the other's front corner" {
  // They'd be level, with 0.4 m to spare each way, 1.5 s after the first has crossed (10, 10).
  found = closest(gliding(5000, 10_000, 1000, 0), gliding(10_000, 2000, 0, 1000))

  expect found.time == 6500 and found.gap().is_near(0.8 / 2.0.sqrt(), 1e-6)
  expect (found.from - Point { x: 10.8, y: 9.6 }).length() < 1e-6
  expect (found.to - Point { x: 10.4, y: 9.2 }).length() < 1e-6
}

test "shelves in neighboring lanes are closest as soon as they're side by side" {
  found = closest(gliding(2000, 5000, 1000, 0), gliding(12_000, 6300, -1000, 0))

  expect found.time == 4300 and found.gap().is_near(0.5, 1e-6)
}

test "shelves that only move apart are closest at the start" {
  found = closest(gliding(5000, 5000, -500, 0), gliding(8000, 5000, 500, 0))

  expect found.time == 0 and found.gap().is_near(1.6, 1e-6)
}

test "a chase is measured only until one shelf leaves the floor" {
  found = closest(gliding(15_000, 5000, 500, 0), gliding(5000, 5000, 600, 0))

  expect found.time == 10_000 and found.gap().is_near(7.6, 1e-6)
}
