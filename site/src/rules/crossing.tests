import ./samples { gliding }

test "the angle is between the two headings, whichever shelf comes first" {
  east = gliding(0, 0, 1000, 0)
  for (other, expected) in [
    (gliding(0, 0, 700, 0), Crossing { degrees: 0, speed_gap: 30 }),
    (gliding(0, 0, 400, 300), Crossing { degrees: 37, speed_gap: 50 }),
    (gliding(0, 0, 0, -1000), Crossing { degrees: 90, speed_gap: 0 }),
    (gliding(0, 0, -1200, -500), Crossing { degrees: 157, speed_gap: 30 }),
    (gliding(0, 0, -1600, 0), Crossing { degrees: 180, speed_gap: 60 }),
  ] {
    expect Crossing.of(east, other) == expected and Crossing.of(other, east) == expected
  }
}

test "the bands change where their labels say" {
  expect [0, 59, 60, 119, 120, 180].map(angle_band)
    == [:merging, :merging, :square, :square, :oncoming, :oncoming]
  expect [0, 24, 25, 54, 55, 200].map(speed_band)
    == [:matched, :matched, :uneven, :uneven, :lopsided, :lopsided]
}

expect Set.of(all_kinds()).size == 9
