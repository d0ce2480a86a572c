import ./rules/crossing { Crossing }

fn missed(degrees: Int, speed_gap: Size) -> Judgment {
  Judgment { crossing: Crossing { degrees, speed_gap }, mark: :missed }
}

test "the worst band is named, or both of two that tie" {
  judged = [missed(30, 70), missed(140, 70)]

  expect of_angles(judged) == "You were fooled most by merging and oncoming angles."
  expect of_speeds(judged) == "You were fooled most by lopsided speeds."
}

test "no band is singled out when there's nothing to choose between them" {
  expect of_angles([]) == "No angle fooled you."
  expect of_speeds([missed(30, 0), missed(30, 40), missed(30, 70)])
    == "All speeds fooled you equally."
}

test "a band's details leave out what didn't happen" {
  expect details(Tally { spotted: 0, missed: 0, false_alarms: 0 }) == "none seen"
  expect details(Tally { spotted: 3, missed: 0, false_alarms: 0 }) == "all spotted"
  expect details(Tally { spotted: 3, missed: 0, false_alarms: 1 }) == "1 false alarm"
  expect details(Tally { spotted: 0, missed: 3, false_alarms: 2 }) == "3 missed, 2 false alarms"
}
