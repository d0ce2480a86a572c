import ./samples { scene_of_three }

fn judged(degrees: Int, speed_gap: Size, mark: Mark) -> Judgment {
  Judgment { crossing: Crossing { degrees, speed_gap }, mark }
}

fn tally(spotted: Size, missed: Size, false_alarms: Size) -> Tally {
  Tally { spotted, missed, false_alarms }
}

fn judgments_after(taps: [Size]) -> List<Judgment> {
  var round = Round(scene_of_three())
  for index in taps { round.tap(index) }
  round.advance(9000)
  judgments(round)
}

test "a wrong call is filed under both the pair that was missed and the pair that was blamed" {
  expect judgments_after([0, 1]) == [judged(90, 30, :spotted)]
  expect judgments_after([]) == [judged(90, 30, :missed)]
  expect judgments_after([0, 2]) == [judged(90, 30, :missed), judged(180, 20, :false_alarm)]
}

test "each judgment counts once by angle and once by speed" {
  all = [
    judged(30, 60, :missed),
    judged(59, 10, :spotted),
    judged(60, 55, :false_alarm),
    judged(150, 54, :spotted),
    judged(120, 70, :missed),
    judged(180, 0, :spotted),
  ]

  expect by_angle(all) == [tally(1, 1, 0), tally(0, 0, 1), tally(2, 1, 0)]
  expect by_speed(all) == [tally(2, 0, 0), tally(1, 0, 0), tally(0, 2, 1)]
  expect of_kind(all, Kind { angle: :oncoming, speed: :lopsided }) == tally(0, 1, 0)
}

test "the worst band goes by the share of collisions missed, and not by their number" {
  expect worst([tally(7, 3, 0), tally(1, 1, 0), tally(3, 0, 0)]) == [1]
}

test "false alarms neither make a band the worst nor break a tie" {
  expect worst([tally(7, 2, 1), tally(1, 0, 1), tally(0, 0, 3)]) == [0]
  expect worst([tally(2, 1, 0), tally(2, 1, 5), tally(3, 0, 0)]) == [0, 1]
  expect tally(2, 1, 5).share_missed() == 1.0 / 3.0 and tally(0, 0, 2).share_missed() == 0.0
}

test "ties are all named, and a clean sheet names none" {
  expect worst([tally(1, 1, 0), tally(0, 0, 0), tally(2, 2, 1)]) == [0, 2]
  expect worst([tally(3, 0, 0), tally(0, 0, 0), tally(3, 0, 0)]) == []
}
