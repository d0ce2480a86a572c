test "a shift adds up its nine rounds, and goes no further" {
  var shift = Shift(5)
  for turn in 0..12 {
    shift.series.advance(4000)
    answer = shift.series.round.scene.answer
    if turn % 2 == 0 {
      for index in [answer.low, answer.high] { shift.series.tap(index) }
    }

    shift.series.advance(10_000)
    shift.move_on()
  }

  expect shift.series.rounds().map(round => round.points()) == [550, 0, 550, 0, 550, 0, 550, 0, 550]
  expect shift.series.score() == 2750 and shift.series.scene_number() == 9
  expect shift.series.round.scene == scene_of(5, 8)
}

test "a round that's still going can't be left" {
  var shift = Shift(5)
  shift.move_on()

  expect shift.series.scene_number() == 1
}
