test "a shift adds up its nine rounds, and goes no further" {
  var shift = Shift(5)
  for turn in 0..12 {
    shift.advance(4000)
    answer = shift.round.scene.answer
    if turn % 2 == 0 {
      for index in [answer.low, answer.high] { shift.tap(index) }
    }

    shift.advance(10_000)
    shift.move_on()
  }

  expect shift.rounds().map(round => round.points()) == [550, 0, 550, 0, 550, 0, 550, 0, 550]
  expect shift.score() == 2750 and shift.scene_number() == 9
  expect shift.round.scene == scene_of(5, 8)
}

test "a round that's still going can't be left" {
  var shift = Shift(5)
  shift.move_on()

  expect shift.scene_number() == 1
}
