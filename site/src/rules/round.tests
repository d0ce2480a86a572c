import ./samples { scene_of_three }

fn after(milliseconds: Size, taps: [Size]) -> Round {
  var round = Round(scene_of_three())
  round.advance(milliseconds)
  for index in taps { round.tap(index) }

  round
}

test "the right pair scores in either order, and scores less as time goes by" {
  expect after(0, [0, 1]).points() == 1000
  expect after(2000, [1, 0]).points() == 775
  expect after(7999, [0, 1]).points() == 100
  expect after(2000, [1, 0]).verdict() == :spotted
}

test "a wrong pair scores nothing, and can't be taken back" {
  round = after(1000, [0, 2, 0, 1])

  expect round.verdict() == :fooled and round.points() == 0 and round.call() == Pair.between(0, 2)
}

test "a second tap on the same shelf lets it go" {
  expect after(1000, [2, 2]).held is none and after(1000, [2, 2]).verdict() is none
  expect after(1000, [2, 2, 0, 1]).verdict() == :spotted
}

test "a shelf that isn't in the scene can't be tapped" {
  expect after(1000, [0, 3]).held == 0 and after(1000, [0, 3]).verdict() is none
}

test "the deadline ends a round in which one shelf is held" {
  var round = after(7999, [0])
  round.advance(1)
  round.tap(1)

  expect round.verdict() == :too_late and round.points() == 0 and round.held is none
}

test "the brakes slow the shelves to a stop, and never move them backward" {
  var round = after(3000, [0, 1]), times = List<Int>()
  while not round.is_at_rest() {
    round.advance(1)
    times.push(round.course_time())
  }

  expect times == times.sorted() and times.size == 800
  expect [times[199], times[399], times[599], times[799]] == [3175, 3300, 3375, 3400]
}

test "one long frame can't carry the shelves past the brakes" {
  round = after(100_000, [])

  expect round.is_at_rest() and round.course_time() == 8400
}
