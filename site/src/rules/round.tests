import ./samples { scene_of_three }

fn after(milliseconds: Size, taps: [Size]) -> Round {
  var round = Round(scene_of_three())
  round.advance(milliseconds)
  for index in taps { round.tap(index) }

  round
}

fn waited(take round: Round, milliseconds: Size) -> Round {
  var later = round
  later.advance(milliseconds)
  later
}

fn stood(milliseconds: Size, taps: [Size]) -> Round { waited(after(milliseconds, taps), 750) }

test "the right pair scores in either order, and scores less as time goes by" {
  expect stood(0, [0, 1]).points() == 1000
  expect stood(2000, [1, 0]).points() == 775
  expect stood(7999, [0, 1]).points() == 100
  expect stood(2000, [1, 0]).verdict() == :spotted
}

test "a call waits 750 ms while the shelves run on, and then stands as of its tap" {
  round = waited(after(4000, [0, 1]), 749)
  expect round.verdict() is none and round.points() == 0 and round.course_time() == 4749

  expect waited(round, 1).ending == Ending { call: Pair.between(0, 1), time: 4000 }
  expect waited(round, 1).points() == 550
}

test "a call that's still waiting at the deadline stands then, and the brakes aren't put off" {
  (time, points) = each((7250, 184), (7251, 184), (7500, 156), (7999, 100))
  round = waited(after(time, [0, 1]), 7999 - time)
  expect round.verdict() is none and waited(round, 1).points() == points

  expect waited(round, 801).is_at_rest() and waited(round, 801).course_time() == 8400
}

test "a wrong pair scores nothing, and can't be taken back once it stands" {
  var round = stood(1000, [0, 2])
  for index in [0, 1] { round.tap(index) }
  round.let_go()
  round.advance(750)

  expect round.verdict() == :fooled and round.points() == 0 and round.call() == Pair.between(0, 2)
}

test "a second tap on the same shelf lets it go" {
  expect after(1000, [2, 2]).choice == :nothing and stood(1000, [2, 2]).verdict() is none
  expect stood(1000, [2, 2, 0, 1]).verdict() == :spotted
}

test "while a call waits, a tap lets either shelf go, or puts a third in place of the newer" {
  expect after(1000, [2, 0, 2]).choice == :held(0) and after(1000, [2, 0, 0]).choice == :held(2)

  var round = waited(after(1000, [0, 2]), 749)
  round.tap(1)
  expect waited(round, 749).verdict() is none
  expect waited(round, 750).ending == Ending { call: Pair.between(0, 1), time: 1749 }
}

test "a shelf that isn't in the scene can't be tapped" {
  expect after(1000, [0, 3]).choice == :held(0) and stood(1000, [0, 3]).verdict() is none
}

test "the deadline ends a round in which one shelf is held" {
  var round = after(7999, [0])
  round.advance(1)
  round.tap(1)

  expect round.verdict() == :too_late and round.points() == 0 and round.choice == :nothing
}

test "the brakes slow the shelves to a stop, and never move them backward" {
  var round = stood(2250, [0, 1]), times = List<Int>()
  while not round.is_at_rest() {
    round.advance(1)
    times.push(round.course_time())
  }

  expect times == times.sorted() and times.size == 800
  expect [times[199], times[399], times[599], times[799]] == [3175, 3300, 3375, 3400]
}

test "one long frame can't carry the shelves past the brakes" {
  round = after(100_000, [])

  expect round.is_at_rest() and round.course_time() == 8400
}

// The scene has no shelf in the last place.
type Place = Int where 0 <= it <= 3
type Eighths = Int where 0 <= it <= 8
type Move = tap(Place) | escape | pause(Eighths)

// README.md's rules for a call, a millisecond at a time. The chosen shelves are kept with the
// oldest first.
data Model { now: Int = 0, chosen: List<Int> = [], completed: Int = 0, is_over: Bool = false }

fn Model.pass(edit self, milliseconds: Int) {
  for _ in 0..milliseconds {
    if @is_over { return }
    @now += 1
    @is_over = @now == 8000 or (@chosen.size == 2 and @now - @completed == 750)
  }
}

fn Model.tap(edit self, index: Int) {
  if @is_over or index >= 3 { return }
  if @chosen.has(index) { return @chosen.retain(it => it != index) }
  @chosen.truncate(1)
  @chosen.push(index)
  @completed = @now
}

test "any taps and pauses end as a plain model says" (moves: [Move; 16], is_late: Bool) {
  start = if is_late { 6500 } else { 0 }
  var round = after(start, []), model = Model { now: start }
  for move in moves {
    match move {
      :tap(index) => {
        round.tap(index)
        model.tap(index)
      }
      :escape => {
        round.let_go()
        if not model.is_over { model.chosen.clear() }
      }
      :pause(eighths) => {
        round.advance(125 * eighths)
        model.pass(125 * eighths)
      }
    }

    expect (round.verdict() is not none) == model.is_over
  }

  round.advance(9000)
  expect round.ending == match model.chosen {
    [a, b] => Ending { call: Pair.between(a, b), time: model.completed }
    else => Ending { call: none, time: 8000 }
  }
}
