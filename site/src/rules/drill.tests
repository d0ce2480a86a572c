import ./progress { ProgressByKind }

type Call = right | wrong | late

const kind = Kind { angle: :oncoming, speed: :matched }

// Plays a drill as the page does, and returns each scene's level.
fn play(edit by_kind: ProgressByKind, calls: [Call]) -> List<Int> {
  var drill = Drill(kind, by_kind.of(kind).level, 1_000_000)
  for i, call in calls {
    drill.move_on(by_kind.of(kind).level, 1_000_000 + i)
    expect drill.step() is none and drill.series.scene_number() == i + 1
    pair = if call == :right { drill.series.round.scene.answer } else { drill.dealt[i].look_alike }
    if call != :late {
      for index in [pair.low, pair.high] { drill.series.tap(index) }
    }

    drill.series.advance(9000)
    step = drill.step() else panic("the scene is over")
    _ = by_kind.record(kind, step, drill.series.is_decided())
  }

  drill.dealt.map(it => Int(it.level))
}

test "two right calls raise the level, and a wrong or late one lowers it" {
  var by_kind = ProgressByKind()
  calls: List<Call> = [:right, :right, :right, :right, :wrong, :right, :right, :late, :right]

  expect play(edit by_kind, calls) == [3, 3, 4, 4, 5, 4, 4, 5, 4]
  expect by_kind.of(kind).level == 4 and by_kind.of(kind).endings == [4]

  // The last drill's one right call isn't carried over.
  expect play(edit by_kind, [:right, :right]) == [4, 4]
  expect by_kind.of(kind).level == 5 and by_kind.of(kind).endings == [4]
}

test "the levels agree with a plain count of right calls" (calls: [Call; 9]) {
  set_time_limit(120s)
  var by_kind = ProgressByKind(), level = 3, count = 0, levels = List<Int>()
  for call in calls {
    levels.push(level)
    count = if call == :right { count + 1 } else { 0 }
    if call != :right and level > 1 { level -= 1 }
    if count == 2 { (level, count) = (level + 1, 0) }
  }

  expect play(edit by_kind, calls) == levels and by_kind.of(kind).endings == [level]
}
