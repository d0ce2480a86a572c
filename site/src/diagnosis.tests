import ./rules/crossing { Crossing }
import ./rules/tally { Mark }

fn missed(degrees: Int, speed_gap: Size) -> Judgment {
  Judgment { crossing: Crossing { degrees, speed_gap }, mark: :missed }
}

test "the worst band is named, or both of two that tie" {
  judged = [missed(30, 70), missed(140, 70)]

  expect of_angles(judged) == "You were fooled most by merging and oncoming angles."
  expect of_speeds(judged) == "You were fooled most by lopsided speeds."
}

test "no band is singled out when there's nothing to choose between them" {
  expect of_angles([]) == "No angle fooled you."
  expect of_speeds([missed(30, 0), missed(30, 40), missed(30, 70)])
    == "All speeds fooled you equally."
}

test "a band's details leave out what didn't happen" {
  expect details(Tally { spotted: 0, missed: 0, false_alarms: 0 }) == "none seen"
  expect details(Tally { spotted: 3, missed: 0, false_alarms: 0 }) == "all spotted"
  expect details(Tally { spotted: 3, missed: 0, false_alarms: 1 }) == "1 false alarm"
  expect details(Tally { spotted: 0, missed: 3, false_alarms: 2 }) == "3 missed, 2 false alarms"
}

// Each is a band's lowest or highest value, so that a list of a few often has ties.
type Edge = Int where 0 <= it < 6

const angle_edges = [0, 59, 60, 119, 120, 180]
const speed_edges = [0, 24, 25, 54, 55, 300]

// What to say of these marks, each of which comes with its band's place among the names.
fn plainly(marks: [(Int, Mark)], names: [Str], noun: Str) -> Text {
  shares = [0, 1, 2].map(band => {
    seen = marks.filter(it => it.0 == band and it.1 != :false_alarm)
    if seen.is_empty() { 0.0 } else { F64(seen.count(it => it.1 == :missed)) / F64(seen.size) }
  })

  most = max(shares[0], max(shares[1], shares[2]))
  if most == 0.0 { return "No {noun} fooled you." }
  match [0, 1, 2].filter(band => shares[band] == most) {
    [only] => "You were fooled most by {names[only]} {noun}s."
    [first, second] => "You were fooled most by {names[first]} and {names[second]} {noun}s."
    else => "All {noun}s fooled you equally."
  }
}

test "the sentences agree with a plain count" (drawn: List<(Edge, Edge, Mark)>) {
  judged = drawn.map(((angle, speed, mark)) => Judgment {
    crossing: Crossing { degrees: angle_edges[angle], speed_gap: speed_edges[speed] },
    mark,
  })

  expect of_angles(judged)
    == plainly(drawn.map(it => (it.0 / 2, it.2)), ["merging", "side-on", "oncoming"], "angle")
  expect of_speeds(judged)
    == plainly(drawn.map(it => (it.1 / 2, it.2)), ["matched", "uneven", "lopsided"], "speed")
}
