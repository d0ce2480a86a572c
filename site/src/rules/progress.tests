import ./crossing { Crossing }
import ./tally { Mark }

fn judged(degrees: Int, speed_gap: Size, mark: Mark = :missed) -> Judgment {
  Judgment { crossing: Crossing { degrees, speed_gap }, mark }
}

const merging_lopsided = Kind { angle: :merging, speed: :lopsided }
const oncoming_matched = Kind { angle: :oncoming, speed: :matched }
const oncoming_uneven = Kind { angle: :oncoming, speed: :uneven }

// Every kind is at level 3, apart from any that's been raised to 4.
fn suggestion(history: [Judgment], raised: Kind? = none) -> Kind? {
  var by_kind = ProgressByKind()
  if raised is some(kind) { _ = by_kind.record(kind, :up, false) }
  suggested(standings(history, by_kind))?.kind
}

test "the kind with the most misses is suggested, whatever its share or its level" {
  history = [judged(30, 70)]
    + List.filled(2, judged(150, 40))
    + List.filled(9, judged(150, 40, mark: :spotted))

  expect suggestion(history, raised: oncoming_uneven) == oncoming_uneven
}

test "a tie goes to the lowest level, then the narrowest angle, then the smallest speed gap" {
  expect suggestion([judged(150, 40), judged(150, 10)]) == oncoming_matched
  expect suggestion([judged(150, 40), judged(150, 10)], raised: oncoming_matched) == oncoming_uneven
  expect suggestion([judged(150, 10), judged(30, 70)]) == merging_lopsided
  expect suggestion([judged(150, 10), judged(30, 70)], raised: merging_lopsided) == oncoming_matched
}

test "with no misses nothing is suggested, even after false alarms" {
  expect suggestion([]) is none
  expect suggestion([judged(30, 70, mark: :false_alarm), judged(90, 0, mark: :spotted)]) is none
}

test "a level stops at 1 and at 9, and only the newest ten endings are kept" {
  var progress = KindProgress()
  expect List.filled_by(3, _ => progress.record(:down, false)) == [2, 1, 1]
  expect progress.endings.is_empty()
  for _ in 0..11 { _ = progress.record(:up, true) }

  expect progress.endings == [3, 4, 5, 6, 7, 8, 9, 9, 9, 9]
}
