// Puts the tallies into sentences.
import ./rules/crossing { AngleBand, SpeedBand }
import ./rules/tally { Judgment, Tally, by_angle, by_speed, worst }

pub fn of_angles(judged: [Judgment]) -> Text {
  sentence(by_angle(judged), AngleBand.all.map(band => band.label.lower_ascii()), "angle")
}

pub fn of_speeds(judged: [Judgment]) -> Text {
  sentence(by_speed(judged), SpeedBand.all.map(band => band.label.lower_ascii()), "speed")
}

fn sentence(tallies: [Tally], names: [Text], noun: Str) -> Text {
  named = worst(tallies).map(index => names[index])
  if named.is_empty() { return "No {noun} fooled you." }
  if named.size == names.size { return "All {noun}s fooled you equally." }

  "You were fooled most by {named.join(" and ")} {noun}s."
}

pub fn details(tally: Tally) -> Text {
  if tally.total() == 0 { return "none seen" }
  if tally.mistakes() == 0 { return "all spotted" }

  var parts = List<Text>()
  if tally.missed > 0 { parts.push("{tally.missed} missed") }
  if tally.false_alarms > 0 { parts.push(tally.false_alarms.with_noun("false alarm")) }

  parts.join(", ")
}
