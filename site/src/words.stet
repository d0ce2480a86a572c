// How the page names shelves and writes its numbers.
import ./rules/crossing { Crossing, Kind }
import ./rules/pair { Pair }
import ./rules/tally { Judgment }

const alphabet = "ABCDEFGHIJKLMNOPQRSTUVWXYZ"

pub fn letter(index: Size) -> Text { "{Char(alphabet[index])}" }
pub fn pair_name(pair: Pair) -> Text { "{letter(pair.low)} and {letter(pair.high)}" }
pub fn seconds(milliseconds: Int) -> Text { "{(F64(milliseconds) / 1000.0).to_fixed(1)} s" }
pub fn meters(length: F64) -> Text { "{length.to_fixed(2)} m" }
pub fn speed_gap(centimeters: Int) -> Text { "{(F64(centimeters) / 100.0).to_fixed(2)} m/s" }

pub fn crossing(of: Crossing) -> Text { "{of.degrees}°, speeds {speed_gap(of.speed_gap)} apart" }
pub fn kind_name(kind: Kind) -> Text { "{kind.angle.label}, {kind.speed.label.lower_ascii()}" }
pub fn judgment(of: Judgment) -> Text { "{of.mark.label}: {crossing(of.crossing)}" }

expect crossing(Crossing { degrees: 37, speed_gap: 5 }) == "37°, speeds 0.05 m/s apart"
expect pair_name(Pair.between(9, 0)) == "A and J"
expect seconds(2460) == "2.5 s"
