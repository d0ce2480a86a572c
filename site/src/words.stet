// How the page names shelves and writes its numbers.
import ./rules/pair { Pair }

const alphabet = "ABCDEFGHIJKLMNOPQRSTUVWXYZ"

pub fn letter(index: Size) -> Text { "{Char(alphabet[index])}" }
pub fn pair_name(pair: Pair) -> Text { "{letter(pair.low)} and {letter(pair.high)}" }
pub fn seconds(milliseconds: Int) -> Text { "{(F64(milliseconds) / 1000.0).to_fixed(1)} s" }

expect pair_name(Pair.between(9, 0)) == "A and J"
expect seconds(2460) == "2.5 s"
