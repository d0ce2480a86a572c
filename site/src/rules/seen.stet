// The shifts whose scenes the player has seen, and so could call from memory.
import json { Json }
import ./plan { ShiftNumber }

const numbers_kept = 500

// The oldest comes first.
pub type Seen { numbers: List<ShiftNumber> }
pub Seen is Json

pub fn Seen.new() -> Seen {
  claim every number: ShiftNumber { not result.has(number) }

  Seen { numbers: [] }
}

pub fn Seen.has(self, number: ShiftNumber) -> Bool { @numbers.has(number) }

pub type Viewing = first | repeat

// Notes that a play of this shift has ended its first scene, and says whether it's a repeat.
pub fn Seen.remember(edit self, number: ShiftNumber) -> Viewing {
  claim (result == :repeat) == (old self).has(number)
  claim @has(number)

  // No shift is taken for a repeat unless it has been played.
  claim every other: ShiftNumber {
    if @has(other) { other == number or (old self).has(other) }
  }

  // A repeat doesn't renew its number.
  claim if result == :repeat { identical(self, old self) }

  // A new number goes last, and only the oldest are forgotten. The 500 is written out, so that a
  // smaller `numbers_kept` can't meet this.
  claim if result == :first {
    @numbers.size == min(old @numbers.size + 1, 500)
      and @numbers.last() == number
      and every back in 1..@numbers.size {
        @numbers[@numbers.size - 1 - back] == (old @numbers)[old @numbers.size - back]
      }
  }

  if @has(number) { return :repeat }
  @numbers.push(number)
  if @numbers.size > numbers_kept { @numbers.remove_range(0, @numbers.size - numbers_kept) }

  :first
}
