// Two different shelves, by their places in a scene. Which was tapped first makes no difference.
pub data Pair { low: Size, high: Size } where low < high

pub fn Pair.between(a: Size, b: Size) -> Pair {
  require a != b
  claim (result.low == a and result.high == b) or (result.low == b and result.high == a)

  Pair { low: min(a, b), high: max(a, b) }
}

pub fn Pair.has(self, index: Int) -> Bool { index == @low or index == @high }

// Every pair that can be made from this many shelves.
pub fn all_pairs(count: Size) -> List<Pair> {
  var pairs = List<Pair>()
  for high in 0..count {
    for low in 0..high { pairs.push(Pair { low, high }) }
  }

  pairs
}

expect all_pairs(1).is_empty()
expect all_pairs(3) == [Pair.between(0, 1), Pair.between(2, 0), Pair.between(1, 2)]
