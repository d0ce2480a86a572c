// Decides whether two shelves stay clear of each other, without stepping through time.
//
// Seen from one shelf, the other slides along a straight line. So if a corridor of some width lies
// between them at the start and at the end, it lies between them all along.
import ./algebra
import ./shelf { Shelf, Spot, covers, exact_reach, stays_within_reach }
import ./vector { Vector }

// From the start to `until`, no part of one shelf comes within `gap` of any part of the other.
pub spec fn keep_apart(a: Shelf, b: Shelf, gap: Int, until: Int) -> Bool {
  every time in 0..=until {
    every p: Spot {
      every q: Spot {
        if covers(a, time, p) and covers(b, time, q) { are_apart(p, q, gap) }
      }
    }
  }
}

pub spec fn are_apart(p: Spot, q: Spot, gap: Int) -> Bool {
  (q.x - p.x) * (q.x - p.x) + (q.y - p.y) * (q.y - p.y) >= gap * gap
}

// A yes is always right. A pair that's only just clear, corner to corner, may get a no.
pub fn are_clear(a: Shelf, b: Shelf, gap: Size, until: Size) -> Bool {
  claim if result { keep_apart(a, b, gap, until) }

  // Shelves that pass each other leave a corridor beside their drift. Any others are parted by one
  // that runs along a side.
  drift = b.velocity.minus(a.velocity)
  axes = [
    drift.quarter_turn(),
    a.facing,
    a.facing.quarter_turn(),
    b.facing,
    b.facing.quarter_turn(),
  ]
  for axis in axes {
    if is_clear_along(axis, a, b, gap, until) { return true }
    if is_clear_along(axis.opposite(), a, b, gap, until) { return true }
  }

  false
}

// Whether the shelves stay at least `gap` apart, as measured along an axis that points from a to b.
fn is_clear_along(axis: Vector, a: Shelf, b: Shelf, gap: Size, until: Size) -> Bool {
  claim if result { keep_apart(a, b, gap, until) }

  length = axis.dot(axis).isqrt() + 1
  needed = a.reach(axis) + b.reach(axis) + gap * length
  at_start = axis.dot(b.start.minus(a.start))
  at_end = at_start + axis.dot(b.velocity.minus(a.velocity)) * until

  if at_start < needed or at_end < needed { return false }
  proof corridor_keeps_apart(axis, length, a, b, gap, until)
  true
}

// How far b's center is from a's along an axis, times that axis's length.
spec fn lead(axis: Vector, a: Shelf, b: Shelf, time: Int) -> Int {
  axis.x * (b.start.x - a.start.x)
    + axis.y * (b.start.y - a.start.y)
    + (axis.x * (b.velocity.x - a.velocity.x) + axis.y * (b.velocity.y - a.velocity.y)) * time
}

proof fn corridor_keeps_apart(axis: Vector, length: Int, a: Shelf, b: Shelf, gap: Int, until: Int) {
  require gap >= 0 and length > 0 and length * length >= axis.x * axis.x + axis.y * axis.y
  require lead(axis, a, b, 0) >= exact_reach(a, axis) + exact_reach(b, axis) + gap * length
  require lead(axis, a, b, until) >= exact_reach(a, axis) + exact_reach(b, axis) + gap * length
  claim keep_apart(a, b, gap, until)

  prove every time in 0..=until {
    every p: Spot {
      every q: Spot {
        if covers(a, time, p) and covers(b, time, q) { are_apart(p, q, gap) }
      }
    }
  } by {
    algebra.lowest_at_an_end(
      axis.x * (b.velocity.x - a.velocity.x) + axis.y * (b.velocity.y - a.velocity.y),
      time,
      until,
    )
    stays_within_reach(a, time, p, axis)
    stays_within_reach(b, time, q, axis)
    algebra.shadow_is_shorter(axis.x, axis.y, length, q.x - p.x, q.y - p.y, gap)
  }
}
