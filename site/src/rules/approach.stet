// Measures how narrowly two shelves miss, for the replay.
import ./point { Point }
import ./shelf { Shelf }
import ./warehouse { exit_time }

// The two outlines at one moment, and the point of each that's nearest the other.
pub data Approach { time: Int, from: Point, to: Point }

// In meters.
pub fn Approach.gap(self) -> F64 { (@to - @from).length() }
pub fn Approach.middle(self) -> Point { @from.toward(@to, 0.5) }

// The corners in order round the outline, starting with the two at the front.
pub fn corners(shelf: Shelf, time: Int) -> List<Point> {
  center = Point.of(shelf.center_at(time))
  ahead = Point.of(shelf.facing) * F64(shelf.half_length)
  aside = Point.of(shelf.facing.quarter_turn()) * F64(shelf.half_width)

  [center + ahead - aside, center + ahead + aside, center - ahead + aside, center - ahead - aside]
}

// The moment at which two shelves that never touch are nearest, while both are on the floor.
pub fn closest(a: Shelf, b: Shelf) -> Approach {
  // The gap narrows and then widens, so a binary search can find where it stops narrowing.
  last = min(exit_time(a), exit_time(b))
  between(a, b, last.partition_point(time => are_closing(a, b, time)))
}

pub fn are_closing(a: Shelf, b: Shelf, time: Int) -> Bool {
  between(a, b, time + 1).gap() < between(a, b, time).gap() - 1e-9
}

// Between two outlines that don't touch, the shortest line always ends at a corner of one.
pub fn between(a: Shelf, b: Shelf, time: Int) -> Approach {
  (ours, theirs) = (corners(a, time), corners(b, time))
  var best = Approach { time, from: ours[0], to: theirs[0] }
  for i in 0..4 {
    from_ours = Approach { time, from: ours[i], to: nearest_on(theirs, ours[i]) }
    if from_ours.gap() < best.gap() { best = from_ours }
    from_theirs = Approach { time, from: nearest_on(ours, theirs[i]), to: theirs[i] }
    if from_theirs.gap() < best.gap() { best = from_theirs }
  }

  best
}

// How far a point is from the nearest side of a shelf, in meters.
pub fn distance_to(shelf: Shelf, time: Int, point: Point) -> F64 {
  (nearest_on(corners(shelf, time), point) - point).length()
}

fn nearest_on(outline: [Point], point: Point) -> Point {
  var best = outline[0]
  for i, start in outline {
    side = outline[(i + 1) % outline.size] - start
    foot = start + side * ((point - start).dot(side) / side.dot(side)).clamp(0.0, 1.0)
    if (foot - point).length() < (best - point).length() { best = foot }
  }

  best
}
