import ../rules/crossing { Crossing }

// The outer corners of a sector, and then an inner one, read from its path.
fn corners_of(kind: Kind) -> List<Point> {
  numbers = sector(kind).split(' ').list().filter_map(word => word.to_float())
  [0, 7, 9].map(at => Point { x: numbers[at], y: numbers[at + 1] })
}

fn turn_of(point: Point) -> F64 { point.y.abs().atan2(0.0 - point.x).to_degrees() }

test "every judgment is marked inside the sector that it reddens" {
  for degrees in 0..=180 {
    for speed_gap in 0..=130 {
      at = polar(degrees, radius(speed_gap))
      [first, last, inner] =
        corners_of(Crossing { degrees, speed_gap }.kind()) else panic("three corners")

      expect turn_of(first) - 0.1 <= turn_of(at) <= turn_of(last) + 0.1
      expect inner.length() - 0.1 <= at.length() <= first.length() + 0.1
    }
  }
}
