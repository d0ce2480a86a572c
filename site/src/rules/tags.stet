// Keeps the replay's labels from covering each other.
import ./point { Point }

// Moves each label from where it's wanted until it's clear of those before it. It goes down, unless
// it starts below `low` and so might leave the picture.
pub fn spread(wanted: [Point], size: Point, low: F64) -> List<Point> {
  require size.y > 0.0

  var placed = List<Point>()
  for start in wanted {
    step = if start.y > low { -size.y - 4.0 } else { size.y + 4.0 }
    var at = start
    while placed.first_where(other => overlap(at, other, size)) is some(other) {
      at.y = other.y + step
    }

    placed.push(at)
  }

  placed
}

fn overlap(a: Point, b: Point, size: Point) -> Bool {
  (a.x - b.x).abs() < size.x and (a.y - b.y).abs() < size.y
}

test "labels that would overlap are stacked, and others stay put" {
  wanted = [
    Point { y: 100.0 },
    Point { x: 30.0, y: 110.0 },
    Point { y: 95.0 },
    Point { x: 200.0, y: 100.0 },
  ]
  placed = spread(wanted, Point { x: 80.0, y: 20.0 }, 500.0)
  expect spread(wanted, Point { x: 80.0, y: 20.0 }, 50.0).map(at => at.y)
    == [100.0, 76.0, 52.0, 100.0]

  expect placed.map(at => at.y) == [100.0, 124.0, 148.0, 100.0]
  expect placed.map(at => at.x) == wanted.map(at => at.x)
}
