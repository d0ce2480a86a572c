// Shelves for tests, with numbers that are easy to work with by hand.
import ./shelf { Shelf }
import ./vector { Vector }

// A shelf of 1.4 by 0.8 meters. Its start is in millimeters, and its velocity in millimeters a
// second.
pub fn gliding(x: Int, y: Int, east: Int, south: Int) -> Shelf {
  speed = (east * east + south * south).isqrt()
  Shelf {
    start: Vector { x: x * 1000, y: y * 1000 },
    velocity: Vector { x: east, y: south },
    facing: Vector { x: east * 1000 / speed, y: south * 1000 / speed },
    half_length: 700,
    half_width: 400,
  }
}
