// Shelves for tests, with numbers that are easy to work with by hand.
import ./pair { Pair }
import ./scene { Scene }
import ./shelf { Shelf }
import ./vector { Vector }

// A shelf of 1.4 by 0.8 meters. Its start is in millimeters, and its velocity in millimeters a
// second.
pub fn gliding(x: Int, y: Int, east: Int, south: Int) -> Shelf {
  speed = (east * east + south * south).isqrt()
  Shelf {
    start: Vector { x: x * 1000, y: y * 1000 },
    velocity: Vector { x: east, y: south },
    facing: Vector { x: east * 1000 / speed, y: south * 1000 / speed },
    half_length: 700,
    half_width: 400,
  }
}

// A goes east and B goes south, and both reach (12, 8) after 10 seconds. C goes west in the lane
// beside A's, and clears it by 0.7 m, but only after passing well in front of B.
pub fn three_shelves() -> List<Shelf> {
  [gliding(2000, 8000, 1000, 0), gliding(12_000, 1000, 0, 700), gliding(16_000, 9500, -1200, 0)]
}

pub fn scene_of_three() -> Scene {
  Scene.checked(three_shelves(), Pair.between(0, 1), 10_000) else panic("the sample isn't a scene")
}
