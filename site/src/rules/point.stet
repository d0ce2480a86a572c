// Measuring and drawing are done in meters, with floats. A pair's bands and a drill's look-alike
// depend on those measurements, but the check that shelves meet or clear uses whole numbers.
import ./vector { Vector, meter }

pub data Point { x: F64 = 0.0, y: F64 = 0.0 }
pub Point is vector

pub fn Point.of(position: Vector) -> Point {
  Point { x: F64(position.x), y: F64(position.y) } / F64(meter)
}

pub fn Point.dot(self, other: Point) -> F64 { @x * other.x + @y * other.y }
pub fn Point.length(self) -> F64 { @dot(self).sqrt() }
pub fn Point.toward(self, other: Point, share: F64) -> Point { self + (other - self) * share }
