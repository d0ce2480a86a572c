// The rules work in whole numbers, so that what's proved of them has no rounding to allow for.
// Lengths are in micrometers and times in milliseconds, which makes a speed of 1,000 a meter a
// second. As on the screen, y points down.

pub const meter = 1_000_000
pub const second = 1_000

pub data Vector { x: Int, y: Int }

pub fn Vector.minus(self, other: Vector) -> Vector { Vector { x: @x - other.x, y: @y - other.y } }
pub fn Vector.dot(self, other: Vector) -> Int { @x * other.x + @y * other.y }
pub fn Vector.cross(self, other: Vector) -> Int { @x * other.y - @y * other.x }
pub fn Vector.opposite(self) -> Vector { Vector { x: -@x, y: -@y } }
pub fn Vector.quarter_turn(self) -> Vector { Vector { x: -@y, y: @x } }
