import ./algebra
import ./vector { Vector }

// A rectangle that glides without turning. It has one velocity and no way to change it, so its
// whole course is known from the start.
pub data Shelf {
  start: Vector,
  velocity: Vector,
  // The direction of its long side. This is about 1,000 long, and the two sizes are multiples of
  // it, which puts them in millimeters.
  facing: Vector,
  half_length: Int where 0 < it,
  half_width: Int where 0 < it,
} where facing.x != 0 or facing.y != 0

pub fn Shelf.center_at(self, time: Int) -> Vector {
  Vector { x: @start.x + @velocity.x * time, y: @start.y + @velocity.y * time }
}

// How far the outline sticks out from the center along an axis, times that axis's length.
pub fn Shelf.reach(self, axis: Vector) -> Int {
  claim result == exact_reach(self, axis)

  @half_length * @facing.dot(axis).abs() + @half_width * @facing.cross(axis).abs()
}

// A point in a proof, whose coordinates have no limit.
pub spec data Spot { x: Int, y: Int }

// Whether a spot is on or inside the shelf's outline at that time. Every claim about shelves
// touching or clearing rests on this definition.
pub spec fn covers(shelf: Shelf, time: Int, spot: Spot) -> Bool {
  x = spot.x - (shelf.start.x + shelf.velocity.x * time)
  y = spot.y - (shelf.start.y + shelf.velocity.y * time)
  facing = shelf.facing
  scale = facing.x * facing.x + facing.y * facing.y

  (facing.x * x + facing.y * y).abs() <= shelf.half_length * scale
    and (facing.x * y - facing.y * x).abs() <= shelf.half_width * scale
}

// The outline reaches all four of the corners that are drawn, so no claim about it is met by a
// shelf that's smaller than it looks.
pub proof fn covers_its_corners(shelf: Shelf, time: Int, is_front: Bool, is_right: Bool) {
  claim covers(shelf, time, corner(shelf, time, is_front, is_right))
}

spec fn corner(shelf: Shelf, time: Int, is_front: Bool, is_right: Bool) -> Spot {
  ahead = if is_front { shelf.half_length } else { -shelf.half_length }
  aside = if is_right { shelf.half_width } else { -shelf.half_width }
  Spot {
    x: shelf.start.x + shelf.velocity.x * time + shelf.facing.x * ahead - shelf.facing.y * aside,
    y: shelf.start.y + shelf.velocity.y * time + shelf.facing.y * ahead + shelf.facing.x * aside,
  }
}

// How far a spot is from the shelf's center along an axis, times that axis's length.
spec fn offset_along(axis: Vector, shelf: Shelf, time: Int, spot: Spot) -> Int {
  axis.x * (spot.x - (shelf.start.x + shelf.velocity.x * time))
    + axis.y * (spot.y - (shelf.start.y + shelf.velocity.y * time))
}

pub spec fn exact_reach(shelf: Shelf, axis: Vector) -> Int {
  shelf.half_length * (shelf.facing.x * axis.x + shelf.facing.y * axis.y).abs()
    + shelf.half_width * (shelf.facing.x * axis.y - shelf.facing.y * axis.x).abs()
}

// No part of a shelf sticks out past its reach.
pub proof fn stays_within_reach(shelf: Shelf, time: Int, spot: Spot, axis: Vector) {
  require covers(shelf, time, spot)
  claim offset_along(axis, shelf, time, spot).abs() <= exact_reach(shelf, axis)

  x = spot.x - (shelf.start.x + shelf.velocity.x * time)
  y = spot.y - (shelf.start.y + shelf.velocity.y * time)
  algebra.box_bounds_its_points(
    shelf.facing.x, shelf.facing.y, shelf.half_length, shelf.half_width, x, y, axis.x, axis.y,
  )
}
