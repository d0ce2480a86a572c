// The size of the floor, and the timetable that every scene follows.
import ./shelf { Shelf, Spot }
import ./vector { meter, second }

pub const width = 20 * meter
pub const depth = 14 * meter

// The least that any decoy pair clears by, outline to outline. It's half a shelf's width.
pub const margin = 400_000

// If the player hasn't made a call by this time, the safety brakes do.
pub const deadline = 8 * second

// The brakes take this long to work, and the shelves cover half of their usual distance meanwhile.
pub const braking_time = 800
pub const last_stop = deadline + braking_time / 2

// The brakes leave at least this much room between the two shelves that would have met.
pub const stopping_gap = 100_000

// Pairs are checked for this long, which is enough for the slowest shelf to leave the floor.
pub const horizon = 60 * second

// Whether the shelf's center is on the floor, and at least `inset` from every edge.
pub fn is_on_floor(shelf: Shelf, time: Int, inset: Int) -> Bool {
  center = shelf.center_at(time)
  inset <= center.x <= width - inset and inset <= center.y <= depth - inset
}

pub spec fn floor_has(spot: Spot) -> Bool { 0 <= spot.x <= width and 0 <= spot.y <= depth }

// The last moment at which the shelf's center is on the floor.
pub fn exit_time(shelf: Shelf) -> Int {
  max(horizon.partition_point(time => is_on_floor(shelf, time, 0)) - 1, 0)
}
