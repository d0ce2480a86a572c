// Decides whether a shelf is on the floor while it's in play, and off it once the pair check ends.
import ./shelf { Shelf, Spot, covers, exact_reach, stays_within_reach }
import ./vector { Vector }
import ./warehouse { depth, floor_has, horizon, is_on_floor, last_stop, width }

// No shelf may stick out further than this from its center, toward any edge of the floor.
const longest_reach = 900_000

const east = Vector { x: 1, y: 0 }
const south = Vector { x: 0, y: 1 }

// All of the outline is on the floor, from the start until the brakes have stopped it.
pub spec fn is_seen_whole(shelf: Shelf) -> Bool {
  every time in 0..=last_stop {
    every spot: Spot {
      if covers(shelf, time, spot) { floor_has(spot) }
    }
  }
}

// None of it is on the floor at the horizon, or ever again.
pub spec fn is_gone_for_good(shelf: Shelf) -> Bool {
  every time: Int {
    every spot: Spot {
      if time >= horizon and covers(shelf, time, spot) { not floor_has(spot) }
    }
  }
}

pub fn stays_in_view(shelf: Shelf) -> Bool {
  claim if result { is_seen_whole(shelf) }

  proof outline_is_near_its_center(shelf)
  is_compact(shelf)
    and is_on_floor(shelf, 0, longest_reach)
    and is_on_floor(shelf, last_stop, longest_reach)
}

pub fn leaves_in_time(shelf: Shelf) -> Bool {
  claim if result { is_gone_for_good(shelf) }

  proof outline_is_near_its_center(shelf)
  is_compact(shelf) and is_on_floor(shelf, 0, 0) and not is_on_floor(shelf, horizon, -longest_reach)
}

fn is_compact(shelf: Shelf) -> Bool { max(shelf.reach(east), shelf.reach(south)) <= longest_reach }

proof fn outline_is_near_its_center(shelf: Shelf) {
  claim every time: Int {
    every spot: Spot {
      if covers(shelf, time, spot) {
        (spot.x - shelf.start.x - shelf.velocity.x * time).abs() <= exact_reach(shelf, east)
          and (spot.y - shelf.start.y - shelf.velocity.y * time).abs() <= exact_reach(shelf, south)
      }
    }
  } by {
    stays_within_reach(shelf, time, spot, east)

    // The same goes for the other axis.
    stays_within_reach(shelf, time, spot, south)
  }
}
