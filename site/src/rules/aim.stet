// Works out which shelf a press on the floor was meant for.
import ./approach { distance_to }
import ./point { Point }
import ./shelf { Shelf }

// In meters. A finger only has to land this near a shelf's center.
pub const reach = 1.2

// The place of the shelf whose outline is nearest, unless they're all out of reach.
pub fn shelf_near(spot: Point, shelves: [Shelf], time: Int) -> Size? {
  if not shelves.any(shelf => (spot - Point.of(shelf.center_at(time))).length() <= reach) {
    return none
  }

  places = List.filled_by(shelves.size, index => index)
  places.min_by(index => distance_to(shelves[index], time, spot).ordered_bits())
}
