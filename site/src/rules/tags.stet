// Keeps the replay's letters and tags from covering each other.
import math { tau }
import ./point { Point }

// The room that something takes up in the picture.
pub data Patch { center: Point, size: Point }

fn overlap(a: Patch, b: Patch) -> Bool {
  (a.center.x - b.center.x).abs() < (a.size.x + b.size.x) / 2.0
    and (a.center.y - b.center.y).abs() < (a.size.y + b.size.y) / 2.0
}

fn is_clear(patch: Patch, of: [Patch]) -> Bool { not of.any(other => overlap(patch, other)) }

fn is_inside(patch: Patch, picture: Point) -> Bool {
  (low, high) = (patch.center - patch.size / 2.0, patch.center + patch.size / 2.0)
  low.x >= 0.0 and low.y >= 0.0 and high.x <= picture.x and high.y <= picture.y
}

// Puts each letter as near to its home as it can be. It keeps off the other letters, and off their
// homes too, where it would seem to name the wrong shelf.
pub fn place_letters(homes: [Patch], picture: Point) -> List<Patch> {
  var placed = List<Patch>()
  for i, home in homes {
    place = nearest(home, picture, patch => {
      is_clear(patch, placed) and is_clear(patch, homes[..i]) and is_clear(patch, homes[i + 1..])
    })

    placed.push(place)
  }

  placed
}

const directions = 16

// This tries downward first, since the tubes rise.
fn nearest(home: Patch, picture: Point, is_free: fn(Patch) -> Bool) -> Patch {
  for distance in 0..picture.length().to_int_clamped() {
    for direction in 0..directions {
      angle = tau * F64(direction) / F64(directions)
      offset = Point { x: angle.sin(), y: angle.cos() } * F64(distance)
      patch = Patch { ..home, center: home.center + offset }
      if is_inside(patch, picture) and is_free(patch) { return patch }
    }
  }

  panic("a scene's letters can't fill the picture")
}

// Moves each tag up or down from where it's wanted, until it's clear of what's `taken` and of the
// tags before it. It goes down unless it starts low, or else whichever way stays in the picture.
pub fn spread(wanted: [Patch], taken: [Patch], picture: Point) -> List<Patch> {
  var all = taken.list()
  for tag in wanted {
    sign = if tag.center.y > picture.y - 220.0 { -1.0 } else { 1.0 }
    moved = slide(tag, sign, all)
    all.push(if is_inside(moved, picture) { moved } else { slide(tag, -sign, all) })
  }

  all[taken.size..]
}

fn slide(tag: Patch, sign: F64, taken: [Patch]) -> Patch {
  var moved = tag
  while taken.first_where(other => overlap(moved, other)) is some(other) {
    moved.center.y = other.center.y + sign * ((other.size.y + tag.size.y) / 2.0 + 4.0)
  }

  moved
}
