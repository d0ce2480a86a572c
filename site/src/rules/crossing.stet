// How two courses relate: the angle between them, and how different their speeds are. The summary
// sorts pairs into three bands of each.
import json { Json }
import ./point { Point }
import ./shelf { Shelf }

// A band runs from its `start` up to the next one's. `least` and `most` are the part of it that
// scenes are laid out in. They keep away from the borders, so that pairs of different bands look
// different.
pub table AngleBand | label: Str | range: Str    | start: Int | least: Int | most: Int {
  merging           | "Merging"  | "under 60°"   | 0          | 28         | 55
  square            | "Side-on"  | "60° to 119°" | 60         | 68         | 112
  oncoming          | "Oncoming" | "120° and up" | 120        | 125        | 158
}

pub table SpeedBand | label: Str | range: Str         | start: Int | least: Int | most: Int {
  matched           | "Matched"  | "under 0.25 m/s"   | 0          | 2          | 18
  uneven            | "Uneven"   | "0.25 to 0.54 m/s" | 25         | 30         | 50
  lopsided          | "Lopsided" | "0.55 m/s and up"  | 55         | 60         | 85
}

pub data Kind { angle: AngleBand, speed: SpeedBand }
pub Kind is Json

pub fn all_kinds() -> List<Kind> {
  AngleBand.all.flat_map(angle => SpeedBand.all.map(speed => Kind { angle, speed }))
}

// The angle is 0 for shelves that go the same way, and the speed gap is in centimeters a second.
pub data Crossing { degrees: Int where 0 <= it <= 180, speed_gap: Size }
pub Crossing is Json

pub fn Crossing.of(a: Shelf, b: Shelf) -> Crossing {
  radians = F64(a.velocity.cross(b.velocity).abs()).atan2(F64(a.velocity.dot(b.velocity)))
  Crossing {
    degrees: radians.to_degrees().round().to_int_clamped(0, 180),
    speed_gap: ((speed(a) - speed(b)).abs() * 100.0).round().to_int_clamped(0, 100_000),
  }
}

// In meters a second.
pub fn speed(shelf: Shelf) -> F64 { Point.of(shelf.velocity).length() * 1000.0 }

pub fn Crossing.kind(self) -> Kind {
  claim is_in_angle_band(self, result.angle) and is_in_speed_band(self, result.speed)

  Kind { angle: angle_band(@degrees), speed: speed_band(@speed_gap) }
}

// What each band's `range` tells the player. The borders are written out, so that a slip in a
// `start` can't meet these.
pub spec fn is_in_angle_band(crossing: Crossing, band: AngleBand) -> Bool {
  match band {
    :merging => crossing.degrees < 60
    :square => 60 <= crossing.degrees <= 119
    :oncoming => crossing.degrees >= 120
  }
}

pub spec fn is_in_speed_band(crossing: Crossing, band: SpeedBand) -> Bool {
  match band {
    :matched => crossing.speed_gap < 25
    :uneven => 25 <= crossing.speed_gap <= 54
    :lopsided => crossing.speed_gap >= 55
  }
}

fn angle_band(degrees: Int) -> AngleBand {
  if degrees >= AngleBand.oncoming.start { return :oncoming }
  if degrees >= AngleBand.square.start { :square } else { :merging }
}

fn speed_band(gap: Int) -> SpeedBand {
  if gap >= SpeedBand.lopsided.start { return :lopsided }
  if gap >= SpeedBand.uneven.start { :uneven } else { :matched }
}
