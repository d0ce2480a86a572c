// The warehouse floor and its shelves. These are drawn in centimeters, under a camera's `plane`.
import ../rules/camera { Camera }
import ../rules/crossing { speed }
import ../rules/point { Point }
import ../rules/shelf { Shelf }
import ../rules/warehouse
import ../words { letter }

const micrometers_per_centimeter = 10_000

pub const floor_width = warehouse.width / micrometers_per_centimeter
pub const floor_depth = warehouse.depth / micrometers_per_centimeter

pub view Floor(camera: Camera) {
  <defs>
    <pattern id="slabs" width="200" height="200" patternUnits="userSpaceOnUse">
      <path class="joint" d="M 0 0 H 200 V 200 H 0 Z"/>
      <path class="marker" d="M 92 100 h 16 M 100 92 v 16"/>
    </pattern>
    <pattern
      id="hazard"
      width="60"
      height="60"
      patternUnits="userSpaceOnUse"
      patternTransform="rotate(45)"
    >
      <rect class="stripe" width="30" height="60"/>
    </pattern>
    <radialGradient id="lamplight">
      <stop offset="0" stop-color="#2b394b"/>
      <stop offset="1" stop-color="#1a2330"/>
    </radialGradient>
    <linearGradient id="beam">
      <stop offset="0" stop-color="#fff6d6" stop-opacity="0.26"/>
      <stop offset="1" stop-color="#fff6d6" stop-opacity="0"/>
    </linearGradient>
    <linearGradient id="tracks">
      <stop offset="0" stop-color="#9fb4cc" stop-opacity="0"/>
      <stop offset="1" stop-color="#9fb4cc" stop-opacity="0.3"/>
    </linearGradient>
  </defs>
  <g class="floor" transform={camera.plane(0)}>
    <rect
      class="curb"
      x="-24"
      y="-24"
      width={floor_width + 48}
      height={floor_depth + 48}
      rx="14"
      fill="url(#hazard)"
    />
    <rect width={floor_width} height={floor_depth} fill="url(#lamplight)"/>
    <rect width={floor_width} height={floor_depth} fill="url(#slabs)"/>
  </g>
}

// A shelf is drawn at the origin, facing right. This transform puts it in its place.
pub fn placement(shelf: Shelf, time: Int) -> Text {
  center = Point.of(shelf.center_at(time)) * 100.0
  (cosine, sine) = (F64(shelf.facing.x) / 1000.0, F64(shelf.facing.y) / 1000.0)

  "matrix({cosine} {sine} {0.0 - sine} {cosine} {center.x.to_fixed(2)} {center.y.to_fixed(2)})"
}

// Half of the shelf's length and half of its width, in centimeters.
pub fn half_size(shelf: Shelf) -> (F64, F64) {
  (F64(shelf.half_length) / 10.0, F64(shelf.half_width) / 10.0)
}

// The colored rectangle is exactly the outline that the rules check, and nothing solid is outside
// it.
pub view Rack(shelf: Shelf) {
  (long, wide) = half_size(shelf)

  <rect class="outline" x={-long} y={-wide} width={2.0 * long} height={2.0 * wide} rx="3"/>
  for i, x in [7.0 - long, 27.0] key i {
    <rect class="crate" x={x} y={7.0 - wide} width={long - 34.0} height={wide - 2.0} rx="2"/>
    <rect class="crate pale" x={x + 2.0} y="8" width={long - 38.0} height={wide - 15.0} rx="2"/>
  }
  <rect class="lamp" x={long - 4.0} y={10.0 - wide} width="4" height={2.0 * wide - 20.0}/>
}

// A headlight, and wheel tracks that are as long as a second and a half of travel.
pub view Wake(shelf: Shelf) {
  (long, wide) = half_size(shelf)
  length = speed(shelf) * 150.0

  <path fill="url(#beam)" d="M {long} {8.0 - wide} l 90 -18 v {2.0 * wide + 20.0} l -90 -18 Z"/>
  for side in [-26, 18] {
    <rect fill="url(#tracks)" x={-long - length} y={side} width={length} height="8"/>
  }
}

// A letter stays upright, so it's placed in the picture's own units.
pub view Letter(index: Size, at: Point) {
  <text class="letter" x={at.x.to_fixed(1)} y={at.y.to_fixed(1)}>{letter(index)}</text>
}
