// Maps the floor, and time above it, onto the picture. During play the camera looks straight down.
// For the replay it tips over, and each moment becomes a copy of the floor at its own height.
import math { pi }
import ./point { Point }
import ./vector { Vector }
import ./warehouse

// The picture's two sides, and how many of its units make a meter when it's seen from above.
const long_side = 1040.0
const short_side = 740.0
const overhead_scale = 50.0

const floor_size = Point.of(Vector { x: warehouse.width, y: warehouse.depth })

pub data Camera {
  // On a tall screen the floor gets a quarter turn, so that it fills the width.
  is_upright: Bool = false,
  // From 0, for straight down, to 1, for fully stretched.
  lift: F64 = 0.0,
  // How far the floor has been turned, in degrees. It only takes effect as the camera lifts.
  turn: F64 = 0.0,
  // The moment at the top of the picture.
  span: Int = 1,
}

pub fn Camera.width(self) -> F64 {
  if @is_upright { short_side } else { long_side }
}

pub fn Camera.height(self) -> F64 {
  if @is_upright { long_side } else { short_side }
}

pub fn Camera.size(self) -> Point { Point { x: @width(), y: @height() } }
pub fn Camera.view_box(self) -> Text { "0 0 {@width()} {@height()}" }

// Where a point of the floor is drawn at a given moment.
pub fn Camera.project(self, point: Point, time: Int) -> Point {
  offset = point - floor_size / 2.0
  angle = (if @is_upright { pi / 2.0 } else { 0.0 }) + (@turn * @lift).to_radians()
  across = offset.x * angle.cos() - offset.y * angle.sin()
  toward = offset.x * angle.sin() + offset.y * angle.cos()

  // The floor's diagonal has to fit, however it's turned.
  scale = @eased(overhead_scale, (@width() - 40.0) / floor_size.length())
  ground = @eased(@height() / 2.0, @height() - 175.0)
  rise = @eased(0.0, @height() - 330.0) * F64(time) / F64(@span)

  Point {
    x: @width() / 2.0 + across * scale,
    y: ground + toward * scale * @eased(1.0, 0.33) - rise,
  }
}

// The point of the floor under a pixel of the picture's element, while the camera looks straight
// down. The picture is as large as fits in the element, and in its middle.
pub fn Camera.floor_under(self, pixel: Point, element_size: Point) -> Point {
  zoom = min(element_size.x / @width(), element_size.y / @height())
  offset = (pixel - element_size / 2.0) / (zoom * overhead_scale)

  floor_size / 2.0 + if @is_upright { Point { x: offset.y, y: -offset.x } } else { offset }
}

// An SVG transform under which a drawing in centimeters lies flat at that moment's height.
pub fn Camera.plane(self, time: Int) -> Text {
  origin = @project(Point {}, time)
  east = @project(Point { x: 0.01 }, time) - origin
  south = @project(Point { y: 0.01 }, time) - origin
  numbers = [east.x, east.y, south.x, south.y, origin.x, origin.y]

  "matrix({numbers.map(number => number.to_fixed(5)).join(" ")})"
}

fn Camera.eased(self, overhead: F64, stretched: F64) -> F64 {
  overhead + (stretched - overhead) * @lift
}

// The turn, nearest to the present one, at which a line on the floor lies level in the picture and
// so is seen at its full length.
pub fn Camera.turn_to_face(self, line: Point) -> F64 {
  wanted = (if @is_upright { -90.0 } else { 0.0 }) - line.y.atan2(line.x).to_degrees()
  @turn + (wanted - @turn + 90.0).floor_mod(180.0) - 90.0
}

pub fn floor_corners() -> List<Point> {
  [Point {}, Point { x: floor_size.x }, floor_size, Point { y: floor_size.y }]
}
