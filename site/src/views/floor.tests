// The margin has to be visible, so these look at the pixels that Chromium paints, whichever element
// or style they come from. test/floor_pixels.sh runs them.
import test_tabs { BoundingBox, BrowserTab, browser_only, css, wait }
import ../helpers/player { begin, call, skip_to_last_scene }
import ../helpers/reading { time_drawn }
import ../helpers/screenshots { Picture, Screenshots }
import ../rules/plan { scene_of }
import ../rules/scene { Scene }

with test_tabs, Screenshots = process("../host/screenshots.py")

// The bare floor is a dark blue, and a headlight or a wheel track only makes it grayer. `brightest`
// is the most blue that it may have. Every paint has more, and a crate or a dark line has too
// little.
fn is_floor(rgb: [u8], brightest: Int) -> Bool {
  (red, green, blue) = (Int(rgb[0]), Int(rgb[1]), Int(rgb[2]))
  max(red, green) <= blue + 8 and 32 <= blue <= brightest
}

const brightest_bare = 100
const brightest_lit = 150

// An outline that the rules checked, in meters.
data Outline { center: Point, ahead: Point, half_length: F64, half_width: F64 }

fn outline_of(shelf: Shelf, time: Int) -> Outline {
  facing = Point.of(shelf.facing)
  Outline {
    center: Point.of(shelf.center_at(time)),
    ahead: facing / facing.length(),
    half_length: F64(shelf.half_length) * facing.length(),
    half_width: F64(shelf.half_width) * facing.length(),
  }
}

// This is negative inside the outline.
fn Outline.distance_to(self, spot: Point) -> F64 {
  offset = spot - @center
  across = Point { x: -@ahead.y, y: @ahead.x }
  max(offset.dot(@ahead).abs() - @half_length, offset.dot(across).abs() - @half_width)
}

// A chosen shelf has a thin ring, 31 to 37 cm further out than its ends, and the floor inside that
// is only tinted.
fn Outline.ring_explains(self, spot: Point, rgb: [u8], blur: F64) -> Bool {
  beyond = (spot - @center).length() - @half_length - 0.34
  beyond.abs() <= 0.03 + blur or (beyond < 0.0 and rgb.all(level => 16 <= level <= 115))
}

// Where the floor is in a screenshot. Chromium paints an SVG from the nearest whole CSS pixel.
fn floor_in(picture: Picture, tab: BrowserTab) -> BoundingBox {
  ratio = F64(picture.width) / tab.bounding_box(css("html")).width
  svg = tab.bounding_box(css(".picture"))
  floor = tab.bounding_box(css(".floor rect:last-of-type"))
  BoundingBox {
    x: (floor.x - svg.x + svg.x.round()) * ratio,
    y: (floor.y - svg.y + svg.y.round()) * ratio,
    width: floor.width * ratio,
    height: floor.height * ratio,
  }
}

// Where a pixel's middle is on the floor of 20 by 14 meters, which is turned on a phone.
fn spot_at(floor: BoundingBox, x: Int, y: Int) -> Point {
  right = (F64(x) + 0.5 - floor.x) / floor.width
  down = (F64(y) + 0.5 - floor.y) / floor.height
  if floor.width > floor.height {
    Point { x: 20.0 * right, y: 14.0 * down }
  } else {
    Point { x: 20.0 * down, y: 14.0 * (1.0 - right) }
  }
}

// The rows or the columns that are clear of the curb.
fn inner_pixels(start: F64, length: F64) -> List<Int> {
  List.filled_by(length.to_int_clamped(4, 4000) - 4, i => start.to_int_clamped() + 2 + i)
}

// How many pixels are covered outside every outline, and how many are bare just inside one.
data Flaws { covered: Int = 0, bare: Int = 0 }

// The screenshot is left in tmp/screenshots, under this name.
fn flaws(tab: BrowserTab, name: Str, scene: Scene, brightest: Int, chosen: [Int] = []) -> Flaws {
  time = time_drawn(tab, scene)
  outlines = scene.shelves.map(shelf => outline_of(shelf, time))
  tab.screenshot(name)
  picture = Screenshots.read(name)
  floor = floor_in(picture, tab)

  // A pixel that's within its own width of an edge may be a mix of both sides.
  blur = 20.0 / max(floor.width, floor.height)
  expect blur < 0.025

  var found = Flaws {}, rim_pixels = 0
  for y in inner_pixels(floor.y, floor.height) {
    for x in inner_pixels(floor.x, floor.width) {
      (spot, at) = (spot_at(floor, x, y), 3 * (y * picture.width + x))
      rgb = picture.rgb[at..at + 3]
      var distance = 100.0
      for outline in outlines { distance = min(distance, outline.distance_to(spot)) }

      if -2.0 * blur < distance < -blur {
        rim_pixels += 1
        if is_floor(rgb, brightest) { found.bare += 1 }
      } else if distance > blur and not is_floor(rgb, brightest) {
        if not chosen.any(i => outlines[i].ring_explains(spot, rgb, blur)) { found.covered += 1 }
      }
    }
  }

  expect rim_pixels > 100 * outlines.size
  found
}

// Shift 7's last scene has ten shelves, of both sizes, and the narrowest gaps.
test "moving shelves fill their outlines, and the floor shows everywhere else" {
  browser_only()
  set_time_limit(180s)
  (screen, width, height, ratio) = each(("desktop", 1280, 800, 1.0), ("phone", 390, 760, 2.0))
  tab = begin(7, frame_rate: 4)
  tab.resize(width, height, pixel_ratio: ratio)
  skip_to_last_scene(tab)
  scene = scene_of(7, 8)
  wait(7s)

  expect flaws(tab, "moving-{screen}", scene, brightest_lit) == Flaws {}
}

test "the gaps still show through the rings of a call, once the lights are out" {
  browser_only()
  set_time_limit(180s)
  tab = begin(7, frame_rate: 4)
  skip_to_last_scene(tab)
  scene = scene_of(7, 8)
  wait(7500ms)
  (first, second) = (scene.answer.low, scene.answer.high)
  call(tab, (first, second))
  wait(750ms)

  expect flaws(tab, "braking", scene, brightest_bare, chosen: [first, second]) == Flaws {}
}
