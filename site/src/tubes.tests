// The replay has to show each shelf's tube, path and letter, so this looks at the pixels that
// Chromium paints. test/tube_pixels.sh runs it.
import test_tabs { BrowserTab, browser_only, css, wait }
import ./helpers/player { begin, call, skip_to_last_scene, wait_for_replay }
import ./helpers/reading { numbers }
import ./helpers/screenshots { Picture, Screenshots }
import ./rules/point { Point }

with test_tabs, Screenshots = process("host/screenshots.py")

// A color, by how far each part of it is from the page's background.
data Tint { red: F64, green: F64, blue: F64 }
Tint is vector

fn Tint.dot(self, other: Tint) -> F64 {
  @red * other.red + @green * other.green + @blue * other.blue
}

fn Tint.strength(self) -> F64 { @dot(self).sqrt() }

// Whether this has at least so much of the paint's hue, and little of any other.
fn Tint.shows(self, paint: Tint, least: F64) -> Bool {
  @strength() >= least and @dot(paint) >= 0.97 * @strength() * paint.strength()
}

// A screenshot, and where the picture's own units fall in it.
data Shot { picture: Picture, origin: Point, zoom: F64 }

fn shoot(tab: BrowserTab, name: Str) -> Shot {
  tab.screenshot(name)
  picture = Screenshots.read(name)
  [_, _, width, height] =
    numbers(tab, ".picture", "viewBox") else panic("a viewBox has four numbers")
  svg = tab.bounding_box(css(".picture"))
  ratio = F64(picture.width) / tab.bounding_box(css("html")).width
  zoom = min(svg.width / width, svg.height / height)
  origin = Point {
    x: svg.x + (svg.width - width * zoom) / 2.0,
    y: svg.y + (svg.height - height * zoom) / 2.0,
  }

  Shot { picture, origin: origin * ratio, zoom: zoom * ratio }
}

fn Shot.tint_at(self, spot: Point) -> Tint {
  pixel = @origin + spot * @zoom
  at = 3 * (pixel.y.to_int_clamped() * @picture.width + pixel.x.to_int_clamped())
  rgb = @picture.rgb[at..at + 3]
  Tint { red: F64(rgb[0]) - 13.0, green: F64(rgb[1]) - 19.0, blue: F64(rgb[2]) - 28.0 }
}

// The tints in a square round a spot, one for each unit.
fn Shot.tints_near(self, spot: Point, reach: Int) -> List<Tint> {
  side = 2 * reach + 1
  List.filled_by(
    side * side,
    i => @tint_at(spot + Point { x: F64(i % side - reach), y: F64(i / side - reach) }),
  )
}

fn points_of(tab: BrowserTab, selector: Str) -> List<Point> {
  numbers(tab, selector, "points").chunks(2).map(pair => Point { x: pair[0], y: pair[1] })
}

// The percentage of the spots along a line that pass the test.
fn share_of(from: Point, to: Point, passes: fn(Point) -> Bool) -> Int {
  List.filled_by(100, i => from.toward(to, F64(i) / 100.0)).count(passes)
}

// Returns the color of the letter's disc, which has to have dark ink on it and nothing over it.
fn read_letter(tab: BrowserTab, shot: Shot, index: Int) -> Tint {
  [x, y, radius] = ["cx", "cy", "r"].map(it => numbers(tab, ".flag.paint-{index} circle", it)[0])
    else panic("three numbers")
  paint = shot.tint_at(Point { x: x - radius + 3.0, y })
  face = shot.tints_near(Point { x, y }, 10)
  inked = face.count(tint => tint.strength() < 0.3 * paint.strength())
  bare = face.count(tint => tint.shows(paint, 0.3 * paint.strength()))

  expect paint.strength() > 150.0 and inked >= 30 and bare >= 150 and inked + bare == face.size
  paint
}

// Other tubes cross in front of this one, so each part only has to show for much of its length.
fn expect_tube(tab: BrowserTab, shot: Shot, index: Int, paint: Tint) {
  for (part, reach, least) in [("spine", 1, 70), ("path", 2, 50)] {
    line = points_of(tab, ".paint-{index} .{part}")
    seen = share_of(line[0], line[1], spot => {
      shot.tints_near(spot, reach).any(tint => tint.shows(paint, 120.0))
    })

    expect seen >= least
  }

  // The walls are faint, and are looked for to either side of the spine.
  spine = points_of(tab, ".paint-{index} .spine")
  starts = points_of(tab, ".paint-{index} .foot")
    .map(corner => spine[0].toward(corner, 0.7))
    .filter(start => (start.x - spine[0].x).abs() >= 6.0)
  seen = starts.map(start => {
    share_of(start, start + spine[1] - spine[0], spot => shot.tint_at(spot).shows(paint, 12.0))
  })

  expect (seen.max() else 0) >= 45
}

// How bright a strip up the middle of a tube is. Whatever crosses it adds light, so this is the
// lower quartile.
fn brightness(tab: BrowserTab, shot: Shot, index: Int) -> F64 {
  spine = points_of(tab, ".paint-{index} .spine")
  along = spine[1] - spine[0]
  across = Point { x: -along.y, y: along.x } / along.length()
  var strengths = List<F64>()
  for step in 0..100 {
    for offset in -8..=8 {
      spot = spine[0] + along * (F64(step) / 100.0) + across * F64(offset)
      strengths.push(shot.tint_at(spot).strength())
    }
  }

  strengths.sorted_by(it => it.ordered_bits())[strengths.size / 4]
}

test "all ten tubes can be seen, each in the color of a letter that can be read" {
  browser_only()
  set_time_limit(180s)
  (screen, width, ratio) = each(("desktop", 1280, 1.0), ("phone", 390, 2.0))
  tab = begin(2027, frame_rate: 4)
  tab.resize(width, 800, pixel_ratio: ratio)
  skip_to_last_scene(tab)
  wait(3s)
  call(tab, (0, 1))
  wait_for_replay(tab)
  shot = shoot(tab, "tubes-{screen}")

  for index in 0..10 { expect_tube(tab, shot, index, read_letter(tab, shot, index)) }

  // The answer is A and I, whose paints are equally strong. Only A was called.
  expect (brightness(tab, shot, 8) / brightness(tab, shot, 0)).is_near(1.0, 0.15)
}
