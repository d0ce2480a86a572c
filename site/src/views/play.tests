import random
import test_tabs { BrowserTab, css, open_blank_tab, wait }
import ../helpers/player { begin, name, skip_to_last_scene, wait_for_shelves }
import ../helpers/reading { centers, numbers, text_of, time_drawn }
import ../rules/approach { corners }
import ../rules/pair { all_pairs }
import ../rules/plan { scene_of }

with test_tabs

test "a shelf can be held and let go by a tap, its button or its letter" {
  tab = begin(7)
  tab.click(css(".shelf.paint-2"))
  expect text_of(tab, "h2") == "Which will C meet?" and tab.count(css(".paint-2 .ring")) == 1
  expect text_of(tab, ".keypad [aria-pressed=true]") == "C"
  tab.click("Shelf C")
  expect text_of(tab, "h2") == "Which two will meet?" and tab.count(css(".ring")) == 0
  tab.key_down("d")
  tab.key_repeat("d")
  tab.key_up("d")
  expect text_of(tab, "h2") == "Which will D meet?"
  tab.press("escape")
  expect text_of(tab, "h2") == "Which two will meet?"
}

test "other keys and the right button choose nothing" {
  tab = begin(7)
  for key in ["e", "ctrl+a", "1"] { tab.press(key) }
  tab.right_click(css(".shelf.paint-0"))

  expect text_of(tab, "h2") == "Which two will meet?"
}

test "a press on a shelf's corner takes that shelf, even within reach of another" {
  set_time_limit(180s)
  tab = begin(12, frame_rate: 4)

  // This moves the test to Chromium, which knows what's on top.
  expect tab.bounding_box(css(".picture")).width > 800.0
  skip_to_last_scene(tab)
  wait(4750ms)

  // D is now brushing past I, which is drawn later and whose center is within reach.
  scene = scene_of(12, 8)
  corner = corners(scene.shelves[3], time_drawn(tab, scene))[1] * 100.0
  spot = centers(tab)[3].toward(corner, 0.9)
  expect (spot - centers(tab)[8]).length() < 110.0
  tab.point_at(css(".picture"), 20.0 + spot.x / 2.0, 20.0 + spot.y / 2.0)
  tab.pointer_down()

  expect text_of(tab, "h2") == "Which will D meet?"
}

test "a press that just misses a shelf's corner takes that shelf, and not one that's further off" {
  set_time_limit(180s)
  tab = begin(12, frame_rate: 4)
  skip_to_last_scene(tab)
  wait(4750ms)

  // This is 3 cm off D's corner, and over 40 cm from any part of I.
  scene = scene_of(12, 8)
  corner = corners(scene.shelves[3], time_drawn(tab, scene))[1] * 100.0
  spot = centers(tab)[3].toward(corner, 1.04)
  tab.point_at(css(".picture"), 20.0 + spot.x / 2.0, 20.0 + spot.y / 2.0)
  tab.pointer_down()

  expect text_of(tab, "h2") == "Which will D meet?"
}

test "on a phone the floor is turned, and a finger only has to land near a shelf" {
  set_time_limit(120s)
  tab = open_blank_tab()
  tab.resize(390, 760)
  tab.add_touch_screen()
  tab.visit("/?shift=7")
  tab.set_frame_rate(4)
  tab.tap("Start shift 7")
  wait_for_shelves(tab)
  expect tab.attribute(css(".picture"), "viewBox") == "0 0 740 1040"

  // C starts at (590, 767) in the turned picture, so this is half a meter outside its outline.
  tab.finger_down(css(".picture"), 590.0, 812.0)
  tab.finger_up()
  expect text_of(tab, "h2") == "Which will C meet?"
  tab.tap(css(".shelf.paint-3"))
  wait(4750ms)

  expect tab.has_text(css(".verdict"), "Spotted!") and not tab.overflows_horizontally(css("html"))
  next = tab.bounding_box("Next scene")
  expect next.y + next.height <= 760.0
}

// A shelf as the page draws it, in centimeters.
data Drawn { center: Point, ahead: Point, half_length: F64, half_width: F64 }

fn drawn_shelves(tab: BrowserTab) -> List<Drawn> {
  List.filled_by(tab.count(css(".shelf")), index => {
    shelf = ".shelf.paint-{index}"
    matrix = numbers(tab, shelf, "transform")
    Drawn {
      center: Point { x: matrix[4], y: matrix[5] },
      ahead: Point { x: matrix[0], y: matrix[1] },
      half_length: numbers(tab, "{shelf} .outline", "width")[0] / 2.0,
      half_width: numbers(tab, "{shelf} .outline", "height")[0] / 2.0,
    }
  })
}

fn Drawn.distance_to(self, spot: Point) -> F64 {
  offset = spot - @center
  along = offset.dot(@ahead).abs() - @half_length
  across = offset.dot(Point { x: -@ahead.y, y: @ahead.x }).abs() - @half_width
  Point { x: max(along, 0.0), y: max(across, 0.0) }.length()
}

// Presses a spot of the floor and lets go again, and returns what the page said in between.
fn prompt_after_pressing(tab: BrowserTab, spot: Point) -> Text {
  floor = numbers(tab, ".floor", "transform")
  tab.point_at(
    css(".picture"),
    floor[0] * spot.x + floor[2] * spot.y + floor[4],
    floor[1] * spot.x + floor[3] * spot.y + floor[5],
  )
  tab.pointer_down()
  tab.pointer_up()
  said = text_of(tab, "h2")
  tab.press("escape")
  said
}

// Twice anywhere near each shelf, and six times in each of the narrow gaps between two.
fn places_to_press(shelves: [Drawn]) -> List<(Point, F64)> {
  var places = shelves.flat_map(shelf => List.filled(2, (shelf.center, 260.0)))
  for pair in all_pairs(shelves.size) {
    (a, b) = (shelves[pair.low].center, shelves[pair.high].center)
    if (a - b).length() < 210.0 { places.append(List.filled(6, (a.toward(b, 0.5), 60.0))) }
  }

  places
}

fn press_all_round_the_shelves(tab: BrowserTab, seed: Int) {
  shelves = drawn_shelves(tab)
  var rng = random.new(seed), in_a_crowd = 0, out_of_reach = 0
  for (around, spread) in places_to_press(shelves) {
    spot = around + Point { x: rng.float() - 0.5, y: rng.float() - 0.5 } * spread
    to_centers =
      shelves.map(shelf => (spot - shelf.center).length()).sorted_by(it => it.ordered_bits())
    to_outlines = shelves.map(shelf => shelf.distance_to(spot))
    ranked = to_outlines.sorted_by(it => it.ordered_bits())

    // A pixel is 5 cm on the phone, so anything closer than that is a tie.
    if (to_centers[0] - 120.0).abs() < 5.0 or ranked[1] - ranked[0] < 5.0 { continue }
    if to_centers[0] > 120.0 {
      out_of_reach += 1
      expect prompt_after_pressing(tab, spot) == "Which two will meet?"
    } else {
      if ranked[0] > 0.0 and to_centers[1] < 120.0 { in_a_crowd += 1 }
      nearest = to_outlines.find(ranked[0]) else panic("it came from this list")
      expect prompt_after_pressing(tab, spot) == "Which will {name(nearest)} meet?"
    }
  }

  expect in_a_crowd >= 3 and out_of_reach >= 3
}

test "a press within 120 cm of a shelf's center takes the nearest shelf, and any other takes none" {
  set_time_limit(300s)
  tab = begin(12, frame_rate: 4)
  skip_to_last_scene(tab)
  wait(7500ms)

  // The first and the last of these windows leave room on both sides of the drawing.
  for (width, height) in [(1280, 600), (1000, 1000), (360, 640)] {
    tab.resize(width, height)
    press_all_round_the_shelves(tab, width)
  }
}
