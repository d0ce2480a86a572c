import random
import test_tabs { BrowserTab, css, wait }
import ../helpers/player { begin, name, skip_to_last_scene }
import ../helpers/reading { numbers, text_of }
import ../rules/pair { all_pairs }

with test_tabs

// A shelf as the page draws it, in centimeters.
data Drawn { center: Point, ahead: Point, half_length: F64, half_width: F64 }

fn drawn_shelves(tab: BrowserTab) -> List<Drawn> {
  List.filled_by(tab.count(css(".shelf")), index => {
    shelf = ".shelf.paint-{index}"
    matrix = numbers(tab, shelf, "transform")
    Drawn {
      center: Point { x: matrix[4], y: matrix[5] },
      ahead: Point { x: matrix[0], y: matrix[1] },
      half_length: numbers(tab, "{shelf} .outline", "width")[0] / 2.0,
      half_width: numbers(tab, "{shelf} .outline", "height")[0] / 2.0,
    }
  })
}

fn Drawn.distance_to(self, spot: Point) -> F64 {
  offset = spot - @center
  along = offset.dot(@ahead).abs() - @half_length
  across = offset.dot(Point { x: -@ahead.y, y: @ahead.x }).abs() - @half_width
  Point { x: max(along, 0.0), y: max(across, 0.0) }.length()
}

// Presses a spot of the floor and lets go again, and returns what the page said in between.
fn prompt_after_pressing(tab: BrowserTab, spot: Point) -> Text {
  floor = numbers(tab, ".floor", "transform")
  tab.point_at(
    css(".picture"),
    floor[0] * spot.x + floor[2] * spot.y + floor[4],
    floor[1] * spot.x + floor[3] * spot.y + floor[5],
  )
  tab.pointer_down()
  tab.pointer_up()
  said = text_of(tab, "h2")
  tab.press("escape")
  said
}

// Twice anywhere near each shelf, and six times in each of the narrow gaps between two.
fn places_to_press(shelves: [Drawn]) -> List<(Point, F64)> {
  var places = shelves.flat_map(shelf => List.filled(2, (shelf.center, 260.0)))
  for pair in all_pairs(shelves.size) {
    (a, b) = (shelves[pair.low].center, shelves[pair.high].center)
    if (a - b).length() < 210.0 { places.append(List.filled(6, (a.toward(b, 0.5), 60.0))) }
  }

  places
}

fn press_all_round_the_shelves(tab: BrowserTab, seed: Int) {
  shelves = drawn_shelves(tab)
  var rng = random.new(seed), in_a_crowd = 0, out_of_reach = 0
  for (around, spread) in places_to_press(shelves) {
    spot = around + Point { x: rng.float() - 0.5, y: rng.float() - 0.5 } * spread
    to_centers =
      shelves.map(shelf => (spot - shelf.center).length()).sorted_by(it => it.ordered_bits())
    to_outlines = shelves.map(shelf => shelf.distance_to(spot))
    ranked = to_outlines.sorted_by(it => it.ordered_bits())

    // A pixel is 5 cm on the phone, so anything closer than that is a tie.
    if (to_centers[0] - 120.0).abs() < 5.0 or ranked[1] - ranked[0] < 5.0 { continue }
    if to_centers[0] > 120.0 {
      out_of_reach += 1
      expect prompt_after_pressing(tab, spot) == "Which two will meet?"
    } else {
      if ranked[0] > 0.0 and to_centers[1] < 120.0 { in_a_crowd += 1 }
      nearest = to_outlines.find(ranked[0]) else panic("it came from this list")
      expect prompt_after_pressing(tab, spot) == "Which will {name(nearest)} meet?"
    }
  }

  expect in_a_crowd >= 3 and out_of_reach >= 3
}

test "a press within 120 cm of a shelf's center takes the nearest shelf, and any other takes none" {
  set_time_limit(300s)
  tab = begin(12, frame_rate: 4)
  skip_to_last_scene(tab)
  wait(7500ms)

  // The first and the last of these windows leave room on both sides of the drawing.
  for (width, height) in [(1280, 600), (1000, 1000), (360, 640)] {
    tab.resize(width, height)
    press_all_round_the_shelves(tab, width)
  }
}
