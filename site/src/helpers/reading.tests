// Reads back what the page shows.
import test_tabs { BrowserTab, css }
import ../rules/point { Point }
import ../rules/scene { Scene }

pub fn text_of(tab: BrowserTab, selector: Str) -> Text { tab.texts(css(selector)).join(" | ") }

// The numbers in an attribute such as "matrix(1 0 0 1 20 30)" or "10,20 30,40".
pub fn numbers(tab: BrowserTab, selector: Str, attribute: Str) -> List<F64> {
  text = tab.attribute(css(selector), attribute) else panic("{selector} has no {attribute}")
  spaced = text.replace("(", " ").replace(")", " ").replace(",", " ")
  spaced.split(' ').list().filter_map(word => word.to_float())
}

// Where each shelf is drawn, in centimeters.
pub fn centers(tab: BrowserTab) -> List<Point> {
  List.filled_by(tab.count(css(".shelf")), index => {
    matrix = numbers(tab, ".shelf.paint-{index}", "transform")
    Point { x: matrix[4], y: matrix[5] }
  })
}

// How far along their courses the shelves are drawn, in milliseconds. They all have to agree.
pub fn time_drawn(tab: BrowserTab, scene: Scene) -> Int {
  drawn = centers(tab)
  (start, velocity) = (Point.of(scene.shelves[0].start), Point.of(scene.shelves[0].velocity))
  time = ((drawn[0] / 100.0 - start).dot(velocity) / velocity.dot(velocity)).round()

  expect drawn.size == scene.shelves.size
  for index, shelf in scene.shelves {
    wanted = Point.of(shelf.start) + Point.of(shelf.velocity) * time
    expect (drawn[index] - wanted * 100.0).length() < 0.02
  }

  time.to_int_clamped()
}

// The letters of the shelves that are ringed. The keypad has to agree.
pub fn ringed(tab: BrowserTab) -> Text {
  var letters = ""
  for index, letter in ["A", "B", "C", "D"] {
    if tab.count(css(".paint-{index} .ring")) == 1 { letters.add(letter) }
  }

  expect tab.texts(css(".keypad [aria-pressed=true]")).join("") == letters
  letters
}

pub fn best_shown(tab: BrowserTab) -> Text { text_of(tab, ".figures div:last-child *") }

// The first screen's button, and any warning that's beside it.
pub fn offer(tab: BrowserTab) -> Text { text_of(tab, ".title .primary, .title .hint") }
