// A scene is drawn with the courses and the outlines that were checked.
import test_tabs { css, wait }
import ./helpers/player { begin, call, name, the_collision }
import ./helpers/reading { centers, numbers, text_of }
import ./rules/approach { corners }
import ./rules/plan { scene_of }
import ./rules/point { Point }

with test_tabs

test "the one pair that's seen to be on a collision course is the one that scores" {
  tab = begin(7)
  pair = the_collision(tab)
  expect text_of(tab, ".countdown b") == "775 | 6.0 s"
  call(tab, pair)

  expect text_of(tab, "h2") == "You called {name(pair.0)} and {name(pair.1)}"
  expect text_of(tab, ".score b") == "775" and tab.count(css(".lamps .spotted")) == 1
}

test "shelves keep their speed and direction until the deadline, even while one is held" {
  tab = begin(7)
  wait(500ms)
  first = centers(tab)
  wait(1s)
  second = centers(tab)
  tab.click("Shelf B")
  for seconds in 2..=7 {
    wait(1s)
    for i, center in centers(tab) {
      expect (second[i] - first[i]).length() > 45.0
      expect (center - first[i].toward(second[i], F64(seconds))).length() < 0.2
    }
  }
}

test "each shelf is drawn with the outline that was checked" {
  tab = begin(7)
  wait(9s - 300ms)
  for index, shelf in scene_of(7, 0).shelves {
    matrix = numbers(tab, ".shelf.paint-{index}", "transform")
    [x, y, width, height] = ["x", "y", "width", "height"].map(
      side => numbers(tab, ".shelf.paint-{index} .outline", side)[0]
    ) else panic("four sides")
    for i, (u, v) in [(x + width, y), (x + width, y + height), (x, y + height), (x, y)] {
      drawn = Point {
        x: matrix[0] * u + matrix[2] * v + matrix[4],
        y: matrix[1] * u + matrix[3] * v + matrix[5],
      }

      expect (drawn - corners(shelf, 8394)[i] * 100.0).length() < 1.0
    }
  }
}

test "each shelf's wheel tracks trail it by as far as it's seen to go in a second and a half" {
  tab = begin(7)
  before = centers(tab)
  wait(1500ms)
  for index, center in centers(tab) {
    traveled = (center - before[index]).length()
    wake = "g:nth-of-type({index + 1}) > .wake"
    tail = numbers(tab, ".shelf.paint-{index} .outline", "x")[0]
    expect numbers(tab, "g:nth-of-type({index + 1}):has(> .wake)", "transform")
      == numbers(tab, ".shelf.paint-{index}", "transform")
    expect tab.count(css("{wake} rect")) == 2
    for side in ["first", "last"] {
      [x, length] = ["x", "width"].map(it => numbers(tab, "{wake} rect:{side}-of-type", it)[0])
        else panic("two numbers")
      expect length.is_near(traveled, 0.05) and (x + length).is_near(tail, 0.001)
    }
  }
}

test "each letter rides on its own shelf" {
  tab = begin(7)
  wait(3s)
  for index, center in centers(tab) {
    at = ["x", "y"].map(
      axis => tab.attribute(css(".letter", text: name(index)), axis)?.to_float() else 0.0
    )
    expect (Point { x: at[0] - 20.0, y: at[1] - 20.0 } * 2.0 - center).length() < 0.2
  }
}
