// Once a replay has opened, every letter can be read, and plainly belongs to its shelf.
import test_tabs { BoundingBox, BrowserTab, css, wait }
import ./helpers/player {
  begin, begin_side_on_lopsided, call, end_scene, move_on, skip_to_last_scene, wait_for_replay,
}
import ./helpers/speaker { FakeSpeaker }
import ./helpers/stored { store_side_on_lopsided }
import ./rules/point { Point }
import ./sound { Speaker }

with test_tabs, Speaker = FakeSpeaker {}

test "no letter covers another, on a desktop or a phone" {
  set_time_limit(180s)
  (width, height) = each((1280, 800), (390, 800))
  tab = begin(2027, frame_rate: 4)
  tab.resize(width, height)
  skip_to_last_scene(tab)
  wait(3s)
  call(tab, (0, 1))
  wait_for_replay(tab)
  boxes = tab.bounding_boxes(css(".flag"))

  expect boxes.size == 10
  for box in boxes { expect boxes.count(other => box.overlaps(other)) == 1 }
}

fn middle(box: BoundingBox) -> Point {
  Point { x: box.x + box.width / 2.0, y: box.y + box.height / 2.0 }
}

fn holds(box: BoundingBox, point: Point) -> Bool {
  box.x - 1.0 <= point.x <= box.x + box.width + 1.0
    and box.y - 1.0 <= point.y <= box.y + box.height + 1.0
}

// `owners` selects what the letters name, which is the tubes' feet or, from above, the shelves.
fn expect_plain_letters(tab: BrowserTab, owners: Str) {
  homes = tab.bounding_boxes(css(owners)).map(middle)
  discs = tab.bounding_boxes(css(".flag circle"))
  letters = tab.bounding_boxes(css(".flag .letter"))
  picture = tab.bounding_box(css(".picture"))

  // A phone shows only these two tags, and the others have no box to measure.
  tags = tab.bounding_boxes(
    css(if picture.width < 700.0 { ".tag:is(.lit, .collision)" } else { ".tag" })
  )
  expect discs.size == homes.size and letters.size == homes.size

  for i, disc in discs {
    expect (middle(letters[i]) - middle(disc)).length() < 1.5 and holds(picture, middle(disc))
    expect (discs + tags).count(other => disc.overlaps(other)) == 1

    // It sits on nothing that's another's, and is on its own or tied to it by a short line.
    distances = homes.map(home => (home - middle(disc)).length() / disc.width)
    expect distances.size.all_below(other => other == i or distances[other] > 0.5)
    expect distances[i] < 3.0
    if distances[i] > 0.5 {
      stems = tab.bounding_boxes(css(".stem"))
      expect stems.any(stem => holds(stem, homes[i]) and holds(stem, middle(disc)))
    }
  }

  for tag in tags { expect holds(picture, middle(tag)) }
}

test "the letters stay plain from every side, and from above at any moment" {
  set_time_limit(300s)
  (shift, width, height) = each((2027, 1280, 800), (2027, 390, 800), (7, 390, 800), (12, 1280, 800))
  tab = begin(shift, frame_rate: 4)
  tab.resize(width, height)
  skip_to_last_scene(tab)
  call(tab, (0, 1))
  wait_for_replay(tab)
  for _ in 0..12 {
    expect_plain_letters(tab, ".foot")
    tab.click("Turn left")
    wait(1500ms)
  }

  // The answer's two shelves are on the very same spot when they meet.
  tab.click("Flatten")
  tab.click(css(".findings .collision"))
  wait(2s)
  expect_plain_letters(tab, ".outline")
  for time in 0..=12_000 by 1500 {
    tab.type("Time", "{time}")
    expect_plain_letters(tab, ".outline")
  }
}

test "a look-alike's extra tag covers no letter and no other tag" {
  set_time_limit(300s)
  tab = begin_side_on_lopsided(9)
  tab.resize(1280, 800)
  var most_tags = 0
  for _ in 0..6 {
    end_scene(tab, :wrong)
    wait_for_replay(tab)
    expect_plain_letters(tab, ".foot")
    tags = tab.bounding_boxes(css(".tag"))
    expect tags.all(tag => tags.count(other => tag.overlaps(other)) == 1)
    most_tags = max(most_tags, tags.size)

    // The wrong call has lowered the level.
    store_side_on_lopsided(tab, 9)
    move_on(tab)
  }

  expect most_tags == 7
}
