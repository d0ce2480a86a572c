// Once a replay has opened, every letter can be read, and plainly belongs to its shelf.
import test_tabs { css, wait }
import ./layout { overlap }
import ./player { FakeSpeaker, begin, call, skip_to_last_scene, wait_for_replay }
import ./sound { Speaker }

with test_tabs, Speaker = FakeSpeaker {}

test "no letter covers another, on a desktop or a phone" {
  set_time_limit(180s)
  (width, height) = each((1280, 800), (390, 800))
  tab = begin(2027, frame_rate: 4)
  tab.resize(width, height)
  skip_to_last_scene(tab)
  wait(3s)
  call(tab, (0, 1))
  wait_for_replay(tab)
  boxes = tab.bounding_boxes(css(".flag"))

  expect boxes.size == 10
  for box in boxes { expect boxes.count(other => overlap(box, other)) == 1 }
}
