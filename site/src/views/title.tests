import test_tabs { open_blank_tab, open_tab, wait }
import ../helpers/reading { centers, text_of }
import ../helpers/stored { store_history }
import ../rules/plan { scene_of }
import ../rules/point { Point }

with test_tabs

test "the first screen shows a scene in motion, and Enter starts the shift" {
  tab = open_tab("/")
  before = centers(tab)
  wait(1s)
  expect before.size == 7 and centers(tab) != before and text_of(tab, ".score") == ""
  tab.press("enter")

  expect text_of(tab, ".announcement strong") == "Scene 1"
}

test "the scene stands still for someone who has asked for less motion" {
  tab = open_blank_tab()
  tab.set_reduced_motion(true)
  tab.visit("/")
  before = centers(tab)
  wait(1s)

  expect before.size == 7 and centers(tab) == before
}

test "a returning player sees their best score" {
  tab = open_blank_tab()
  store_history(tab, `{"best_score":5120,"shifts":[]}`)
  tab.visit("/")

  expect text_of(tab, ".score") == "Your best 5,120"
}

test "a link names its shift, and a broken one gives an ordinary start" {
  expect open_tab("/?shift=7").is_visible("Start shift 7")
  for broken in ["", "-1", "1000000", "seven", "99999999999999999999"] {
    expect open_tab("/?shift={broken}").is_visible("Start a shift")
  }
}

test "the first screen doesn't give away a scene of the shift that it starts" {
  tab = open_blank_tab()
  tab.set_reduced_motion(true)
  tab.visit("/?shift=41")
  scene = scene_of(41, 4)
  meeting = Point.of(scene.shelves[scene.answer.low].center_at(scene.meeting_time)) * 100.0

  expect centers(tab).size == 7 and centers(tab).all(center => (center - meeting).length() > 1.0)
}
