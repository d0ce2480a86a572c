import test_tabs { open_blank_tab, open_tab, wait }
import ../player { centers, text_of }

with test_tabs

test "the first screen shows a scene in motion, and Enter starts the shift" {
  tab = open_tab("/")
  before = centers(tab)
  wait(1s)
  expect before.size == 7 and centers(tab) != before and text_of(tab, ".score") == ""
  tab.press("enter")

  expect text_of(tab, ".announcement strong") == "Scene 1"
}

test "the scene stands still for someone who has asked for less motion" {
  tab = open_blank_tab()
  tab.set_reduced_motion(true)
  tab.visit("/")
  before = centers(tab)
  wait(1s)

  expect before.size == 7 and centers(tab) == before
}

test "a returning player sees their best score" {
  tab = open_blank_tab()
  tab.store(:local, "which-shelves-will-meet.history", `{"best_score":5120,"shifts":[]}`)
  tab.visit("/")

  expect text_of(tab, ".score") == "Your best 5,120"
}
