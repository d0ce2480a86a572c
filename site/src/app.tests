import test_tabs
import ./helpers/player { begin }

with test_tabs

test "nothing that a player does at random makes the page fail" {
  set_time_limit(180s)
  tab = begin(7, frame_rate: 4)
  tab.run_random_steps(150)
}
