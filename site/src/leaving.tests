// When the browser asks before the page is left.
import test_tabs { BrowserTab, wait }
import ./helpers/player { begin, call, move_on, wait_for_replay, wait_for_shelves }

with test_tabs

test "a reload doesn't throw away a half-played shift without asking" {
  tab = begin(7)
  call(tab, (2, 3))
  move_on(tab)
  tab.reload()

  expect tab.browser_messages() == ["Leave site?"]
}

// The stages of a shift in order, and whether there's a result that hasn't been saved.
table Stage    | has_unsaved: Bool {
  first_scene  | false
  first_call   | true
  first_replay | true
  last_scene   | true
  last_call    | false
  summary      | false
  new_shift    | false
}

fn go_to(tab: BrowserTab, next: Stage) {
  match next {
    :first_scene => wait(1s)
    :first_call | :last_call => call(tab, (0, 1))
    :first_replay => wait_for_replay(tab)
    :last_scene => for scene in 2..=9 {
      move_on(tab)
      wait_for_shelves(tab)
      if scene < 9 { call(tab, (0, 1)) }
    }
    :summary => move_on(tab)
    :new_shift => tab.click("New shift")
  }
}

test "the browser asks before the page is left just when a result would be lost" {
  set_time_limit(300s)
  last = Stage.all[each(0..Stage.all.size)]
  tab = begin(7, frame_rate: 4)
  for stage in Stage.all[..Int(last) + 1] { go_to(tab, stage) }
  tab.reload()

  expect tab.browser_messages().has("Leave site?") == last.has_unsaved
}
