// A shift counts only the first time that it's played.
import json
import random
import test_tabs { BrowserTab, css, open_blank_tab, open_tab, wait }
import ./player { FakeSpeaker, begin, call, move_on, text_of, wait_for_shelves }
import ./rules/history { History }
import ./rules/plan { scene_of }
import ./sound { Speaker }

with test_tabs, Speaker = FakeSpeaker {}

const history_key = "which-shelves-will-meet.history"

// The best score that's saved, and the number of shifts.
fn record(tab: BrowserTab) -> (Int, Int) {
  text = tab.stored(:local, history_key) else return (0, 0)
  history = json.try_decode<History>(text) else panic("the history can't be read")
  (history.best_score, history.shifts.size)
}

// Makes the right call in a scene that's about to begin, this long into it. Scenes count from 1.
fn spot(tab: BrowserTab, shift: Int, scene: Int, time: Duration) {
  answer = scene_of(shift, scene - 1).answer
  wait_for_shelves(tab)
  wait(time)
  call(tab, (answer.low, answer.high))
}

// Goes on from the first scene's end to the last call.
fn spot_the_rest(tab: BrowserTab, shift: Int, time: Duration) {
  for scene in 2..=9 {
    move_on(tab)
    spot(tab, shift, scene, time)
  }
}

// Opens the shift's link in a new tab, and plays it to its summary.
fn spot_all(shift: Int, time: Duration) -> BrowserTab {
  tab = begin(shift, frame_rate: 4)
  spot(tab, shift, 1, time)
  spot_the_rest(tab, shift, time)
  move_on(tab)
  tab
}

fn best_shown(tab: BrowserTab) -> Text { text_of(tab, ".figures div:last-child *") }

test "a shift that's played again from memory leaves the record for an honest one to beat" {
  set_time_limit(300s)
  expect text_of(spot_all(7, 4s), "h2") == "4,950 points"

  repeat = spot_all(7, 1s)
  expect text_of(repeat, "h2") == "7,983 points"
  expect best_shown(repeat) == "Your best | 4,950" and record(repeat) == (4950, 1)

  honest = spot_all(8, 2s)
  expect best_shown(honest) == "New best! | 6,975" and honest.is_visible("Last 2 shifts")
}

// A tab that's open on a shift's link. `is_first` is none until its first scene has ended.
data Play { tab: BrowserTab, shift: Int, is_first: Bool? = none, score: Int = 0 }

test "however plays overlap or are left, just the first of each shift counts, if it's finished" {
  set_time_limit(300s)
  var rng = random.new(each(0..4)), plays = List<Play>(), seen = Set<Int>(), expected = (0, 0)
  watcher = open_blank_tab()

  for _ in 0..24 {
    if plays.size < 3 {
      shift = 7 + rng.below(4)
      plays.push(Play { tab: open_tab("/?shift={shift}"), shift })
      plays[plays.size - 1].tab.set_frame_rate(4)
    }

    var play = plays.swap_remove(rng.below(plays.size))
    (tab, is_left) = (play.tab, rng.below(5) == 0)
    (time, points) = [(0ms, 1000), (250ms, 971), (500ms, 943)][rng.below(3)]
    if play.is_first is none {
      tab.click(css("button.primary"))
      if is_left {
        wait(3s)
        tab.close()
        continue
      }

      if rng.below(3) == 0 {
        wait(10s)
      } else {
        spot(tab, play.shift, 1, time)
        play.score = points
      }

      play.is_first = not seen.has(play.shift)
      seen.add(play.shift)
      plays.push(play)
    } else {
      if not is_left {
        spot_the_rest(tab, play.shift, time)
        if play.is_first == true {
          expected = (max(expected.0, play.score + 8 * points), expected.1 + 1)
        }
      }

      tab.close()
    }

    expect record(watcher) == expected
  }
}
