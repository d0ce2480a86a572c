// A shift counts only the first time that it's played.
import random
import test_tabs { BrowserTab, css, open_blank_tab, open_tab, wait }
import ./helpers/player {
  Move, begin, call, end_scene, from_memory, move_on, open_link, pick_kind, play, play_shift,
  skip_to_last_scene, spot_the_rest, wait_for_replay, wait_for_shelves,
}
import ./helpers/reading { best_shown, offer, text_of }
import ./helpers/speaker { FakeSpeaker }
import ./helpers/stored {
  best_and_count, seen_numbers, store_history, store_seen, store_unreadable_seen,
}
import ./sound { Speaker }

with test_tabs, Speaker = FakeSpeaker {}

const not_counted = "Played before, so not counted"
const wont_count = "You've seen these scenes, so this won't count."

fn offer_for(shift: Int) -> Text {
  tab = open_link(shift)
  text = offer(tab)
  tab.close()
  text
}

test "a shift that's played again from memory leaves the record for an honest one to beat" {
  set_time_limit(300s)
  first = play_shift(7, from_memory(7, 4s))
  expect text_of(first, "hgroup *") == "Shift 7 is over | 4,950 points"
  expect offer_for(7) == "Play shift 7 again | {wont_count}" and offer_for(8) == "Start shift 8"

  repeat = play_shift(7, from_memory(7, 1s))
  expect text_of(repeat, "hgroup *") == "Shift 7 is over | 7,983 points | {not_counted}"
  expect best_shown(repeat) == "Your best | 4,950" and best_and_count(repeat) == (4950, 1)
  repeat.click("Challenge a friend")
  message = repeat.copied() else panic("nothing was copied")
  expect message.starts_with("I scored 7,983 on a repeat of these nine scenes: http")
    and message.ends_with("/?shift=7")

  honest = play_shift(8, from_memory(8, 2s))
  expect best_shown(honest) == "New best! | 6,975" and honest.is_visible("Last 2 shifts")
}

test "a new best stands through another tab's tie, and gives way to its higher score" {
  set_time_limit(300s)
  expect best_shown(play_shift(6, from_memory(6, 6s))) == "Your best | 2,925"
  first = play_shift(7, from_memory(7, 4s))
  expect best_shown(first) == "New best! | 4,950"

  expect best_shown(play_shift(9, from_memory(9, 4s))) == "Your best | 4,950"
  expect best_shown(first) == "New best! | 4,950"

  expect best_shown(play_shift(8, from_memory(8, 2s))) == "New best! | 6,975"
  expect text_of(first, "h2") == "4,950 points" and best_shown(first) == "Your best | 6,975"
}

test "a shift is remembered once its first scene has ended, even if it's then left" {
  set_time_limit(180s)
  tab = begin(7, frame_rate: 4)
  wait(3s)
  tab.reload()
  tab.click("Start shift 7")
  wait_for_shelves(tab)
  wait(8s)
  expect text_of(tab, "h2") == "The safety brakes are on"
  tab.reload()

  tab.click("Play shift 7 again")
  play(tab, from_memory(7, 4s))
  expect text_of(tab, "hgroup *") == "Shift 7 is over | 4,950 points | {not_counted}"
  expect best_shown(tab) == "Your best | 0" and best_and_count(tab) == (0, 0)
}

test "of two tabs on one shift, the first to end a scene counts, though it finishes last" {
  set_time_limit(180s)
  (one, two) = (open_link(7), open_link(7))
  expect offer(one) == "Start shift 7" and offer(two) == "Start shift 7"
  one.click("Start shift 7")
  end_scene(one, :blind((2, 3), 4s))
  two.click("Play shift 7 again")

  play(two, from_memory(7, 1s))
  expect two.is_visible(not_counted) and best_and_count(two) == (0, 0)
  spot_the_rest(one, 7, 4s)
  move_on(one)
  expect not one.is_visible(not_counted) and best_and_count(one) == (4950, 1)
}

test "a play is a repeat if another tab ends the scene first, though both began it unseen" {
  set_time_limit(120s)
  (one, two) = (begin(7, frame_rate: 4), begin(7, frame_rate: 4))
  call(two, (0, 1))
  call(one, (2, 3))
  spot_the_rest(one, 7, 0s)
  expect best_and_count(one) == (0, 0)
  spot_the_rest(two, 7, 0s)

  expect best_and_count(two) == (8000, 1)
}

test "a tab that missed the news of another's play still doesn't count" {
  set_time_limit(120s)
  tab = begin(7, frame_rate: 4)
  store_seen(tab, [7], is_heard: false)
  call(tab, (2, 3))
  spot_the_rest(tab, 7, 0s)

  expect best_and_count(tab) == (0, 0)
}

test "the 501st shift pushes out the oldest, even if that was just repeated" {
  store_seen(open_blank_tab(), List.filled_by(500, i => i + 1))
  expect offer_for(1) == "Play shift 1 again | {wont_count}"
  for shift in [1, 501] { call(begin(shift, frame_rate: 4), (0, 1)) }

  expect offer_for(1) == "Start shift 1" and offer_for(2) == "Play shift 2 again | {wont_count}"
}

test "two first plays of a forgotten shift both count" {
  set_time_limit(120s)
  one = begin(7, frame_rate: 4)
  call(one, (2, 3))
  store_seen(one, List.filled_by(500, i => i + 8))
  two = begin(7, frame_rate: 4)
  call(two, (2, 3))
  for tab in [one, two] { spot_the_rest(tab, 7, 0s) }

  expect best_and_count(one) == (9000, 2)
}

// What the page saved for shift 7, with every call right at 4 s, before it remembered numbers.
fn old_save() -> Text {
  crossings = [
    (110, 14), (142, 79), (31, 45), (33, 80), (125, 34), (151, 8), (72, 34), (40, 8), (106, 69),
  ]
  judged = crossings.map(
    ((
      degrees,
      gap,
    )) => "\{\"crossing\":\{\"degrees\":{degrees},\"speed_gap\":{gap}},\"mark\":\"spotted\"}"
  )
  "\{\"best_score\":4950,\"shifts\":[[{judged.join(",")}]]}"
}

test "what was saved before numbers were remembered still opens, with none remembered" {
  set_time_limit(180s)
  tab = open_blank_tab()
  store_history(tab, old_save())
  tab.visit("/?shift=7")
  expect text_of(tab, ".score") == "Your best 4,950" and offer(tab) == "Start shift 7"
  tab.close()

  again = play_shift(7, from_memory(7, 2s))
  expect best_shown(again) == "New best! | 6,975" and best_and_count(again) == (6975, 2)
}

test "a first play counts even if the remembered numbers can't be read" {
  set_time_limit(120s)
  store_unreadable_seen(open_blank_tab())
  tab = begin(7, frame_rate: 4)
  call(tab, (2, 3))
  spot_the_rest(tab, 7, 0s)

  expect best_and_count(tab) == (9000, 1) and offer_for(7) == "Play shift 7 again | {wont_count}"
}

// A tab that's open on a shift's link. `is_first` is none until its first scene has ended.
data Visit { tab: BrowserTab, shift: Int, is_first: Bool? = none, score: Int = 0 }

test "however plays overlap or are left, just the first of each shift counts, if it's finished" {
  set_time_limit(300s)
  var rng = random.new(each(0..4)), visits = List<Visit>(), seen = Set<Int>(), expected = (0, 0)
  watcher = open_blank_tab()

  for _ in 0..24 {
    if visits.size < 3 {
      shift = 7 + rng.below(4)
      visits.push(Visit { tab: open_link(shift), shift })
    }

    var visit = visits.swap_remove(rng.below(visits.size))
    (tab, is_left) = (visit.tab, rng.below(5) == 0)
    (time, points) = [(0ms, 1000), (250ms, 971), (500ms, 943)][rng.below(3)]
    if visit.is_first is none {
      tab.click(css("button.primary"))
      if is_left {
        wait(3s)
        tab.close()
        continue
      }

      if rng.below(3) == 0 {
        wait(10s)
      } else {
        end_scene(tab, from_memory(visit.shift, time)[0])
        visit.score = points
      }

      visit.is_first = not seen.has(visit.shift)
      seen.add(visit.shift)
      visits.push(visit)
    } else {
      if not is_left {
        spot_the_rest(tab, visit.shift, time)
        if visit.is_first == true {
          expected = (max(expected.0, visit.score + 8 * points), expected.1 + 1)
        }
      }

      tab.close()
    }

    expect best_and_count(watcher) == expected
  }
}

// The numbers that are remembered once this tab has ended a first scene.
fn numbers_after_a_call(tab: BrowserTab) -> List<Int> {
  wait_for_shelves(tab)
  call(tab, (0, 1))
  seen_numbers(tab)
}

// A test's first tab draws the same random numbers on every run. If it starts at once, it gets
// this.
const first_draw = 359_800

test "a random shift passes over a remembered number, even one that came after the page opened" {
  tab = open_tab("/")
  is_remembered = each(false, true)
  if is_remembered { store_seen(tab, [first_draw], is_heard: false) }
  tab.click("Start a shift")
  numbers = numbers_after_a_call(tab)

  expect numbers[0] == first_draw and numbers.size == if is_remembered { 2 } else { 1 }
}

test "a new shift after a repeat counts" {
  set_time_limit(180s)
  tab = begin(7, frame_rate: 4)
  store_seen(tab, [7])
  skip_to_last_scene(tab)
  move_on(tab)
  expect tab.is_visible(not_counted)
  tab.click("New shift")
  [_, drawn] = numbers_after_a_call(tab) else panic("the new shift should have a new number")
  spot_the_rest(tab, drawn, 0s)
  move_on(tab)

  expect not tab.is_visible(not_counted) and best_and_count(tab).1 == 1
}

// Plays shift 7 for a new best. "New shift" will then draw `later_draw`.
fn after_a_new_best() -> BrowserTab {
  tab = begin(7, frame_rate: 4)
  store_history(tab, old_save())
  play(tab, from_memory(7, 0s))
  expect best_shown(tab) == "New best! | 9,000"
  tab
}

const later_draw = 429_747

test "a repeat that follows a new best in the same tab isn't called one too" {
  set_time_limit(180s)
  tab = after_a_new_best()
  tab.click("New shift")
  store_seen(tab, [7, later_draw])
  skip_to_last_scene(tab)
  move_on(tab)

  expect tab.is_visible(not_counted) and best_shown(tab) == "Your best | 9,000"
}

test "a new shift passes over a remembered number too" {
  set_time_limit(180s)
  tab = after_a_new_best()
  store_seen(tab, [7, later_draw], is_heard: false)
  tab.click("New shift")

  expect numbers_after_a_call(tab).size == 3
}

test "shift 0 is a shift like any other, and a page with no link doesn't stand for it" {
  set_time_limit(120s)
  tab = begin(0, frame_rate: 4)
  wait_for_replay(tab)
  expect text_of(tab, ".verdict p") == "It was A and C that would have met."
  expect offer_for(0) == "Play shift 0 again | {wont_count}"

  unlinked = open_tab("/")
  expect offer(unlinked) == "Start a shift"
  unlinked.click("Start a shift")
  [first, drawn] =
    numbers_after_a_call(unlinked) else panic("the new shift should have a new number")
  expect first == 0 and drawn != 0
}

test "a linked shift that's passed over for a drill and a new shift is still unseen" {
  set_time_limit(180s)
  tab = open_link(7)
  tab.click("Drills")
  pick_kind(tab, "Merging, matched")
  play(tab, List.filled(9, Move.late))
  expect text_of(tab, "h2") == "Level 3 to 1"
    and text_of(tab, ".figures :is(dt, dd)") == "Spotted | 0 of 9"
  expect tab.address() == "/?shift=7"

  tab.click("New shift")
  expect tab.address() == "/"
  end_scene(tab, :late)

  expect seen_numbers(tab).size == 1 and offer_for(7) == "Start shift 7"
}

test "a shift that can't be saved is the best on its summary, and is then forgotten" {
  set_time_limit(180s)
  tab = begin(7, frame_rate: 4)
  tab.set_storage_full(true)
  play(tab, from_memory(7, 4s))
  expect best_shown(tab) == "Your best | 4,950"
  expect tab.has_text(css(".notices"), "Your changes couldn't be saved on this device.")
  tab.reload()

  expect offer(tab) == "Start shift 7" and text_of(tab, ".score") == ""
}
