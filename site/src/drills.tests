// Drilling one kind of crossing, as a player does it.
import test_tabs { BrowserTab, css, open_tab, wait }
import ./helpers/player {
  Move, begin, begin_drill, begin_side_on_lopsided, call, choose, end_scene, from_memory, move_on,
  name, open_grid, open_with_old_save, play, play_shift, the_collision, wait_for_replay,
  wait_for_shelves,
}
import ./helpers/reading { numbers, text_of }
import ./helpers/speaker { FakeSpeaker }
import ./helpers/stored {
  old_history, store_side_on_lopsided, stored_drills, stored_history, stored_seen,
}
import ./sound { Speaker }

with test_tabs, Speaker = FakeSpeaker {}

const kind_names: List<Text> = [
  "Merging, matched", "Merging, uneven", "Merging, lopsided",
  "Side-on, matched", "Side-on, uneven", "Side-on, lopsided",
  "Oncoming, matched", "Oncoming, uneven", "Oncoming, lopsided",
]

fn grid_levels(tab: BrowserTab) -> Text {
  tab.texts(css(".kinds .level")).join("").replace("Level ", "")
}

// The levels that a new tab's grid shows, row by row.
fn saved_levels() -> Text {
  tab = open_grid()
  levels = grid_levels(tab)
  tab.close()
  levels
}

// Plays these scenes, and returns each one's level and its number of shelves.
fn levels_played(tab: BrowserTab, moves: [Move]) -> List<(Int, Int)> {
  var played = List<(Int, Int)>()
  for move in moves {
    wait_for_shelves(tab)
    level = text_of(tab, ".drilling b").replace("Level ", "").to_int() else panic("no level shows")
    played.push((level, tab.count(css(".shelf"))))
    play(tab, [move])
  }

  played
}

test "the grid has all nine kinds at level 3, and leads back to a link's first screen" {
  tab = open_tab("/?shift=7")
  tab.click("Drills")
  expect tab.texts(css(".kinds b")) == kind_names and grid_levels(tab) == "333333333"
  expect tab.texts(css(".kinds .misses")) == List.filled(9, "0 misses")
  expect tab.count(css(".kinds svg")) == 9 and tab.count(css(".lamps")) == 0
  tab.click("Back")

  expect tab.is_visible("Start shift 7")
}

test "a drill's scene is named, played, scored and heard as a shift's is" {
  tab = begin_drill("Oncoming, matched")
  expect text_of(tab, ".announcement *") == "Scene 1 | 6 shelves, one collision course | Level 3"
  end_scene(tab, :right)
  wait_for_replay(tab)

  expect text_of(tab, ".drilling") == "Oncoming, matched Level 3"
  expect text_of(tab, ".verdict h2") == "Spotted! +775" and text_of(tab, ".score b") == "775"
  expect Speaker.wake.calls.size == 1 and Speaker.start_tone.calls.size == 6
}

test "at level 1, calling the other two shelves is calling the look-alike" {
  tab = begin_side_on_lopsided(1)
  wait_for_shelves(tab)
  answer = the_collision(tab)
  [a, b] = [0, 1, 2, 3].filter(it => it != answer.0 and it != answer.1) else panic("two are left")
  expect tab.count(css(".shelf")) == 4
  call(tab, (a, b))
  wait_for_replay(tab)

  expect text_of(tab, ".verdict h2") == "Not those two" and tab.count(css(".look-alike")) == 1
  expect text_of(tab, ".names:has(.yours)").ends_with(" look-alike your call")
  gap = text_of(tab, "button:has(.look-alike) .by").replace(" m", "").to_float() else 0.0
  expect 1.5 <= gap <= 2.25
}

test "tabs that drill different kinds both keep their progress" {
  set_time_limit(120s)
  (one, two) = (begin_drill("Merging, uneven"), begin_drill("Oncoming, lopsided"))
  end_scene(one, :right)
  end_scene(two, :wrong)
  move_on(one)
  end_scene(one, :right)

  expect saved_levels() == "343333332"
}

test "a scene moves the level from where another tab has left it, and the next is dealt there" {
  tab = begin_drill("Side-on, lopsided")
  store_side_on_lopsided(tab, 7, is_heard: false)
  end_scene(tab, :wrong)
  expect saved_levels() == "333336333"
  store_side_on_lopsided(tab, 2, is_heard: false)
  move_on(tab)

  expect levels_played(tab, [:right]) == [(2, 5)] and saved_levels() == "333332333"
}

test "leaving a scene before it ends leaves the level alone" {
  tab = begin_drill("Merging, matched")
  play(tab, [:right])
  wait(8s)
  tab.reload()

  expect tab.browser_messages().is_empty() and saved_levels() == "333333333"
}

fn a_decoy(answer: (Int, Int)) -> Int {
  [0, 1, 2].first_where(it => it != answer.0 and it != answer.1) else panic("one is left")
}

test "only a call that stands moves the level" {
  set_time_limit(120s)
  tab = begin_drill("Merging, matched")
  for _ in 0..2 {
    wait_for_shelves(tab)
    answer = the_collision(tab)
    choose(tab, (answer.0, a_decoy(answer)))
    wait(500ms)
    tab.click("Shelf {name(answer.1)}")
    move_on(tab)
  }

  wait_for_shelves(tab)
  expect text_of(tab, ".score b") == "1,436" and text_of(tab, ".drilling b") == "Level 4"
  answer = the_collision(tab)
  choose(tab, (answer.0, a_decoy(answer)))
  wait(500ms)
  expect text_of(tab, "h2").starts_with("Calling ")
  tab.reload()
  tab.click("Drills")

  expect grid_levels(tab) == "433333333"
}

test "a drill's level still moves if the browser has no room to save it" {
  tab = begin_drill("Merging, matched")
  tab.set_storage_full(true)

  expect levels_played(tab, [:wrong, :wrong, :right, :right, :right]).map(it => it.0)
    == [3, 2, 1, 1, 2]
}

// Shift 7, with a wrong call in scene 5, none in scene 6, and the rest right.
fn two_oncoming_misses() -> List<Move> {
  var moves = from_memory(7, 4s)
  moves[4] = :blind((0, 1), 4s)
  moves[5] = :late
  moves
}

fn suggested_in_grid(tab: BrowserTab) -> Text { text_of(tab, ".kinds button:has(.advice) b") }

test "the summary ranks by collisions missed, and leads straight to the drill for them" {
  set_time_limit(180s)
  tab = play_shift(7, two_oncoming_misses())
  expect text_of(tab, "h2") == "3,850 points"
  expect text_of(tab, ".angles .count") == "missed 0 of 3 | missed 0 of 3 | missed 2 of 3"
  expect text_of(tab, ".angles .details") == "all spotted | 1 false alarm | 2 missed"
  expect text_of(tab, ".speeds .count") == "missed 1 of 3 | missed 1 of 3 | missed 0 of 3"
  expect text_of(tab, "h4")
    == "You were fooled most by oncoming angles. | You were fooled most by matched and uneven speeds."
  expect tab.texts(css("tbody td"))[32..35] == ["Replay 5", "Fooled by A and B", "A and D"]

  tab.click("Drills")
  expect suggested_in_grid(tab) == "Oncoming, matched"
  expect tab.texts(css(".kinds .misses"))
    == List<Text>.filled(6, "0 misses") + ["1 miss", "1 miss", "0 misses"]
  tab.click("Back")
  expect text_of(tab, "h2") == "3,850 points"
  tab.click("Drill oncoming, matched")

  expect text_of(tab, ".drilling") == "Oncoming, matched Level 3"
    and text_of(tab, ".score b") == "0"
}

test "with no misses, neither the summary nor the grid suggests a kind" {
  set_time_limit(180s)
  tab = play_shift(7, from_memory(7, 4s))
  expect text_of(tab, ".summary > header button") == "Drills | Challenge a friend | New shift"
  tab.click("Drills")

  expect tab.count(css(".kinds b")) == 9 and suggested_in_grid(tab) == ""
}

test "an old save opens, and only the saved history decides the suggestion" {
  set_time_limit(240s)
  tab = open_with_old_save()
  expect text_of(tab, ".score") == "Your best 3,850"
  tab.click("Drills")
  expect grid_levels(tab) == "333333333" and suggested_in_grid(tab) == "Oncoming, matched"

  repeat = begin(7, frame_rate: 4)
  for _ in 0..9 { move_on(repeat) }
  expect repeat.texts(css(".count")) == List.filled(6, "missed 3 of 3")
  expect repeat.is_visible("Drill oncoming, matched")

  clean = play_shift(8, from_memory(8, 4s))
  expect clean.is_visible("No angle fooled you.") and clean.is_visible("Drill oncoming, matched")
  clean.click("Last 2 shifts")
  expect text_of(clean, ".angles .count") == "missed 0 of 6 | missed 0 of 6 | missed 2 of 6"
  expect clean.is_visible("Drill oncoming, matched")
}

fn endings(tab: BrowserTab) -> Text { tab.texts(css(".endings li")).join(" ") }

const mixed_calls: List<Move> = [
  :right, :right, :right, :right, :wrong, :right, :right, :late, :right,
]

test "a drill's level follows the calls, is saved at once, and leaves the record alone" {
  set_time_limit(240s)
  tab = play_shift(7, two_oncoming_misses())
  tab.click("Drill oncoming, matched")
  expect levels_played(tab, mixed_calls)
    == [(3, 6), (3, 6), (4, 6), (4, 6), (5, 7), (4, 6), (4, 6), (5, 7), (4, 6)]
  expect text_of(tab, "h2") == "Level 3 to 4" and text_of(tab, ".figures dd") == "7 of 9"
  expect endings(tab) == "4"
  expect stored_history(tab) == old_history and stored_seen(tab) == `{"numbers":[7]}`
  expect text_of(tab, ".summary > header button") == "Drill again | Drills | New shift"

  tab.click("Drills")
  expect suggested_in_grid(tab) == "Oncoming, uneven"
  tab.click("Back")
  tab.click("Drill again")
  expect levels_played(tab, [:right]) == [(4, 6)] and saved_levels() == "333333433"
  end_scene(tab, :right)
  expect tab.count(css(".braking")) == 1
  tab.reload()

  expect tab.browser_messages().is_empty() and saved_levels() == "333333533"
  expect (stored_drills(tab) else "").contains(`{"level":5,"endings":[4]}`)
  expect text_of(tab, ".score") == "Your best 3,850"
}

test "the last screen charts each scene's level, and replays any of them" {
  set_time_limit(180s)
  tab = begin_drill("Merging, lopsided")
  play(tab, mixed_calls)
  expect tab.texts(css(".step text")).join("") == "3344544544"
  heights = List.filled_by(10, i => numbers(tab, ":nth-child({i + 1} of .step)", "transform")[1])
  expect heights == [142.0, 142.0, 124.0, 124.0, 106.0, 124.0, 124.0, 106.0, 124.0, 124.0]
  expect text_of(tab, ".step:has(.cross) text") == "5 | 5" and tab.count(css(".step .dot")) == 7
  expect tab.texts(css("td:nth-child(4)")).join("") == "666676676"

  // The table's angles and speed gaps are all of the kind.
  expect tab.texts(css("td:nth-child(5)")).all(it => (it.replace("°", "").to_int() else 60) < 60)
  expect tab.texts(css("td:nth-child(6)")).all(it => it >= "0.55 m/s")

  replays = [(1, 3, "Spotted! +775", "1.65 m"), (8, 5, "The brakes got there first", "1.20 m")]
  for (scene, level, verdict, widest) in replays {
    tab.click("Replay {scene}")
    expect text_of(tab, ".drilling b") == "Level {level}" and text_of(tab, "h2") == verdict
    expect text_of(tab, "button:has(.look-alike) .by") <= widest
      and tab.count(css(".look-alike")) == 1
    tab.click("Back to the summary")
  }

  expect text_of(tab, "h2") == "Level 3 to 4" and endings(tab) == "4"
}

test "a drill that's left to run out falls to level 1, and its misses aren't in the history" {
  set_time_limit(180s)
  tab = begin_drill("Merging, matched")
  expect levels_played(tab, List.filled(9, Move.late)) == [(3, 6), (2, 5)] + List.filled(7, (1, 4))
  expect text_of(tab, "h2") == "Level 3 to 1"
  expect stored_history(tab) is none and stored_seen(tab) is none
  tab.click("Drills")

  expect grid_levels(tab) == "133333333" and suggested_in_grid(tab) == ""
}

test "a level stops at 9, and an eleventh finished drill pushes out the first" {
  set_time_limit(240s)
  tab = begin_side_on_lopsided(8, endings: "1,2,3,4,5,6,7,6,7,8")
  expect levels_played(tab, List.filled(9, Move.right))
    == [(8, 9), (8, 9)] + List.filled(7, (9, 10))
  expect text_of(tab, "h2") == "Level 8 to 9" and endings(tab) == "2 3 4 5 6 7 6 7 8 9"

  // What another tab does later doesn't change where this drill ended.
  store_side_on_lopsided(tab, 2)
  expect text_of(tab, "h2") == "Level 8 to 9"
}

test "a shift that follows a drill is an ordinary one, which counts and moves no level" {
  set_time_limit(180s)
  tab = begin_drill("Merging, matched")
  play(tab, List.filled(9, Move.wrong))
  tab.click("New shift")
  expect text_of(tab, ".announcement *") == "Scene 1 | 4 shelves, one collision course"
  for _ in 0..2 {
    end_scene(tab, :right)
    wait_for_replay(tab)
    expect tab.count(css(".look-alike, .drilling")) == 0
    move_on(tab)
  }

  expect stored_seen(tab) is not none and saved_levels() == "133333333"
  tab.reload()
  expect tab.browser_messages() == ["Leave site?"]
}

test "every scene is fresh, in one drill and in the next" {
  set_time_limit(180s)
  tab = begin_side_on_lopsided(1)
  var starts = Set<Text>()
  for scene in 1..=11 {
    wait_for_shelves(tab)
    starts.add(tab.attribute(css(".shelf.paint-0"), "transform") else panic("no shelf"))
    play(tab, [:wrong])
    if scene == 9 { tab.click("Drill again") }
  }

  expect starts.size == 11
}

test "a whole drill can be chosen, played and left by keyboard" {
  set_time_limit(180s)
  tab = open_tab("/")
  tab.set_frame_rate(4)
  for key in ["tab", "enter", "tab", "enter"] { tab.press(key) }
  expect tab.is_focused("Start a shift")
  for key in ["tab", "enter", "tab", "tab", "tab", "enter"] { tab.press(key) }
  expect text_of(tab, ".drilling") == "Merging, uneven Level 3"

  for _ in 0..9 {
    wait_for_shelves(tab)
    answer = the_collision(tab)
    for index in [answer.0, answer.1] { tab.press(name(index).lower_ascii()) }
    wait(1750ms)
    tab.press("enter")
  }

  // One Enter too many starts nothing.
  tab.press("enter")
  expect text_of(tab, "h2") == "Level 3 to 7"
  for key in ["tab", "tab", "enter"] { tab.press(key) }

  expect grid_levels(tab) == "373333333"
}

test "levels that can't be read start again at 3" {
  tab = begin_side_on_lopsided(each(0, 10))

  expect levels_played(tab, [:wrong]) == [(3, 6)] and saved_levels() == "333332333"
}

test "nothing that a player does at random in a drill makes the page fail, or touches the record" {
  set_time_limit(180s)
  tab = open_with_old_save()
  tab.click("Drills")
  tab.click(css(".suggested"))
  play(tab, List.filled(8, Move.wrong))
  tab.run_random_steps(100)

  expect stored_history(tab) == old_history
}
