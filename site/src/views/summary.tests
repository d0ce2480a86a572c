// The table of scenes needs Chromium, where a whole shift takes a while even at four frames a
// second.
import test_tabs { BrowserTab, css, open_tab, wait }
import ../helpers/player {
  Move, begin, call, choose, from_memory, move_on, play, play_shift, skip_to_last_scene,
  wait_for_shelves,
}
import ../helpers/reading { best_shown, numbers, text_of }
import ../helpers/stored { store_history, stored_history }

with test_tabs

// A way to play shift 7. Beside each move are the angle and the speed gap of that scene's
// collision.
const mixed_moves: List<Move> = [
  :right,         // 110°, 0.14
  :right,         // 142°, 0.79
  :wrong,         // 31°, 0.45, and the call is A and B, which are 164°, 0.14
  :late,          // 33°, 0.80
  :right,         // 125°, 0.34
  :right,         // 151°, 0.08
  :right,         // 72°, 0.34
  :right_at(4s),  // 40°, 0.08
  :late,          // 106°, 0.69
]

test "the summary adds up the shift" {
  set_time_limit(180s)
  tab = play_shift(7, mixed_moves)

  expect text_of(tab, "hgroup *") == "Shift 7 is over | 4,425 points"
  expect text_of(tab, ".figures dd") == "6 of 9 | 2.3 s | 4,425"
  expect tab.count(css(".lamps .spotted")) == 6 and tab.count(css(".lamps .missed")) == 3
}

test "the summary says which angles and speeds fooled the player" {
  set_time_limit(180s)
  tab = play_shift(7, mixed_moves)

  expect text_of(tab, "h4")
    == "You were fooled most by merging angles. | You were fooled most by lopsided speeds."
  expect text_of(tab, ".worst b") == "Merging | Lopsided"
  expect text_of(tab, ".angles .count") == "missed 2 of 3 | missed 1 of 3 | missed 0 of 3"
  expect text_of(tab, ".angles .details") == "2 missed | 1 missed | 1 false alarm"
  expect text_of(tab, ".speeds .count") == "missed 0 of 3 | missed 1 of 3 | missed 2 of 3"
  expect text_of(tab, ".angles small:not(.details)") == "under 60° | 60° to 119° | 120° and up"
  expect text_of(tab, ".speeds small:not(.details)")
    == "under 0.25 m/s | 0.25 to 0.54 m/s | 0.55 m/s and up"
  expect (tab.attribute(css(".worst:first-child .meter span"), "style") else "").contains("67%")
}

test "the chart puts each judgment at its angle and speed gap, and reddens its sector" {
  set_time_limit(180s)
  tab = play_shift(7, mixed_moves)
  expect tab.count(css(".judgment.spotted")) == 6 and tab.count(css(".judgment.missed")) == 3

  // A gap of 0.14 is 70 + 14 × 2.4 = 103.6 units out, and 164° is 16° up from the right.
  expect numbers(tab, ".judgment.false_alarm", "transform") == [99.6, -28.6]
  expect numbers(tab, ".heat.oncoming-matched", "d")[..2] == [65.0, -112.6]
  heat = ["oncoming-matched", "merging-lopsided", "square-uneven"].map(
    kind => numbers(tab, ".heat.{kind}", "opacity")[0]
  )
  expect heat == [0.0, 1.0, 0.0]
  expect text_of(tab, ".protractor text")
    == "0° | 60° | 120° | 180° | 0.00 | 0.25 | 0.55 | 0.90+ | speed gap in m/s"
}

test "a player who spots everything isn't told of a weakness" {
  set_time_limit(180s)
  tab = play_shift(12, List.filled(9, Move.right))

  expect text_of(tab, "h2") == "6,975 points" and tab.count(css(".worst")) == 0
  expect text_of(tab, "h4") == "No angle fooled you. | No speed fooled you."
}

test "a player who never calls has no average, and no one weakness" {
  set_time_limit(180s)
  tab = begin(12, frame_rate: 4)
  for _ in 0..9 { move_on(tab) }

  expect text_of(tab, "h2") == "0 points" and text_of(tab, ".figures dd") == "0 of 9 | 0"
  expect text_of(tab, "h4") == "All angles fooled you equally. | All speeds fooled you equally."
}

test "a shift can be shared, and a new one starts from nothing" {
  set_time_limit(180s)
  tab = play_shift(7, mixed_moves)
  tab.click("Challenge a friend")
  message = tab.copied() else panic("nothing was copied")
  expect message.starts_with("I scored 4,425 on these nine scenes: http")
    and message.ends_with("/?shift=7")
  tab.click("New shift")

  expect text_of(tab, ".announcement strong") == "Scene 1" and text_of(tab, ".score b") == "0"
  expect tab.count(css(".lamps .waiting")) == 8
}

test "the address doesn't go on naming a linked shift once another has begun" {
  set_time_limit(180s)
  tab = play_shift(7, mixed_moves)
  expect tab.address() == "/?shift=7"
  tab.click("New shift")
  expect tab.address() == "/" and text_of(tab, ".announcement strong") == "Scene 1"
  tab.reload()

  expect tab.is_visible("Start a shift")
}

test "the table lists each scene's call, answer, crossing and points" {
  set_time_limit(180s)
  tab = play_shift(7, mixed_moves)

  expect tab.texts(css("tbody td"))[8..32] == [
    "Replay 2", "Spotted B and D", "B and D", "5", "142°", "0.79 m/s", "2.0 s", "775",
    "Replay 3", "Fooled by A and B", "A and F", "6", "31°", "0.45 m/s", "2.0 s", "0",
    "Replay 4", "Too late", "A and B", "6", "33°", "0.80 m/s", "8.0 s", "0",
  ]
  expect text_of(tab, "td .bad") == "Fooled by A and B | Too late | Too late"
  expect tab.count(css("td .good")) == 6
}

test "a scene can be replayed from a sorted table, which leaves the score alone" {
  set_time_limit(180s)
  tab = play_shift(7, mixed_moves)
  tab.click("Collision angle")
  expect tab.texts(css("tbody button"))[..3] == ["Replay 3", "Replay 4", "Replay 8"]
  tab.click("Replay 8")
  expect text_of(tab, ".verdict *") == "Spotted! +550 | You called A and C with 4.0 s to spare."
  tab.click("Back to the summary")

  expect text_of(tab, "h2") == "4,425 points"
}

// One earlier shift, in which the player missed three oncoming pairs whose speeds matched.
fn store_earlier_shift(tab: BrowserTab, best_score: Int) {
  miss = `{"crossing":{"degrees":150,"speed_gap":10},"mark":"missed"}`
  store_history(tab, "\{\"best_score\":{best_score},\"shifts\":[[{miss},{miss},{miss}]]}")
}

test "earlier shifts can be counted in, and a replay doesn't count a shift twice" {
  set_time_limit(180s)
  tab = begin(7, frame_rate: 4)
  store_earlier_shift(tab, 5000)
  play(tab, mixed_moves)
  tab.click("Replay 9")
  tab.click("Back to the summary")
  expect tab.is_visible("Your best") and text_of(tab, ".figures dd") == "6 of 9 | 2.3 s | 5,000"
  expect text_of(tab, ".angles .count") == "missed 2 of 3 | missed 1 of 3 | missed 0 of 3"
  tab.click("Last 2 shifts")

  expect text_of(tab, ".angles .count") == "missed 2 of 3 | missed 1 of 3 | missed 3 of 6"
  expect tab.count(css(".judgment")) == 13

  // This sector has three misses, one collision that was spotted and one false alarm.
  expect numbers(tab, ".heat.oncoming-matched", "opacity") == [0.75]
  expect (tab.attribute(css(".angles li:last-child .meter span"), "style") else "").contains("50%")
}

test "the keyboard can find out an earlier shift's angles and speed gaps" {
  set_time_limit(180s)
  tab = begin(7, frame_rate: 4)
  store_earlier_shift(tab, 5000)
  play(tab, mixed_moves)
  tab.press_in("This shift", "right")
  expect tab.count(css(".judgment")) == 13
  tab.press_in(css("summary"), "enter")

  expect tab.texts(css(".marks li"))[0] == "Collision missed: 150°, speeds 0.10 m/s apart"
}

test "whatever a mark says on hover can also be read on the page, for either period" {
  set_time_limit(180s)
  tab = begin(7, frame_rate: 4)
  store_earlier_shift(tab, 5000)
  play(tab, mixed_moves)

  for (period, count) in [("This shift", 10), ("Last 2 shifts", 13)] {
    tab.click(period)
    if tab.count(css("details:not([open])")) > 0 { tab.press_in(css("summary"), "enter") }
    on_hover = List.filled_by(count, i => tab.name_of(css(":nth-child({i + 1} of .judgment)")))
    expect tab.count(css(".summary :has(> title)")) == count
    expect tab.texts(css(".marks li")) == on_hover
  }
}

test "two tabs that finish at the same time both count" {
  set_time_limit(180s)
  tabs = [begin(7, frame_rate: 4), begin(12, frame_rate: 4)]
  for _ in 0..9 {
    for tab in tabs { wait_for_shelves(tab) }
    for tab in tabs { choose(tab, (0, 1)) }
    for tab in tabs { move_on(tab) }
  }

  for tab in tabs {
    tab.click("Last 2 shifts")
    expect tab.count(css(".judgment.spotted, .judgment.missed")) == 18
  }
}

test "a shift is kept even if its tab is closed straight after the last call stands" {
  set_time_limit(180s)
  tab = begin(7, frame_rate: 4)
  skip_to_last_scene(tab)
  call(tab, (2, 5))
  expect text_of(tab, ".score b") == "2,000"
  tab.hide()
  wait(1m)
  tab.close()

  expect text_of(open_tab("/"), ".score") == "Your best 2,000"
}

test "a higher score is a new best" {
  set_time_limit(180s)
  tab = begin(7, frame_rate: 4)
  store_earlier_shift(tab, 4424)
  play(tab, mixed_moves)

  expect tab.is_visible("New best!") and (stored_history(tab) else "").contains(":4425,")
}

test "a first shift of no points can be beaten, and the new best outlasts a replay and the grid" {
  set_time_limit(240s)
  expect best_shown(play_shift(8, List.filled(9, Move.late))) == "Your best | 0"
  title = open_tab("/")
  expect title.is_visible("Start a shift") and text_of(title, ".score") == ""
  title.close()

  tab = play_shift(7, from_memory(7, 4s))
  expect best_shown(tab) == "New best! | 4,950"
  for (away, back) in [("Replay 1", "Back to the summary"), ("Drills", "Back")] {
    tab.click(away)
    tab.click(back)
    expect best_shown(tab) == "New best! | 4,950"
  }
}

test "a history that can't be read doesn't spoil the shift" {
  set_time_limit(180s)
  tab = begin(7, frame_rate: 4)
  store_history(tab, "[oops")
  play(tab, mixed_moves)

  expect text_of(tab, ".figures dd") == "6 of 9 | 2.3 s | 4,425"
    and tab.count(css("[role=tab]")) == 0
}
