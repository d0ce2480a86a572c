// Reads and writes what the page keeps in the browser. The keys and the JSON are written out here,
// so that a change which would lose a player's saves fails the tests.
import json
import test_tabs { BrowserTab }
import ../rules/history { History }

const history_key = "which-shelves-will-meet.history"
const seen_key = "which-shelves-will-meet.seen"
const drills_key = "which-shelves-will-meet.drills"

pub fn stored_history(tab: BrowserTab) -> Text? { tab.stored(:local, history_key) }
pub fn stored_seen(tab: BrowserTab) -> Text? { tab.stored(:local, seen_key) }
pub fn stored_drills(tab: BrowserTab) -> Text? { tab.stored(:local, drills_key) }

// The best score that's saved, and the number of shifts.
pub fn best_and_count(tab: BrowserTab) -> (Int, Int) {
  text = stored_history(tab) else return (0, 0)
  history = json.try_decode<History>(text) else panic("the history can't be read")
  (history.best_score, history.shifts.size)
}

// The shifts' numbers that are remembered, with the oldest first.
pub fn seen_numbers(tab: BrowserTab) -> List<Int> {
  text = stored_seen(tab) else panic("nothing was remembered")
  text.replace("[", ",").replace("]", ",").split(',').list().filter_map(word => word.to_int())
}

// The rest save as another tab would. Unless `is_heard`, the page misses the news.

pub fn store_history(tab: BrowserTab, text: Str) { tab.store(:local, history_key, text) }

pub fn store_unreadable_seen(tab: BrowserTab) { tab.store(:local, seen_key, "[oops") }

// The oldest number comes first.
pub fn store_seen(tab: BrowserTab, numbers: [Int], is_heard: Bool = true) {
  listed = numbers.map(number => "{number}").join(",")
  tab.store(:local, seen_key, "\{\"numbers\":[{listed}]}", is_heard: is_heard)
}

pub fn store_side_on_lopsided(
  tab: BrowserTab,
  level: Int,
  endings: Str = "",
  is_heard: Bool = true,
) {
  kind = `{"angle":"square","speed":"lopsided"}`
  text = "\{\"kinds\":[[{kind},\{\"level\":{level},\"endings\":[{endings}]}]]}"
  tab.store(:local, drills_key, text, is_heard: is_heard)
}

// What the page saved before there were drills, for shift 7 with a wrong call in scene 5 and none
// in scene 6.
pub const old_history = `{"best_score":3850,"shifts":[[`
  + `{"crossing":{"degrees":110,"speed_gap":14},"mark":"spotted"},`
  + `{"crossing":{"degrees":142,"speed_gap":79},"mark":"spotted"},`
  + `{"crossing":{"degrees":31,"speed_gap":45},"mark":"spotted"},`
  + `{"crossing":{"degrees":33,"speed_gap":80},"mark":"spotted"},`
  + `{"crossing":{"degrees":125,"speed_gap":34},"mark":"missed"},`
  + `{"crossing":{"degrees":75,"speed_gap":21},"mark":"false_alarm"},`
  + `{"crossing":{"degrees":151,"speed_gap":8},"mark":"missed"},`
  + `{"crossing":{"degrees":72,"speed_gap":34},"mark":"spotted"},`
  + `{"crossing":{"degrees":40,"speed_gap":8},"mark":"spotted"},`
  + `{"crossing":{"degrees":106,"speed_gap":69},"mark":"spotted"}]]}`
