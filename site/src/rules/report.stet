// What the replay of a scene points out: its collision, and its narrowest misses.
import ./approach { Approach, are_closing, closest }
import ./crossing { Crossing }
import ./pair { Pair, all_pairs }
import ./point { Point }
import ./scene { Scene }
import ./vector { second }

const misses_shown = 4

// In meters. Shelves that stay further apart than this haven't had a near miss.
const widest_miss = 2.5

pub data Highlight {
  pair: Pair,
  approach: Approach,
  crossing: Crossing,
  is_collision: Bool = false,
  is_look_alike: Bool = false,
  // Whether the gap was still narrowing when one of the two left the floor.
  is_cut_short: Bool = false,
}

// The collision comes first, and then the misses from the narrowest. The pair that the player
// called is always among them, however widely it missed, and so is a drill's look-alike.
pub fn highlights(scene: Scene, call: Pair?, look_alike: Pair? = none) -> List<Highlight> {
  var misses = all_pairs(scene.shelves.size)
    .filter(pair => pair != scene.answer)
    .map(pair => Highlight { ..miss(scene, pair), is_look_alike: pair == look_alike })
  misses.sort_by(found => found.approach.gap().ordered_bits())

  var shown: List<Highlight> = [collision(scene)], near_misses = 0
  for found in misses {
    is_among_narrowest = is_near_miss(found) and near_misses < misses_shown
    if is_among_narrowest { near_misses += 1 }
    if is_among_narrowest or found.pair == call or found.is_look_alike { shown.push(found) }
  }

  shown
}

// Shelves that are closest at the start only ever move apart.
fn is_near_miss(found: Highlight) -> Bool {
  found.approach.time > 0 and found.approach.gap() <= widest_miss
}

// How long the replay lasts: a whole number of seconds, which runs on past every highlight.
pub fn replay_span(shown: [Highlight]) -> Int {
  latest = shown.map(found => found.approach.time).max() else 0
  (latest + 3 * second / 2).round_up(second)
}

pub fn crossing_of(scene: Scene, pair: Pair) -> Crossing {
  Crossing.of(scene.shelves[pair.low], scene.shelves[pair.high])
}

fn collision(scene: Scene) -> Highlight {
  spot = Point.of(scene.shelves[scene.answer.low].center_at(scene.meeting_time))
  Highlight {
    pair: scene.answer,
    approach: Approach { time: scene.meeting_time, from: spot, to: spot },
    crossing: crossing_of(scene, scene.answer),
    is_collision: true,
  }
}

fn miss(scene: Scene, pair: Pair) -> Highlight {
  (a, b) = (scene.shelves[pair.low], scene.shelves[pair.high])
  approach = closest(a, b)
  is_cut_short = are_closing(a, b, approach.time)
  Highlight { pair, approach, crossing: crossing_of(scene, pair), is_cut_short }
}
