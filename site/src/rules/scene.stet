// A floor full of shelves that has been checked pair by pair. The fields can't be set from outside,
// so `Scene.checked` is the only way to get one.
import ./clearance { are_apart, are_clear, keep_apart }
import ./pair { Pair }
import ./shelf { Shelf, Spot, covers }
import ./sight { is_gone_for_good, is_seen_whole, leaves_in_time, stays_in_view }
import ./warehouse { floor_has, horizon, is_on_floor, last_stop, margin, stopping_gap }

pub type Scene {
  pub readonly shelves: List<Shelf>,
  pub readonly answer: Pair,
  pub readonly meeting_time: Size,
}
  claim @answer.high < @shelves.size and last_stop < @meeting_time <= horizon
  // The answer's two shelves are headed for the very same spot at the very same moment.
  claim arrive_together(@shelves[@answer.low], @shelves[@answer.high], @meeting_time)
  // That spot is on the floor.
  claim floor_has(center_of(@shelves[@answer.low], @meeting_time))
  // The brakes have room to stop them.
  claim keep_apart(@shelves[@answer.low], @shelves[@answer.high], stopping_gap, last_stop)
  // Every other pair clears by the margin.
  claim every high in 0..@shelves.size {
    every low in 0..high {
      (low == @answer.low and high == @answer.high)
        or keep_apart(@shelves[low], @shelves[high], margin, horizon)
    }
  }
  // Every shelf can be seen until it's stopped, and has left by the time that the check ends.
  claim every shelf in @shelves { is_seen_whole(shelf) and is_gone_for_good(shelf) }

spec fn arrive_together(a: Shelf, b: Shelf, time: Int) -> Bool {
  a.start.x + a.velocity.x * time == b.start.x + b.velocity.x * time
    and a.start.y + a.velocity.y * time == b.start.y + b.velocity.y * time
}

spec fn center_of(shelf: Shelf, time: Int) -> Spot {
  Spot { x: shelf.start.x + shelf.velocity.x * time, y: shelf.start.y + shelf.velocity.y * time }
}

// Returns none unless the shelves keep every rule of a scene.
pub fn Scene.checked(take shelves: List<Shelf>, answer: Pair, meeting_time: Size) -> Scene? {
  claim if result is some(scene) { scene.shelves == shelves and scene.answer == answer }

  if answer.high >= shelves.size or not (last_stop < meeting_time <= horizon) { return none }
  if not shelves.all(shelf => stays_in_view(shelf) and leaves_in_time(shelf)) { return none }

  (first, second) = (shelves[answer.low], shelves[answer.high])
  if first.center_at(meeting_time) != second.center_at(meeting_time) { return none }
  if not is_on_floor(first, meeting_time, 0) { return none }
  if not are_clear(first, second, stopping_gap, last_stop) { return none }

  for high in 0..shelves.size {
    for low in 0..high {
      if low == answer.low and high == answer.high { continue }
      if not are_clear(shelves[low], shelves[high], margin, horizon) { return none }
    }
  }

  Scene { shelves, answer, meeting_time }
}

spec fn touch(a: Shelf, b: Shelf, time: Int, spot: Spot) -> Bool {
  covers(a, time, spot) and covers(b, time, spot)
}

// Nobody is told that they're wrong about a pair that would have touched.
pub proof fn only_the_answer_touches(scene: Scene, pair: Pair, time: Int, spot: Spot) {
  require pair.high < scene.shelves.size and 0 <= time <= horizon
  require touch(scene.shelves[pair.low], scene.shelves[pair.high], time, spot)
  claim pair == scene.answer

  // And no two shelves touch before the brakes have stopped them.
  claim time > last_stop
}

// However long they ran, no decoy would come within 0.4 m of another shelf while it's on the floor.
// The distance is written out, so that a smaller `margin` can't meet this.
pub proof fn decoys_always_clear(scene: Scene, pair: Pair, time: Int, p: Spot, q: Spot) {
  require pair.high < scene.shelves.size and pair != scene.answer and time >= 0
  require covers(scene.shelves[pair.low], time, p) and covers(scene.shelves[pair.high], time, q)
  require time <= 60_000 or floor_has(p) or floor_has(q)
  claim are_apart(p, q, 400_000)
}

// Nobody is told that they're right about a pair that would have missed.
pub proof fn the_answer_touches(scene: Scene) {
  claim any spot: Spot {
    floor_has(spot)
      and touch(
        scene.shelves[scene.answer.low],
        scene.shelves[scene.answer.high],
        scene.meeting_time,
        spot,
      )
  }

  (first, second) = (scene.shelves[scene.answer.low], scene.shelves[scene.answer.high])
  time = scene.meeting_time
  prove touch(first, second, time, center_of(first, time))
}
