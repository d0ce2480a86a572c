// Chooses the scenes to play, from the address, from chance and from what's been saved.
import router
import ./rules/crossing { Kind }
import ./rules/drill { Drill }
import ./rules/drill_scene { DrillSeed }
import ./rules/plan { ShiftNumber }
import ./rules/seen { Seen }
import ./rules/shift { Shift }
import ./saves

pub fn linked_shift() -> Shift? {
  number = try (try router.query("shift")).to_int()
  Shift(try ShiftNumber.of(number))
}

pub fn random_shift() -> Shift { Shift(random_number(saves.newest_seen())) }

fn random_number(avoided: Seen) -> ShiftNumber {
  claim not avoided.has(result)

  loop {
    number = Random.below(1_000_000)
    if not avoided.has(number) { return number }
  }
}

// Each of a drill's scenes is dealt at the newest level, which another tab may have moved.
pub fn new_drill(kind: Kind) -> Drill { Drill(kind, saves.newest_level(kind), random_seed()) }

pub fn moved_on(take drill: Drill) -> Drill {
  drill.move_on(saves.newest_level(drill.kind), random_seed())
  drill
}

fn random_seed() -> DrillSeed { 1_000_000 + Random.below(1_000_000_000_000_000) }
