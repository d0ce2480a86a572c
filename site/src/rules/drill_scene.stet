// A scene for practicing one kind of crossing. The player knows the kind, so the scene also has a
// look-alike: another pair of that kind, which only just misses.
import random
import ./approach { are_closing, closest }
import ./crossing { Kind, is_in_angle_band, is_in_speed_band }
import ./pair { Pair, all_pairs }
import ./plan { difficulties }
import ./planner { lay_out }
import ./report { crossing_of }
import ./scene { Scene }
import ./vector { meter }
import ./warehouse { deadline }

// Level N is laid out as a shift's scene N is.
pub type DrillLevel = Int where 1 <= it <= 9

// No shift's number is one of these, so a drill never draws on a shift's random numbers.
pub type DrillSeed = Int where 1_000_000 <= it

pub type DrillScene {
  pub readonly scene: Scene,
  pub readonly kind: Kind,
  pub readonly level: DrillLevel,
  pub readonly look_alike: Pair,
}
  claim @scene.shelves.size == difficulties[@level - 1].shelf_count
  claim is_of_kind(@scene, @scene.answer, @kind)
  // The look-alike is two other shelves, of the same kind.
  claim @look_alike.high < @scene.shelves.size and is_of_kind(@scene, @look_alike, @kind)
  claim not @look_alike.has(@scene.answer.low) and not @look_alike.has(@scene.answer.high)
  // They're still closing at eight seconds, and then miss by at most 1.5 times the least gap.
  claim are_closing(@scene.shelves[@look_alike.low], @scene.shelves[@look_alike.high], 8000)
  claim gap_of(@scene, @look_alike) <= 1.5 * least_gap(@level)

spec fn is_of_kind(scene: Scene, pair: Pair, kind: Kind) -> Bool {
  is_in_angle_band(crossing_of(scene, pair), kind.angle)
    and is_in_speed_band(crossing_of(scene, pair), kind.speed)
}

// Both are in meters, and a pair's gap is measured as the replay does.
fn least_gap(level: DrillLevel) -> F64 { F64(difficulties[level - 1].gap) / F64(meter) }

fn gap_of(scene: Scene, pair: Pair) -> F64 {
  closest(scene.shelves[pair.low], scene.shelves[pair.high]).gap()
}

pub fn DrillScene.deal(seed: DrillSeed, kind: Kind, level: DrillLevel) -> DrillScene {
  claim result.kind == kind and result.level == level

  var rng = random.new(seed)
  loop {
    scene = lay_out(edit rng, difficulties[level - 1], kind, has_look_alike: true)
    if checked(scene, kind, level) is some(found) { return found }
  }
}

// Of several look-alikes, this takes the narrowest.
fn checked(take scene: Scene, kind: Kind, level: DrillLevel) -> DrillScene? {
  claim if result is some(found) { found.kind == kind and found.level == level }

  if scene.shelves.size != difficulties[level - 1].shelf_count { return none }
  if crossing_of(scene, scene.answer).kind() != kind { return none }
  look_alike = try all_pairs(scene.shelves.size)
    .filter(pair => is_look_alike(scene, pair, kind, level))
    .min_by(pair => gap_of(scene, pair).ordered_bits())

  DrillScene { scene, kind, level, look_alike }
}

fn is_look_alike(scene: Scene, pair: Pair, kind: Kind, level: DrillLevel) -> Bool {
  pair.high < scene.shelves.size
    and not scene.answer.has(pair.low)
    and not scene.answer.has(pair.high)
    and crossing_of(scene, pair).kind() == kind
    and are_closing(scene.shelves[pair.low], scene.shelves[pair.high], deadline)
    and gap_of(scene, pair) <= 1.5 * least_gap(level)
}
