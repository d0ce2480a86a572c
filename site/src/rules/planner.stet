// Lays out scenes at random. Nothing here is trusted: it only proposes, and `Scene.checked`
// decides.
import random { Rng }
import ./clearance { are_clear }
import ./crossing { Kind, all_kinds }
import ./pair { Pair, all_pairs }
import ./scene { Scene }
import ./shelf { Shelf }
import ./sight { stays_in_view }
import ./vector { Vector, meter, second }
import ./warehouse { depth, horizon, last_stop, width }

// How hard a scene is: how many shelves it has, and the least that its decoys miss by.
pub data Difficulty { shelf_count: Size, gap: Size }

// How near the two shelves of a collision course get before the brakes have stopped them.
const room_at_rest = 250_000

// A layout that has no room for its next shelves after this many tries is thrown away.
const patience = 4000

// Lays out a scene whose collision course is of the given kind. With `has_look_alike`, so is one of
// its near misses.
pub fn lay_out(
  edit rng: Rng,
  difficulty: Difficulty,
  kind: Kind,
  has_look_alike: Bool = false,
) -> Scene {
  loop {
    if attempt(edit rng, difficulty, kind, has_look_alike) is some(scene) { return scene }
  }
}

type Role = answer(Kind) | look_alike(Kind) | decoy

fn attempt(edit rng: Rng, difficulty: Difficulty, kind: Kind, has_look_alike: Bool) -> Scene? {
  // The pair that's placed first gets the pick of the floor, so that mustn't always be the answer.
  pair_count = difficulty.shelf_count / 2
  answer_turn = rng.below(pair_count)
  var roles = List.filled(pair_count, Role.decoy)
  roles[answer_turn] = :answer(kind)
  if has_look_alike {
    roles[(answer_turn + rng.between(1, pair_count - 1)) % pair_count] = :look_alike(kind)
  }

  var shelves = List<Shelf>(), meeting_time: Size = 0
  for turn, role in roles {
    encounter = try place_pair(edit rng, shelves, difficulty, role)
    shelves.extend([encounter.first, encounter.second])
    if turn == answer_turn { meeting_time = encounter.time }
  }

  if shelves.size < difficulty.shelf_count {
    shelves.push(try place_loner(edit rng, shelves, difficulty))
  }

  if path_crossings(shelves) < shelves.size - 1 { return none }

  // A shelf's letter and color come from its place in the list, so that's shuffled too.
  var order = List.filled_by(shelves.size, i => i)
  rng.shuffle(edit order)
  answer = Pair.between(try order.find(2 * answer_turn), try order.find(2 * answer_turn + 1))
  Scene.checked(order.map(i => shelves[i]), answer, meeting_time)
}

// How many pairs of paths cross during the first twelve seconds, whenever each shelf gets there.
fn path_crossings(shelves: [Shelf]) -> Int {
  all_pairs(shelves.size).count(pair => {
    (a, b) = (shelves[pair.low], shelves[pair.high])
    crosses_lane(a, b) and crosses_lane(b, a)
  })
}

fn crosses_lane(shelf: Shelf, other: Shelf) -> Bool {
  before = other.velocity.cross(shelf.start.minus(other.start))
  after = other.velocity.cross(shelf.center_at(12 * second).minus(other.start))
  before.sign() != after.sign()
}

// Two shelves that meet or pass at about the given time.
data Encounter { first: Shelf, second: Shelf, time: Size }

// Finds room for a collision course or a near miss.
fn place_pair(edit rng: Rng, placed: [Shelf], difficulty: Difficulty, role: Role) -> Encounter? {
  kinds = all_kinds()
  for _ in 0..patience {
    encounter = match role {
      :answer(kind) => collision(edit rng, kind)
      :look_alike(kind) => near_miss(edit rng, difficulty, kind)
      :decoy => near_miss(edit rng, difficulty, kinds[rng.below(kinds.size)])
    }

    if fits(encounter.first, placed, difficulty) and fits(encounter.second, placed, difficulty) {
      return encounter
    }
  }

  none
}

// Finds room for one more shelf, which brushes past one that's already there.
fn place_loner(edit rng: Rng, placed: [Shelf], difficulty: Difficulty) -> Shelf? {
  for _ in 0..patience {
    other = try rng.choice(placed)
    time = rng.between(7 * second, 10 * second)
    spot = other.center_at(time)
    loner = aimed(random_shelf(edit rng, rng.below(360), rng.between(50, 130)), spot, time)
    moved = nudged(loner, sidestep(edit rng, other, loner, difficulty), 1.0)
    if fits(moved, placed, difficulty) { return moved }
  }

  none
}

fn fits(shelf: Shelf, placed: [Shelf], difficulty: Difficulty) -> Bool {
  stays_in_view(shelf) and placed.all(other => are_clear(shelf, other, difficulty.gap, horizon))
}

fn collision(edit rng: Rng, kind: Kind) -> Encounter {
  heading = rng.below(360)
  turn = rng.between(kind.angle.least, kind.angle.most) * random_sign(edit rng)
  speed = rng.between(50, 90)
  slow = random_shelf(edit rng, heading, speed)
  fast =
    random_shelf(edit rng, heading + turn, speed + rng.between(kind.speed.least, kind.speed.most))
  spot = Vector {
    x: rng.between(4 * meter, width - 4 * meter),
    y: rng.between(3 * meter, depth - 3 * meter),
  }

  // Every scene has the same deadline, so the meeting is as early as the brakes allow.
  time = last_stop + warning_time(slow, fast)
  Encounter { first: aimed(slow, spot, time), second: aimed(fast, spot, time), time }
}

// How long before their centers meet two shelves still have `room_at_rest` between them.
fn warning_time(a: Shelf, b: Shelf) -> Size {
  drift = b.velocity.minus(a.velocity)
  var least: Size = horizon
  for side in [a.facing, a.facing.quarter_turn(), b.facing, b.facing.quarter_turn()] {
    room = a.reach(side) + b.reach(side) + room_at_rest * 1000
    least = min(least, room / max(side.dot(drift).abs(), 1))
  }

  least
}

// A decoy is a collision course whose shelves have been nudged apart, so nothing else gives it
// away.
fn near_miss(edit rng: Rng, difficulty: Difficulty, kind: Kind) -> Encounter {
  hit = collision(edit rng, kind)
  step = sidestep(edit rng, hit.first, hit.second, difficulty)

  Encounter { ..hit, first: nudged(hit.first, step, -0.5), second: nudged(hit.second, step, 0.5) }
}

// How far to move one of two shelves that would meet, so that they miss by a little more than the
// difficulty's gap.
fn sidestep(edit rng: Rng, a: Shelf, b: Shelf, difficulty: Difficulty) -> Vector {
  across = b.velocity.minus(a.velocity).quarter_turn()
  length = max(F64(across.dot(across)).sqrt(), 1.0)
  gap = F64(difficulty.gap) * (1.02 + 0.3 * rng.float())
  distance = F64(a.reach(across) + b.reach(across)) / length + gap

  scaled(across, F64(random_sign(edit rng)) * distance / length)
}

// The heading is in degrees, and the speed in centimeters a second.
fn random_shelf(edit rng: Rng, heading: Int, speed: Int) -> Shelf {
  radians = F64(heading).to_radians()
  facing = Vector { x: rounded(1000.0 * radians.cos()), y: rounded(1000.0 * radians.sin()) }
  Shelf {
    start: Vector { x: 0, y: 0 },
    velocity: scaled(facing, F64(speed) / 100.0),
    facing,
    half_length: if rng.chance(0.35) { 780 } else { 560 },
    half_width: 400,
  }
}

// The same shelf, started from wherever gets it to the spot on time.
fn aimed(shelf: Shelf, spot: Vector, time: Int) -> Shelf {
  Shelf { ..shelf, start: spot.minus(shelf.center_at(time).minus(shelf.start)) }
}

fn nudged(shelf: Shelf, step: Vector, share: F64) -> Shelf {
  Shelf { ..shelf, start: shelf.start.minus(scaled(step, -share)) }
}

fn scaled(vector: Vector, factor: F64) -> Vector {
  Vector { x: rounded(F64(vector.x) * factor), y: rounded(F64(vector.y) * factor) }
}

fn rounded(number: F64) -> Int {
  number.round().to_int() else panic("a layout is out of range")
}

fn random_sign(edit rng: Rng) -> Int {
  if rng.chance(0.5) { 1 } else { -1 }
}
