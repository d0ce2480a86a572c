// One scene being played: its clock, the player's taps, the brakes and the points.
import ./pair { Pair }
import ./scene { Scene }
import ./shelf { Spot, covers }
import ./warehouse { braking_time, deadline, last_stop }

pub const most_points = 1000
pub const least_points = 100

pub type CallTime = Int where 0 <= it <= deadline

// What set off the brakes, and when. There's no call if the deadline did.
pub data Ending { call: Pair?, time: CallTime }

pub type Verdict = spotted | fooled | too_late

pub type Round {
  pub readonly scene: Scene,
  pub readonly elapsed: Size,
  // The shelf that has been tapped, while the player looks for its partner.
  pub readonly held: Size?,
  pub readonly ending: Ending?,
}
  claim if @held is some(index) { index < @scene.shelves.size and @ending is none }
  claim if @ending is none { @elapsed < deadline }
  claim if @ending is some(ending) { ending.time <= @elapsed <= ending.time + braking_time }
  // A call is always made before the deadline.
  claim if @ending is some(ending) { (ending.call is none) == (ending.time == deadline) }
  claim if @ending?.call is some(call) { call.high < @scene.shelves.size }

pub fn Round.new(take scene: Scene) -> Round {
  claim identical(result.scene, scene)
  claim result.elapsed == 0 and result.held is none and result.ending is none

  Round { scene, elapsed: 0, held: none, ending: none }
}

pub fn Round.advance(edit self, milliseconds: Size) {
  claim identical(@scene, old @scene) and @elapsed >= old @elapsed
  claim if old @ending is not none { @ending == old @ending }
  claim if old @ending is none {
    (@ending is none) == (old @elapsed + milliseconds < deadline)
  }

  claim if @ending is none {
    @elapsed == old @elapsed + milliseconds and @held == old @held
  }

  // The brakes run on the same clock, so every round comes to rest.
  claim if @ending is some(ending) {
    @elapsed == min(old @elapsed + milliseconds, ending.time + braking_time)
  }

  claim @call() == (old self).call()

  now: Int = @elapsed + milliseconds
  if @ending is none and now >= deadline {
    @ending = Ending { call: none, time: deadline }
    @held = none
  }

  @elapsed = if @ending is some(ending) { min(now, ending.time + braking_time) } else { now }
}

// The first tap holds a shelf, and another on the same shelf lets it go. A tap on a second shelf
// makes the call, which is final.
pub fn Round.tap(edit self, index: Size) {
  claim identical(@scene, old @scene) and @elapsed == old @elapsed
  claim if old @ending is not none or index >= @scene.shelves.size { identical(self, old self) }
  claim if old @held == index { @held is none and @ending is none }
  claim if @call() is some(call) and old @ending is none {
    call.has(index) and old @held is some(other) and other != index and call.has(other)
  }

  claim if old @held is some(other) and other != index and index < @scene.shelves.size {
    @ending is some(ending)
      and ending.call == Pair.between(other, index)
      and ending.time == @elapsed
  }

  claim if old @held is none and old @ending is none and index < @scene.shelves.size {
    @held == index
  }

  if @ending is not none or index >= @scene.shelves.size { return }
  match @held {
    none => @held = index
    some(other) => {
      @held = none
      if other != index {
        @ending = Ending { call: Pair.between(other, index), time: @elapsed }
      }
    }
  }
}

pub fn Round.let_go(edit self) {
  claim identical(self, Round { ..old self, held: none })

  @held = none
}

pub fn Round.call(self) -> Pair? { @ending?.call }

pub fn Round.is_at_rest(self) -> Bool {
  @ending is some(ending) and @elapsed == ending.time + braking_time
}

// How far along their courses the shelves are. The brakes slow this one clock, and not each shelf,
// so a braking shelf is only ever somewhere that the scene's check has covered.
pub fn Round.course_time(self) -> Int {
  // No shelf changes speed before the player answers or the deadline comes.
  claim if @ending is none { result == @elapsed }
  claim if @ending is some(ending) { ending.time <= result <= @elapsed }
  claim 0 <= result <= last_stop

  ending = @ending else return @elapsed
  ending.time + braking_distance(@elapsed - ending.time)
}

fn braking_distance(time: Int) -> Int {
  require 0 <= time <= braking_time
  claim 0 <= result <= min(time, braking_time / 2)

  left = braking_time - time
  braking_time / 2 - (left * left).ceil_div(2 * braking_time)
}

pub fn Round.verdict(self) -> Verdict? {
  claim (result == :spotted) == (@call() == @scene.answer)
  claim (result == :too_late) == (@ending?.time == deadline)
  claim (result is none) == (@ending is none)

  call = (try @ending).call else return :too_late
  if call == @scene.answer { :spotted } else { :fooled }
}

pub fn Round.points(self) -> Int {
  claim (result > 0) == (@call() == @scene.answer)
  claim if @ending is some(ending) and ending.call == @scene.answer {
    result == points_at(ending.time)
  }

  claim 0 <= result <= most_points

  if @ending is some(ending) and ending.call == @scene.answer { points_at(ending.time) } else { 0 }
}

// What the right call earns at this time.
pub fn points_at(time: CallTime) -> Int {
  claim least_points <= result <= most_points
  claim if time == 0 { result == 1000 }
  claim if time == 8000 { result == 100 }

  least_points + (most_points - least_points) * (deadline - time) / deadline
}

pub proof fn earlier_calls_earn_more(early: CallTime, late: CallTime) {
  claim if early <= late { points_at(early) >= points_at(late) }
  claim if early + 10 <= late { points_at(early) > points_at(late) }
}

// Whatever the player does, no two shelves are ever seen to touch during a round.
pub proof fn the_brakes_always_work(round: Round, pair: Pair, spot: Spot) {
  require pair.high < round.scene.shelves.size
  require covers(round.scene.shelves[pair.low], round.course_time(), spot)
  claim not covers(round.scene.shelves[pair.high], round.course_time(), spot)
}

// A claim can't call a method that edits, so these stand for a round after each of its two steps.
pub spec fn advanced(round: Round, milliseconds: Size) -> Round {
  var after = copy round
  after.advance(milliseconds)
  after
}

pub spec fn tapped(round: Round, index: Size) -> Round {
  var after = copy round
  after.tap(index)
  after
}

// However a stretch of time is cut into frames, it leaves a round the same.
pub proof fn frames_make_no_difference(round: Round, first: Size, second: Size, both: Size) {
  require both == first + second
  claim identical(advanced(advanced(round, first), second), advanced(round, both))
}

// Even while they brake, the shelves never go backward or faster than their own speed.
pub proof fn shelves_never_jump(round: Round, milliseconds: Size) {
  claim 0 <= advanced(round, milliseconds).course_time() - round.course_time() <= milliseconds

  after = advanced(round, milliseconds)
  if after.ending is some(ending) {
    braking_is_gradual(max(round.elapsed - ending.time, 0), after.elapsed - ending.time)
  }
}

proof fn braking_is_gradual(early: Int, late: Int) {
  require 0 <= early <= late <= braking_time
  claim 0 <= braking_distance(late) - braking_distance(early) <= late - early
}
