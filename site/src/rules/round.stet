// One scene being played: its clock, the player's taps, the brakes and the points.
import ./pair { Pair }
import ./scene { Scene }
import ./shelf { Spot, covers }
import ./warehouse { braking_time, deadline, last_stop }

pub const most_points = 1000
pub const least_points = 100

pub type CallTime = Int where 0 <= it <= deadline

// How long a call waits before it stands, so that a slip can be put right.
const call_wait = 750

// The shelves that have been tapped. Two of them are a call that's waiting, since the tap that
// completed it.
pub type Choice = nothing | held(index: Size) | calling(older: Size, newer: Size, since: CallTime)

// The call that stood, and the time of the tap that completed it. If no call did, the time is the
// deadline.
pub data Ending { call: Pair?, time: CallTime }

pub type Verdict = spotted | fooled | too_late

pub type Round {
  pub readonly scene: Scene,
  pub readonly elapsed: Size,
  pub readonly choice: Choice,
  pub readonly ending: Ending?,
}
  claim if @choice is :held(index) { index < @scene.shelves.size }
  claim if @choice is :calling(older, newer, since) {
    older != newer
      and max(older, newer) < @scene.shelves.size
      and since <= @elapsed < brakes_at(since)
  }
  claim if @ending is none { @elapsed < deadline } else { @choice == :nothing }
  claim if @ending is some(ending) {
    brakes_at(ending.time) <= @elapsed <= brakes_at(ending.time) + braking_time
  }
  // A call is always made before the deadline.
  claim if @ending is some(ending) { (ending.call is none) == (ending.time == deadline) }
  claim if @ending?.call is some(call) { call.high < @scene.shelves.size }

// When a call that was completed at this time stands, and the brakes come on. Any later than the
// deadline, they might not stop the shelves in time, so that cuts a wait short.
pub fn brakes_at(time: CallTime) -> CallTime {
  claim result == if time <= 7250 { time + 750 } else { 8000 }

  min(time + call_wait, deadline)
}

pub fn Round.new(take scene: Scene) -> Round {
  claim identical(result.scene, scene)
  claim result.elapsed == 0 and result.choice == :nothing and result.ending is none

  Round { scene, elapsed: 0, choice: :nothing, ending: none }
}

// How the round will end if the player does nothing more.
pub fn Round.coming_ending(self) -> Ending {
  claim if @ending is some(ending) {
    result == ending
  } else if @choice is :calling(older, newer, since) {
    result.call is some(call) and call.has(older) and call.has(newer) and result.time == since
  } else {
    result.call is none and result.time == deadline
  }

  if @choice is :calling(older, newer, since) {
    return Ending { call: Pair.between(older, newer), time: since }
  }

  @ending else Ending { call: none, time: deadline }
}

pub fn Round.advance(edit self, milliseconds: Size) {
  spec coming = (old self).coming_ending()
  claim identical(@scene, old @scene) and @elapsed >= old @elapsed
  claim if old @ending is not none { @ending == old @ending }
  claim (@ending is none) == (old @elapsed + milliseconds < brakes_at(coming.time))
  claim if @ending is none {
    @elapsed == old @elapsed + milliseconds and @choice == old @choice
  }

  // The brakes run on the same clock, so every round comes to rest.
  claim if @ending is some(ending) {
    ending == coming
      and @elapsed == min(old @elapsed + milliseconds, brakes_at(ending.time) + braking_time)
  }

  now: Int = @elapsed + milliseconds
  ending = @coming_ending()
  if now >= brakes_at(ending.time) {
    @ending = ending
    @choice = :nothing
  }

  @elapsed = min(now, brakes_at(ending.time) + braking_time)
}

// The first tap holds a shelf, and another on the same shelf lets it go. A tap on a second shelf
// completes a call. While that waits, a tap lets either shelf go, or puts a third in place of the
// newer.
pub fn Round.tap(edit self, index: Size) {
  claim identical(self, Round { ..old self, choice: @choice })
  claim if @ending is not none or index >= @scene.shelves.size { identical(self, old self) }

  spec counts = old @ending is none and index < old @scene.shelves.size
  claim if counts and old @choice == :nothing { @choice == :held(index) }
  claim if counts and old @choice is :held(other) {
    if other == index { @choice == :nothing } else { @is_calling(other, index, @elapsed) }
  }

  claim if counts and old @choice is :calling(older, newer, _) {
    if index == older {
      @choice == :held(newer)
    } else if index == newer {
      @choice == :held(older)
    } else {
      @is_calling(older, index, @elapsed)
    }
  }

  if @ending is not none or index >= @scene.shelves.size { return }
  @choice = match @choice {
    :nothing => :held(index)
    :held(other) if other == index => :nothing
    :calling(older, newer, _) if older == index => :held(newer)
    :calling(older, newer, _) if newer == index => :held(older)
    :held(older) | :calling(older, _, _) => :calling(older, index, @elapsed)
  }
}

pub spec fn Round.is_calling(self, first: Int, second: Int, time: Int) -> Bool {
  @choice is :calling(older, newer, since) and older == first and newer == second and since == time
}

pub fn Round.let_go(edit self) {
  claim identical(self, Round { ..old self, choice: :nothing })

  @choice = :nothing
}

// Whether the shelf is held, or is in a call that's waiting or has stood.
pub fn Round.is_chosen(self, index: Size) -> Bool {
  claim result == match @choice {
    :nothing => @call() is some(call) and call.has(index)
    :held(held) => index == held
    :calling(older, newer, _) => index == older or index == newer
  }

  @choice == :held(index) or (@coming_ending().call is some(call) and call.has(index))
}

// Only a call that has stood.
pub fn Round.call(self) -> Pair? { @ending?.call }

pub fn Round.is_at_rest(self) -> Bool {
  @ending is some(ending) and @elapsed == brakes_at(ending.time) + braking_time
}

// How far along their courses the shelves are. The brakes slow this one clock, and not each shelf,
// so a braking shelf is only ever somewhere that the scene's check has covered.
pub fn Round.course_time(self) -> Int {
  // No shelf changes speed before a call stands or the deadline comes.
  claim if @ending is none { result == @elapsed }
  claim if @ending is some(ending) { brakes_at(ending.time) <= result <= @elapsed }
  claim 0 <= result <= last_stop

  ending = @ending else return @elapsed
  start = brakes_at(ending.time)
  start + braking_distance(@elapsed - start)
}

fn braking_distance(time: Int) -> Int {
  require 0 <= time <= braking_time
  claim 0 <= result <= min(time, braking_time / 2)

  left = braking_time - time
  braking_time / 2 - (left * left).ceil_div(2 * braking_time)
}

pub fn Round.verdict(self) -> Verdict? {
  claim (result == :spotted) == (@call() == @scene.answer)
  claim (result == :too_late) == (@ending?.time == deadline)
  claim (result is none) == (@ending is none)

  call = (try @ending).call else return :too_late
  if call == @scene.answer { :spotted } else { :fooled }
}

pub fn Round.points(self) -> Int {
  claim (result > 0) == (@call() == @scene.answer)
  claim if @ending is some(ending) and ending.call == @scene.answer {
    result == points_at(ending.time)
  }

  claim 0 <= result <= most_points

  if @ending is some(ending) and ending.call == @scene.answer { points_at(ending.time) } else { 0 }
}

// What the right call earns at this time.
pub fn points_at(time: CallTime) -> Int {
  claim least_points <= result <= most_points
  claim if time == 0 { result == 1000 }
  claim if time == 8000 { result == 100 }

  least_points + (most_points - least_points) * (deadline - time) / deadline
}

pub proof fn earlier_calls_earn_more(early: CallTime, late: CallTime) {
  claim if early <= late { points_at(early) >= points_at(late) }
  claim if early + 10 <= late { points_at(early) > points_at(late) }
}

// Whatever the player does, no two shelves are ever seen to touch during a round.
pub proof fn the_brakes_always_work(round: Round, pair: Pair, spot: Spot) {
  require pair.high < round.scene.shelves.size
  require covers(round.scene.shelves[pair.low], round.course_time(), spot)
  claim not covers(round.scene.shelves[pair.high], round.course_time(), spot)
}

// A claim can't call a method that edits, so these stand for a round after each of its steps.
pub spec fn advanced(round: Round, milliseconds: Size) -> Round {
  var after = copy round
  after.advance(milliseconds)
  after
}

pub spec fn tapped(round: Round, index: Size) -> Round {
  var after = copy round
  after.tap(index)
  after
}

spec fn released(round: Round) -> Round {
  var after = copy round
  after.let_go()
  after
}

// However a stretch of time is cut into frames, it leaves a round the same.
pub proof fn frames_make_no_difference(round: Round, first: Size, second: Size, both: Size) {
  require both == first + second
  claim identical(advanced(advanced(round, first), second), advanced(round, both))
}

// Until a call stands, nothing that comes of being right or wrong is there to show.
pub proof fn a_waiting_call_gives_nothing_away(round: Round) {
  require round.choice is :calling(_, _, _)
  claim round.verdict() is none and round.call() is none and round.points() == 0
  claim round.course_time() == round.elapsed
}

// A player who slips and then taps a third shelf, or lets go, is left with just the round of one
// who never slipped. The score, the summary, the history and a level all come from the round.
pub proof fn a_slip_leaves_no_trace(round: Round, slip: Size, pause: Size, meant: Size) {
  require round.choice is :held(first) and slip != first and meant != first and meant != slip
  require meant < round.scene.shelves.size and slip < round.scene.shelves.size
  require pause < 750 and round.elapsed + pause < 8000

  spec slipped = advanced(tapped(round, slip), pause)
  spec steady = advanced(round, pause)
  claim identical(tapped(slipped, meant), tapped(steady, meant))
  claim identical(tapped(slipped, slip), steady)
  claim identical(released(slipped), released(steady))
}

// Even while they brake, the shelves never go backward or faster than their own speed.
pub proof fn shelves_never_jump(round: Round, milliseconds: Size) {
  claim 0 <= advanced(round, milliseconds).course_time() - round.course_time() <= milliseconds

  after = advanced(round, milliseconds)
  if after.ending is some(ending) {
    start = brakes_at(ending.time)
    braking_is_gradual(max(round.elapsed - start, 0), after.elapsed - start)
  }
}

proof fn braking_is_gradual(early: Int, late: Int) {
  require 0 <= early <= late <= braking_time
  claim 0 <= braking_distance(late) - braking_distance(early) <= late - early
}
