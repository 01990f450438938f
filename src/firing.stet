// Runs a plan on the controller. A panic here would leave the element on.
must not panic

part firing_terms

import half { F16 }
import ./controller { Controller, Fault, Output, Reading }
import ./journal { Abort, Event, Journal }
import ./limits { Limits }
import ./operator { Operator, Request }
import ./plan { Plan }
import ./ramp { Direction, Ramp, is_within_rate, overshoots }
import ./schedule { Segment }
import ./setpoint { Setpoint, exact, from_half, round_down, value, values_are_in_order }

// The longest time between two steps. A step rewrites the setpoint even if it hasn't changed.
const step_period = 1s

// How far a reading may be above the kiln's maximum, whatever its runaway margin is.
const max_overheat = 50

const off_attempts = 5
const off_retry_delay = 200ms

pub data Outcome { abort: Abort?, is_element_off: Bool, is_log_saved: Bool }

type Firing {
  limits: Limits,
  setpoint: Setpoint,
  reading: Reading,
  now: Duration,
  stepped_at: Duration,
  is_paused: Bool = false,

  // How long the setpoint has lasted, within the current ramp or hold, not counting pauses or
  // waits.
  kept_for: Duration = 0s,

  // That of the current segment. There's none until the first has begun.
  direction: Direction? = none,

  // When the kiln fell behind, if it still is.
  behind_since: Duration? = none,

  // How long it's been behind in this segment, not counting pauses, if it has been at all.
  waited: Duration? = none,
}
  claim @stepped_at <= @now

pub fn fire(plan: Plan) -> Outcome {
  // However the firing ends, the last write is element-off, and the log is closed after it.
  claim Journal.close called
  claim before Journal.close {
    last Controller.write(register, word) returned _ and register == :element and word == 0
  }

  claim before Controller.write(_, _) { Journal.close never called }
  claim result.is_element_off == last Controller.write returned :done

  // After a sensor fault, a runaway, a stall, a lost write or row, or a request to stop,
  // element-off is all that's written, and nothing is logged or waited for until it has been.
  claim if is_kiln_unsafe() { result.abort is not none }
  claim before Controller.write(register, word) {
    not has_gone_wrong() or (register == :element and word == 0)
  }

  claim before Journal.record(_, _) { not has_gone_wrong() or Controller.write(:element, 0) called }
  claim before Operator.wait(_) { not has_gone_wrong() or Controller.write(:element, 0) called }

  // The relay may be stuck, so a kiln that's too hot is reported, and never logged as simply off.
  claim (result.abort is some(:too_hot(_, _, _))) == has_run_hot()
  claim before Journal.record(_, event) { event != :element_off or not has_run_hot() }

  claim before check_reading(_, reading, limits) {
    limits == plan.limits and last controller.read_temperature returned latest and reading == latest
  }

  // Whatever the margin is, no firing goes on after a reading far above the kiln's maximum.
  claim if has_read_far_above(plan.limits) { result.abort is some(:too_hot(_, _, _)) }
  claim before Controller.write(register, word) {
    not has_read_far_above(plan.limits) or (register == :element and word == 0)
  }

  // Every setpoint is checked against a reading, and the element stays off until one has passed.
  claim never uses Controller.write except [Firing.step, controller.turn_on, controller.turn_off]
  claim before Controller.write(register, word) {
    register == :setpoint or word == 0 or Firing.step returned _
  }

  // No wait leaves a hot kiln alone for more than a second.
  claim before Operator.wait(time) { time <= 1s }

  // No segment goes by without the operator being asked, however short it is.
  claim before Firing.begin(_, _) { has_asked_in_every_segment() }
  claim if result.abort is none { has_asked_in_every_segment() }

  // The kiln is never asked for more heat than it can stand.
  claim before Controller.write(register, word) {
    register == :element
      or (setpoint_in(word) is some(setpoint)
        and value(setpoint) <= exact(plan.limits.max_temperature))
  }

  // The segments run in order, each to its end, and a firing only finishes after the last.
  claim before Firing.begin(_, segment) {
    plan.segments.get(Firing.begin.calls.size) == segment
      and (Firing.begin.calls.size == 0 or is_segment_over(plan))
  }

  claim if result.abort is none {
    Firing.begin.calls.size == plan.segments.size and is_segment_over(plan)
  }

  // However long ago the last step was, it only finishes on a good reading taken after all of them.
  claim if result.abort is none { has_passed_since_last_segment() }

  // No write is past the hold temperature of the segment that it's made in.
  claim before Controller.write(register, word) {
    register == :element
      or (setpoint_in(word) is some(setpoint)
        and current_segment(plan) is some(segment)
        and not overshoots(segment.ramp, setpoint))
  }

  // No write but the first changes the register faster than its segment's rate, by the clock.
  claim before Controller.write(register, word) {
    register == :element
      or Controller.write never called
      or (setpoint_in(word) is some(to)
        and current_segment(plan) is some(segment)
        and last Firing.start_timing(timed) returned _
        and register_holds(timed.setpoint)
        and has_waited(segment.ramp, timed.setpoint, to, timed.now.micros()))
  }

  claim before Firing.step(firing, to) { to == firing.setpoint or not firing.is_paused }

  // While the kiln is behind, the setpoint doesn't change, no hold begins and no segment ends.
  claim before Controller.write(register, word) {
    register == :element
      or not is_kiln_behind(plan.limits)
      or (setpoint_in(word) is some(setpoint) and register_holds(setpoint))
  }

  claim before Firing.hold(_, _) { not is_kiln_behind(plan.limits) }
  claim before Firing.begin(_, _) { not is_kiln_behind(plan.limits) }
  claim before Firing.finish(_) { not is_kiln_behind(plan.limits) }
  claim if result.abort is none { Firing.finish returned _ }

  // Whenever time is counted, a kiln that's behind is known to be, so `read_clock` leaves it out.
  claim before Firing.read_clock(firing) {
    firing.behind_since is not none or not is_kiln_behind(plan.limits)
  }

  // `step` gives up by this kiln's limits, and nothing between steps restarts its count.
  claim before Firing.step(firing, _) {
    firing.limits == plan.limits
      and (Firing.begin never called
        or (last Firing.begin(_, segment) returned _
          and firing.direction == segment.ramp.direction
          and firing.has_latest_judgment()))
  }

  var abort: Abort? = none
  run(plan) catch e {
    abort = match e {
      Fault(fault) => :fault(fault)
      Abort(reason) => reason
    }
  }

  // This comes before any logging, which could stall.
  is_element_off = turn_off()

  is_element_logged = try_to_log(element_event(is_element_off, abort))
  is_end_logged = try_to_log(if abort is some(reason) { :aborted(reason) } else { :finished })
  is_closed = Journal.close() is :saved
  Outcome {
    abort,
    is_element_off,
    is_log_saved: is_element_logged and is_end_logged and is_closed and abort != :log_failed,
  }
}

// No reading can tell a stuck relay from a kiln that's slow to cool, or was hot to begin with.
table element_event(is_element_off: Bool, abort: Abort?) -> Event {
  false | _                       => :element_unknown
  true  | some(:too_hot(_, _, _)) => :element_off_but_hot
  true  | _                       => :element_off
}

fn run(plan: Plan) {
  claim Journal.close never called
  claim (fails Abort.too_hot(_, _, _)) == has_run_hot()
  claim if has_read_far_above(plan.limits) { fails Abort.too_hot(_, _, _) }
  claim if succeeds { not has_gone_wrong() and has_asked_in_every_segment() }
  claim if succeeds { Firing.finish returned _ and has_passed_since_last_segment() }
  claim if succeeds {
    Firing.begin.calls.size == plan.segments.size and is_segment_over(plan)
  }

  spec hottest = round_down(exact(plan.limits.max_temperature))
  var firing = start(plan.segments[0].ramp, plan.limits)
  for index, segment in plan.segments {
    invariant if plan.segments.get(index) is some(next) {
      not overshoots(next.ramp, firing.setpoint)
    }

    invariant not has_gone_wrong() and has_asked_in_every_segment()
    invariant firing.setpoint <= hottest and not has_read_far_above(plan.limits)
    invariant Firing.begin.calls.size == index and register_holds(firing.setpoint)
    invariant index == 0 or is_segment_over(plan)
    invariant firing.limits == plan.limits and firing.has_latest_reading()
    invariant firing.behind_since is none and not is_kiln_behind(plan.limits)

    prove segment.ramp.hold_setpoint() <= hottest
    prove every lower: Setpoint {
      if lower <= hottest { value(lower) <= exact(plan.limits.max_temperature) }
    } by {
      values_are_in_order(hottest, lower)
    }

    prove not overshoots(segment.ramp, firing.setpoint)
    firing.begin(segment)
    prove register_holds(firing.setpoint)
    firing.follow(segment)
    prove register_holds(firing.setpoint)
    prove firing.is_judged()
    if segment.hold > 0s { firing.hold(segment) }
    if firing.waited is some(time) { log(:waited(time)) }
  }

  firing.finish()
}

// The first ramp begins at the kiln's own temperature, or at its hold if the kiln is warmer.
fn start(first: Ramp, limits: Limits) -> Firing {
  proved require first.direction == :climb
  claim (fails Abort.too_hot(_, _, _)) == has_run_hot()
  claim if has_read_far_above(limits) { fails Abort.too_hot(_, _, _) }
  claim before Controller.write(_, _) { not has_read_far_above(limits) }
  claim if succeeds { has_clock_reached(result.now.micros()) }
  claim if succeeds {
    not overshoots(first, result.setpoint) and register_holds(result.setpoint)
  }

  claim if succeeds { not has_gone_wrong() }
  claim if succeeds {
    result.limits == limits and result.has_latest_reading() and result.behind_since is none
  }

  claim before Controller.write(register, word) {
    not has_gone_wrong()
      and if register == :element {
        Firing.step returned _
      } else {
        Controller.write never called
          and setpoint_in(word) is some(setpoint)
          and not overshoots(first, setpoint)
      }
  }

  reading = controller.read_temperature()
  setpoint = min(reading, first.hold_setpoint())
  check_reading(setpoint, reading, limits)

  // The register may still hold an earlier firing's setpoint, so the element goes on second.
  now = Operator.now()
  var firing = Firing { limits, setpoint, reading, now, stepped_at: now }
  firing.step(setpoint)
  controller.turn_on()
  log(:element_on)
  firing
}

fn Firing.begin(edit self, segment: Segment) {
  claim @setpoint == old @setpoint
  claim if succeeds {
    Firing.start_timing returned _ and is_timed_fairly(self, old self)
  }

  claim if succeeds { @kept_for == 0s }
  claim if succeeds {
    @direction == segment.ramp.direction and @is_judged() and @has_latest_judgment()
  }

  claim if succeeds and old @behind_since is none and @behind_since is some(since) { since == @now }
  claim @limits == old @limits and @reading == old @reading

  log(:ramp(segment))
  @start_timing()  // Time spent in a hold doesn't pay for this ramp's first step.
  @direction = segment.ramp.direction
  @waited = none
  @judge()
}

fn Firing.follow(edit self, segment: Segment) {
  proved require not overshoots(segment.ramp, @setpoint) and @kept_for == 0s
  claim (fails Abort.too_hot(_, _, _)) == has_run_hot()
  claim if has_read_far_above(old @limits) { fails Abort.too_hot(_, _, _) }
  claim before Controller.write(_, _) { not has_read_far_above(old @limits) }
  claim if succeeds { not has_gone_wrong() and Operator.wait called }
  claim before Controller.write(register, word) {
    not has_gone_wrong()
      and register == :setpoint
      and setpoint_in(word) is some(setpoint)
      and not overshoots(segment.ramp, setpoint)
      and setpoint <= max(old @setpoint, segment.ramp.hold_setpoint())
  }

  claim before Firing.step(firing, to) {
    to == firing.setpoint
      or (firing.is_running()
        and is_within_rate(segment.ramp.rate, firing.setpoint, to, firing.kept_for.micros()))
  }

  claim if succeeds { @setpoint == segment.ramp.hold_setpoint() }
  claim if succeeds { writes_end_on(@setpoint) }
  claim if succeeds { @setpoint == old @setpoint or register_holds(@setpoint) }
  claim if succeeds { is_timed_fairly(self, old self) }
  claim before Controller.write(_, word) {
    setpoint_in(word) is some(to)
      and if last Firing.start_timing(timed) returned _ {
        register_holds(timed.setpoint)
          and has_waited(segment.ramp, timed.setpoint, to, timed.now.micros())
      } else {
        writes_end_on(old @setpoint)
          and has_waited(segment.ramp, old @setpoint, to, (old self).kept_since())
      }
  }

  claim if succeeds { is_judged_fairly(self, old self) and @behind_since is none }
  claim before Firing.step(firing, _) { is_judged_fairly(firing, old self) }
  claim before Firing.read_clock(firing) { knows_if_behind(firing, old self) }
  claim before Controller.write(_, word) {
    setpoint_in(word) is some(to)
      and (not is_behind_after(old self)
        or not (old self).is_judged()
        or register_holds(to)
        or (Controller.write never called and to == old @setpoint))
  }

  // A run of very short segments would otherwise never hear the operator, or make a step.
  @keep(0s)
  @step_if_due()
  while segment.ramp.next_step(@setpoint) is some(next) {
    invariant not has_gone_wrong() and not has_read_far_above(old @limits)
    invariant @setpoint <= max(old @setpoint, segment.ramp.hold_setpoint())
    invariant writes_end_on(@setpoint) and is_timed_fairly(self, old self)
    invariant Firing.start_timing never called or register_holds(@setpoint)
    invariant is_judged_fairly(self, old self)

    prove next.wait > 0s by {
      values_are_in_order(@setpoint, next.setpoint)
      values_are_in_order(next.setpoint, @setpoint)
    }

    @keep(next.wait)
    prove @now > old @now
    prove has_clock_reached(@now.micros())
    @step(next.setpoint)
  }

  // The ramp isn't over until the kiln has caught up.
  if @behind_since is not none {
    @keep(0s)
    prove is_judged_fairly(self, old self)
  }
}

fn Firing.hold(edit self, segment: Segment) {
  proved require @setpoint == segment.ramp.hold_setpoint()
  claim (fails Abort.too_hot(_, _, _)) == has_run_hot()
  claim if has_read_far_above(old @limits) { fails Abort.too_hot(_, _, _) }
  claim before Controller.write(_, _) { not has_read_far_above(old @limits) }
  claim if succeeds { not has_gone_wrong() }
  claim before Controller.write(register, word) { is_rewrite(register, word, old @setpoint) }
  claim @setpoint == old @setpoint and Firing.start_timing never called
  claim if succeeds { @kept_for >= segment.hold }
  claim if succeeds { writes_end_on(@setpoint) and is_timed_fairly(self, old self) }
  claim if succeeds { is_judged_fairly(self, old self) and @behind_since is none }
  claim before Firing.step(firing, _) { is_judged_fairly(firing, old self) }
  claim before Firing.read_clock(firing) { knows_if_behind(firing, old self) }

  log(:hold(segment))
  @keep(segment.hold)
}

// The last step may be a second old, or far older if the tool was frozen. There's nothing left to
// wait for, so a kiln that's only behind passes.
fn Firing.finish(self) {
  check_reading(@setpoint, controller.read_temperature(), @limits)
}

// Stays at the setpoint, watching the kiln, until it has lasted for `time` and the schedule's clock
// is running.
fn Firing.keep(edit self, time: Duration) {
  claim (fails Abort.too_hot(_, _, _)) == has_run_hot()
  claim if has_read_far_above(old @limits) { fails Abort.too_hot(_, _, _) }
  claim before Controller.write(_, _) { not has_read_far_above(old @limits) }
  claim @setpoint == old @setpoint and Firing.start_timing never called
  claim before Controller.write(register, word) { is_rewrite(register, word, old @setpoint) }
  claim if succeeds { @kept_for >= time and @is_running() }
  claim if succeeds { writes_end_on(@setpoint) and is_timed_fairly(self, old self) }
  claim if succeeds { not has_gone_wrong() and is_judged_fairly(self, old self) }
  claim before Firing.step(firing, _) { is_judged_fairly(firing, old self) }
  claim before Firing.read_clock(firing) { knows_if_behind(firing, old self) }

  loop {
    invariant not has_gone_wrong() and not has_read_far_above(old @limits)
    invariant writes_end_on(@setpoint)
    invariant is_timed_fairly(self, old self) and is_judged_fairly(self, old self)

    @read_clock()
    until_step = @stepped_at + step_period - @now
    request = wait(if @is_running() { min(until_step, time - @kept_for) } else { until_step })
    @read_clock()
    if request is some(asked) { @obey(asked) }
    if @kept_for >= time and @is_running() { return }
    @step_if_due()
  }
}

// The schedule's clock stops for a pause, and while the kiln is behind.
fn Firing.is_running(self) -> Bool { not @is_paused and @behind_since is none }

fn Firing.step_if_due(edit self) {
  claim @setpoint == old @setpoint

  if @now >= @stepped_at + step_period { @step(@setpoint) }
}

// A pause only stops the schedule's clock. The kiln stays hot, so the steps go on watching it.
fn Firing.obey(edit self, request: Request) {
  should_pause = match request {
    :pause => true
    :resume => false
    :toggle_pause => not @is_paused
    :stop => fail Abort.stopped
  }

  if should_pause == @is_paused { return }
  @is_paused = should_pause
  log(if should_pause { :paused } else { :resumed })
}

// Writes a setpoint, and reads back the thermocouple.
fn Firing.step(edit self, setpoint: Setpoint) {
  claim (fails Abort.too_hot(_, _, _)) == has_run_hot()
  claim if has_read_far_above(old @limits) { fails Abort.too_hot(_, _, _) }
  claim if succeeds { @setpoint == setpoint and register_holds(setpoint) }
  claim if succeeds { is_timed_fairly(self, old self) }
  claim if setpoint == old @setpoint { Firing.start_timing never called }
  claim if succeeds { not has_gone_wrong() }
  claim if succeeds {
    any controller.read_temperature returned reading {
      (value(reading) - value(setpoint)).abs() <= exact(@limits.runaway)
    }
  }

  claim if succeeds {
    is_judged_fairly(self, old self) and @is_judged() and @has_latest_reading()
  }

  // Paused or not, no step gets past a kiln that's been behind for the longest wait.
  claim if succeeds and trails(@limits, @direction, @setpoint, @reading) {
    if old @behind_since is some(since) {
      @behind_since == since
        and @limits.waiting is some(waiting)
        and @stepped_at.micros() - since.micros() < waiting.max_wait.micros()
    } else {
      @behind_since == @stepped_at
    }
  }

  claim if succeeds {
    any Operator.now() returned now { now <= @stepped_at }
  }

  claim before Firing.check_for_stall(firing) { firing.has_latest_reading() }

  controller.write_setpoint(setpoint)

  // The clock is read after the write, so a slow write can't shorten the wait for the next change.
  is_change = setpoint != @setpoint
  @setpoint = setpoint
  if is_change { @start_timing() } else { @read_clock() }
  @stepped_at = @now

  @reading = controller.read_temperature()
  check_reading(setpoint, @reading, @limits)
  @check_for_stall()
  log(:step(setpoint, @reading))
  @judge()
}

// Starts or ends a wait for the kiln, by its latest reading.
fn Firing.judge(edit self) {
  is_behind = @is_behind()
  if is_behind and @behind_since is none {
    @behind_since = @now
    if @waited is none {
      @waited = 0s
      log(:waiting)
    }
  } else if not is_behind and @behind_since is not none {
    @read_clock()  // However long this step took, that time belongs to the wait.
    @behind_since = none
  }
}

fn Firing.is_behind(self) -> Bool {
  claim result == trails(@limits, @direction, @setpoint, @reading)

  waiting = @limits.waiting else return false
  excess = value(@reading) - value(@setpoint)
  match @direction {
    some(:climb) => excess < -exact(waiting.lag)
    some(:cool) => excess > exact(waiting.lag)
    none => false
  }
}

// The claims count a rate's wait and a hold from the clock reading that this takes.
fn Firing.start_timing(edit self) {
  claim any Operator.now() returned now { now <= @now }

  @read_clock()
  @kept_for = 0s
}

// A clock that slipped back during a pause would otherwise get that time counted afterward.
fn Firing.read_clock(edit self) {
  // No ramp's or hold's time counts while the kiln is behind.
  claim if old @behind_since is not none { @kept_for == old @kept_for }

  now = max(Operator.now(), @now)
  if @is_running() {
    @kept_for += now - @now
  } else if not @is_paused and @waited is some(time) {
    @waited = time + (now - @now)
  }

  @now = now
}

fn check_reading(setpoint: Setpoint, reading: Reading, limits: Limits) {
  claim (fails Abort.too_hot(_, _, _))
    == (is_above(reading, setpoint, exact(limits.runaway)) or is_far_above(reading, limits))

  excess = value(reading) - value(setpoint)
  if excess > exact(limits.runaway) { fail Abort.too_hot(:runaway, setpoint, reading) }
  if value(reading) > exact(limits.max_temperature) + exact(max_overheat) {
    fail Abort.too_hot(:over_maximum(limits.max_temperature), setpoint, reading)
  }

  if excess < -exact(limits.runaway) { fail Abort.too_cold(:runaway, setpoint, reading) }
}

// Waiting mustn't hide a worn element or a stuck reading. This goes by the real clock, so that a
// pause can't either.
fn Firing.check_for_stall(self) {
  claim if fails {
    (fails Abort.too_hot(_, _, _)) == is_above(@reading, @setpoint, 0)
  }

  waiting = @limits.waiting else return
  since = @behind_since else return
  if not @is_behind() or @now - since < waiting.max_wait { return }
  if @reading > @setpoint { fail Abort.too_hot(:stall, @setpoint, @reading) }
  fail Abort.too_cold(:stall, @setpoint, @reading)
}

// This asks the operator even if the time is already up, so that a late firing can be stopped too.
fn wait(time: Duration) -> Request? {
  match Operator.wait(max(time, 0s)) {
    :elapsed => none
    :asked(request) => request
    :timed_out | :canceled | :malformed => :stop
  }
}

// Returns false if the controller took none of the attempts.
pub fn turn_off() -> Bool {
  claim before Controller.write(register, word) { register == :element and word == 0 }
  claim Controller.write called and result == last Controller.write returned :done
  claim before Operator.wait(time) { time <= 200ms }

  for _ in 1..off_attempts {
    if controller.turn_off() { return true }
    wait_out(off_retry_delay)
  }

  controller.turn_off()
}

// Requests don't cut this short, or a few signals in a row would use up every attempt at once.
fn wait_out(time: Duration) {
  end = Operator.now() + time
  var left = time
  while left > 0s and Operator.wait(left) is :asked(_) { left = min(left, end - Operator.now()) }
}

fn log(event: Event) {
  if not try_to_log(event) { fail Abort.log_failed }
}

fn try_to_log(event: Event) -> Bool { Journal.record(Operator.now(), event) is :saved }
