// Runs a plan on the controller. A panic here would leave the element on.
must not panic

import ./controller { Controller, Fault, Reading }
import ./journal { Abort, Event, Journal }
import ./limits { Limits }
import ./operator { Operator, Request }
import ./plan { Plan }
import ./ramp { Ramp }
import ./schedule { Segment }
import ./setpoint { Setpoint, exact, value }

// The longest time between two steps. A step rewrites the setpoint even if it hasn't changed.
const step_period = 1s

const off_attempts = 5
const off_retry_delay = 200ms

pub data Outcome { abort: Abort?, is_element_off: Bool, is_log_saved: Bool }

type Firing {
  limits: Limits,
  setpoint: Setpoint,
  now: Duration,
  stepped_at: Duration,

  // How long the setpoint has lasted, within the current ramp or hold.
  kept_for: Duration = 0s,
}

pub fn fire(plan: Plan) -> Outcome {
  var abort: Abort? = none
  run(plan) catch e {
    abort = match e {
      Fault(fault) => :fault(fault)
      Abort(reason) => reason
    }
  }

  // This comes before any logging, which could stall.
  is_element_off = turn_off()

  is_element_logged = try_to_log(if is_element_off { :element_off } else { :element_unknown })
  is_end_logged = try_to_log(if abort is some(reason) { :aborted(reason) } else { :finished })
  is_closed = Journal.close() is :saved
  Outcome {
    abort,
    is_element_off,
    is_log_saved: is_element_logged and is_end_logged and is_closed and abort != :log_failed,
  }
}

fn run(plan: Plan) {
  var firing = start(plan.segments[0].ramp, plan.limits)
  for segment in plan.segments {
    firing.follow(segment)
    if segment.hold > 0s { firing.hold(segment) }
  }
}

// The first ramp begins at the kiln's own temperature, or at its hold if the kiln is warmer.
fn start(first: Ramp, limits: Limits) -> Firing {
  reading = controller.read_temperature()
  setpoint = min(reading, first.hold_setpoint())
  check_for_runaway(setpoint, reading, limits)

  // The register may still hold an earlier firing's setpoint, so the element goes on second.
  now = Operator.now()
  var firing = Firing { limits, setpoint, now, stepped_at: now }
  firing.step(setpoint)
  controller.turn_on()
  log(:element_on)
  firing
}

fn Firing.follow(edit self, segment: Segment) {
  log(:ramp(segment))
  @kept_for = 0s  // Time spent in a hold doesn't pay for this ramp's first step.
  while segment.ramp.next_step(@setpoint) is some(next) {
    @keep(next.wait)
    @step(next.setpoint)
  }
}

fn Firing.hold(edit self, segment: Segment) {
  log(:hold(segment))
  @keep(segment.hold)
}

// Stays at the setpoint, watching the kiln, until it has lasted for `time`.
fn Firing.keep(edit self, time: Duration) {
  loop {
    @read_clock()
    request = wait(min(@stepped_at + step_period - @now, time - @kept_for))
    @read_clock()
    if request is some(:stop) { fail Abort.stopped }
    if @kept_for >= time { return }
    if @now >= @stepped_at + step_period { @step(@setpoint) }
  }
}

// Writes a setpoint, and reads back the thermocouple.
fn Firing.step(edit self, setpoint: Setpoint) {
  controller.write_setpoint(setpoint)

  // The clock is read after the write, so a slow write can't shorten the wait for the next change.
  @read_clock()
  @stepped_at = @now
  if setpoint != @setpoint { @kept_for = 0s }
  @setpoint = setpoint

  reading = controller.read_temperature()
  check_for_runaway(setpoint, reading, @limits)
  log(:step(setpoint, reading))
}

fn Firing.read_clock(edit self) {
  now = Operator.now()
  @kept_for += now - @now
  @now = now
}

fn check_for_runaway(setpoint: Setpoint, reading: Reading, limits: Limits) {
  if (value(reading) - value(setpoint)).abs() > exact(limits.runaway) {
    fail Abort.runaway(setpoint, reading)
  }
}

// This asks the operator even if the time is already up, so that a late firing can be stopped too.
fn wait(time: Duration) -> Request? {
  match Operator.wait(max(time, 0s)) {
    :elapsed => none
    :asked(request) => request
    :timed_out | :canceled | :malformed => :stop
  }
}

fn turn_off() -> Bool {
  for _ in 1..off_attempts {
    if controller.turn_off() { return true }
    _ = wait(off_retry_delay)
  }

  controller.turn_off()
}

fn log(event: Event) {
  if not try_to_log(event) { fail Abort.log_failed }
}

fn try_to_log(event: Event) -> Bool { Journal.record(Operator.now(), event) is :saved }
