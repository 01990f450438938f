// Runs a plan on the controller. A panic here would leave the element on.
//
// `fire` runs the segments, and then shuts down. A segment spends its time in `keep`, which makes a
// `step` every second, and each step judges a reading.
//
// The rules are the claims of `fire`, and those in the parts that are marked "Rule". The claims
// below a line that says "For the proof" only carry the proof of those from one helper to the next.
must not panic

part firing/segments, firing/timing, firing/readings, firing/shutdown
part firing/terms, firing/proof_terms

import half { F16 }
import ./controller { Controller, Fault, Output, Reading }
import ./journal { Abort, Event, Journal }
import ./limits { Limits }
import ./operator { Operator, Request }
import ./plan { Plan }
import ./ramp { Direction, Ramp, is_within_rate, overshoots }
import ./schedule { Segment }
import ./setpoint { Setpoint, exact, from_half, round_down, value, values_are_in_order }

pub data Outcome { abort: Abort?, is_element_off: Bool, is_log_saved: Bool }

type Firing {
  limits: Limits,
  setpoint: Setpoint,
  reading: Reading,
  now: Duration,
  stepped_at: Duration,
  is_paused: Bool = false,

  // How long the setpoint has lasted, within the current ramp or hold, not counting pauses or
  // waits.
  kept_for: Duration = 0s,

  // That of the current segment. There's none until the first has begun.
  direction: Direction? = none,

  // When the kiln fell behind, if it still is.
  behind_since: Duration? = none,

  // How long it's been behind in this segment, not counting pauses, if it has been at all.
  waited: Duration? = none,
}
  claim @stepped_at <= @now

// These claims are the firing's rules. firing/terms.stet defines their terms, in the same order.
pub fn fire(plan: Plan) -> Outcome {
  // The segments run in order, each to its end, and a firing only finishes after the last.
  claim before Firing.begin(_, segment) { is_turn_of(segment, plan) }
  claim if result.abort is none { is_every_segment_over(plan) }

  // No setpoint is too hot for the kiln, past its hold or too early, and none changes in a pause.
  claim before Controller.write(register, word) { keeps_to_maximum(register, word, plan.limits) }
  claim before Controller.write(register, word) { keeps_to_hold(register, word, plan) }
  claim before Controller.write(register, word) { keeps_to_rate(register, word, plan) }
  claim before Firing.step(firing, to) { to == firing.setpoint or not firing.is_paused }

  // Every setpoint is checked against a fresh reading. The element stays off until one has passed,
  // and the firing only finishes on one that's taken after its last segment.
  claim never uses Controller.write except [Firing.step, controller.turn_on, controller.turn_off]
  claim before check_reading(_, reading, limits) { is_latest(reading) and limits == plan.limits }
  claim before Controller.write(register, word) { only_heats_after_a_step(register, word) }
  claim if result.abort is none { Firing.finish returned _ and has_passed_since_last_segment() }

  // The relay may be stuck, so a kiln that's too hot is reported, and never logged as simply off.
  claim is_heat_reported(result.abort is some(:too_hot(_, _, _)), plan.limits)
  claim before Controller.write(register, word) { stops_if_far_above(register, word, plan.limits) }
  claim before Journal.record(_, event) { event != :element_off or not has_run_hot() }

  // While the kiln is behind, the setpoint doesn't change, no hold begins, no segment ends and no
  // time counts. Nothing between steps puts off giving up on it.
  claim before Controller.write(register, word) { stays_if_behind(register, word, plan.limits) }
  claim before Firing.hold(_, _) { not is_kiln_behind(plan.limits) }
  claim before Firing.begin(_, _) { not is_kiln_behind(plan.limits) }
  claim before Firing.finish(_) { not is_kiln_behind(plan.limits) }
  claim before Firing.read_clock(firing) { firing.has_noticed_any_lag(plan.limits) }
  claim before Firing.step(firing, _) { firing.can_tell_a_stall(plan.limits) }

  // No wait is longer than a second, and the operator is asked in every segment, however short.
  claim before Operator.wait(time) { time <= 1s }
  claim before Firing.begin(_, _) { has_asked_in_every_segment() }
  claim if result.abort is none { has_asked_in_every_segment() }

  // Once anything has gone wrong, element-off is all that's written, before any logging or waiting.
  claim if is_kiln_unsafe() { result.abort is not none }
  claim before Controller.write(register, word) { not has_gone_wrong() or is_off(register, word) }
  claim before Journal.record(_, _) { not has_gone_wrong() or Controller.write(:element, 0) called }
  claim before Operator.wait(_) { not has_gone_wrong() or Controller.write(:element, 0) called }

  // However the firing ends, the last write is element-off, and the log is closed after it.
  claim Journal.close called
  claim before Journal.close { is_last_write_off() }
  claim before Controller.write(_, _) { Journal.close never called }
  claim result.is_element_off == last Controller.write returned :done

  var abort: Abort? = none
  run(plan) catch e {
    abort = match e {
      Fault(fault) => :fault(fault)
      Abort(reason) => reason
    }
  }

  shut_down(abort)
}

fn log(event: Event) {
  if not try_to_log(event) { fail Abort.log_failed }
}

fn try_to_log(event: Event) -> Bool { Journal.record(Operator.now(), event) is :saved }
