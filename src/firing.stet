// Runs a plan on the controller. A panic here would leave the element on.
must not panic

part firing/segments, firing/timing, firing/readings, firing/shutdown
part firing/terms, firing/proof_terms

import half { F16 }
import ./controller { Controller, Fault, Output, Reading }
import ./journal { Abort, Event, Journal }
import ./limits { Limits }
import ./operator { Operator, Request }
import ./plan { Plan }
import ./ramp { Direction, Ramp, is_within_rate, overshoots }
import ./schedule { Segment }
import ./setpoint { Setpoint, exact, from_half, round_down, value, values_are_in_order }

pub data Outcome { abort: Abort?, is_element_off: Bool, is_log_saved: Bool }

type Firing {
  limits: Limits,
  setpoint: Setpoint,
  reading: Reading,
  now: Duration,
  stepped_at: Duration,
  is_paused: Bool = false,

  // How long the setpoint has lasted, within the current ramp or hold, not counting pauses or
  // waits.
  kept_for: Duration = 0s,

  // That of the current segment. There's none until the first has begun.
  direction: Direction? = none,

  // When the kiln fell behind, if it still is.
  behind_since: Duration? = none,

  // How long it's been behind in this segment, not counting pauses, if it has been at all.
  waited: Duration? = none,
}
  claim @stepped_at <= @now

pub fn fire(plan: Plan) -> Outcome {
  // However the firing ends, the last write is element-off, and the log is closed after it.
  claim Journal.close called
  claim before Journal.close {
    last Controller.write(register, word) returned _ and register == :element and word == 0
  }

  claim before Controller.write(_, _) { Journal.close never called }
  claim result.is_element_off == last Controller.write returned :done

  // After a sensor fault, a runaway, a stall, a lost write or row, or a request to stop,
  // element-off is all that's written, and nothing is logged or waited for until it has been.
  claim if is_kiln_unsafe() { result.abort is not none }
  claim before Controller.write(register, word) {
    not has_gone_wrong() or (register == :element and word == 0)
  }

  claim before Journal.record(_, _) { not has_gone_wrong() or Controller.write(:element, 0) called }
  claim before Operator.wait(_) { not has_gone_wrong() or Controller.write(:element, 0) called }

  // The relay may be stuck, so a kiln that's too hot is reported, and never logged as simply off.
  claim (result.abort is some(:too_hot(_, _, _))) == has_run_hot()
  claim before Journal.record(_, event) { event != :element_off or not has_run_hot() }

  claim before check_reading(_, reading, limits) {
    limits == plan.limits and last controller.read_temperature returned latest and reading == latest
  }

  // Whatever the margin is, no firing goes on after a reading far above the kiln's maximum.
  claim if has_read_far_above(plan.limits) { result.abort is some(:too_hot(_, _, _)) }
  claim before Controller.write(register, word) {
    not has_read_far_above(plan.limits) or (register == :element and word == 0)
  }

  // Every setpoint is checked against a reading, and the element stays off until one has passed.
  claim never uses Controller.write except [Firing.step, controller.turn_on, controller.turn_off]
  claim before Controller.write(register, word) {
    register == :setpoint or word == 0 or Firing.step returned _
  }

  // No wait leaves a hot kiln alone for more than a second.
  claim before Operator.wait(time) { time <= 1s }

  // No segment goes by without the operator being asked, however short it is.
  claim before Firing.begin(_, _) { has_asked_in_every_segment() }
  claim if result.abort is none { has_asked_in_every_segment() }

  // The kiln is never asked for more heat than it can stand.
  claim before Controller.write(register, word) {
    register == :element
      or (setpoint_in(word) is some(setpoint)
        and value(setpoint) <= exact(plan.limits.max_temperature))
  }

  // The segments run in order, each to its end, and a firing only finishes after the last.
  claim before Firing.begin(_, segment) {
    plan.segments.get(Firing.begin.calls.size) == segment
      and (Firing.begin.calls.size == 0 or is_segment_over(plan))
  }

  claim if result.abort is none {
    Firing.begin.calls.size == plan.segments.size and is_segment_over(plan)
  }

  // However long ago the last step was, it only finishes on a good reading taken after all of them.
  claim if result.abort is none { has_passed_since_last_segment() }

  // No write is past the hold temperature of the segment that it's made in.
  claim before Controller.write(register, word) {
    register == :element
      or (setpoint_in(word) is some(setpoint)
        and current_segment(plan) is some(segment)
        and not overshoots(segment.ramp, setpoint))
  }

  // No write but the first changes the register faster than its segment's rate, by the clock.
  claim before Controller.write(register, word) {
    register == :element
      or Controller.write never called
      or (setpoint_in(word) is some(to)
        and current_segment(plan) is some(segment)
        and last Firing.start_timing(timed) returned _
        and register_holds(timed.setpoint)
        and has_waited(segment.ramp, timed.setpoint, to, timed.now.micros()))
  }

  claim before Firing.step(firing, to) { to == firing.setpoint or not firing.is_paused }

  // While the kiln is behind, the setpoint doesn't change, no hold begins and no segment ends.
  claim before Controller.write(register, word) {
    register == :element
      or not is_kiln_behind(plan.limits)
      or (setpoint_in(word) is some(setpoint) and register_holds(setpoint))
  }

  claim before Firing.hold(_, _) { not is_kiln_behind(plan.limits) }
  claim before Firing.begin(_, _) { not is_kiln_behind(plan.limits) }
  claim before Firing.finish(_) { not is_kiln_behind(plan.limits) }
  claim if result.abort is none { Firing.finish returned _ }

  // Whenever time is counted, a kiln that's behind is known to be, so `read_clock` leaves it out.
  claim before Firing.read_clock(firing) {
    firing.behind_since is not none or not is_kiln_behind(plan.limits)
  }

  // `step` gives up by this kiln's limits, and nothing between steps restarts its count.
  claim before Firing.step(firing, _) {
    firing.limits == plan.limits
      and (Firing.begin never called
        or (last Firing.begin(_, segment) returned _
          and firing.direction == segment.ramp.direction
          and firing.is_wait_as_judge_left_it()))
  }

  var abort: Abort? = none
  run(plan) catch e {
    abort = match e {
      Fault(fault) => :fault(fault)
      Abort(reason) => reason
    }
  }

  shut_down(abort)
}

fn log(event: Event) {
  if not try_to_log(event) { fail Abort.log_failed }
}

fn try_to_log(event: Event) -> Bool { Journal.record(Operator.now(), event) is :saved }
