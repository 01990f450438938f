// The terms that a firing's claims are written in. Most are about the calls made so far.
part of firing

spec fn setpoint_in(word: u16) -> Setpoint? {
  opaque
  from_half(F16.from_bits(word))
}

spec fn is_kiln_unsafe() -> Bool {
  controller.read_temperature failed or check_for_runaway failed or Firing.check_for_stall failed
}

// Whether a reading was more than the runaway margin above its setpoint, or the kiln stalled above
// it.
spec fn has_run_hot() -> Bool {
  (any check_for_runaway(setpoint, reading, limits) failed _ {
    value(reading) - value(setpoint) > exact(limits.runaway)
  })
    or any Firing.check_for_stall(firing) failed _ {
      value(firing.reading) > value(firing.setpoint)
    }
}

spec fn has_gone_wrong() -> Bool {
  is_kiln_unsafe()
    or Journal.record returned :failed
    or Controller.write returned :failed
    or Operator.wait returned :asked(:stop)
}

// Whether this is the last setpoint that was written, and the controller took it.
spec fn register_holds(setpoint: Setpoint) -> Bool {
  last Controller.write(:setpoint, word) returned :done and setpoint_in(word) == setpoint
}

// The segment that was begun last. The write before the element goes on belongs to the first.
spec fn current_segment(plan: Plan) -> Segment? {
  plan.segments.get(max(Firing.begin.calls.size - 1, 0))
}

// Whether the register is at that segment's hold, and has been for the whole of the hold's time.
spec fn is_segment_over(plan: Plan) -> Bool {
  current_segment(plan) is some(segment)
    and last Firing.start_timing(timed) returned _
    and timed.setpoint == segment.ramp.hold_setpoint()
    and register_holds(timed.setpoint)
    and (segment.hold <= 0s or has_clock_reached(timed.now.micros() + segment.hold.micros()))
}

spec fn has_asked_in_every_segment() -> Bool {
  after Firing.begin(_, _) returned _ { Operator.wait called }
}

spec fn has_clock_reached(micros: Int) -> Bool {
  any Operator.now() returned now { now.micros() >= micros }
}

// Whether the clock has shown that the rate allows a change from a setpoint written by `since`.
spec fn has_waited(ramp: Ramp, from: Setpoint, to: Setpoint, since: Int) -> Bool {
  to == from or has_clock_reached(since + ramp.time_between(from, to).micros())
}

// The rest only carry the proof through the helpers. No claim of `fire` uses them.

// Like `register_holds`, for a helper that may have nothing to write.
spec fn writes_end_on(setpoint: Setpoint) -> Bool {
  Controller.write never called or register_holds(setpoint)
}

// Whether a write only repeats this setpoint, while all is well.
spec fn is_rewrite(register: Output, word: u16, setpoint: Setpoint) -> Bool {
  register == :setpoint
    and setpoint_in(word) == setpoint
    and writes_end_on(setpoint)
    and Firing.start_timing never called
    and not has_gone_wrong()
}

// When the setpoint would have begun, if there had been no pauses.
spec fn Firing.kept_since(self) -> Int { @now.micros() - @kept_for.micros() }

// Whether `firing` counts no time from before its setpoint was last timed. If this call hasn't
// timed one, it's compared with `before`.
spec fn is_timed_fairly(firing: Firing, before: Firing) -> Bool {
  (firing.now == before.now or has_clock_reached(firing.now.micros()))
    and firing.now >= before.now
    and if last Firing.start_timing(timed) returned _ {
      firing.setpoint == timed.setpoint
        and firing.kept_since() >= timed.now.micros() >= before.now.micros()
    } else {
      firing.setpoint == before.setpoint and firing.kept_since() >= before.kept_since()
    }
}
