// The terms that a firing's claims are written in. Most are about the calls made so far.
part of firing

spec fn setpoint_in(word: u16) -> Setpoint? {
  opaque
  from_half(F16.from_bits(word))
}

spec fn is_kiln_unsafe() -> Bool {
  controller.read_temperature failed or check_reading failed or Firing.check_for_stall failed
}

// Whether a reading was more than the runaway margin above its setpoint, or far above the maximum,
// or the kiln stalled above its setpoint.
spec fn has_run_hot() -> Bool {
  (any check_reading(setpoint, reading, limits) failed _ {
    is_above(reading, setpoint, exact(limits.runaway)) or is_far_above(reading, limits)
  }) or any Firing.check_for_stall(firing) failed _ { is_above(firing.reading, firing.setpoint, 0) }
}

spec fn is_far_above(reading: Reading, limits: Limits) -> Bool {
  opaque
  value(reading) > exact(limits.max_temperature) + exact(50)
}

spec fn has_read_far_above(limits: Limits) -> Bool {
  any controller.read_temperature returned reading { is_far_above(reading, limits) }
}

spec fn has_gone_wrong() -> Bool {
  is_kiln_unsafe()
    or Journal.record returned :failed
    or Controller.write returned :failed
    or Operator.wait returned :asked(:stop)
}

// Whether this is the last setpoint that was written, and the controller took it.
spec fn register_holds(setpoint: Setpoint) -> Bool {
  last Controller.write(:setpoint, word) returned :done and setpoint_in(word) == setpoint
}

// The segment that was begun last. The write before the element goes on belongs to the first.
spec fn current_segment(plan: Plan) -> Segment? {
  plan.segments.get(max(Firing.begin.calls.size - 1, 0))
}

// Whether the register is at that segment's hold, and has been for the whole of the hold's time.
spec fn is_segment_over(plan: Plan) -> Bool {
  current_segment(plan) is some(segment)
    and last Firing.start_timing(timed) returned _
    and timed.setpoint == segment.ramp.hold_setpoint()
    and register_holds(timed.setpoint)
    and (segment.hold <= 0s or has_clock_reached(timed.now.micros() + segment.hold.micros()))
}

// Whether the kiln has been read since every ramp and hold ended, and the latest reading passed
// against the setpoint that's in the register.
spec fn has_passed_since_last_segment() -> Bool {
  (after Firing.follow returned _ { controller.read_temperature returned _ })
    and (after Firing.hold returned _ { controller.read_temperature returned _ })
    and last controller.read_temperature returned latest
    and last check_reading(written, reading, _) returned _
    and reading == latest
    and register_holds(written)
}

spec fn has_asked_in_every_segment() -> Bool {
  after Firing.begin(_, _) returned _ { Operator.wait called }
}

spec fn has_clock_reached(micros: Int) -> Bool {
  any Operator.now() returned now { now.micros() >= micros }
}

// Whether the clock has shown that the rate allows a change from a setpoint written by `since`.
spec fn has_waited(ramp: Ramp, from: Setpoint, to: Setpoint, since: Int) -> Bool {
  to == from or has_clock_reached(since + ramp.time_between(from, to).micros())
}

spec fn is_above(upper: Setpoint, lower: Setpoint, margin: Int) -> Bool {
  opaque
  value(upper) > value(lower) + margin
}

// Whether a reading is more than the lag below its setpoint on a climb, or above it on a cool.
spec fn trails(
  limits: Limits,
  direction: Direction?,
  setpoint: Setpoint,
  reading: Reading,
) -> Bool {
  limits.waiting is some(waiting)
    and ((direction == :climb and is_above(setpoint, reading, exact(waiting.lag)))
      or (direction == :cool and is_above(reading, setpoint, exact(waiting.lag))))
}

// The same, of the latest reading and the segment that was begun last.
spec fn is_kiln_behind(limits: Limits) -> Bool {
  last Firing.begin(_, segment) returned _
    and last check_reading(written, reading, _) returned _
    and trails(limits, segment.ramp.direction, written, reading)
}

// Whether nothing has begun, ended or restarted a wait for the kiln since `judge` last ran.
spec fn Firing.is_wait_as_judge_left_it(self) -> Bool {
  last Firing.judge(judged) returned _ and @behind_since == judged.behind_since
}
