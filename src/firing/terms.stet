// The terms that a firing's rules are written in. Most are about the calls made so far.
part of firing

// ---- The order of the segments

// Whether this segment is the next in the plan, and the one before it is over.
spec fn is_turn_of(segment: Segment, plan: Plan) -> Bool {
  plan.segments.get(Firing.begin.calls.size) == segment
    and (Firing.begin.calls.size == 0 or is_segment_over(plan))
}

spec fn is_every_segment_over(plan: Plan) -> Bool {
  Firing.begin.calls.size == plan.segments.size and is_segment_over(plan)
}

// The segment that was begun last. The write before the element goes on belongs to the first.
spec fn current_segment(plan: Plan) -> Segment? {
  plan.segments.get(max(Firing.begin.calls.size - 1, 0))
}

// Whether the register is at that segment's hold, and has been for the whole of the hold's time.
spec fn is_segment_over(plan: Plan) -> Bool {
  current_segment(plan) is some(segment)
    and last Firing.start_timing(timed) returned _
    and timed.setpoint == segment.ramp.hold_setpoint()
    and register_holds(timed.setpoint)
    and (segment.hold <= 0s or has_clock_reached(timed.now.micros() + segment.hold.micros()))
}

spec fn has_clock_reached(micros: Int) -> Bool {
  any Operator.now() returned now { now.micros() >= micros }
}

// ---- Setpoints

// Whether a write asks for no more heat than the kiln can stand.
spec fn keeps_to_maximum(register: Output, word: u16, limits: Limits) -> Bool {
  register == :element
    or (setpoint_in(word) is some(setpoint) and value(setpoint) <= exact(limits.max_temperature))
}

// Whether a write isn't past the hold temperature of the segment that it's made in.
spec fn keeps_to_hold(register: Output, word: u16, plan: Plan) -> Bool {
  register == :element
    or (setpoint_in(word) is some(setpoint)
      and current_segment(plan) is some(segment)
      and not overshoots(segment.ramp, setpoint))
}

// Whether a write is the first, or changes the register no faster than its segment's rate, by the
// clock.
spec fn keeps_to_rate(register: Output, word: u16, plan: Plan) -> Bool {
  register == :element
    or Controller.write never called
    or (setpoint_in(word) is some(to)
      and current_segment(plan) is some(segment)
      and last Firing.start_timing(timed) returned _
      and register_holds(timed.setpoint)
      and has_waited(segment.ramp, timed.setpoint, to, timed.now.micros()))
}

// Whether the clock has shown that the rate allows a change from a setpoint written by `since`.
spec fn has_waited(ramp: Ramp, from: Setpoint, to: Setpoint, since: Int) -> Bool {
  to == from or has_clock_reached(since + ramp.time_between(from, to).micros())
}

spec fn setpoint_in(word: u16) -> Setpoint? {
  opaque
  from_half(F16.from_bits(word))
}

// Whether this is the last setpoint that was written, and the controller took it.
spec fn register_holds(setpoint: Setpoint) -> Bool {
  last Controller.write(:setpoint, word) returned :done and setpoint_in(word) == setpoint
}

// ---- Readings

spec fn is_latest(reading: Reading) -> Bool {
  last controller.read_temperature returned latest and reading == latest
}

// Whether its setpoint and its reading are the ones that were checked last.
spec fn Firing.has_latest_reading(self) -> Bool {
  last check_reading(written, reading, _) returned _
    and written == @setpoint
    and reading == @reading
}

// Whether a write leaves the element off, unless a step's reading has passed.
spec fn only_heats_after_a_step(register: Output, word: u16) -> Bool {
  register == :setpoint or word == 0 or Firing.step returned _
}

// Whether the kiln has been read since every ramp and hold ended, and the latest reading passed
// against the setpoint that's in the register.
spec fn has_passed_since_last_segment() -> Bool {
  (after Firing.follow returned _ { controller.read_temperature returned _ })
    and (after Firing.hold returned _ { controller.read_temperature returned _ })
    and last controller.read_temperature returned latest
    and last check_reading(written, reading, _) returned _
    and reading == latest
    and register_holds(written)
}

// ---- A kiln that's too hot

// Whether a call aborts as too hot just when the kiln has run hot. Whatever the margin is, it has
// to after a reading far above the maximum.
spec fn is_heat_reported(aborts_as_too_hot: Bool, limits: Limits) -> Bool {
  aborts_as_too_hot == has_run_hot() and (aborts_as_too_hot or not has_read_far_above(limits))
}

// Whether a write is element-off, if there's been a reading far above the maximum.
spec fn stops_if_far_above(register: Output, word: u16, limits: Limits) -> Bool {
  not has_read_far_above(limits) or is_off(register, word)
}

// Whether a reading was more than the runaway margin above its setpoint, or far above the maximum,
// or the kiln stalled above its setpoint.
spec fn has_run_hot() -> Bool {
  (any check_reading(setpoint, reading, limits) failed _ {
    is_above(reading, setpoint, exact(limits.runaway)) or is_far_above(reading, limits)
  }) or any Firing.check_for_stall(firing) failed _ { is_above(firing.reading, firing.setpoint, 0) }
}

spec fn has_read_far_above(limits: Limits) -> Bool {
  any controller.read_temperature returned reading { is_far_above(reading, limits) }
}

spec fn is_far_above(reading: Reading, limits: Limits) -> Bool {
  opaque
  value(reading) > exact(limits.max_temperature) + exact(50)
}

spec fn is_above(upper: Setpoint, lower: Setpoint, margin: Int) -> Bool {
  opaque
  value(upper) > value(lower) + margin
}

// ---- A kiln that's behind

// Whether a write leaves the setpoint as it is, if the kiln is behind.
spec fn stays_if_behind(register: Output, word: u16, limits: Limits) -> Bool {
  register == :element
    or not is_kiln_behind(limits)
    or (setpoint_in(word) is some(setpoint) and register_holds(setpoint))
}

// Whether a reading is more than the lag below its setpoint on a climb, or above it on a cool.
spec fn trails(
  limits: Limits,
  direction: Direction?,
  setpoint: Setpoint,
  reading: Reading,
) -> Bool {
  limits.waiting is some(waiting)
    and ((direction == :climb and is_above(setpoint, reading, exact(waiting.lag)))
      or (direction == :cool and is_above(reading, setpoint, exact(waiting.lag))))
}

// The same, of the latest reading and the segment that was begun last.
spec fn is_kiln_behind(limits: Limits) -> Bool {
  last Firing.begin(_, segment) returned _
    and last check_reading(written, reading, _) returned _
    and trails(limits, segment.ramp.direction, written, reading)
}

// Whether it's waiting, if the kiln is behind, so that `read_clock` will leave the time out.
spec fn Firing.has_noticed_any_lag(self, limits: Limits) -> Bool {
  @behind_since is not none or not is_kiln_behind(limits)
}

// Whether `step` will go by this kiln's limits and this segment's direction, and count a wait from
// when it really began.
spec fn Firing.can_tell_a_stall(self, limits: Limits) -> Bool {
  @limits == limits
    and (Firing.begin never called
      or (last Firing.begin(_, segment) returned _
        and @direction == segment.ramp.direction
        and @is_wait_as_judge_left_it()))
}

// Whether nothing has begun, ended or restarted a wait for the kiln since `judge` last ran.
spec fn Firing.is_wait_as_judge_left_it(self) -> Bool {
  last Firing.judge(judged) returned _ and @behind_since == judged.behind_since
}

// ---- The operator

spec fn has_asked_in_every_segment() -> Bool {
  after Firing.begin(_, _) returned _ { Operator.wait called }
}

// ---- Turning off

// Whether there's been a sensor fault, a reading that's out of bounds, or a stall.
spec fn is_kiln_unsafe() -> Bool {
  controller.read_temperature failed or check_reading failed or Firing.check_for_stall failed
}

// The same, or a lost write or row, or a request to stop.
spec fn has_gone_wrong() -> Bool {
  is_kiln_unsafe()
    or Journal.record returned :failed
    or Controller.write returned :failed
    or Operator.wait returned :asked(:stop)
}

spec fn is_off(register: Output, word: u16) -> Bool { register == :element and word == 0 }

spec fn is_last_write_off() -> Bool {
  last Controller.write(register, word) returned _ and is_off(register, word)
}
