// Runs a plan's ramps and holds in order, from the first reading to the last.
part of firing

fn run(plan: Plan) {
  // For the proof.
  claim Journal.close never called
  claim is_heat_reported(fails Abort.too_hot(_, _, _), plan.limits)
  claim if succeeds { not has_gone_wrong() and has_asked_in_every_segment() }
  claim if succeeds { Firing.finish returned _ and has_passed_since_last_segment() }
  claim if succeeds { is_every_segment_over(plan) }

  spec hottest = round_down(exact(plan.limits.max_temperature))
  var firing = start(plan.segments[0].ramp, plan.limits)
  for index, segment in plan.segments {
    invariant if plan.segments.get(index) is some(next) {
      not overshoots(next.ramp, firing.setpoint)
    }

    invariant not has_gone_wrong() and has_asked_in_every_segment()
    invariant firing.setpoint <= hottest and not has_read_far_above(plan.limits)
    invariant Firing.begin.calls.size == index and register_holds(firing.setpoint)
    invariant index == 0 or is_segment_over(plan)
    invariant firing.limits == plan.limits and firing.has_latest_reading()
    invariant firing.behind_since is none and not is_kiln_behind(plan.limits)

    prove segment.ramp.hold_setpoint() <= hottest
    prove every lower: Setpoint {
      if lower <= hottest { value(lower) <= exact(plan.limits.max_temperature) }
    } by {
      values_are_in_order(hottest, lower)
    }

    prove not overshoots(segment.ramp, firing.setpoint)
    firing.begin(segment)
    prove register_holds(firing.setpoint)
    firing.follow(segment)
    prove register_holds(firing.setpoint)
    prove firing.waits_just_when_behind()
    if segment.hold > 0s { firing.hold(segment) }
    if firing.waited is some(time) { log(:waited(time)) }
  }

  firing.finish()
}

// The first ramp begins at the kiln's own temperature, or at its hold if the kiln is warmer.
fn start(first: Ramp, limits: Limits) -> Firing {
  proved require first.direction == :climb

  // For the proof.
  claim is_heat_reported(fails Abort.too_hot(_, _, _), limits)
  claim before Controller.write(_, _) { not has_read_far_above(limits) }
  claim if succeeds { has_clock_reached(result.now.micros()) }
  claim if succeeds {
    not overshoots(first, result.setpoint) and register_holds(result.setpoint)
  }

  claim if succeeds { not has_gone_wrong() }
  claim if succeeds {
    result.limits == limits and result.has_latest_reading() and result.behind_since is none
  }

  claim before Controller.write(register, word) {
    not has_gone_wrong()
      and if register == :element {
        Firing.step returned _
      } else {
        Controller.write never called
          and setpoint_in(word) is some(setpoint)
          and not overshoots(first, setpoint)
      }
  }

  reading = controller.read_temperature()
  setpoint = min(reading, first.hold_setpoint())
  check_reading(setpoint, reading, limits)

  // The register may still hold an earlier firing's setpoint, so the element goes on second.
  now = Operator.now()
  var firing = Firing { limits, setpoint, reading, now, stepped_at: now }
  firing.step(setpoint)
  controller.turn_on()
  log(:element_on)
  firing
}

fn Firing.begin(edit self, segment: Segment) {
  // Rule: a wait that begins with a segment is counted from that moment.
  claim if succeeds and old @behind_since is none and @behind_since is some(since) { since == @now }

  // For the proof.
  claim @setpoint == old @setpoint
  claim @limits == old @limits and @reading == old @reading
  claim if succeeds {
    Firing.start_timing returned _ and is_timed_fairly(self, old self)
  }

  claim if succeeds { @kept_for == 0s }
  claim if succeeds {
    @direction == segment.ramp.direction
      and @waits_just_when_behind()
      and @is_wait_as_judge_left_it()
  }

  log(:ramp(segment))
  @start_timing()  // Time spent in a hold doesn't pay for this ramp's first step.
  @direction = segment.ramp.direction
  @waited = none
  @judge()
}

fn Firing.follow(edit self, segment: Segment) {
  proved require not overshoots(segment.ramp, @setpoint) and @kept_for == 0s

  // Rule: each change waits for the rate by the schedule's clock, which has to be running.
  claim before Firing.step(firing, to) {
    to == firing.setpoint
      or (firing.is_running()
        and is_within_rate(segment.ramp.rate, firing.setpoint, to, firing.kept_for.micros()))
  }

  // For the proof.
  claim is_heat_reported(fails Abort.too_hot(_, _, _), old @limits)
  claim before Controller.write(_, _) { not has_read_far_above(old @limits) }
  claim if succeeds { not has_gone_wrong() and Operator.wait called }
  claim before Controller.write(register, word) {
    not has_gone_wrong()
      and register == :setpoint
      and setpoint_in(word) is some(setpoint)
      and not overshoots(segment.ramp, setpoint)
      and setpoint <= max(old @setpoint, segment.ramp.hold_setpoint())
  }

  claim if succeeds { @setpoint == segment.ramp.hold_setpoint() }
  claim if succeeds { writes_end_on(@setpoint) }
  claim if succeeds { @setpoint == old @setpoint or register_holds(@setpoint) }
  claim if succeeds { is_timed_fairly(self, old self) }
  claim before Controller.write(_, word) {
    setpoint_in(word) is some(to)
      and if last Firing.start_timing(timed) returned _ {
        register_holds(timed.setpoint)
          and has_waited(segment.ramp, timed.setpoint, to, timed.now.micros())
      } else {
        writes_end_on(old @setpoint)
          and has_waited(segment.ramp, old @setpoint, to, (old self).kept_since())
      }
  }

  claim if succeeds {
    keeps_track_of_kiln(self, old self) and @behind_since is none
  }

  claim before Firing.step(firing, _) { keeps_track_of_kiln(firing, old self) }
  claim before Firing.read_clock(firing) { is_clock_stopped_if_behind(firing, old self) }
  claim before Controller.write(_, word) {
    setpoint_in(word) is some(to)
      and (not is_behind_after(old self)
        or not (old self).waits_just_when_behind()
        or register_holds(to)
        or (Controller.write never called and to == old @setpoint))
  }

  // A run of very short segments would otherwise never hear the operator, or make a step.
  @keep(0s)
  @step_if_due()
  while segment.ramp.next_step(@setpoint) is some(next) {
    invariant not has_gone_wrong() and not has_read_far_above(old @limits)
    invariant @setpoint <= max(old @setpoint, segment.ramp.hold_setpoint())
    invariant writes_end_on(@setpoint) and is_timed_fairly(self, old self)
    invariant Firing.start_timing never called or register_holds(@setpoint)
    invariant keeps_track_of_kiln(self, old self)

    prove next.wait > 0s by {
      values_are_in_order(@setpoint, next.setpoint)
      values_are_in_order(next.setpoint, @setpoint)
    }

    @keep(next.wait)
    prove @now > old @now
    prove has_clock_reached(@now.micros())
    @step(next.setpoint)
  }

  // The ramp isn't over until the kiln has caught up.
  if @behind_since is not none {
    @keep(0s)
    prove keeps_track_of_kiln(self, old self)
  }
}

fn Firing.hold(edit self, segment: Segment) {
  proved require @setpoint == segment.ramp.hold_setpoint()

  // Rule: a hold lasts for all of its time by the schedule's clock.
  claim if succeeds { @kept_for >= segment.hold }

  // For the proof.
  claim is_heat_reported(fails Abort.too_hot(_, _, _), old @limits)
  claim before Controller.write(_, _) { not has_read_far_above(old @limits) }
  claim if succeeds { not has_gone_wrong() }
  claim before Controller.write(register, word) { is_rewrite(register, word, old @setpoint) }
  claim @setpoint == old @setpoint and Firing.start_timing never called
  claim if succeeds { writes_end_on(@setpoint) and is_timed_fairly(self, old self) }
  claim if succeeds {
    keeps_track_of_kiln(self, old self) and @behind_since is none
  }

  claim before Firing.step(firing, _) { keeps_track_of_kiln(firing, old self) }
  claim before Firing.read_clock(firing) { is_clock_stopped_if_behind(firing, old self) }

  log(:hold(segment))
  @keep(segment.hold)
}

// The last step may be a second old, or far older if the tool was frozen. There's nothing left to
// wait for, so a kiln that's only behind passes.
fn Firing.finish(self) {
  check_reading(@setpoint, controller.read_temperature(), @limits)
}
