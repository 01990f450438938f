// Makes a step, and judges its reading: whether to go on, wait for the kiln or abort.
part of firing

// How far a reading may be above the kiln's maximum, whatever its runaway margin is.
const max_overheat = 50

// Writes a setpoint, and reads back the thermocouple.
fn Firing.step(edit self, setpoint: Setpoint) {
  // Rule: a step only passes on a reading that's within the margin.
  claim if succeeds {
    any controller.read_temperature returned reading {
      (value(reading) - value(setpoint)).abs() <= exact(@limits.runaway)
    }
  }

  // Rule: paused or not, no step gets past a kiln that's been behind for the longest wait.
  claim if succeeds and trails(@limits, @direction, @setpoint, @reading) {
    if old @behind_since is some(since) {
      @behind_since == since
        and @limits.waiting is some(waiting)
        and @stepped_at.micros() - since.micros() < waiting.max_wait.micros()
    } else {
      @behind_since == @stepped_at
    }
  }

  // Rule: that's judged by this step's own readings of the kiln and the clock.
  claim before Firing.check_for_stall(firing) { firing.has_latest_reading() }
  claim if succeeds {
    any Operator.now() returned now { now <= @stepped_at }
  }

  // For the proof.
  claim is_heat_reported(fails Abort.too_hot(_, _, _), old @limits)
  claim if succeeds { @setpoint == setpoint and register_holds(setpoint) }
  claim if succeeds { is_timed_fairly(self, old self) }
  claim if setpoint == old @setpoint { Firing.start_timing never called }
  claim if succeeds { not has_gone_wrong() }
  claim if succeeds {
    keeps_track_of_kiln(self, old self) and @waits_just_when_behind() and @has_latest_reading()
  }

  controller.write_setpoint(setpoint)

  // The clock is read after the write, so a slow write can't shorten the wait for the next change.
  is_change = setpoint != @setpoint
  @setpoint = setpoint
  if is_change { @start_timing() } else { @read_clock() }
  @stepped_at = @now

  @reading = controller.read_temperature()
  check_reading(setpoint, @reading, @limits)
  @check_for_stall()
  log(:step(setpoint, @reading))
  @judge()
}

// Starts or ends a wait for the kiln, by its latest reading.
fn Firing.judge(edit self) {
  is_behind = @is_behind()
  if is_behind and @behind_since is none {
    @behind_since = @now
    if @waited is none {
      @waited = 0s
      log(:waiting)
    }
  } else if not is_behind and @behind_since is not none {
    @read_clock()  // However long this step took, that time belongs to the wait.
    @behind_since = none
  }
}

fn Firing.is_behind(self) -> Bool {
  // Rule: a kiln is behind just when it trails the setpoint by more than the lag.
  claim result == trails(@limits, @direction, @setpoint, @reading)

  waiting = @limits.waiting else return false
  excess = value(@reading) - value(@setpoint)
  match @direction {
    some(:climb) => excess < -exact(waiting.lag)
    some(:cool) => excess > exact(waiting.lag)
    none => false
  }
}

fn check_reading(setpoint: Setpoint, reading: Reading, limits: Limits) {
  // For the proof.
  claim (fails Abort.too_hot(_, _, _))
    == (is_above(reading, setpoint, exact(limits.runaway)) or is_far_above(reading, limits))

  excess = value(reading) - value(setpoint)
  if excess > exact(limits.runaway) { fail Abort.too_hot(:runaway, setpoint, reading) }
  if value(reading) > exact(limits.max_temperature) + exact(max_overheat) {
    fail Abort.too_hot(:over_maximum(limits.max_temperature), setpoint, reading)
  }

  if excess < -exact(limits.runaway) { fail Abort.too_cold(:runaway, setpoint, reading) }
}

// Waiting mustn't hide a worn element or a stuck reading. This goes by the real clock, so that a
// pause can't either.
fn Firing.check_for_stall(self) {
  // For the proof.
  claim if fails {
    (fails Abort.too_hot(_, _, _)) == is_above(@reading, @setpoint, 0)
  }

  waiting = @limits.waiting else return
  since = @behind_since else return
  if not @is_behind() or @now - since < waiting.max_wait { return }
  if @reading > @setpoint { fail Abort.too_hot(:stall, @setpoint, @reading) }
  fail Abort.too_cold(:stall, @setpoint, @reading)
}
