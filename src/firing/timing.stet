// Keeps the schedule's clock, and listens for the operator between steps.
part of firing

// The longest time between two steps. A step rewrites the setpoint even if it hasn't changed.
const step_period = 1s

// Stays at the setpoint, watching the kiln, until it has lasted for `time` and the schedule's clock
// is running.
fn Firing.keep(edit self, time: Duration) {
  // For the proof.
  claim is_heat_reported(fails Abort.too_hot(_, _, _), old @limits)
  claim before Controller.write(_, _) { not has_read_far_above(old @limits) }
  claim @setpoint == old @setpoint and Firing.start_timing never called
  claim before Controller.write(register, word) { is_rewrite(register, word, old @setpoint) }
  claim if succeeds { @kept_for >= time and @is_running() }
  claim if succeeds { writes_end_on(@setpoint) and is_timed_fairly(self, old self) }
  claim if succeeds { not has_gone_wrong() and keeps_track_of_kiln(self, old self) }
  claim before Firing.step(firing, _) { keeps_track_of_kiln(firing, old self) }
  claim before Firing.read_clock(firing) { is_clock_stopped_if_behind(firing, old self) }

  loop {
    invariant not has_gone_wrong() and not has_read_far_above(old @limits)
    invariant writes_end_on(@setpoint)
    invariant is_timed_fairly(self, old self) and keeps_track_of_kiln(self, old self)

    @read_clock()
    until_step = @stepped_at + step_period - @now
    request = wait(if @is_running() { min(until_step, time - @kept_for) } else { until_step })
    @read_clock()
    if request is some(asked) { @obey(asked) }
    if @kept_for >= time and @is_running() { return }
    @step_if_due()
  }
}

// The schedule's clock stops for a pause, and while the kiln is behind.
fn Firing.is_running(self) -> Bool { not @is_paused and @behind_since is none }

fn Firing.step_if_due(edit self) {
  claim @setpoint == old @setpoint

  if @now >= @stepped_at + step_period { @step(@setpoint) }
}

// A pause only stops the schedule's clock. The kiln stays hot, so the steps go on watching it.
fn Firing.obey(edit self, request: Request) {
  should_pause = match request {
    :pause => true
    :resume => false
    :toggle_pause => not @is_paused
    :stop => fail Abort.stopped
  }

  if should_pause == @is_paused { return }
  @is_paused = should_pause
  log(if should_pause { :paused } else { :resumed })
}

// The rules of `fire` count a rate's wait and a hold from the time that this leaves in `now`.
fn Firing.start_timing(edit self) {
  // Rule: that time is no earlier than a fresh reading of the clock.
  claim any Operator.now() returned now { now <= @now }

  @read_clock()
  @kept_for = 0s
}

// A clock that slipped back during a pause would otherwise get that time counted afterward.
fn Firing.read_clock(edit self) {
  // Rule: no ramp's or hold's time counts while the kiln is behind.
  claim if old @behind_since is not none { @kept_for == old @kept_for }

  now = max(Operator.now(), @now)
  if @is_running() {
    @kept_for += now - @now
  } else if not @is_paused and @waited is some(time) {
    @waited = time + (now - @now)
  }

  @now = now
}

// This asks the operator even if the time is already up, so that a late firing can be stopped too.
fn wait(time: Duration) -> Request? {
  match Operator.wait(max(time, 0s)) {
    :elapsed => none
    :asked(request) => request
    :timed_out | :canceled | :malformed => :stop
  }
}
