// Terms that only carry the proof through the helpers. No rule uses them, so a mistake here can
// fail a proof, but can't weaken a rule.
part of firing

// Like `register_holds`, for a helper that may have nothing to write.
spec fn writes_end_on(setpoint: Setpoint) -> Bool {
  Controller.write never called or register_holds(setpoint)
}

// Whether a write only repeats this setpoint, while all is well.
spec fn is_rewrite(register: Output, word: u16, setpoint: Setpoint) -> Bool {
  register == :setpoint
    and setpoint_in(word) == setpoint
    and writes_end_on(setpoint)
    and Firing.start_timing never called
    and not has_gone_wrong()
}

// When the setpoint would have begun, if there had been no pauses.
spec fn Firing.kept_since(self) -> Int { @now.micros() - @kept_for.micros() }

// Whether `firing` counts no time from before its setpoint was last timed. If this call hasn't
// timed one, it's compared with `before`.
spec fn is_timed_fairly(firing: Firing, before: Firing) -> Bool {
  (firing.now == before.now or has_clock_reached(firing.now.micros()))
    and firing.now >= before.now
    and if last Firing.start_timing(timed) returned _ {
      firing.setpoint == timed.setpoint
        and firing.kept_since() >= timed.now.micros() >= before.now.micros()
    } else {
      firing.setpoint == before.setpoint and firing.kept_since() >= before.kept_since()
    }
}

// Whether it's waiting for the kiln just when its own reading and setpoint say that it should be.
spec fn Firing.waits_just_when_behind(self) -> Bool {
  (@behind_since is not none) == trails(@limits, @direction, @setpoint, @reading)
}

// Whether a helper that began as `before` has kept its limits and direction, holds the latest
// reading, has left the wait to `judge`, and still waits just when behind, if it did at first.
spec fn keeps_track_of_kiln(firing: Firing, before: Firing) -> Bool {
  (firing.waits_just_when_behind() or not before.waits_just_when_behind())
    and firing.limits == before.limits
    and firing.direction == before.direction
    and (firing.has_latest_reading()
      or (check_reading never called
        and firing.setpoint == before.setpoint
        and firing.reading == before.reading))
    and (firing.is_wait_as_judge_left_it()
      or (Firing.judge never called and firing.behind_since == before.behind_since))
}

// Like `is_kiln_behind`, for a helper that began as `before`, and may have taken no reading.
spec fn is_behind_after(before: Firing) -> Bool {
  if last check_reading(written, reading, _) returned _ {
    trails(before.limits, before.direction, written, reading)
  } else {
    check_reading never called
      and trails(before.limits, before.direction, before.setpoint, before.reading)
  }
}

// Whether `firing` has stopped the schedule's clock, if the latest reading shows the kiln to be
// behind. That's only owed by a helper that began, as `before`, with its wait in order.
spec fn is_clock_stopped_if_behind(firing: Firing, before: Firing) -> Bool {
  firing.behind_since is not none
    or not is_behind_after(before)
    or not before.waits_just_when_behind()
}
