// Checks generated firings of a slow kiln by their logs.
import ../controller { Controller }
import ../firing { ask, expect_safe_ending, fire, patient }
import ../journal { Event, Journal, MemoryLog }
import ../operator { Operator }
import ../schedule { Segment }
import ../setpoint { degrees_of }
import ../simulation { Breakdown, Cue, Simulation, Speed }
import ./legs { Legs, plan_of }

with Journal = MemoryLog {}

// Reads a log by the rules in README.md and NOTES.md, in floats, and shares nothing with the
// firing's own judgment.
type Auditor {
  time: Duration = 0s,
  stepped_at: Duration = 0s,
  is_paused: Bool = false,
  segment: Segment? = none,
  setpoint: F64 = 1020.0,
  reading: F64 = 1020.0,
  behind_at: Duration? = none,
  ran: Duration = 0s,  // by the schedule's clock, since the segment began or the setpoint changed
  waited: Duration = 0s,
  rows_due: List<Text> = [],  // what the log has yet to say of this segment's wait
  was_behind: Bool = false,
}

fn Auditor.judge(edit self) {
  segment = @segment else return
  ahead = (@reading - @setpoint) * if segment.ramp.direction == :climb { 1.0 } else { -1.0 }
  @behind_at = if ahead < -2.0 { @behind_at else @time } else { none }
  if @behind_at is not none and not @was_behind {
    @was_behind = true
    @rows_due = ["waiting", "waited"]
  }
}

fn Auditor.expect_segment_over(self) {
  segment = @segment else return
  expect @behind_at is none and @rows_due.is_empty()
  expect @setpoint == degrees_of(segment.ramp.hold_setpoint()) and @ran == segment.hold
}

fn Auditor.read(edit self, time: Duration, event: Event) {
  if not @is_paused and @behind_at is none { @ran += time - @time }
  if not @is_paused and @behind_at is not none { @waited += time - @time }
  @time = time
  expect time - @stepped_at <= 1s
  if @rows_due.size == 2 { expect event == :waiting }

  match event {
    :step(setpoint, reading) => {
      change = (degrees_of(setpoint) - @setpoint).abs()
      if change > 0.0 {
        expect @behind_at is none and not @is_paused
        expect @segment is some(segment)
          and @ran.micros() == (change * 3600e6 / F64(segment.ramp.rate.fired)).ceil().to_int()
        @ran = 0s
      }

      (@setpoint, @reading, @stepped_at) = (degrees_of(setpoint), degrees_of(reading), time)
      @judge()
      if @behind_at is some(since) { expect time - since < 10s }
    }
    :ramp(segment) => {
      @expect_segment_over()
      (@segment, @ran, @waited, @was_behind) = (segment, 0s, 0s, false)
      @judge()
    }
    :hold(_) => expect @behind_at is none and @ran == 0s
    :waiting => expect @rows_due.remove(0) == "waiting"
    :waited(total) => expect @rows_due.remove(0) == "waited" and total == @waited
    :paused | :resumed => @is_paused = event == :paused
    :finished => @expect_segment_over()
    :aborted(:too_hot(:stall, _, _) | :too_cold(:stall, _, _)) =>
      expect @behind_at is some(since) and time - since >= 10s
    :aborted(abort) => expect abort is :too_hot(:runaway, _, _) | :too_cold(:runaway, _, _)
    :element_on | :element_off | :element_off_but_hot | :element_unknown => {}
  }
}

type Sluggish = Int where 0 <= it <= 2000
type Sometime = Int where 0 <= it <= 60_000
data Pause { at: Sometime, lasts: Sometime }
type Pauses = List<Pause> where it.size <= 3
type Drift = stuck_thermocouple | stuck_relay | dead_element

test "a slow kiln is waited for, or given up on, just as its log's own readings call for" (
  legs: Legs,
  climbs: Sluggish,
  cools: Sluggish,
  pauses: Pauses,
  drift: Drift?,
  drift_at: Sometime,
) {
  var cues = List<Cue>()
  for pause in pauses {
    cues += [ask(pause.at * 1ms, :pause), ask((pause.at + pause.lasts) * 1ms, :resume)]
  }

  if drift is some(kind) and Breakdown.from_name(kind.name) is some(breakdown) {
    cues.push(Cue { at: drift_at * 1ms, happening: :break_down(breakdown) })
  }

  checked = plan_of(legs, patient) else return
  kiln = Simulation(patient, cues, 1020.0, Speed.read("{climbs}"), Speed.read("{cools}"))
  with Controller, Operator = take kiln { _ = fire(checked) }
  expect_safe_ending()

  var auditor = Auditor {}
  for call in Journal.record.calls { auditor.read(call.args.time, call.args.event) }
}
