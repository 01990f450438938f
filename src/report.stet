// The words that people see.
import unicode
import ./journal { Abort, Event }
import ./lines { format_degrees }
import ./plan { Plan }
import ./ramp { Ramp }
import ./setpoint { Setpoint, exact, round_down, to_half }

// A real firing starts from whatever the thermocouple reads.
const assumed_start = 20

// A row for each segment, with the register value that it holds at and how long it should take.
pub fn timetable(plan: Plan) -> Text {
  var rows: List<List<Text>> = [["segment", "holds at", "register", "ramp", "hold", "ends"]]
  var from = round_down(exact(assumed_start)), total = 0s
  for segment in plan.segments {
    ramp = segment.ramp
    to = ramp.hold_setpoint()
    ramp_time = if ramp.can_start_from(from) { ramp.time_between(from, to) } else { 0s }
    total += ramp_time + segment.hold
    rows.push([
      describe_ramp(ramp),
      temperature(to),
      register(to),
      clock(ramp_time),
      clock(segment.hold),
      clock(total),
    ])

    from = to
  }

  unicode.format_table(rows, [:left, :right, :right, :right, :right, :right])
    + "The schedule is within the kiln's limits. Times assume a start at {assumed_start} degrees.\n"
}

pub fn describe(event: Event) -> Text {
  match event {
    :element_on => "element on"
    :ramp(segment) => describe_ramp(segment.ramp)
    :hold(segment) =>
      "hold at {temperature(segment.ramp.hold_setpoint())} for {clock(segment.hold)}"
    :step(setpoint, reading) => "setpoint {rounded(setpoint)}, kiln {rounded(reading)}"
    :paused => "paused"
    :resumed => "resumed"
    :waiting => "waiting for the kiln"
    :waited(time) => "waited {clock(time)} for the kiln"
    :element_off => "element off"
    :element_off_but_hot => "element off, but the kiln may still be heating"
    :element_unknown => "the element may still be on"
    :finished => "finished"
    :aborted(abort) => "aborted: {describe_abort(abort)}"
  }
}

pub fn describe_abort(abort: Abort) -> Text {
  match abort {
    :fault(fault) => copy fault.message
    :too_hot(:runaway, setpoint, reading) | :too_cold(:runaway, setpoint, reading) =>
      "the kiln is at {rounded(reading)}, too far from the setpoint of {rounded(setpoint)}"
    :too_hot(:stall, setpoint, reading) | :too_cold(:stall, setpoint, reading) =>
      "the kiln has stalled at {rounded(reading)}, with the setpoint at {rounded(setpoint)}"
    :too_hot(:over_maximum(maximum), _, reading) =>
      "the kiln is at {rounded(reading)}, too far above its maximum of {maximum}"
    :stopped => "stopped by the operator"
    :log_failed => "the log can't be written"
  }
}

fn describe_ramp(ramp: Ramp) -> Text {
  (rate, target) = (format_degrees(ramp.rate.fired), format_degrees(ramp.target.fired))
  "{ramp.direction.name} {rate}/h to {target}"
}

fn rounded(setpoint: Setpoint) -> Text { F64(to_half(setpoint).to_f32()).to_fixed(1) }

// Every digit of the setpoint, since rounding it for show could make it seem to overshoot.
pub fn temperature(setpoint: Setpoint) -> Text { "{F64(to_half(setpoint).to_f32())}" }

pub fn register(setpoint: Setpoint) -> Text { "0x{to_half(setpoint).bits().hex(4)}" }

pub fn clock(time: Duration) -> Text {
  seconds = time.seconds()
  "{seconds / 3600}:{(seconds / 60 % 60).zero_pad(2)}:{(seconds % 60).zero_pad(2)}"
}
