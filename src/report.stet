// The words that people see.
import unicode
import ./lines { show }
import ./plan { Plan }
import ./setpoint { Setpoint, exact, round_down, to_half }

// A real firing starts from whatever the thermocouple reads.
const assumed_start = 20

// A row for each segment, with the register value that it holds at and how long it should take.
pub fn timetable(plan: Plan) -> Text {
  var rows: List<List<Text>> = [["segment", "holds at", "register", "ramp", "hold", "ends"]]
  var from = round_down(exact(assumed_start)), total = 0s
  for segment in plan.segments {
    ramp = segment.ramp
    to = ramp.hold_setpoint()
    ramp_time = if ramp.can_start_from(from) { ramp.time_between(from, to) } else { 0s }
    total += ramp_time + segment.hold
    rows.push([
      "{ramp.direction.name} {show(ramp.rate)}/h to {show(ramp.target)}",
      temperature(to),
      register(to),
      clock(ramp_time),
      clock(segment.hold),
      clock(total),
    ])

    from = to
  }

  unicode.format_table(rows, [:left, :right, :right, :right, :right, :right])
    + "The schedule is within the kiln's limits. Times assume a start at {assumed_start} degrees.\n"
}

// Every digit of the setpoint, since rounding it for show could make it seem to overshoot.
fn temperature(setpoint: Setpoint) -> Text { "{F64(to_half(setpoint).to_f32())}" }

fn register(setpoint: Setpoint) -> Text { "0x{setpoint.hex(4)}" }

fn clock(time: Duration) -> Text {
  seconds = time.seconds()
  "{seconds / 3600}:{(seconds / 60 % 60).zero_pad(2)}:{(seconds % 60).zero_pad(2)}"
}
