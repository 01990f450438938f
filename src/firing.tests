import half { F16 }
import ./controller { Output }
import ./plan
import ./schedule
import ./setpoint { to_half }
import ./simulation { Breakdown, Cue, Simulation }

const studio = Limits { max_temperature: 1300, max_climb: 3600, max_cool: 3600, runaway: 10 }

// Starting from 1,022, this crosses 1,024, where the register's steps go from 0.5 to 1.
const peak = "climb 600/h to 1025.9 hold 3s\ncool 900/h to 1023.1"

type MemoryLog {}

MemoryLog is Journal {
  fn record(self, _time: Duration, _event: Event) -> Journal.record { :saved }
  fn close(self) -> Journal.close { :saved }
}

with Journal = MemoryLog {}

fn kiln_at(temperature: F64, cues: [Cue] = []) -> Simulation {
  Simulation(studio, cues, temperature)
}

fn fire_text(text: Str) -> Outcome { fire(plan.check(schedule.parse(text), studio)) }

// Each change of setpoint that the log has, with its time.
fn changes() -> Text {
  var seen = List<Text>(), last: Setpoint? = none
  for call in Journal.record.calls {
    if call.args.event is :step(setpoint, _) and last != setpoint {
      seen.push("{to_half(setpoint)} at {call.args.time}")
      last = setpoint
    }
  }

  seen.join(", ")
}

fn end_time() -> Duration? { Journal.record.calls.last()?.args.time }

fn expect_safe_ending() {
  expect Journal.close.calls.size == 1
  expect before Journal.close { Controller.write(:element, 0) returned :done }
  expect before Controller.write(_, _) { Journal.close never called }
  expect Controller.write.calls.last() is some(call)
    and (call.args.register, call.args.word) == (Output.element, 0)
}

test "a firing climbs, holds, cools and turns the element off"
    with Controller, Operator = kiln_at(1022.0) {
  expect fire_text(peak) == Outcome { abort: none, is_element_off: true, is_log_saved: true }
  expect changes()
    == "1022 at 0s, 1022.5 at 3s, 1023 at 6s, 1023.5 at 9s, 1024 at 12s, "
      + "1025 at 18s, 1024 at 25s, 1023.5 at 27s"
  expect_safe_ending()
}

test "a hold rewrites the last step's register value every second"
    with Controller, Operator = kiln_at(1024.0) {
  _ = fire_text("climb 3600/h to 1025.9 hold 3.5s")
  expect Controller.write.calls.map(call => call.args.word)
    == [0x6400, 1, 0x6401, 0x6401, 0x6401, 0x6401, 0]
  expect end_time() == 4.5s
}

test "a kiln that's a little past the first hold starts at that hold"
    with Controller, Operator = kiln_at(515.0) {
  expect fire_text("climb 100/h to 510 hold 2s").abort is none
  expect changes() == "510 at 0s"
}

test "a kiln that's far past the first hold is never turned on"
    with Controller, Operator = kiln_at(521.0) {
  expect fire_text("climb 100/h to 510").abort is some(:runaway(_, _))
  expect Controller.write.calls.size == 1
  expect_safe_ending()
}

test "a sensor fault aborts at the next step" {
  (breakdown, fault) = each(
    (Breakdown.open_thermocouple, Fault.open_thermocouple),
    (:shorted_thermocouple, :shorted_thermocouple),
  )
  at = each(0.5s, 12.5s, 19.5s, 26.5s)
  with Controller, Operator = kiln_at(1022.0, [Cue { at, happening: :break_down(breakdown) }]) {
    expect fire_text(peak).abort == :fault(fault)
    expect end_time() == at + 0.5s
    expect_safe_ending()
  }
}

// The simulated kiln drifts by 2 degrees a second, so it's just at the margin after 5 seconds.
test "a runaway in either direction aborts as soon as it's beyond the margin" {
  (breakdown, reading) = each((Breakdown.stuck_relay, F32(612.0)), (:dead_element, 588.0))
  with Controller, Operator = kiln_at(600.0, [Cue { at: 2s, happening: :break_down(breakdown) }]) {
    expect fire_text("climb 100/h to 600 hold 1m").abort is some(:runaway(_, seen))
      and to_half(seen).to_f32() == reading
    expect end_time() == 8s
    expect_safe_ending()
  }
}

test "the operator can stop a firing between steps"
    with Controller, Operator = kiln_at(1022.0, [Cue { at: 4.2s, happening: :ask(:stop) }]) {
  expect fire_text(peak).abort == :stopped
  expect end_time() == 4.2s
  expect_safe_ending()
}

test "a log that fails aborts the firing" with Controller, Operator = kiln_at(1022.0) {
  for _ in 0..each(0..6) { Journal.record.answer_next(:saved) }
  Journal.record.answer_next(:failed)
  expect fire_text(peak)
    == Outcome { abort: :log_failed, is_element_off: true, is_log_saved: false }
  expect_safe_ending()
}

test "the element-off command is repeated until it's taken"
    with Controller, Operator = kiln_at(1022.0) {
  for _ in 0..5 { Controller.write.answer_next(:failed) }
  expect fire_text(peak)
    == Outcome { abort: :fault(:write_failed), is_element_off: true, is_log_saved: true }
  expect_safe_ending()
}

test "an element that can't be turned off is reported, and logged"
    with Controller, Operator =
      kiln_at(1022.0, [Cue { at: 2s, happening: :break_down(:unplugged) }]) {
  expect not fire_text(peak).is_element_off
  expect before Journal.close { Controller.write(:element, 0).calls.size == 5 }
  expect Journal.record(event: :element_unknown) called
  expect Journal.record(event: :element_off) never called
}
