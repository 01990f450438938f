// Examples of firings. Generated ones are in firing/bench.tests and firing/auditor.tests.
import half { F16 }
import ./controller { Input, Output }
import ./journal { MemoryLog }
import ./limits { Waiting }
import ./plan
import ./report
import ./schedule
import ./setpoint { degrees_of, to_half }
import ./simulation { Breakdown, Cue, Happening, Simulation, Speed }

// A kiln that may move by a degree a second, which keeps the firings short.
pub const quick = Limits { max_temperature: 1300, max_climb: 3600, max_cool: 3600, runaway: 10 }

// Starting from 1,022, this crosses 1,024, where the register's steps go from 0.5 to 1.
const peak = "climb 600/h to 1025.9 hold 3s\ncool 900/h to 1023.1"

with Journal = MemoryLog {}

fn kiln_at(temperature: F64, cues: [Cue] = []) -> Simulation {
  Simulation(quick, cues, temperature)
}

pub fn ask(at: Duration, request: Request) -> Cue { Cue { at, happening: :ask(request) } }

fn fire_text(text: Str) -> Outcome { fire(plan.check(schedule.parse(text, quick), quick)) }

// Each change of setpoint that the log has, with its time.
fn changes() -> Text {
  var seen = List<Text>(), last: Setpoint? = none
  for call in Journal.record.calls {
    if call.args.event is :step(setpoint, _) and last != setpoint {
      seen.push("{to_half(setpoint)} at {call.args.time}")
      last = setpoint
    }
  }

  seen.join(", ")
}

fn end_time() -> Duration? { Journal.record.calls.last()?.args.time }

pub fn expect_safe_ending() {
  expect Journal.close.calls.size == 1
  expect before Journal.close { Controller.write(:element, 0) returned :done }
  expect before Controller.write(_, _) { Journal.close never called }
  expect Controller.write.calls.last() is some(call)
    and (call.args.register, call.args.word) == (Output.element, 0)
}

// ---- Ramps and holds

test "a firing climbs, holds, cools and turns the element off"
    with Controller, Operator = kiln_at(1022.0) {
  expect fire_text(peak) == Outcome { abort: none, is_element_off: true, is_log_saved: true }
  expect changes()
    == "1022 at 0s, 1022.5 at 3s, 1023 at 6s, 1023.5 at 9s, 1024 at 12s, "
      + "1025 at 18s, 1024 at 25s, 1023.5 at 27s"
  expect_safe_ending()
}

// When each ramp and each hold began.
fn timeline() -> List<Text> {
  Journal.record.calls.filter_map(call => match call.args.event {
    :ramp(segment) => "{call.args.time} ramp to {segment.ramp.target.fired}"
    :hold(_) => "{call.args.time} hold"
    else => none
  })
}

test "a schedule of eight segments runs each ramp and each hold for just its time"
    with Controller, Operator = kiln_at(20.0) {
  outcome = fire_text("""
    climb 3600/h to 40 hold 11s
    climb 1800/h to 60 hold 12s
    climb 900/h to 70
    cool 3600/h to 50 hold 14s
    climb 3600/h to 140 hold 15s
    climb 1800/h to 170 hold 16s
    climb 1/h to 170 hold 17s
    cool 1800/h to 150 hold 18s
    """)

  expect outcome.abort is none
  expect timeline() == [
    "0s ramp to 40.0", "20s hold",
    "31s ramp to 60.0", "71s hold",
    "83s ramp to 70.0",
    "123s ramp to 50.0", "143s hold",
    "157s ramp to 140.0", "247s hold",
    "262s ramp to 170.0", "322s hold",
    "338s ramp to 170.0", "338s hold",
    "355s ramp to 150.0", "395s hold",
  ]

  expect end_time() == 413s
  expect_safe_ending()
}

test "a hold rewrites the last step's register value every second"
    with Controller, Operator = kiln_at(1024.0) {
  _ = fire_text("climb 3600/h to 1025.9 hold 3.5s")
  expect Controller.write.calls.map(call => call.args.word)
    == [0x6400, 1, 0x6401, 0x6401, 0x6401, 0x6401, 0]
  expect end_time() == 4.5s
}

test "a kiln that's a little past the first hold starts at that hold"
    with Controller, Operator = kiln_at(515.0) {
  expect fire_text("climb 100/h to 510 hold 2s").abort is none
  expect changes() == "510 at 0s"
}

test "a kiln that's far past the first hold is never turned on"
    with Controller, Operator = kiln_at(521.0) {
  expect fire_text("climb 100/h to 510").abort is some(:too_hot(_, _, _))
  expect Controller.write.calls.size == 1
  expect_safe_ending()
}

// ---- Aborts

test "a sensor fault aborts at the next step" {
  (breakdown, fault) = each(
    (Breakdown.open_thermocouple, Fault.open_thermocouple),
    (:shorted_thermocouple, :shorted_thermocouple),
  )
  at = each(0.5s, 12.5s, 19.5s, 26.5s)
  with Controller, Operator = kiln_at(1022.0, [Cue { at, happening: :break_down(breakdown) }]) {
    expect fire_text(peak).abort == :fault(fault)
    expect end_time() == at + 0.5s
    expect_safe_ending()
  }
}

// Each row takes as long as a progress line does when the terminal is stalled.
type SlowLog {}

SlowLog is Journal {
  fn record(self, _time: Duration, _event: Event) -> Journal.record {
    _ = Operator.wait(100ms)
    :saved
  }

  fn close(self) -> Journal.close { :saved }
}

test "the kiln is still watched through segments that are over as soon as they're logged" {
  line = each("climb 1/h to 600\n", "climb 1/h to 600 hold 50ms\n")
  cue = Cue { at: 1.5s, happening: :break_down(:open_thermocouple) }
  with Controller, Operator = kiln_at(600.0, [cue]), Journal = SlowLog {} {
    expect fire_text(line.repeat(50)).abort == :fault(:open_thermocouple)
    expect end_time() is some(end) and end <= 2.5s
  }
}

// The simulated kiln drifts by 2 degrees a second, so it's just at the margin after 5 seconds.
test "a runaway in either direction aborts as soon as it's beyond the margin" {
  (breakdown, abort) = each(
    (
      Breakdown.stuck_relay,
      Abort.too_hot(:runaway, round_down(exact(600)), round_down(exact(612))),
    ),
    (:dead_element, :too_cold(:runaway, round_down(exact(600)), round_down(exact(588)))),
  )
  with Controller, Operator = kiln_at(600.0, [Cue { at: 2s, happening: :break_down(breakdown) }]) {
    expect fire_text("climb 100/h to 600 hold 1m").abort == abort
    expect end_time() == 8s
    expect_safe_ending()
  }
}

test "the operator can stop a firing between steps"
    with Controller, Operator = kiln_at(1022.0, [ask(4.2s, :stop)]) {
  expect fire_text(peak).abort == :stopped
  expect end_time() == 4.2s
  expect_safe_ending()
}

test "the operator can stop a run of segments that take no time"
    with Controller, Operator = kiln_at(600.0, [ask(0s, :stop)]) {
  expect fire_text("climb 1/h to 600\n".repeat(50)).abort == :stopped
  expect timeline().size == 1
  expect_safe_ending()
}

test "a wait that breaks counts as a request to stop" with Controller, Operator = kiln_at(1022.0) {
  Operator.wait.answer_next(each(:timed_out, :canceled, :malformed))
  expect fire_text(peak).abort == :stopped
  expect_safe_ending()
}

test "a log that fails aborts the firing" with Controller, Operator = kiln_at(1022.0) {
  for _ in 0..each(0..6) { Journal.record.answer_next(:saved) }
  Journal.record.answer_next(:failed)
  expect fire_text(peak)
    == Outcome { abort: :log_failed, is_element_off: true, is_log_saved: false }
  expect_safe_ending()
}

// ---- Shutting down

test "a log that loses its ending, or can't be closed, is incomplete"
    with Controller, Operator = kiln_at(600.0) {
  // The first three rows are the step, element-on and the ramp.
  for _ in 0..3 { Journal.record.answer_next(:saved) }
  lost = each("element-off", "the end", "the close")
  Journal.record.answer_next(if lost == "element-off" { :failed } else { :saved })
  Journal.record.answer_next(if lost == "the end" { :failed } else { :saved })
  Journal.close.answer_next(if lost == "the close" { :failed } else { :saved })
  expect fire_text("climb 1/h to 600")
    == Outcome { abort: none, is_element_off: true, is_log_saved: false }
  expect_safe_ending()
}

test "the element-off command is repeated until it's taken"
    with Controller, Operator = kiln_at(1022.0) {
  for _ in 0..5 { Controller.write.answer_next(:failed) }
  expect fire_text(peak)
    == Outcome { abort: :fault(:write_failed), is_element_off: true, is_log_saved: true }
  expect_safe_ending()
}

test "an element that can't be turned off is reported, and logged"
    with Controller, Operator =
      kiln_at(1022.0, [Cue { at: 2s, happening: :break_down(:unplugged) }]) {
  expect not fire_text(peak).is_element_off
  expect before Journal.close { Controller.write(:element, 0).calls.size == 5 }
  expect Journal.record(event: :element_unknown) called
  expect Journal.record(event: :element_off) never called
}

// An operator who sees that the kiln is still heating is likely to press Ctrl-C again and again.
test "element-off is tried every 200 ms, whatever the operator asks for meanwhile" {
  requests: List<Cue> = each(
    [],
    [ask(2.01s, :stop), ask(2.01s, :stop), ask(2.01s, :pause), ask(2.01s, :stop)],
    [ask(2.05s, :stop), ask(2.1s, :resume), ask(2.4s, :stop), ask(2.7s, :stop)],
  )
  refusals = each(0..=5)
  with Controller, Operator = kiln_at(600.0, requests) {
    // These are the first setpoint, element-on, and the step after a second.
    for _ in 0..3 { Controller.write.answer_next(:done) }
    for _ in 0..refusals { Controller.write.answer_next(:failed) }
    expect fire_text("climb 1/h to 600 hold 2s").is_element_off == (refusals < 5)
    expect Controller.write(:element, 0).calls.size == min(refusals + 1, 5)
    expect end_time() == 2s + min(refusals, 4) * 200ms
  }
}

// ---- Pauses

test "a pause puts off the rest of a ramp, which doesn't catch up"
    with Controller, Operator = kiln_at(1022.0, [ask(4s, :pause), ask(104s, :resume)]) {
  expect fire_text(peak).abort is none
  expect changes()
    == "1022 at 0s, 1022.5 at 3s, 1023 at 106s, 1023.5 at 109s, 1024 at 112s, "
      + "1025 at 118s, 1024 at 125s, 1023.5 at 127s"
}

test "a pause doesn't count toward a hold, and a repeated request changes nothing" {
  cues = [ask(1s, :resume), ask(2s, :pause), ask(3s, :pause), ask(12.5s, :resume)]
  with Controller, Operator = kiln_at(600.0, cues) { _ = fire_text("climb 1/h to 600 hold 5s") }
  expect end_time() == 15.5s
  expect Journal.record(event: :paused).calls.size == 1
  expect Journal.record(event: :resumed).calls.size == 1
}

test "a paused firing still aborts" {
  happening = each(Happening.break_down(:open_thermocouple), :break_down(:stuck_relay), :ask(:stop))
  with Controller, Operator = kiln_at(1022.0, [ask(4s, :pause), Cue { at: 1m, happening }]) {
    expect fire_text(peak).abort is not none
    expect end_time() is some(end) and 1m <= end <= 66s
    expect_safe_ending()
  }
}

// ---- Waiting for the kiln

pub const patient = Limits { ..quick, waiting: Waiting { lag: 2, max_wait: 10s } }

// A kiln that follows a script, whatever its setpoint is. Each reading lasts from its time on.
type Scripted { readings: List<(Duration, F64)> }

Scripted is Controller {
  fn read(self, register: Input) -> Controller.read {
    if register == :status { return :word(0) }
    now = Operator.now()
    latest = @readings.last_where(reading => reading.0 <= now) else panic("a script starts at 0s")
    :word(F16.from_f64(latest.1).bits())
  }

  fn write(self, _register: Output, _word: u16) -> Controller.write { :done }
}

// Fires a scripted kiln that has a lag of 2, and returns all that the log says of it, leaving out
// the steps and element-on.
fn story(
  text: Str,
  readings: List<(Duration, F64)>,
  cues: [Cue] = [],
  limits: Limits = patient,
) -> List<Text> {
  with Operator = kiln_at(20.0, cues), Controller = Scripted { readings } {
    _ = fire(plan.check(schedule.parse(text, limits), limits))
  }

  expect_safe_ending()
  Journal.record.calls
    .filter(call => call.args.event is not :step(_, _) | :element_on)
    .map(call => "{call.args.time} {report.describe(call.args.event)}")
}

test "a ramp stops while the kiln is more than the lag behind, and doesn't catch up" {
  expect story("climb 3600/h to 105", [(0s, 100.0), (7.5s, 104.0)]) == [
    "0s climb 3,600/h to 105",
    "3s waiting for the kiln",
    "10s waited 0:00:05 for the kiln",
    "10s element off",
    "10s finished",
  ]

  expect changes() == "100 at 0s, 101 at 1s, 102 at 2s, 103 at 3s, 104 at 9s, 105 at 10s"
  expect Journal.record.calls.count(call => call.args.event is :step(_, _)) == 11
}

test "a hold, the next segment and the end all wait for the kiln to arrive" {
  (rest, first) = each(
    (" hold 1s", "8s hold at 103 for 0:00:01"),
    ("\ncool 3600/h to 102", "8s waited 0:00:05 for the kiln"),
    ("", "8s waited 0:00:05 for the kiln"),
  )

  expect story("climb 3600/h to 103{rest}", [(0s, 100.0), (7.5s, 101.0)])[1..3]
    == ["3s waiting for the kiln", first]
}

test "a hold's time stops each time that the kiln falls behind, which is only announced once" {
  readings = [(0s, 100.0), (2s, 97.0), (5s, 100.0), (6s, 97.0), (10s, 100.0)]
  expect story("climb 1/h to 100 hold 5s", readings) == [
    "0s climb 1/h to 100",
    "0s hold at 100 for 0:00:05",
    "2s waiting for the kiln",
    "12s waited 0:00:07 for the kiln",
    "12s element off",
    "12s finished",
  ]
}

test "a kiln that's ahead isn't waited for, until a segment begins that goes the other way" {
  schedule_text = "climb 1/h to 100 hold 1.5s\ncool 1/h to 100 hold 2s\nclimb 1/h to 100"
  expect story(schedule_text, [(0s, 103.0), (4s, 97.0), (9s, 100.0)]) == [
    "0s climb 1/h to 100",
    "0s hold at 100 for 0:00:01",
    "1.5s cool 1/h to 100",
    "1.5s waiting for the kiln",
    "4s hold at 100 for 0:00:02",
    "6s waited 0:00:02 for the kiln",
    "6s climb 1/h to 100",
    "6s waiting for the kiln",
    "9s waited 0:00:03 for the kiln",
    "9s element off",
    "9s finished",
  ]
}

test "a pause is left out of the time waited, and outlasts a kiln that catches up" {
  (paused_at, waited, end) = each((4s, 2, 11s), (1s, 0, 12s))
  cues = [ask(paused_at, :pause), ask(10s, :resume)]
  told = story("climb 1/h to 100 hold 3s", [(0s, 100.0), (2s, 97.0), (6s, 100.0)], cues)
  expect told.has("2s waiting for the kiln")
  expect told.last_items(3)
    == ["{end} waited 0:00:0{waited} for the kiln", "{end} element off", "{end} finished"]
}

test "the operator can stop a firing that's waiting" {
  expect story("climb 3600/h to 105", [(0s, 100.0)], [ask(4.5s, :stop)])[1..]
    == ["3s waiting for the kiln", "4.5s element off", "4.5s aborted: stopped by the operator"]
}

// The hold runs from 0.3s to 2s, and from 6.1s to 6.4s.
test "the time that a slow step takes doesn't count toward a hold that's waiting" {
  kiln = Scripted { readings: [(0s, 100.0), (2s, 97.0), (6s, 100.0)] }
  with Operator = kiln_at(20.0), Controller = kiln, Journal = SlowLog {} {
    expect fire(plan.check(schedule.parse("climb 1/h to 100 hold 2s", patient), patient)).abort
      is none
    expect Journal.record.calls.any(
      call => call.args.event == :waited(4.1s) and call.args.time == 6.4s
    )
  }
}

test "a kiln that stays behind is given up on after the longest wait, paused or not" {
  cues: List<Cue> = each([], [ask(1s, :pause)], [ask(4s, :pause), ask(9s, :resume)])
  expect story("climb 1/h to 100 hold 1h", [(0s, 100.0), (2s, 97.0)], cues).last_items(2)
    == ["12s element off", "12s aborted: the kiln has stalled at 97.0, with the setpoint at 100.0"]
}

// The wait begins with the segment, between two steps.
test "a kiln that stalls above its setpoint is too hot" {
  expect story("climb 1/h to 100 hold 1.5s\ncool 1/h to 99", [(0s, 103.0)]).last_items(3) == [
    "1.5s waiting for the kiln",
    "12s element off, but the kiln may still be heating",
    "12s aborted: the kiln has stalled at 103.0, with the setpoint at 100.0",
  ]
}

test "a kiln that catches up at the last step gets the whole of the longest wait again" {
  readings = [(0s, 100.0), (2s, 97.0), (12s, 98.0), (13s, 97.0), (23s, 98.0)]
  expect story("climb 1/h to 100 hold 5s", readings).last_items(3)
    == ["25s waited 0:00:20 for the kiln", "25s element off", "25s finished"]
}

test "a sensor fault or a runaway comes before a stall at the same step" {
  (reading, reason) = each(
    (F64.infinity(), "the thermocouple's reading is impossible"),
    (-100.0, "the thermocouple's reading is impossible"),
    (89.0, "the kiln is at 89.0, too far from the setpoint of 100.0"),
  )

  expect story("climb 1/h to 100 hold 1h", [(0s, 100.0), (2s, 97.0), (12s, reading)]).last()
    == "12s aborted: {reason}"
}

// ---- The last reading, and the kiln's maximum

test "the reading after the last segment aborts as a step's would, unless it's only behind" {
  (reading, ending) = each(
    (97.0, "finished"),
    (110.0, "finished"),
    (111.0, "aborted: the kiln is at 111.0, too far from the setpoint of 100.0"),
    (89.0, "aborted: the kiln is at 89.0, too far from the setpoint of 100.0"),
    (F64.infinity(), "aborted: the thermocouple's reading is impossible"),
  )

  told = story("climb 1/h to 100 hold 2s", [(0s, 100.0), (1.5s, reading)])
  expect told.size == 4 and told.last() == "2s {ending}"
  expect Journal.record.calls.count(call => call.args.event is :step(_, _)) == 2
}

const loose = Limits { ..patient, max_temperature: 100.5, runaway: 400 }
const far_above = "aborted: the kiln is at 150.6, too far above its maximum of 100.5"

// These are the first reading, a step's and the one after the last segment.
test "any reading more than 50 above the maximum aborts, paused or not" {
  at = each(0s, 2s, 4s)
  cues: List<Cue> = if at == 2s and each(false, true) { [ask(0.5s, :pause)] } else { [] }
  expect story("climb 1/h to 100 hold 4s", [(0s, 100.0), (at, 150.625)], cues, loose).last_items(2)
    == ["{at} element off, but the kiln may still be heating", "{at} {far_above}"]
  if at == 0s { expect Controller.write.calls.size == 1 }
}

test "a kiln that's just 50 above its maximum is sound" {
  expect story("climb 1/h to 100 hold 4s", [(0s, 150.5)], limits: loose).last() == "4s finished"
}

test "the maximum comes after a sensor fault and a runaway, and before a stall" {
  (reading, ending) = each(
    (F64.infinity(), "aborted: the thermocouple's reading is impossible"),
    (501.0, "aborted: the kiln is at 501.0, too far from the setpoint of 100.0"),
    (150.625, far_above),
    (150.5, "aborted: the kiln has stalled at 150.5, with the setpoint at 100.0"),
  )

  readings = [(0s, 103.0), (10s, reading)]
  expect story("climb 1/h to 100\ncool 1/h to 99", readings, limits: loose).last() == "10s {ending}"
}
