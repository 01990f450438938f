import ./limits { no_lag }
import ./setpoint { exact, round_down, to_half }

// Sets the kiln to 200 degrees, and reads it after a while.
fn temperature_after(
  time: Duration,
  breakdown: Breakdown?,
  climbs: Speed? = none,
  cools: Speed? = none,
) -> F32 {
  var cues = List<Cue>()
  if breakdown is some(kind) { cues.push(Cue { at: 1h, happening: :break_down(kind) }) }
  with Controller, Operator = Simulation(no_lag, cues, climbs: climbs, cools: cools) {
    controller.write_setpoint(round_down(exact(200)))
    controller.turn_on()
    _ = Operator.wait(time)
    to_half(controller.read_temperature()).to_f32()
  }
}

test "the kiln takes time to reach its setpoint, and stays there" {
  expect temperature_after(6m, none) == 80.0
  expect temperature_after(2h, none) == 200.0
}

test "a breakdown shows in the temperature or the status" {
  expect temperature_after(66m, :stuck_relay) == 260.0
  expect temperature_after(66m, :dead_element) == 170.0
  expect temperature_after(9h, :dead_element) == 20.0
  expect temperature_after(66m, :open_thermocouple) fails :open_thermocouple
  expect temperature_after(66m, :shorted_thermocouple) fails :shorted_thermocouple
  expect temperature_after(66m, :unplugged) fails :read_failed
}

test "the kiln can be given its own speeds, which hold in a breakdown too" {
  (slow, still) = (Speed { degrees: 100 }, Speed { degrees: 0 })
  expect temperature_after(6m, none, climbs: slow) == 30.0
  expect temperature_after(2h, none, climbs: still) == 20.0
  expect temperature_after(3h, :stuck_relay, climbs: slow) == 320.0
  expect temperature_after(66m, :dead_element, cools: slow) == 190.0
  expect temperature_after(9h, :dead_element, cools: still) == 200.0
}

test "a stuck thermocouple keeps the reading that it had, and reports no fault" {
  expect temperature_after(3h, :stuck_thermocouple, climbs: Speed { degrees: 100 }) == 120.0
}

test "a request cuts a wait short" {
  with Operator = Simulation(no_lag, [Cue { at: 90s, happening: :ask(:stop) }]) {
    expect Operator.wait(1m) is :elapsed
    expect Operator.wait(1m) is :asked(:stop)
    expect Operator.now() == 90s
  }
}
