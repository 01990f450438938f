import ./setpoint { degrees_of }

pub fn celsius_ramp(direction: Direction, rate: Degrees, target: Degrees) -> Ramp {
  Ramp { direction, rate: Rounded.exactly(rate), target: Rounded.exactly(target) }
}

fn staircase(ramp: Ramp, start: Setpoint) -> List<Step> {
  var steps = List<Step>(), at = start
  while ramp.next_step(at) is some(step) {
    steps.push(step)
    at = step.setpoint
  }

  steps
}

fn described(ramp: Ramp, start: Degrees) -> Text {
  steps = staircase(ramp, round_down(exact(start)))
  steps.map(step => "{degrees_of(step.setpoint)} after {step.wait}").join(", ")
}

test "a climb stops below a hold that would round up" {
  expect described(celsius_ramp(:climb, 100, 1025.9), 1023)
    == "1023.5 after 18s, 1024 after 18s, 1025 after 36s"
}

test "a cool stops above a hold that would round down" {
  expect described(celsius_ramp(:cool, 60, 1023.1), 1025) == "1024 after 60s, 1023.5 after 30s"
}

test "a fast ramp moves by several values at once, and its last step is short" {
  expect described(celsius_ramp(:climb, 7200, 605), 600)
    == "602 after 1s, 604 after 1s, 605 after 500ms"
}

test "a ramp that's already at its hold has no steps" {
  expect described(celsius_ramp(:climb, 100, 1220.7), 1220) == ""
}

test "a climb can start below freezing" {
  steps = staircase(celsius_ramp(:climb, 7200, 1), round_down(-exact(5)))
  expect steps.map(step => degrees_of(step.setpoint)) == [-3.0, -1.0, 1.0]
}

test "the slowest ramp over the whole register takes as long as its rate says" {
  steps = staircase(celsius_ramp(:cool, 0.1, 0), round_down(exact(65_504)))
  expect steps.sum(step => step.wait.micros()) / 1_000_000 == 655_040 * 3600
}

// This works in floats, from the half floats themselves, and shares nothing with the claims.
test "a ramp never overshoots or hurries, and ends on its hold" (ramp: Ramp, start: Setpoint) {
  sign = if ramp.direction == :climb { 1.0 } else { -1.0 }
  is_past = sign * (degrees_of(start) - F64(ramp.target.fired)) > 0.0
  expect ramp.can_start_from(start) == not is_past
  if is_past { return }

  var at = start
  for step in staircase(ramp, start) {
    change = sign * (degrees_of(step.setpoint) - degrees_of(at))
    expect 0.0 < change <= F64(ramp.rate.fired) * step.wait.float_seconds() / 3600.0 * (1.0 + 1e-12)
    expect sign * (degrees_of(step.setpoint) - F64(ramp.target.fired)) <= 0.0
    at = step.setpoint
  }

  expect at == ramp.hold_setpoint()
}
