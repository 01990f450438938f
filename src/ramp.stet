// Turns a ramp into a staircase of setpoints that the register can hold.
must not panic

import ./setpoint { Degrees, Setpoint, exact, round_down, round_up, value }

pub type Direction = climb | cool

// A schedule's rate or temperature, as a tenth in Celsius. One that was written in Fahrenheit may
// lie between two tenths, so it's rounded once for firing, and once for checking.
pub data Rounded {
  fired: Degrees,    // what's shown, logged and fired
  ceiling: Degrees,  // rounded up, so it's above a limit just when the written number is
}

// A number that needed no rounding.
pub fn Rounded.exactly(degrees: Degrees) -> Rounded { Rounded { fired: degrees, ceiling: degrees } }

// Degrees an hour.
pub type Rate = Rounded where it.fired > 0

pub data Ramp { direction: Direction, rate: Rate, target: Rounded }

// The next setpoint of a ramp, and how long the one before it has to last.
pub data Step { setpoint: Setpoint, wait: Duration }

const seconds_per_hour = 3600
const micros_per_hour = 3_600_000_000

// Whether a setpoint is above the hold temperature on a climb, or below it on a cool.
pub spec fn overshoots(ramp: Ramp, setpoint: Setpoint) -> Bool {
  match ramp.direction {
    :climb => value(setpoint) > exact(ramp.target.fired)
    :cool => value(setpoint) < exact(ramp.target.fired)
  }
}

// Whether changing the setpoint by this much, in this time, is no faster than the rate.
pub spec fn is_within_rate(rate: Rate, from: Setpoint, to: Setpoint, micros: Int) -> Bool {
  change = max(value(to) - value(from), value(from) - value(to))
  change * 3600 * 1_000_000 <= exact(rate.fired) * micros
}

// The register value that the ramp ends on and the hold keeps: the one that's closest to the hold
// temperature without passing it.
pub fn Ramp.hold_setpoint(self) -> Setpoint {
  claim not overshoots(self, result)
  claim every other: Setpoint {
    overshoots(self, other) == if @direction == :climb { other > result } else { other < result }
  }

  hold_for(@direction, @target.fired)
}

pub fn hold_for(direction: Direction, target: Degrees) -> Setpoint {
  match direction {
    :climb => round_down(exact(target))
    :cool => round_up(exact(target))
  }
}

// A ramp can't start from a setpoint that's already past its hold temperature.
pub fn Ramp.can_start_from(self, from: Setpoint) -> Bool {
  claim result == not overshoots(self, from)

  match @direction {
    :climb => from <= @hold_setpoint()
    :cool => from >= @hold_setpoint()
  }
}

// Returns none once the ramp has reached its hold. A step covers what the rate allows in a second.
// Where the register is too coarse for that, it moves by one value and takes longer.
pub fn Ramp.next_step(self, from: Setpoint) -> Step? {
  proved require not overshoots(self, from)
  claim (result is none) == (from == @hold_setpoint())
  claim if result is some(step) {
    not overshoots(self, step.setpoint)
      and (if @direction == :climb { step.setpoint > from } else { step.setpoint < from })
      and is_within_rate(@rate, from, step.setpoint, step.wait.micros())
      // Nor does it wait a microsecond longer than the rate needs.
      and not is_within_rate(@rate, from, step.setpoint, step.wait.micros() - 1)
  }

  hold = @hold_setpoint()
  if from == hold { return none }

  stride = exact(@rate.fired) / seconds_per_hour
  setpoint = match @direction {
    :climb => max(round_down(min(value(from) + stride, value(hold))), from + 1)
    :cool => min(round_up(max(value(from) - stride, value(hold))), from - 1)
  }

  Step { setpoint, wait: @time_between(from, setpoint) }
}

// The least time in which the rate allows this change.
pub fn Ramp.time_between(self, from: Setpoint, to: Setpoint) -> Duration {
  claim is_within_rate(@rate, from, to, result.micros())
  claim not is_within_rate(@rate, from, to, result.micros() - 1)

  change = (value(to) - value(from)).abs()
  micros = change.mul_div(micros_per_hour, exact(@rate.fired), :ceiling) else never
  micros * 1us
}
