// The values that the controller's setpoint register can hold, and rounding to them in a chosen
// direction.
must not panic

import half { F16 }

pub type Tenths = Decimal(1)

// A temperature in Celsius, as a person writes it. The limit is the largest half float.
pub type Degrees = Tenths where 0 <= it <= 65_504

// A temperature in units that are fine enough to hold any Degrees and any half float exactly, so
// that comparing the two involves no rounding.
pub type Exact = Int where -65_504 * exact_degree <= it <= 65_504 * exact_degree

pub const exact_tenth = 1 << 24
pub const exact_degree = 10 * exact_tenth

// A finite half float: its low 15 bits, negated if its sign bit is set. These are in the same order
// as the numbers that they stand for, so adding 1 gives the next setpoint up.
pub type Setpoint = Int where -highest <= it <= highest

const highest = 0x7BFF
const sign_bit = 0x8000

pub fn exact(degrees: Degrees) -> Exact { degrees.units * exact_tenth }

// The temperature that a setpoint stands for. A half float has 5 bits of exponent above 10 bits of
// fraction, and counts in 2^-24ths, each of which is 10 of our units.
pub fn value(setpoint: Setpoint) -> Exact {
  (exponent, fraction) = (setpoint.abs() >> 10, setpoint.abs() & 1023)
  size = 10 * if exponent == 0 { fraction } else { (1024 + fraction) << (exponent - 1) }
  if setpoint < 0 { -size } else { size }
}

pub proof fn values_are_in_order(a: Setpoint, b: Setpoint) {
  claim (a < b) == (value(a) < value(b))
}

pub fn to_half(setpoint: Setpoint) -> F16 {
  claim from_half(result) == setpoint

  F16.from_bits(u16(if setpoint < 0 { sign_bit - setpoint } else { setpoint }))
}

// Returns none for an infinity or a NaN.
pub fn from_half(number: F16) -> Setpoint? {
  bits = Int(number.bits())
  Setpoint.of(if bits < sign_bit { bits } else { sign_bit - bits })
}

// Returns the highest setpoint that isn't above `temperature`.
pub fn round_down(temperature: Exact) -> Setpoint {
  claim value(result) <= temperature
  claim result == highest or value(result + 1) > temperature

  // The nearest half float is the answer or the one above it. It's only a first guess, from which
  // exact comparisons find the answer, so the claims don't depend on how floats round.
  nearest = F16.from_f64(F64(temperature) / F64(exact_degree))
  var setpoint = from_half(nearest) else 0
  while value(setpoint) > temperature { setpoint -= 1 }
  while setpoint < highest and value(setpoint + 1) <= temperature { setpoint += 1 }
  setpoint
}

// Returns the lowest setpoint that isn't below `temperature`.
pub fn round_up(temperature: Exact) -> Setpoint {
  claim value(result) >= temperature
  claim result == -highest or value(result - 1) < temperature

  -round_down(-temperature)
}
