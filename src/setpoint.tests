pub fn degrees_of(setpoint: Setpoint) -> F64 { F64(to_half(setpoint).to_f32()) }

// The claims are all in terms of `value`, so this ties them to real half floats.
test "every setpoint's value is that of the half float with its bits" {
  for setpoint in -highest..=highest {
    expect F64(value(setpoint)) == degrees_of(setpoint) * 10.0 * 16_777_216.0
  }

  expect degrees_of(highest) == 65_504.0
}

test "a temperature is rounded in the direction that's asked for" {
  cases: [(Degrees, F64, F64)] = [
    (0, 0.0, 0.0),
    (20.1, 20.09375, 20.109375),
    (600, 600.0, 600.0),
    (600.4, 600.0, 600.5),
    (1023.9, 1023.5, 1024.0),
    (1220.5, 1220.0, 1221.0),
    (1220.7, 1220.0, 1221.0),
    (65_503.9, 65_472.0, 65_504.0),
    (65_504, 65_504.0, 65_504.0),
  ]

  for (degrees, below, above) in cases {
    expect degrees_of(round_down(exact(degrees))) == below
    expect degrees_of(round_up(exact(degrees))) == above
  }
}

// The claims about what's read and written all decode the register with `from_half`.
test "every word decodes to its own half float, unless that's infinite or not a number" {
  for bits in 0..=0xFFFF {
    number = F16.from_bits(u16(bits))
    is_finite = number.to_f32().abs() <= 65_504.0
    expect from_half(number).map(setpoint => degrees_of(setpoint))
      == if is_finite { some(F64(number.to_f32())) } else { none }
  }
}

test "infinities and NaNs aren't setpoints, and -0 is 0" {
  for bits in [0x7C00, 0xFC00, 0x7E00, 0xFFFF] {
    expect from_half(F16.from_bits(u16(bits))) is none
  }

  expect from_half(F16.from_bits(0x8000)) == 0
}
