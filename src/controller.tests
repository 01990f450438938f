import ./setpoint { round_down }

fn verdict(thermocouple: u16, status: u16) -> Text {
  Controller.read.answer_next(:word(thermocouple))
  Controller.read.answer_next(:word(status))
  reading = read_temperature() catch fault { return copy fault.name }
  "{to_half(reading)}"
}

test verdict {
  0x64C4, 0      => "1220"
  0xC500, 0      => "-5"
  0xD380, 0      => "-60"
  0xD381, 0      => "impossible_reading"
  0x7C00, 0      => "impossible_reading"
  0x7E00, 0      => "impossible_reading"
  0x64C4, 1      => "open_thermocouple"
  0x64C4, 2      => "shorted_thermocouple"
  0x64C4, 0x8000 => "unknown_status"
}

test "a register that can't be read is a fault" {
  if each(false, true) { Controller.read.answer_next(:word(0x64C4)) }
  Controller.read.answer_next(:failed)
  expect read_temperature() fails :read_failed
}

test "a setpoint is written as a half float" {
  Controller.write.answer_next(:done)
  write_setpoint(round_down(exact(600)))
  expect Controller.write(:setpoint, 0x60B0) called

  Controller.write.answer_next(:failed)
  expect write_setpoint(0) fails :write_failed
}
