// The invented controller's registers, and what their contents mean. Each has 16 bits.
must not panic

import half { F16 }
import ./setpoint { Setpoint, exact, from_half, to_half, value }

pub type Input =
  | status        // a bit for each fault
  | thermocouple  // a half float

pub type Output =
  | setpoint  // a half float
  | element   // whether the controller may heat

pub port Controller {
  read(register: Input) reads register -> word(u16) | failed
  write(register: Output, word: u16) writes register -> done | failed
}

pub const element_off: u16 = 0
pub const element_on: u16 = 1

pub const open_bit: u16 = 1
pub const shorted_bit: u16 = 2

// The thermocouple's register has the same format as the setpoint's.
pub type Reading = Setpoint

// No kiln stands anywhere this far below zero, so such a reading comes from a broken sensor.
const max_frost = 60

pub table Fault        | message: Str {
  read_failed          | "the controller can't be read"
  write_failed         | "the controller didn't take a write"
  open_thermocouple    | "the thermocouple is open"
  shorted_thermocouple | "the thermocouple is shorted"
  unknown_status       | "the controller reports an unknown fault"
  impossible_reading   | "the thermocouple's reading is impossible"
}

pub fn read_temperature() -> Reading {
  claim if succeeds {
    Controller.read(:status) returned :word(0)
      and any Controller.read(register) returned :word(word) {
        register == :thermocouple and from_half(F16.from_bits(word)) == result
      }
  }

  // The status comes second, so that it covers a fault that began as the reading was taken.
  word = read(:thermocouple)
  status = read(:status)
  if (status & open_bit) != 0 { fail Fault.open_thermocouple }
  if (status & shorted_bit) != 0 { fail Fault.shorted_thermocouple }
  if status != 0 { fail Fault.unknown_status }

  reading = from_half(F16.from_bits(word)) else fail Fault.impossible_reading
  if value(reading) < -exact(max_frost) { fail Fault.impossible_reading }
  reading
}

pub fn write_setpoint(setpoint: Setpoint) {
  claim before Controller.write(register, word) {
    register == :setpoint
      and from_half(F16.from_bits(word)) == setpoint
      and Controller.write never called
  }

  claim succeeds == Controller.write returned :done

  write(:setpoint, to_half(setpoint).bits())
}

pub fn turn_on() { write(:element, element_on) }

// Returns false if the controller didn't take the command.
pub fn turn_off() -> Bool { Controller.write(:element, element_off) is :done }

fn read(register: Input) -> u16 {
  :word(word) = Controller.read(register) else fail Fault.read_failed
  word
}

fn write(register: Output, word: u16) {
  if Controller.write(register, word) is :failed { fail Fault.write_failed }
}
