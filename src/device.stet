// A real controller, whose registers are 16-bit little-endian words at fixed offsets in a file.
import io
import ./controller { Controller, Input, Output }

pub type Device { path: Path, file: io.File }

// The file doesn't begin with the controller's signature, or its element is neither on nor off.
pub data NotAController {}

const signature = "KC"
const block_size = 10

table input_offset(register: Input) -> Size {
  :status       => 2
  :thermocouple => 4
}

table output_offset(register: Output) -> Size {
  :setpoint => 6
  :element  => 8
}

// The lock keeps a second firing off the same kiln. The signature and the element register keep a
// mistyped name from getting some other file written to.
pub fn Device.open(path: Path) -> Device {
  // This is from README.md's table, so that a slip in `output_offset` can't change the claim too.
  spec element_offset = 8
  claim before io.File.lock(_, _, shared) { not shared }
  claim if succeeds { io.File.lock returned _ and has_registers returned true }
  claim if succeeds {
    any io.File.read_exact(_, at, _) returned some(bytes) {
      at == element_offset and bytes.le16(0) is some(0 | 1)
    }
  }

  claim io.File.write_at never called

  file = io.open_to_write(path, create: false)
  file.lock(wait: 0s)
  if not has_registers(file) or not is_element_on_or_off(file) { fail NotAController {} }
  Device { path, file }
}

fn has_registers(file: io.File) -> Bool {
  file.read_exact(0, block_size) is some(block) and block.starts_with(signature)
}

// Whether the element register holds 0 or 1. This tells a controller from a text file that happens
// to begin with "KC", since each of those words has a zero byte, and text never does.
fn is_element_on_or_off(file: io.File) -> Bool {
  word = file.read_exact(output_offset(:element), 2)?.le16(0)
  word == controller.element_off or word == controller.element_on
}

// An open file can still be read and written after it's been removed, replaced or wiped.
fn Device.is_connected(self) -> Bool {
  {
    named = io.stat(@path) else return false
    named.is_same_file(@file.stat()) and has_registers(@file)
  } catch _ {
    false
  }
}

pub Device is Controller {
  fn read(self, register: Input) -> Controller.read {
    // A word only ever comes from the register's own two bytes, so a failure can't pass for one.
    claim if result is :word(word) {
      any io.File.read_exact(_, at, _) returned some(bytes) {
        at == input_offset(register) and bytes.le16(0) == word
      }
    }

    claim if result is :word(_) { Device.is_connected returned true }

    bytes = @file.read_exact(input_offset(register), 2) catch _ { return :failed }
    if bytes?.le16(0) is some(word) and @is_connected() { :word(word) } else { :failed }
  }

  fn write(self, register: Output, word: u16) -> Controller.write {
    claim (result is :done)
      == (io.File.write_at returned _ and last Device.is_connected returned true)
    claim after io.File.write_at returned _ { Device.is_connected called }
    claim before io.File.write_at(_, at, bytes) {
      at == output_offset(register) and bytes.size == 2 and bytes.le16(0) == word
    }

    // Only element-off goes to a file that wasn't just seen to be the controller.
    claim before io.File.write_at(_, _, _) {
      (register == :element and word == 0) or last Device.is_connected returned true
    }

    // Element-off is always sent, as a controller that was renamed or wiped may still be heating.
    is_element_off = register == :element and word == controller.element_off
    if not is_element_off and not @is_connected() { return :failed }

    @file.write_at(output_offset(register), word.le_bytes()) catch _ { return :failed }
    if @is_connected() { :done } else { :failed }
  }
}
