import system { Disk, FakeDisk }

with Fs, Disk, FileInfo, FileControl = FakeDisk.new()

// Each word is different, so a wrong offset or byte order shows.
const block: [u8] = ['K', 'C', 0x02, 0x03, 0x04, 0x05, 0x06, 0x07, 0x01, 0x00]

fn open_device(contents: [u8] = block) -> Device {
  Fs.files["registers"] = contents
  Device.open("registers")
}

test "each register is a little-endian word at its own offset" {
  with Controller = open_device() {
    expect Controller.read(:status) == :word(0x0302)
    expect Controller.read(:thermocouple) == :word(0x0504)
    expect Controller.write(:setpoint, 0xA1A0) == :done
    expect Controller.write(:element, 0xB1B0) == :done
  }

  expect Fs.files.get("registers") == ['K', 'C', 0x02, 0x03, 0x04, 0x05, 0xA0, 0xA1, 0xB0, 0xB1]
}

test "a read that fails gives no word" {
  with Controller = open_device() {
    Disk.read_at.answer_next(:failed(:denied))
    expect Controller.read(each(Input.all)) == :failed
  }
}

test "a register that the file no longer reaches gives no word" {
  with Controller = open_device() {
    io.open_to_write("registers").resize(each(0..4))
    expect Controller.read(each(Input.all)) == :failed
  }
}

test "a write that fails isn't done" {
  with Controller = open_device() {
    Disk.write_at.answer_next(:failed(:full))
    expect Controller.write(each(Output.all), 0) == :failed
  }
}

test "a file that's too short, or has another signature, isn't a controller" {
  expect open_device(block[..each(0..10)]) fails NotAController {}
  expect open_device(concat([each("KX", "XC", "kc"), block[2..]])) fails NotAController {}
}

test "element-off is still sent to a controller that was renamed, but isn't counted on" {
  with Controller = open_device() {
    io.rename("registers", "elsewhere")
    expect Controller.write(:element, 0) == :failed
  }

  expect io.read("elsewhere").le16(8) == 0
}

test "a file that has become something else gets no setpoint, and isn't turned on" {
  with Controller = open_device() {
    io.open_to_write("registers").write_at(0, "other text")
    expect Controller.write(each(Output.all), 1) == :failed
  }

  expect io.read_text("registers") == "other text"
}

// What can become of a controller's file while a firing has it open.
type Length = Int where 0 <= it < 10
type Mishap = removed | moved | replaced | cut_to(Length) | overwritten

fn suffer(mishap: Mishap) {
  if not io.exists("registers") { return }
  match mishap {
    :removed => io.remove("registers")
    :moved => io.rename("registers", "elsewhere")
    :replaced => io.save("registers", concat(["KC", "a second"]))
    :cut_to(length) => io.open_to_write("registers").resize(length)
    :overwritten => io.open_to_write("registers").write_at(0, "other text")
  }
}

// The word that anyone who opened the controller now would find.
fn current_word(at: Int) -> u16? {
  contents = try Fs.files.get("registers")
  if contents.starts_with("KC") { contents.le16(at) } else { none }
}

type Access = status | thermocouple | setpoint(u16) | element(u16) | mishap(Mishap)

test "whatever becomes of the file, a read or a write that succeeds is true of the controller" (
  accesses: List<Access>,
) {
  var is_intact = true
  with Controller = open_device() {
    for access in accesses {
      (at, word) = match access {
        :status => (2, word_read(:status))
        :thermocouple => (4, word_read(:thermocouple))
        :setpoint(given) => (6, word_written(:setpoint, given))
        :element(given) => (8, word_written(:element, given))
        :mishap(mishap) => {
          suffer(mishap)
          is_intact = false
          continue
        }
      }

      if is_intact or word is not none { expect word == current_word(at) }
    }
  }
}

fn word_read(register: Input) -> u16? {
  if Controller.read(register) is :word(word) { word } else { none }
}

fn word_written(register: Output, word: u16) -> u16? {
  if Controller.write(register, word) is :done { word } else { none }
}

type Registers = List<u8> where it.size == 6

// No text has a zero byte, so this rules out every text file.
test "a file is taken for a controller just when its element register holds 0 or 1" (
  registers: Registers,
  element: u16,
  rest: List<u8>,
) {
  word = each(element, element % 4, element & 0xFF00, element | 1)
  contents = concat(["KC", registers, word.le_bytes(), rest])
  if word <= 1 {
    _ = open_device(contents)
  } else {
    expect open_device(contents) fails NotAController {}
  }

  expect Fs.files.get("registers") == contents
}
