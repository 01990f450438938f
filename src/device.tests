import system { Disk, FakeDisk }

with Fs, Disk, FileInfo, FileControl = FakeDisk.new()

// Each word is different, so a wrong offset or byte order shows.
const block: [u8] = ['K', 'C', 0x02, 0x03, 0x04, 0x05, 0x06, 0x07, 0x08, 0x09]

fn open_device(contents: [u8] = block) -> Device {
  Fs.files["registers"] = contents
  Device.open("registers")
}

test "each register is a little-endian word at its own offset" {
  with Controller = open_device() {
    expect Controller.read(:status) == :word(0x0302)
    expect Controller.read(:thermocouple) == :word(0x0504)
    expect Controller.write(:setpoint, 0xA1A0) == :done
    expect Controller.write(:element, 0xB1B0) == :done
  }

  expect Fs.files.get("registers") == ['K', 'C', 0x02, 0x03, 0x04, 0x05, 0xA0, 0xA1, 0xB0, 0xB1]
}

test "a read that fails gives no word" {
  with Controller = open_device() {
    Disk.read_at.answer_next(:failed(:denied))
    expect Controller.read(each(Input.all)) == :failed
  }
}

test "a register that the file no longer reaches gives no word" {
  with Controller = open_device() {
    io.open_to_write("registers").resize(each(0..4))
    expect Controller.read(each(Input.all)) == :failed
  }
}

test "a write that fails isn't done" {
  with Controller = open_device() {
    Disk.write_at.answer_next(:failed(:full))
    expect Controller.write(each(Output.all), 0) == :failed
  }
}

test "a file that's too short, or has another signature, isn't a controller" {
  expect open_device(block[..each(0..10)]) fails NotAController {}
  expect open_device(concat([each("KX", "XC", "kc"), block[2..]])) fails NotAController {}
}
