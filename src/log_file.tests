import system { Disk, FakeDisk }

with Fs, Disk, FileInfo, FileControl = FakeDisk.new()

const finished_log = """
  seconds,event,register,setpoint,temperature,detail
  0.000000,start,,,,"a test"
  61.000250,end,,,,"finished"

  """

test "a log that's been closed survives a power cut" {
  with Journal = LogFile.create("log", "a test") {
    expect Journal.record(61s + 250us, :finished) == :saved
    expect Journal.close() == :saved
  }

  Disk.restart(each(0..10))
  expect io.read_text("log") == finished_log
}

test "a row that the disk has no room for isn't saved" {
  with Journal = LogFile.create("log", "a test") {
    Fs.free_bytes = each(0, 5)
    expect Journal.record(1s, :finished) == :failed
  }
}

test "a close that can't sync fails" {
  with Journal = LogFile.create("log", "a test") {
    Fs.failing_syncs = 1
    expect Journal.close() == :failed
  }
}

test "a log that's been closed takes nothing more" {
  with Journal = LogFile.create("log", "a test") {
    expect Journal.record(61s + 250us, :finished) == :saved
    expect Journal.close() == :saved
    expect Journal.record(62s, :paused) == :failed
    expect Journal.close() == :failed
  }

  expect io.read_text("log") == finished_log
}
