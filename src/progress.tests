import sim
import ./journal { MemoryLog }

// Takes so many bytes, and then stalls for good.
type StalledScreen { room: Int, shown: List<u8> = [], is_torn: Bool = false }

StalledScreen is Stdout {
  fn write(self, _data: [u8]) { panic("a buffered write would block") }
  fn flush(self) -> Stdout.flush { :done }

  fn write_unbuffered(edit self, data: [u8], more_ms: Int) -> Stdout.write_unbuffered {
    taken = min(data.size, @room - @shown.size)
    @shown.extend(data[..taken])
    if taken == data.size { return :done }

    _ = tasks.sleep(forever)
    if taken == 0 { return :timed_out }
    @is_torn = true
    _ = tasks.uncanceled(forever, () => tasks.sleep(more_ms * 1ms))
    :torn(taken)
  }
}

// The runtime counts a torn write as lost output, and then turns an exit code of 0 into 101.
test "wherever the screen stalls, no line waits beyond its patience and no write is torn" {
  sim.set_max_delay(0ms)  // Otherwise each call of the fake takes time of its own.
  lines = " 0:00:01  paused\n 0:00:02  resumed\n"
  room = each(0..=lines.size)
  with Stdout = StalledScreen { room },
      Journal = MemoryLog {},
      Journal = Progress { period: 1m, patience: 100ms } {
    for (time, event) in [(1s, Event.paused), (2s, Event.resumed)] {
      Terminal.is_terminal.answer_next(true)
      began = Clock.monotonic()
      expect Journal.record(time, event) == :saved
      expect Clock.monotonic() - began <= 100ms
    }

    expect Stdout.shown == lines.bytes[..room] and not Stdout.is_torn
  }
}
