// A log that takes everything. A test reads what it was given in `Journal.record.calls`.
pub data MemoryLog {}

pub MemoryLog is Journal {
  fn record(self, _time: Duration, _event: Event) -> Journal.record { :saved }
  fn close(self) -> Journal.close { :saved }
}
