// Writes a firing's log as CSV, a row at a time, so that it can be followed as it grows.
import io
import ./journal { Event, Journal }
import ./report

pub type LogFile { file: io.File? }  // There's none once it's closed.

const header = "seconds,event,register,setpoint,temperature,detail\n"

// Fails if the file exists, so an earlier log is never lost. `origin` says what's being fired.
pub fn LogFile.create(path: Path, origin: Str) -> LogFile {
  file = io.create_new(path, replacing: none)
  file.add(header + note(0s, "start", origin))
  io.sync_parent(path)
  LogFile { file }
}

pub LogFile is Journal {
  fn record(self, time: Duration, event: Event) -> Journal.record {
    claim (result is :saved) == io.File.add returned _

    some(file) = @file else return :failed
    file.add(row(time, event)) catch _ { return :failed }
    :saved
  }

  fn close(edit self) -> Journal.close {
    claim (result is :saved) == io.File.sync returned _

    file = @file.take() else return :failed
    file.sync() catch _ { return :failed }
    :saved
  }
}

fn row(time: Duration, event: Event) -> Text {
  name = match event {
    :step(setpoint, reading) => {
      written = "{report.register(setpoint)},{report.temperature(setpoint)}"
      return "{seconds(time)},step,{written},{report.temperature(reading)},\n"
    }
    :element_on | :element_off | :element_off_but_hot | :element_unknown => "element"
    :ramp(_) => "ramp"
    :hold(_) => "hold"
    :paused | :resumed => "operator"
    :waiting | :waited(_) => "wait"
    :finished | :aborted(_) => "end"
  }

  note(time, name, report.describe(event))
}

// A detail may have commas, but it's the program's own text, and never has a quote.
fn note(time: Duration, name: Str, detail: Str) -> Text {
  "{seconds(time)},{name},,,,\"{detail}\"\n"
}

fn seconds(time: Duration) -> Text { "{time.seconds()}.{(time.micros() % 1_000_000).zero_pad(6)}" }
