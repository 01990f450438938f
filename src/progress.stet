// Shows a firing on standard output, while passing all of it on to the log.
import io
import tasks
import unix { Terminal }
import ./journal { Event, Journal }
import ./report

pub data Progress {
  // How often a step is shown. Every other event always is.
  period: Duration,

  // How long a line may wait for a stalled reader before it's dropped.
  patience: Duration,
  next_step_at: Duration = 0s,
}

pub Progress is Journal {
  fn record(edit self, time: Duration, event: Event) -> Journal.record {
    // Shown or not, an event goes to the log once, and the firing gets the log's own answer.
    claim Journal.record.calls.size == 1
    claim Journal.record(time, event) returned result

    answer = Journal.record(time, event)
    if event is :step(_, _) {
      if time < @next_step_at { return answer }
      @next_step_at = time.round_down(1s) + @period
    }

    // The log has everything, so a closed or stalled terminal is no reason to spoil a firing.
    line = "{report.clock(time).pad_start(8)}  {report.describe(event)}\n"
    tasks.limit_waits(@patience, () => print_line(line)) catch _ {}
    answer
  }

  forward close
}

// Unlike a pipe, a terminal can stall partway through a write. That would outlast the time limit by
// 2 seconds, and count as lost output, which makes the exit code 101. So it gets a byte at a time.
fn print_line(line: Str) {
  if Terminal.is_terminal(:output) {
    for byte in line.bytes { io.write_stdout([byte]) }
  } else {
    io.write_stdout(line)
  }
}
