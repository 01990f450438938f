// Shows a firing on standard output, while passing all of it on to the log.
import io
import tasks
import ./journal { Event, Journal }
import ./report

pub data Progress {
  // How often a step is shown. Every other event always is.
  period: Duration,

  // How long a line may wait for a stalled reader before it's dropped.
  patience: Duration,
  next_step_at: Duration = 0s,
}

pub Progress is Journal {
  fn record(edit self, time: Duration, event: Event) -> Journal.record {
    // Shown or not, an event goes to the log once, and the firing gets the log's own answer.
    claim Journal.record.calls.size == 1
    claim Journal.record(time, event) returned result

    answer = Journal.record(time, event)
    if event is :step(_, _) {
      if time < @next_step_at { return answer }
      @next_step_at = time.round_down(1s) + @period
    }

    // The log has everything, so a closed or stalled terminal is no reason to spoil a firing.
    line = "{report.clock(time).pad_start(8)}  {report.describe(event)}\n"
    tasks.limit_waits(@patience, () => io.write_stdout(line)) catch _ {}
    answer
  }

  forward close
}
