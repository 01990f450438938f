// The real clock, and an operator who speaks by signals.
import sockets
import unix { OperatingSystem, SignalKind }
import ./operator { Operator, Request }

// Every signal that can be caught, and would otherwise end or suspend the program with the element
// on.
pub fn signals(system: OperatingSystem) -> List<SignalKind> {
  SignalKind.all.filter(signal => {
    is_harmless = signal is :winch | :chld | :cont
    is_linux_only = signal == :pwr or signal.number >= SignalKind.rt0.number
    signal.can_be_received and not is_harmless and (system == :linux or not is_linux_only)
  })
}

table request_for(signal: SignalKind) -> Request {
  :tstp => :toggle_pause
  :usr1 => :pause
  :usr2 => :resume
  else  => :stop
}

pub data Live { queue: read sockets.SignalQueue, began: MonotonicTime }

pub Live is Operator {
  fn now(self) -> Duration { Clock.monotonic() - @began }

  fn wait(self, time: Duration) -> Operator.wait {
    if @queue.next(wait: time) is some(signal) { :asked(request_for(signal)) } else { :elapsed }
  }
}
