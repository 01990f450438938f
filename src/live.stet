// The real clock, and an operator who speaks by signals.
import sockets
import unix { SignalKind }
import ./operator { Operator, Request }

// Left alone, each of these would end or suspend the program with the element on. SIGPWR and the
// real-time signals would too, but only Linux has them.
pub const signals: [SignalKind] = [
  :int,
  :term,
  :hup,
  :quit,
  :tstp,
  :usr1,
  :usr2,
  :alrm,
  :vtalrm,
  :prof,
  :xcpu,
  :io,
]

table request_for(signal: SignalKind) -> Request {
  :tstp => :toggle_pause
  :usr1 => :pause
  :usr2 => :resume
  else  => :stop
}

pub data Live { queue: read sockets.SignalQueue, began: MonotonicTime }

pub Live is Operator {
  fn now(self) -> Duration { Clock.monotonic() - @began }

  fn wait(self, time: Duration) -> Operator.wait {
    if @queue.next(wait: time) is some(signal) { :asked(request_for(signal)) } else { :elapsed }
  }
}
