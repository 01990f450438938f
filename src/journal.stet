// What a firing tells its log.
import ./controller { Fault, Reading }
import ./schedule { Segment }
import ./setpoint { Degrees, Setpoint }

// How a kiln turned out to be too hot.
pub type HotCause =
  | runaway                // It's beyond the margin.
  | stall                  // It's been behind for as long as a firing may wait.
  | over_maximum(Degrees)  // It's far above this maximum, whatever its setpoint is.

// How it turned out to be too cold. A kiln has no minimum.
pub type ColdCause = runaway | stall

pub type Abort =
  | fault(Fault)
  | too_hot(cause: HotCause, setpoint: Setpoint, reading: Reading)
  | too_cold(cause: ColdCause, setpoint: Setpoint, reading: Reading)
  | stopped
  | log_failed

pub type Event =
  | element_on
  | ramp(Segment)
  | hold(Segment)
  | step(setpoint: Setpoint, reading: Reading)
  | paused
  | resumed
  | waiting
  | waited(Duration)
  | element_off
  | element_off_but_hot  // The controller took the command, but the relay may be stuck.
  | element_unknown      // The controller didn't take the command to turn it off.
  | finished
  | aborted(Abort)

pub port Journal {
  record(time: Duration, event: Event) keeps within forever -> saved | failed
  close() keeps within forever -> saved | failed
}
