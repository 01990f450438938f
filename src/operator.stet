// The clock that a firing runs by, and the person who can interrupt it.

pub type Request = pause | resume | toggle_pause | stop

pub port Operator {
  // The time since the firing began. It never goes backward.
  now() -> Duration

  // Waits for `time`, unless the operator asks for something first.
  wait(time: Duration) within forever -> elapsed | asked(Request)
}
