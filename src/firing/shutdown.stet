// Turns the element off, and then ends the log.
part of firing

const off_attempts = 5
const off_retry_delay = 200ms

fn shut_down(abort: Abort?) -> Outcome {
  // This comes before any logging, which could stall.
  is_element_off = turn_off()

  is_element_logged = try_to_log(element_event(is_element_off, abort))
  is_end_logged = try_to_log(if abort is some(reason) { :aborted(reason) } else { :finished })
  is_closed = Journal.close() is :saved
  Outcome {
    abort,
    is_element_off,
    is_log_saved: is_element_logged and is_end_logged and is_closed and abort != :log_failed,
  }
}

// No reading can tell a stuck relay from a kiln that's slow to cool, or was hot to begin with.
table element_event(is_element_off: Bool, abort: Abort?) -> Event {
  false | _                       => :element_unknown
  true  | some(:too_hot(_, _, _)) => :element_off_but_hot
  true  | _                       => :element_off
}

// Returns false if the controller took none of the attempts.
pub fn turn_off() -> Bool {
  // Rule: it writes element-off and nothing else, and says whether the last attempt was taken.
  claim before Controller.write(register, word) { is_off(register, word) }
  claim Controller.write called and result == last Controller.write returned :done

  // For the proof.
  claim before Operator.wait(time) { time <= 200ms }

  for _ in 1..off_attempts {
    if controller.turn_off() { return true }
    wait_out(off_retry_delay)
  }

  controller.turn_off()
}

// Requests don't cut this short, or a few signals in a row would use up every attempt at once.
fn wait_out(time: Duration) {
  end = Operator.now() + time
  var left = time
  while left > 0s and Operator.wait(left) is :asked(_) { left = min(left, end - Operator.now()) }
}
