// Says at each Ctrl-Z how to abort, while passing the operator's requests on to the firing. Ctrl-Z
// also stops a script that's running the tool, and the keys then go to the shell.
import unix { Process }
import ./operator { Operator }
import ./screen

// A terminal takes nothing while it's stalled, or while that shell is writing to it, so a reminder
// is owed until it's been shown.
pub data Reminder { is_owed: Bool = false }

pub Reminder is Operator {
  fn wait(edit self, time: Duration) -> Operator.wait {
    // The firing gets the operator's own answer.
    claim Operator.wait.calls.size == 1
    claim Operator.wait(time) returned result

    @remind_if_owed()
    answer = Operator.wait(time)
    if answer is :asked(:toggle_pause) {
      @is_owed = true
      @remind_if_owed()
    }

    answer
  }

  forward now
}

fn Reminder.remind_if_owed(edit self) {
  if not @is_owed { return }
  line = "kiln: the element is still on. To abort, run: kill {Process.pid()}"
  @is_owed = not screen.try_to_write_line(line)
}
