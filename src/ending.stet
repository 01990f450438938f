// How a run ends: its last messages, any warning to cut the power, and its exit code.
import system
import ./firing { Outcome }
import ./report
import ./screen

pub type Ending =
  | checked             // `check` printed its timetable.
  | refused(Text)       // The schedule or the kiln's limits can't be used.
  | file_trouble(Text)  // A file can't be used, and nothing was written to a controller.
  // `fire` took charge of a controller, but couldn't start its log.
  | not_started(trouble: Text, is_element_off: Bool)
  | fired(Outcome)

table Exit     | code: u8 {
  success      | 0
  refused      | 1
  file_trouble | 2
  aborted      | 3
  cut_power    | 4
}

// These repeat README.md's numbers, so that a slip in the table can't change the claims too.
spec fn means_success(exit_code: u8) -> Bool { exit_code == 0 }
pub spec fn means_cut_power(exit_code: u8) -> Bool { exit_code == 4 }

pub spec fn is_terminal_warned() -> Bool {
  screen.is_standard_error returned true
    or last screen.try_to_write_line returned true
    or screen.write_line called
}

// Reports all that went wrong, with any warning last, and returns the exit code.
pub fn conclude(ending: Ending, is_kiln_real: Bool) -> u8 {
  claim if ending is :fired(outcome) {
    means_cut_power(result)
      == (not outcome.is_element_off or outcome.abort is some(:too_hot(_, _, _)))
  }

  claim if ending is :fired(outcome) {
    means_success(result)
      == (outcome.abort is none and outcome.is_element_off and outcome.is_log_saved)
  }

  claim if ending is :not_started(_, is_element_off) {
    means_cut_power(result) == not is_element_off
  }

  claim if is_kiln_real and ending.warning() is not none { is_terminal_warned() }

  // A real kiln's warning goes to the terminal too. Either that or standard error may be stalled,
  // so the terminal is tried first, but only waited for afterward.
  warning = ending.warning()
  is_terminal_owed = is_kiln_real and warning is some(text) and not try_to_warn_terminal(text)
  for problem in ending.problems() { complain(problem) }
  if warning is some(text) {
    complain(text)
    if is_terminal_owed { screen.write_line("kiln: {text}") }
  }

  ending.exit().code
}

const element_warning = "THE ELEMENT MAY STILL BE ON. Cut the kiln's power."
const heating_warning = "THE KILN MAY STILL BE HEATING. Cut the kiln's power."

fn Ending.warning(self) -> Str? {
  match self {
    :not_started(_, false) | :fired(Outcome { is_element_off: false, .. }) => element_warning
    :fired(Outcome { abort: some(:too_hot(_, _, _)), .. }) => heating_warning
    else => none
  }
}

// The worst comes last.
fn Ending.problems(self) -> List<Text> {
  var problems = List<Text>()
  match self {
    :checked => {}
    :refused(message) | :file_trouble(message) => problems.push(message)
    :not_started(trouble, is_element_off) => {
      problems.push(trouble)
      if is_element_off {
        problems.push("no firing was started, and the element was told to turn off")
      }
    }
    :fired(outcome) => {
      if not outcome.is_log_saved { problems.push("the log is incomplete") }
      if outcome.abort is some(abort) { problems.push("aborted: {report.describe_abort(abort)}") }
    }
  }

  problems
}

// This goes by the worst that went wrong.
fn Ending.exit(self) -> Exit {
  if @warning() is not none { return :cut_power }
  match self {
    :checked => :success
    :refused(_) => :refused
    :file_trouble(_) | :not_started(_, _) => :file_trouble
    :fired(outcome) if outcome.abort is not none => :aborted
    :fired(outcome) => if outcome.is_log_saved { :success } else { :file_trouble }
  }
}

// Returns true if the terminal took the warning at once, or will get it as standard error.
fn try_to_warn_terminal(warning: Str) -> Bool {
  screen.is_standard_error() or screen.try_to_write_line("kiln: {warning}")
}

fn complain(message: Str) { Log.line("kiln: {system.unquoted_line(message)}") }
