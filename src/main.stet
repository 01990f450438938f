// The command line: reads the files that it names, runs a command and chooses the exit code.
must only panic explicitly

import cli
import io
import sockets
import system
import unix { Process }
import ./controller { Controller }
import ./device { Device, NotAController }
import ./firing { Outcome }
import ./journal { Abort, Journal }
import ./limits
import ./lines { Mistake }
import ./live { Live }
import ./log_file { LogFile }
import ./operator { Operator }
import ./plan { Plan }
import ./progress { Progress }
import ./reminder { Reminder }
import ./report
import ./schedule
import ./screen
import ./simulation { Breakdown, Cue, Simulation, Speed }

// So the claims of these two cover every write that the program makes to a controller.
claim never uses Controller.write except [firing.fire, firing.turn_off]

// Runs ramp-and-hold firing schedules on a kiln controller.
type Command =
  | check(schedule: cli.File, Check)  // check a schedule, and print its timetable
  | simulate(schedule: cli.File, Simulate)  // fire a simulated kiln, on a clock that jumps ahead
  | fire(schedule: cli.File, Fire)  // fire a kiln. Ctrl-Z pauses and resumes, and Ctrl-C aborts

data Check {
  kiln: cli.File,  // the kiln's limits
}

type Span = Duration where it >= 0s, "can't be negative"

data Simulate {
  kiln: cli.File,         // the kiln's limits
  log: cli.File,          // a new file for the log
  pause_at: Span?,        // pause this long after the start
  pause_for: Span = 30m,  // how long that pause lasts
  fault: Breakdown?,      // what goes wrong
  fault_at: Span = 1h,    // when it does
  climbs: Speed?,         // degrees an hour that the kiln can rise, in place of twice its limit
  cools: Speed?,          // degrees an hour that it can fall, in place of twice its limit
}

data Fire {
  kiln: cli.File,        // the kiln's limits
  log: cli.File,         // a new file for the log
  controller: cli.File,  // the controller's registers
}

Command is cli.Cli
Check is cli.Cli { kiln as "--kiln FILE" }

Simulate is cli.Cli {
  kiln as "--kiln FILE",
  log as "--log FILE",
  fault as "--fault",
  climbs as "--climbs N",
  cools as "--cools N"
}

Fire is cli.Cli {
  kiln as "--kiln FILE", log as "--log FILE", controller as "--controller FILE"
}

// A schedule or a kiln's limits can't be used, and the message says where and why.
type Refused { message: Text }

fn refusal(file: cli.File, mistake: Mistake) -> Refused {
  line = if mistake.line_number is some(number) { ":{number}" } else { "" }
  Refused { message: "{file.text()}{line}: {mistake.message}" }
}

fn load_plan(schedule_file: cli.File, kiln_file: cli.File) -> Plan {
  schedule_text = io.read_text(schedule_file.path())
  kiln_text = io.read_text(kiln_file.path())
  kiln = limits.parse(kiln_text) catch e { fail refusal(kiln_file, e) }
  plan.check(schedule.parse(schedule_text, kiln), kiln) catch e { fail refusal(schedule_file, e) }
}

fn run_simulation(checked: Plan, options: Simulate) -> Outcome {
  var cues = List<Cue>()
  if options.pause_at is some(at) {
    cues.push(Cue { at, happening: :ask(:pause) })
    cues.push(Cue { at: at + options.pause_for, happening: :ask(:resume) })
  }

  if options.fault is some(breakdown) {
    cues.push(Cue { at: options.fault_at, happening: :break_down(breakdown) })
  }

  with Journal = LogFile.create(options.log.path(), "simulation"),
      Journal = Progress { period: 1h, patience: forever },
      Controller, Operator =
        Simulation(checked.limits, cues, climbs: options.climbs, cools: options.cools) {
    firing.fire(checked)
  }
}

// `fire` took charge of a controller, but couldn't start its log.
type NotStarted { error: io.Error, is_element_off: Bool }

fn run_firing(checked: Plan, options: Fire) -> Outcome {
  sockets.receive_signals(live.signals(Process.system()), queue => {
    // A panic in the device, the log or the progress lines would leave the element on.
    claim never panics

    with Controller = Device.open(options.controller.path()) {
      log = LogFile.create(options.log.path(), "firing at {Clock.now()}") catch error {
        // A run that was killed leaves its log behind, and its element on.
        with Operator = Live { queue, began: Clock.monotonic() }, Operator = Reminder {} {
          fail NotStarted { error, is_element_off: firing.turn_off() }
        }
      }

      with Journal = take log,
          Journal = Progress { period: 1m, patience: 100ms },
          Operator = Live { queue, began: Clock.monotonic() },
          Operator = Reminder {} {
        firing.fire(checked)
      }
    }
  })
}

const element_warning = "THE ELEMENT MAY STILL BE ON. Cut the kiln's power."
const heating_warning = "THE KILN MAY STILL BE HEATING. Cut the kiln's power."

table warning_for(is_element_off: Bool, abort: Abort?) -> Str? {
  false | _                       => element_warning
  true  | some(:too_hot(_, _, _)) => heating_warning
  true  | _                       => none
}

// Reports all that went wrong. The exit code is that of the worst, which comes last.
fn conclude(outcome: Outcome) -> u8 {
  claim (result == 4) == (not outcome.is_element_off or outcome.abort is some(:too_hot(_, _, _)))
  claim (result == 0) == (outcome.abort is none and outcome.is_element_off and outcome.is_log_saved)

  var exit_code: u8 = 0
  if not outcome.is_log_saved { exit_code = complain(2, "the log is incomplete") }
  if outcome.abort is some(abort) {
    exit_code = complain(3, "aborted: {report.describe_abort(abort)}")
  }

  if warning_for(outcome.is_element_off, outcome.abort) is some(warning) {
    exit_code = complain(4, warning)
  }

  exit_code
}

fn conclude_unstarted(failure: NotStarted) -> u8 {
  claim (result == 4) == not failure.is_element_off

  _ = complain(2, failure.error.unquoted())
  if not failure.is_element_off { return complain(4, element_warning) }
  complain(2, "no firing was started, and the element was told to turn off")
}

spec fn is_terminal_warned() -> Bool {
  screen.is_standard_error returned true
    or last screen.try_to_write_line returned true
    or screen.write_line called
}

// Runs `tell_standard_error`, and sees that its warning also reaches the terminal. Either of them
// may be stalled, so the terminal is tried first, but only waited for afterward.
fn warn_terminal(warning: Str?, tell_standard_error: fn() -> u8) -> u8 {
  claim warning is none or is_terminal_warned()

  message = warning else return tell_standard_error()
  line = "kiln: {message}"
  is_covered = screen.is_standard_error() or screen.try_to_write_line(line)
  exit_code = tell_standard_error()
  if not is_covered { screen.write_line(line) }
  exit_code
}

fn run(command: Command) -> u8 {
  match command {
    :check(file, options) => {
      io.write_stdout(report.timetable(load_plan(file, options.kiln)))
      0
    }
    :simulate(file, options) => conclude(run_simulation(load_plan(file, options.kiln), options))
    :fire(file, options) => {
      outcome = run_firing(load_plan(file, options.kiln), options)
      warn_terminal(warning_for(outcome.is_element_off, outcome.abort), () => conclude(outcome))
    }
  }
}

fn complain(exit_code: u8, message: Str) -> u8 {
  io.report(exit_code, "kiln: {system.unquoted_line(message)}")
}

fn main() -> u8 {
  // Nobody walks away from a kiln that's too hot, whatever else has gone wrong.
  claim not firing.fire returned Outcome { abort: some(:too_hot(_, _, _)), .. }
    or (result == 4
      and last complain(_, message) returned _
      and message.ends_with("Cut the kiln's power."))

  // Once it has taken charge of a controller, there's no way out without element-off.
  claim after Device.open returned _ { Device.write(_, :element, 0) called }
  claim not Device.open returned _ or last Device.write returned :done or result == 4

  // Whenever `fire` says to cut the power, the terminal gets that too.
  claim not Device.open returned _ or result != 4 or is_terminal_warned()

  // It takes charge of none for a wrong option, or a schedule or limits that it can't use.
  claim before Device.open(_) { load_plan returned _ }

  // Only what `schedule.parse` accepted is fired, so never a mix of Fahrenheit and Celsius.
  claim before firing.fire(fired) {
    any schedule.parse returned segments { fired.segments == segments }
  }

  command = cli.read<Command>("kiln") catch e { return cli.report(e) }
  run(command) catch e {
    match e {
      Refused(refused) => complain(1, refused.message)
      NotAController(_) => complain(2, "--controller isn't a kiln controller's registers")
      NotStarted(failure) =>
        warn_terminal(warning_for(failure.is_element_off, none), () => conclude_unstarted(failure))
      io.Error(error) => complain(2, error.unquoted())
    }
  }
}
