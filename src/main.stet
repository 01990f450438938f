// The command line: reads the files that it names, and runs a command.
must only panic explicitly

import cli
import io
import sockets
import unix { Process }
import ./controller { Controller }
import ./device { Device, NotAController }
import ./ending { Ending, conclude, is_terminal_warned, means_cut_power }
import ./firing { Outcome }
import ./journal { Journal }
import ./limits
import ./lines { Mistake }
import ./live { Live }
import ./log_file { LogFile }
import ./operator { Operator }
import ./plan { Plan }
import ./progress { Progress }
import ./reminder { Reminder }
import ./report
import ./schedule
import ./simulation { Breakdown, Cue, Simulation, Speed }

// So the claims of these two cover every write that the program makes to a controller.
claim never uses Controller.write except [firing.fire, firing.turn_off]

// Runs ramp-and-hold firing schedules on a kiln controller.
type Command =
  | check(schedule: cli.File, Check)  // check a schedule, and print its timetable
  | simulate(schedule: cli.File, Simulate)  // fire a simulated kiln, on a clock that jumps ahead
  | fire(schedule: cli.File, Fire)  // fire a kiln. Ctrl-Z pauses and resumes, and Ctrl-C aborts

data Check {
  kiln: cli.File,  // the kiln's limits
}

type Span = Duration where it >= 0s, "can't be negative"

data Simulate {
  kiln: cli.File,         // the kiln's limits
  log: cli.File,          // a new file for the log
  pause_at: Span?,        // pause this long after the start
  pause_for: Span = 30m,  // how long that pause lasts
  fault: Breakdown?,      // what goes wrong
  fault_at: Span = 1h,    // when it does
  climbs: Speed?,         // degrees an hour that the kiln can rise, in place of twice its limit
  cools: Speed?,          // degrees an hour that it can fall, in place of twice its limit
}

data Fire {
  kiln: cli.File,        // the kiln's limits
  log: cli.File,         // a new file for the log
  controller: cli.File,  // the controller's registers
}

Command is cli.Cli
Check is cli.Cli { kiln as "--kiln FILE" }

Simulate is cli.Cli {
  kiln as "--kiln FILE",
  log as "--log FILE",
  fault as "--fault",
  climbs as "--climbs N",
  cools as "--cools N"
}

Fire is cli.Cli {
  kiln as "--kiln FILE", log as "--log FILE", controller as "--controller FILE"
}

// A schedule or a kiln's limits can't be used, and the message says where and why.
type Refused { message: Text }

fn refusal(file: cli.File, mistake: Mistake) -> Refused {
  line = if mistake.line_number is some(number) { ":{number}" } else { "" }
  Refused { message: "{file.text()}{line}: {mistake.message}" }
}

fn load_plan(schedule_file: cli.File, kiln_file: cli.File) -> Plan {
  schedule_text = io.read_text(schedule_file.path())
  kiln_text = io.read_text(kiln_file.path())
  kiln = limits.parse(kiln_text) catch e { fail refusal(kiln_file, e) }
  plan.check(schedule.parse(schedule_text, kiln), kiln) catch e { fail refusal(schedule_file, e) }
}

fn run_simulation(checked: Plan, options: Simulate) -> Outcome {
  var cues = List<Cue>()
  if options.pause_at is some(at) {
    cues.push(Cue { at, happening: :ask(:pause) })
    cues.push(Cue { at: at + options.pause_for, happening: :ask(:resume) })
  }

  if options.fault is some(breakdown) {
    cues.push(Cue { at: options.fault_at, happening: :break_down(breakdown) })
  }

  with Journal = LogFile.create(options.log.path(), "simulation"),
      Journal = Progress { period: 1h, patience: forever },
      Controller, Operator =
        Simulation(checked.limits, cues, climbs: options.climbs, cools: options.cools) {
    firing.fire(checked)
  }
}

type LogStart = started(LogFile) | failed(io.Error)

fn start_log(file: cli.File) -> LogStart {
  log = LogFile.create(file.path(), "firing at {Clock.now()}") catch error { return :failed(error) }
  :started(log)
}

fn run_firing(checked: Plan, options: Fire) -> Ending {
  sockets.receive_signals(live.signals(Process.system()), queue => {
    // A panic in the device, the log or the progress lines would leave the element on.
    claim never panics

    with Controller = Device.open(options.controller.path()) {
      // The firing's clock begins after this, which may wait for the disk.
      start = start_log(options.log)
      with Operator = Live { queue, began: Clock.monotonic() }, Operator = Reminder {} {
        match take start {
          :started(log) => with Journal = take log,
              Journal = Progress { period: 1m, patience: 100ms } {
            Ending.fired(firing.fire(checked))
          }
          :failed(error) => {
            // A run that was killed leaves its log behind, and its element on.
            is_element_off = firing.turn_off()
            Ending.not_started(error.unquoted(), is_element_off)
          }
        }
      }
    }
  })
}

fn run(command: Command) -> Ending {
  match command {
    :check(file, options) => {
      io.write_stdout(report.timetable(load_plan(file, options.kiln)))
      :checked
    }
    :simulate(file, options) => :fired(run_simulation(load_plan(file, options.kiln), options))
    :fire(file, options) => run_firing(load_plan(file, options.kiln), options)
  }
}

fn main() -> u8 {
  // Nobody walks away from a kiln that's too hot, whatever else has gone wrong.
  claim not firing.fire returned Outcome { abort: some(:too_hot(_, _, _)), .. }
    or (means_cut_power(result)
      and last ending.complain(message) returned _
      and message.ends_with("Cut the kiln's power."))

  // Once it has taken charge of a controller, there's no way out without element-off.
  claim after Device.open returned _ { Device.write(_, :element, 0) called }
  claim not Device.open returned _ or last Device.write returned :done or means_cut_power(result)

  // Whenever `fire` says to cut the power, the terminal gets that too.
  claim not Device.open returned _ or not means_cut_power(result) or is_terminal_warned()

  // It takes charge of none for a wrong option, or a schedule or limits that it can't use.
  claim before Device.open(_) { load_plan returned _ }

  // Only what `schedule.parse` accepted is fired, so never a mix of Fahrenheit and Celsius.
  claim before firing.fire(fired) {
    any schedule.parse returned segments { fired.segments == segments }
  }

  command = cli.read<Command>("kiln") catch e { return cli.report(e) }
  how_it_ended = run(command) catch e {
    match e {
      Refused(refused) => :refused(refused.message)
      NotAController(_) => :file_trouble("--controller isn't a kiln controller's registers")
      io.Error(error) => :file_trouble(error.unquoted())
    }
  }

  conclude(how_it_ended, is_kiln_real: command is :fire(_, _))
}
