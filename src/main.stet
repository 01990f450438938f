// The command line: reads the files that it names, runs a command and chooses the exit code.
import cli
import io
import system
import ./limits
import ./lines { Mistake }
import ./plan { Plan }
import ./report
import ./schedule

// Runs ramp-and-hold firing schedules on a kiln controller.
type Command =
  | check(schedule: cli.File, Check)  // check a schedule, and print its timetable

data Check {
  kiln: cli.File,  // the kiln's limits
}

Command is cli.Cli
Check is cli.Cli { kiln as "--kiln FILE" }

// A schedule or a kiln's limits can't be used, and the message says where and why.
type Refused { message: Text }

fn refusal(file: cli.File, mistake: Mistake) -> Refused {
  line = if mistake.line_number is some(number) { ":{number}" } else { "" }
  Refused { message: "{file.text()}{line}: {mistake.message}" }
}

fn load_plan(schedule_file: cli.File, kiln_file: cli.File) -> Plan {
  schedule_text = io.read_text(schedule_file.path())
  kiln_text = io.read_text(kiln_file.path())
  kiln = limits.parse(kiln_text) catch e { fail refusal(kiln_file, e) }
  plan.check(schedule.parse(schedule_text), kiln) catch e { fail refusal(schedule_file, e) }
}

fn run(command: Command) -> u8 {
  match command {
    :check(file, options) => {
      io.write_stdout(report.timetable(load_plan(file, options.kiln)))
      0
    }
  }
}

fn complain(exit_code: u8, message: Str) -> u8 {
  io.report(exit_code, "kiln: {system.unquoted_line(message)}")
}

fn main() -> u8 {
  command = cli.read<Command>("kiln") catch e { return cli.report(e) }
  run(command) catch e {
    match e {
      Refused(refused) => complain(1, refused.message)
      io.Error(error) => complain(2, error.unquoted())
    }
  }
}
