// Runs the real main on a simulated machine. Each command's own tests are in commands/, and this
// has what they share.
import server/scenarios { CommandResult, read_file, read_file_bytes, run_command, write_file }

// ---- The machine and its files

const example_kiln: Str = embed "../examples/studio.kiln"
pub const glaze: Str = embed "../examples/glaze.schedule"

// The example kiln without its lag, so that nothing waits.
pub const no_lag_kiln = "max_temperature 1,300\nmax_climb 300\nmax_cool 150\nrunaway 40\n"

pub const basic_kiln = "max_temperature 1,300\nmax_climb 225\nmax_cool 112.5\nrunaway 40\n"
pub const patient_kiln = "{basic_kiln}lag 5\nmax_wait 10m\n"

pub const glass_kiln =
  "max_temperature 950\nmax_climb 350\nmax_cool 400\nrunaway 40\nlag 5\nmax_wait 10m\n"

const brief = "climb 225/h to 20.2 hold 2s\n"

// A controller at 20 degrees, with its element off, that still has 1,220 from its last firing.
pub const idle: [u8] = ['K', 'C', 0, 0, 0x00, 0x4D, 0xC4, 0x64, 0, 0]

pub fn with_tool(scene: fn()) {
  files: [(Str, [u8])] = [
    ("example", example_kiln),
    ("no_lag", no_lag_kiln),
    ("glaze", glaze),
    ("brief", brief),
    ("registers", idle),
  ]
  scenarios.run(main, autostart: false, files: files, scene)
}

pub fn registers() -> List<u8> {
  read_file_bytes("registers") else panic("the scene has registers")
}

// ---- Expected results

// How a command ends if all that it does is complain.
pub fn complaint(exit_code: Int, message: Str) -> CommandResult {
  CommandResult { exit_code, stderr: "kiln: {message}\n" }
}

pub const heating_warning_line = "kiln: THE KILN MAY STILL BE HEATING. Cut the kiln's power.\n"
pub const element_warning_line = "kiln: THE ELEMENT MAY STILL BE ON. Cut the kiln's power.\n"

// What an abort says of the element, and the warning and exit code that go with that.
pub table Element | progress: Str                                    | warning: Str         | exit_code: Int {
  off             | "element off"                                    | ""                   | 3
  off_but_hot     | "element off, but the kiln may still be heating" | heating_warning_line | 4
  unknown         | "the element may still be on"                    | element_warning_line | 4
}

// How a command ends if it aborts at `time`, after it has shown `before`.
pub fn aborted(before: Str, time: Str, element: Element, reason: Str) -> CommandResult {
  CommandResult {
    exit_code: element.exit_code,
    stdout: "{before} {time}  {element.progress}\n {time}  aborted: {reason}\n",
    stderr: "kiln: aborted: {reason}\n{element.warning}",
  }
}

// ---- What holds for every command

test "a schedule that mixes the scales is refused, and nothing is written" with scenarios {
  (text, line_number) = each(
    ("climb 400F/h to 1,225 hold 45m\n", 1),
    ("# A slump.\nclimb full to 1,202F hold 10m\ncool full to 900 hold 1h\ncool 99/h to 700\n", 3),
    ("climb 100/h to 600\ncool 99F/h to 400\n", 2),
  )
  command = each("check", "simulate --log out", "fire --log out --controller registers")
  with_tool(() => {
    write_file("mixed", text)
    write_file("glass", glass_kiln)
    expect run_command("{command} mixed --kiln glass")
      == complaint(1, "mixed:{line_number}: the schedule mixes Fahrenheit and Celsius")
    expect registers() == idle and read_file("out") is none
  })
}
