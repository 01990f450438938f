// These tests run the real main on a simulated machine.
import server/scenarios { CommandResult, run_command, write_file }

const studio: Str = embed "../examples/studio.kiln"
const glaze: Str = embed "../examples/glaze.schedule"

fn with_tool(scene: fn()) {
  scenarios.run(main, autostart: false, files: [("studio", studio), ("glaze", glaze)], scene)
}

fn complaint(exit_code: Int, message: Str) -> CommandResult {
  CommandResult { exit_code, stderr: "kiln: {message}\n" }
}

test "check prints a timetable" with scenarios {
  timetable = """
    segment                 holds at  register     ramp     hold      ends
    climb 100/h to 600           600    0x60b0  5:48:00  0:20:00   6:08:00
    climb 150/h to 1,220.7      1220    0x64c4  4:08:00  0:10:00  10:26:00
    cool 60/h to 800             800    0x6240  7:00:00  0:00:00  17:26:00
    The schedule is within the kiln's limits. Times assume a start at 20 degrees.

    """

  with_tool(() => {
    expect run_command("check glaze --kiln studio") == CommandResult { stdout: timetable }
  })
}

test "check says which file is wrong, and where" with scenarios {
  with_tool(() => {
    write_file("hot", "climb 100/h to 600\nclimb 100/h to 1400\n")
    write_file("empty", "")
    expect run_command("check hot --kiln studio")
      == complaint(1, "hot:2: 1,400 is above the kiln's limit of 1,300")
    expect run_command("check glaze --kiln empty")
      == complaint(1, "empty: max_temperature is missing")
    expect run_command("check lost --kiln studio") == complaint(2, "lost: no such file or folder")
  })
}
