// These tests run the real main on a simulated machine.
import server/scenarios { CommandResult, read_file, run_command, write_file }

const studio: Str = embed "../examples/studio.kiln"
const glaze: Str = embed "../examples/glaze.schedule"

const brief = "climb 225/h to 20.2 hold 2s\n"

fn with_tool(scene: fn()) {
  files: [(Str, [u8])] = [("studio", studio), ("glaze", glaze), ("brief", brief)]
  scenarios.run(main, autostart: false, files: files, scene)
}

fn complaint(exit_code: Int, message: Str) -> CommandResult {
  CommandResult { exit_code, stderr: "kiln: {message}\n" }
}

test "check prints a timetable" with scenarios {
  timetable = """
    segment                 holds at  register     ramp     hold      ends
    climb 100/h to 600           600    0x60b0  5:48:00  0:20:00   6:08:00
    climb 150/h to 1,220.7      1220    0x64c4  4:08:00  0:10:00  10:26:00
    cool 60/h to 800             800    0x6240  7:00:00  0:00:00  17:26:00
    The schedule is within the kiln's limits. Times assume a start at 20 degrees.

    """

  with_tool(() => {
    expect run_command("check glaze --kiln studio") == CommandResult { stdout: timetable }
  })
}

test "check says which file is wrong, and where" with scenarios {
  with_tool(() => {
    write_file("hot", "climb 100/h to 600\nclimb 100/h to 1400\n")
    write_file("empty", "")
    expect run_command("check hot --kiln studio")
      == complaint(1, "hot:2: 1,400 is above the kiln's limit of 1,300")
    expect run_command("check glaze --kiln empty")
      == complaint(1, "empty: max_temperature is missing")
    expect run_command("check lost --kiln studio") == complaint(2, "lost: no such file or folder")
  })
}

test "simulate shows the firing, and logs every step" with scenarios {
  shown = """
     0:00:00  setpoint 20.0, kiln 20.0
     0:00:00  element on
     0:00:00  climb 225/h to 20.2
     0:00:01  paused
     0:00:02  resumed
     0:00:04  hold at 20.1875 for 0:00:02
     0:00:06  element off
     0:00:06  finished

    """

  logged = """
    seconds,event,register,setpoint,temperature,detail
    0.000000,start,,,,"simulation"
    0.000000,step,0x4d00,20,20,
    0.000000,element,,,,"element on"
    0.000000,ramp,,,,"climb 225/h to 20.2"
    1.000000,step,0x4d04,20.0625,20,
    1.500000,operator,,,,"paused"
    2.000000,step,0x4d04,20.0625,20.0625,
    2.500000,operator,,,,"resumed"
    3.000000,step,0x4d08,20.125,20.0625,
    4.000000,step,0x4d0c,20.1875,20.125,
    4.000000,hold,,,,"hold at 20.1875 for 0:00:02"
    5.000000,step,0x4d0c,20.1875,20.1875,
    6.000000,element,,,,"element off"
    6.000000,end,,,,"finished"

    """

  with_tool(() => {
    expect run_command("simulate brief --kiln studio --log out --pause-at 1.5s --pause-for 1s")
      == CommandResult { stdout: shown }
    expect read_file("out") == logged
  })
}

test "an abort has its own exit code, and so has an element that may be on" with scenarios {
  with_tool(() => {
    open =
      run_command("simulate brief --kiln studio --log a --fault open-thermocouple --fault-at 2s")
    expect (open.exit_code, open.stderr) == (3, "kiln: aborted: the thermocouple is open\n")
    expect read_file("a") is some(log)
      and log.ends_with(
        "2.000000,element,,,,\"element off\"\n2.000000,end,,,,\"aborted: the thermocouple is open\"\n"
      )

    lost = run_command("simulate brief --kiln studio --log b --fault unplugged --fault-at 2s")
    expect lost.exit_code == 4
    expect lost.stderr.ends_with("kiln: THE ELEMENT MAY STILL BE ON. Cut the kiln's power.\n")
  })
}

test "a log never replaces a file" with scenarios {
  with_tool(() => {
    expect run_command("simulate brief --kiln studio --log glaze")
      == complaint(2, "glaze: it already exists")
    expect read_file("glaze") == glaze
  })
}
