// Runs `kiln simulate` on a simulated machine.
import server/scenarios { CommandResult, read_file, run_command, wait, write_file }
import ../main { aborted, basic_kiln, complaint, glaze, no_lag_kiln, patient_kiln, with_tool }

// What several firings show before they part ways.
const first_hour_of_glaze = """
   0:00:00  setpoint 20.0, kiln 20.0
   0:00:00  element on
   0:00:00  climb 100/h to 600
   1:00:00  setpoint 120.0, kiln 119.9

  """

const climb_to_50 = """
   0:00:00  setpoint 20.0, kiln 20.0
   0:00:00  element on
   0:00:00  climb 225/h to 50

  """

const short_soak = "{climb_to_50} 0:08:00  hold at 50 for 0:01:00\n"
const long_soak = "{climb_to_50} 0:08:00  hold at 50 for 0:10:00\n"

fn kiln_with_margin(margin: Str) -> Text { no_lag_kiln.replace("runaway 40", "runaway {margin}") }

fn rehearse(schedule_text: Str, options: Str) -> CommandResult {
  write_file("trial", schedule_text)
  write_file("patient", patient_kiln)
  run_command("simulate trial --kiln patient --log out {options}")
}

// ---- Output, logs and options

test "simulate shows the firing, and logs every step" with scenarios {
  shown = """
     0:00:00  setpoint 20.0, kiln 20.0
     0:00:00  element on
     0:00:00  climb 225/h to 20.2
     0:00:01  paused
     0:00:02  resumed
     0:00:04  hold at 20.1875 for 0:00:02
     0:00:06  element off
     0:00:06  finished

    """

  logged = """
    seconds,event,register,setpoint,temperature,detail
    0.000000,start,,,,"simulation"
    0.000000,step,0x4d00,20,20,
    0.000000,element,,,,"element on"
    0.000000,ramp,,,,"climb 225/h to 20.2"
    1.000000,step,0x4d04,20.0625,20,
    1.500000,operator,,,,"paused"
    2.000000,step,0x4d04,20.0625,20.0625,
    2.500000,operator,,,,"resumed"
    3.000000,step,0x4d08,20.125,20.0625,
    4.000000,step,0x4d0c,20.1875,20.125,
    4.000000,hold,,,,"hold at 20.1875 for 0:00:02"
    5.000000,step,0x4d0c,20.1875,20.1875,
    6.000000,element,,,,"element off"
    6.000000,end,,,,"finished"

    """

  with_tool(() => {
    expect run_command("simulate brief --kiln no_lag --log out --pause-at 1.5s --pause-for 1s")
      == CommandResult { stdout: shown }
    expect read_file("out") == logged
  })
}

test "simulate shows and logs a Fahrenheit schedule as it does its Celsius twin" with scenarios {
  shown = """
     0:00:00  setpoint 20.0, kiln 20.0
     0:00:00  element on
     0:00:00  climb 225/h to 50
     0:02:24  waiting for the kiln
     0:15:01  hold at 50 for 0:05:00
     0:20:01  waited 0:07:01 for the kiln
     0:20:01  cool 111.1/h to 40
     0:25:25  element off
     0:25:25  finished

    """

  with_tool(() => {
    write_file("printed", "climb 405F/h to 122F hold 5m\ncool 200F/h to 104F\n")
    write_file("twin", "climb 225/h to 50 hold 5m\ncool 111.1/h to 40\n")
    for name in ["printed", "twin"] {
      expect run_command("simulate {name} --kiln example --log {name}.csv --climbs 100")
        == CommandResult { stdout: shown }
    }

    expect read_file("printed.csv") is some(log) and read_file("twin.csv") == log
  })
}

test "a pause makes a hold longer by all of its time" with scenarios {
  rest = " 0:10:00  paused\n 0:17:00  resumed\n 0:25:00  element off\n 0:25:00  finished\n"
  with_tool(() => {
    write_file("soak", "climb 225/h to 50 hold 10m\n")
    expect run_command("simulate soak --kiln no_lag --log out --pause-at 10m --pause-for 7m")
      == CommandResult { stdout: "{long_soak}{rest}" }
  })
}

test "a log never replaces a file" with scenarios {
  with_tool(() => {
    expect run_command("simulate brief --kiln no_lag --log glaze")
      == complaint(2, "glaze: it already exists")
    expect read_file("glaze") == glaze
  })
}

test "a simulated kiln's speed is a number as in the kiln file" with scenarios {
  option = each("--climbs", "--cools")
  with_tool(() => {
    for word in ["0", "112.5", "1,200", "65504"] {
      expect run_command("simulate brief --kiln no_lag --log {word} {option} {word}").exit_code == 0
    }

    for word in ["-1", "1.25", "1e3", "12,00", "65504.1", "100/h", "full", "180F"] {
      ran = run_command("simulate brief --kiln no_lag --log out {option} {word}")
      expect ran.exit_code == 2 and ran.stderr.contains(option) and read_file("out") is none
    }
  })
}

// ---- Aborts and their warnings

test "an abort has its own exit code, and so has an element that may be on" with scenarios {
  with_tool(() => {
    open =
      run_command("simulate brief --kiln no_lag --log a --fault open-thermocouple --fault-at 2s")
    expect (open.exit_code, open.stderr) == (3, "kiln: aborted: the thermocouple is open\n")
    expect read_file("a") is some(log)
      and log.ends_with(
        "2.000000,element,,,,\"element off\"\n2.000000,end,,,,\"aborted: the thermocouple is open\"\n"
      )

    lost = run_command("simulate brief --kiln no_lag --log b --fault unplugged --fault-at 2s")
    expect lost.exit_code == 4
    expect lost.stderr.ends_with("kiln: THE ELEMENT MAY STILL BE ON. Cut the kiln's power.\n")
  })
}

test "a stuck relay gets the warning to cut the power" with scenarios {
  reason = "the kiln is at 168.1, too far from the setpoint of 128.0"
  with_tool(() => {
    expect run_command("simulate glaze --kiln no_lag --log out --fault stuck-relay")
      == aborted(first_hour_of_glaze, "1:04:49", :off_but_hot, reason)
    expect read_file("out") is some(log)
      and log.lines().last_items(2).map(line => line.cut(',').1 else "") == [
        `element,,,,"element off, but the kiln may still be heating"`,
        `end,,,,"aborted: the kiln is at 168.1, too far from the setpoint of 128.0"`,
      ]
  })
}

test "a dead element doesn't get the warning" with scenarios {
  reason = "the kiln is at 89.9, too far from the setpoint of 130.0"
  with_tool(() => {
    expect run_command("simulate glaze --kiln no_lag --log out --fault dead-element")
      == aborted(first_hour_of_glaze, "1:06:00", :off, reason)
  })
}

test "a relay that sticks during a pause gets the warning" with scenarios {
  reason = "the kiln is at 90.2, too far from the setpoint of 50.0"
  shown = """
     0:00:00  setpoint 20.0, kiln 20.0
     0:00:00  element on
     0:00:00  climb 225/h to 50
     0:08:00  hold at 50 for 1:00:00
     0:10:00  paused

    """

  with_tool(() => {
    write_file("soak", "climb 225/h to 50 hold 1h\n")
    expect run_command(
      "simulate soak --kiln no_lag --log out --pause-at 10m --fault stuck-relay --fault-at 20m"
    ) == aborted(shown, "0:24:01", :off_but_hot, reason)
  })
}

test "a thermocouple that shorts during a pause aborts" with scenarios {
  reason = "the thermocouple is shorted"
  with_tool(() => {
    write_file("soak", "climb 225/h to 50 hold 10m\n")
    fault = "--fault shorted-thermocouple --fault-at 5m"
    expect run_command("simulate soak --kiln no_lag --log out --pause-at 2m {fault}")
      == aborted("{climb_to_50} 0:02:00  paused\n", "0:05:00", :off, reason)
  })
}

test "a controller that's unplugged gets the warning that the element may be on" with scenarios {
  with_tool(() => {
    write_file("soak", "climb 225/h to 50 hold 10m\n")
    expect run_command("simulate soak --kiln no_lag --log out --fault unplugged --fault-at 9m")
      == aborted(long_soak, "0:09:00", :unknown, "the controller didn't take a write")
  })
}

test "a kiln that can't cool as far as its schedule gets the warning" with scenarios {
  reason = "the kiln is at 20.0, too far from the setpoint of 10.1"
  shown = """
     0:00:00  setpoint 20.0, kiln 20.0
     0:00:00  element on
     0:00:00  climb 225/h to 30
     0:02:40  cool 112.5/h to 5

    """

  with_tool(() => {
    write_file("chill", "climb 225/h to 30\ncool 112.5/h to 5\n")
    write_file("strict", kiln_with_margin("9.9"))
    expect run_command("simulate chill --kiln strict --log out")
      == aborted(shown, "0:13:17", :off_but_hot, reason)
  })
}

test "a kiln that's exactly at the margin is sound" with scenarios {
  shown = """
     0:00:00  setpoint 5.0, kiln 20.0
     0:00:00  element on
     0:00:00  climb 100/h to 5
     0:00:00  hold at 5 for 0:01:00
     0:01:00  element off
     0:01:00  finished

    """

  with_tool(() => {
    write_file("cold", "climb 100/h to 5 hold 1m\n")
    write_file("strict", kiln_with_margin("15"))
    expect run_command("simulate cold --kiln strict --log out") == CommandResult { stdout: shown }
  })
}

test "a relay that sticks in the last second gets the warning" with scenarios {
  reason = "the kiln is at 100.0, too far from the setpoint of 50.0"
  with_tool(() => {
    write_file("soak", "climb 225/h to 50 hold 1m\n")
    expect run_command(
      "simulate soak --kiln no_lag --log out --climbs 36000 --fault stuck-relay --fault-at 8m55s"
    ) == aborted(short_soak, "0:09:00", :off_but_hot, reason)
  })
}

test "a thermocouple that opens in the last second aborts" with scenarios {
  reason = "the thermocouple is open"
  with_tool(() => {
    write_file("soak", "climb 225/h to 50 hold 1m\n")
    expect run_command(
      "simulate soak --kiln no_lag --log out --fault open-thermocouple --fault-at 539500ms"
    ) == aborted(short_soak, "0:09:00", :off, reason)
  })
}

test "a kiln that's far above its maximum gets the warning, however wide its margin"
    with scenarios {
  reason = "the kiln is at 1351.0, too far above its maximum of 1300.0"
  shown = """
     0:00:00  setpoint 20.0, kiln 20.0
     0:00:00  element on
     0:00:00  climb 300/h to 1,220
     1:00:00  setpoint 320.0, kiln 319.8
     2:00:00  setpoint 620.0, kiln 619.5
     3:00:00  setpoint 920.0, kiln 919.5
     4:00:00  setpoint 1220.0, kiln 1219.0
     4:00:00  hold at 1220 for 0:20:00

    """

  with_tool(() => {
    write_file("high", "climb 300/h to 1,220 hold 20m\n")
    write_file("loose", kiln_with_margin("400"))
    expect run_command(
      "simulate high --kiln loose --log out --fault stuck-relay --fault-at 4h --climbs 720"
    ) == aborted(shown, "4:10:58", :off_but_hot, reason)
  })
}

// ---- Waiting for the kiln

test "a kiln that can't keep up is waited for" with scenarios {
  shown = """
     0:00:00  setpoint 20.0, kiln 20.0
     0:00:00  element on
     0:00:00  climb 225/h to 50
     0:02:24  waiting for the kiln
     0:15:01  hold at 50 for 0:05:00
     0:20:01  waited 0:07:01 for the kiln
     0:20:01  element off
     0:20:01  finished

    """

  with_tool(() => {
    expect rehearse("climb 225/h to 50 hold 5m\n", "--climbs 100")
      == CommandResult { stdout: shown }
    expect read_file("out") is some(log)
      and log.lines().filter(line => line.contains("wait")) == [
        `144.000000,wait,,,,"waiting for the kiln"`,
        `1201.000000,wait,,,,"waited 0:07:01 for the kiln"`,
      ]
  })
}

test "full is shown as the kiln's limit, and each segment has its own wait" with scenarios {
  shown = """
     0:00:00  setpoint 20.0, kiln 20.0
     0:00:00  element on
     0:00:00  climb 225/h to 60
     0:02:24  waiting for the kiln
     0:10:00  paused
     0:12:00  resumed
     0:21:01  waited 0:08:21 for the kiln
     0:21:01  cool 112.5/h to 40
     0:27:14  waiting for the kiln
     0:37:15  waited 0:05:34 for the kiln
     0:37:15  cool 22.5/h to 39
     0:39:55  hold at 39 for 0:01:00
     0:40:55  element off
     0:40:55  finished

    """

  with_tool(() => {
    expect rehearse(
      "climb full to 60\ncool full to 40\ncool 22.5/h to 39 hold 1m\n",
      "--climbs 100 --cools 50 --pause-at 10m --pause-for 2m",
    ) == CommandResult { stdout: shown }
  })
}

test "a stuck thermocouple is given up on, even during a pause" with scenarios {
  reason = "the kiln has stalled at 34.9, with the setpoint at 40.0"
  shown = """
     0:00:00  setpoint 20.0, kiln 20.0
     0:00:00  element on
     0:00:00  climb 225/h to 100
     0:05:20  waiting for the kiln
     0:10:00  paused

    """

  with_tool(() => {
    expect rehearse(
      "climb 225/h to 100\n",
      "--fault stuck-thermocouple --fault-at 4m --pause-at 10m",
    ) == aborted(shown, "0:15:20", :off, reason)
  })
}

test "a kiln that stalls in a cool gets the warning" with scenarios {
  reason = "the kiln has stalled at 50.0, with the setpoint at 45.0"
  shown = """
     0:00:00  setpoint 20.0, kiln 20.0
     0:00:00  element on
     0:00:00  climb 225/h to 50
     0:08:00  hold at 50 for 0:01:00
     0:09:00  cool 112.5/h to 30
     0:11:41  waiting for the kiln

    """

  with_tool(() => {
    expect rehearse("climb 225/h to 50 hold 1m\ncool 112.5/h to 30\n", "--cools 0")
      == aborted(shown, "0:21:41", :off_but_hot, reason)
  })
}

test "a runaway still ends a firing that's waiting" with scenarios {
  reason = "the kiln is at 59.9, too far from the setpoint of 100.0"
  shown = """
     0:00:00  setpoint 20.0, kiln 20.0
     0:00:00  element on
     0:00:00  climb 225/h to 100
     0:21:20  hold at 100 for 0:05:00
     0:23:13  waiting for the kiln

    """

  with_tool(() => {
    expect rehearse(
      "climb 225/h to 100 hold 5m\n",
      "--fault dead-element --fault-at 22m --cools 250",
    ) == aborted(shown, "0:31:37", :off, reason)
  })
}

test "without a lag, a kiln that can't keep up is a runaway" with scenarios {
  reason = "the kiln is at 52.0, too far from the setpoint of 92.0"
  shown = """
     0:00:00  setpoint 20.0, kiln 20.0
     0:00:00  element on
     0:00:00  climb 225/h to 120

    """

  with_tool(() => {
    write_file("quick", "climb 225/h to 120 hold 5m\n")
    write_file("basic", basic_kiln)
    expect run_command("simulate quick --kiln basic --log out --climbs 100")
      == aborted(shown, "0:19:12", :off, reason)
  })
}
