// Runs `kiln check` on a simulated machine.
import server/scenarios { CommandResult, run_command, write_file }
import ../main { basic_kiln, complaint, glass_kiln, no_lag_kiln, patient_kiln, with_tool }

// ---- Timetables and refusals

test "check prints a timetable" with scenarios {
  timetable = """
    segment                 holds at  register     ramp     hold      ends
    climb 100/h to 600           600    0x60b0  5:48:00  0:20:00   6:08:00
    climb 150/h to 1,220.7      1220    0x64c4  4:08:00  0:10:00  10:26:00
    cool 60/h to 800             800    0x6240  7:00:00  0:00:00  17:26:00
    The schedule is within the kiln's limits. Times assume a start at 20 degrees.

    """

  with_tool(() => {
    expect run_command("check glaze --kiln no_lag") == CommandResult { stdout: timetable }
    expect run_command("check glaze --kiln example") == CommandResult { stdout: timetable }
  })
}

test "check says which file is wrong, and where" with scenarios {
  with_tool(() => {
    write_file("hot", "climb 100/h to 600\nclimb 100/h to 1400\n")
    write_file("empty", "")
    expect run_command("check hot --kiln no_lag")
      == complaint(1, "hot:2: 1,400 is above the kiln's limit of 1,300")
    expect run_command("check glaze --kiln empty")
      == complaint(1, "empty: max_temperature is missing")
    expect run_command("check lost --kiln no_lag") == complaint(2, "lost: no such file or folder")
  })
}

test "a kiln whose lag isn't below its runaway margin is refused" with scenarios {
  with_tool(() => {
    write_file("loose", "{basic_kiln}lag 40\nmax_wait 10m\n")
    write_file("low", "climb 225/h to 50\n")
    expect run_command("check low --kiln loose")
      == complaint(1, "loose: lag has to be below runaway, but 40 isn't below 40")
  })
}

test "check times full at the kiln's limit, and refuses it without a lag" with scenarios {
  timetable = """
    segment            holds at  register     ramp     hold     ends
    climb 225/h to 50        50    0x5240  0:08:00  0:00:00  0:08:00
    The schedule is within the kiln's limits. Times assume a start at 20 degrees.

    """

  with_tool(() => {
    write_file("fast", "climb full to 50\n")
    write_file("basic", basic_kiln)
    write_file("patient", patient_kiln)
    expect run_command("check fast --kiln patient") == CommandResult { stdout: timetable }
    expect run_command("check fast --kiln basic")
      == complaint(1, `fast:1: "full" can't be used, as the kiln file has no lag`)
  })
}

test "a hold that the register can't store is rounded toward where its ramp came from"
    with scenarios {
  timetable = """
    segment                 holds at  register     ramp     hold      ends
    climb 150/h to 1,220.7      1220    0x64c4  8:00:00  0:01:30   8:01:30
    cool 119/h to 1,100.2       1101    0x644d  1:00:00  1:30:00  10:31:30
    The schedule is within the kiln's limits. Times assume a start at 20 degrees.

    """

  with_tool(() => {
    write_file(
      "crystal",
      "# A crystalline glaze.\r\nclimb 150/h to 1,220.7 hold 90s # peak\r"
        + "cool 119/h to 1,100.2 hold 1h30m\r\n",
    )
    expect run_command("check crystal --kiln no_lag") == CommandResult { stdout: timetable }
  })
}

test "a ramp that can't follow what's before it is refused" with scenarios {
  (text, message) = each(
    (
      "climb 150/h to 1,220.7\ncool 60/h to 1,220.3\n",
      "can't cool from 1,220.7 to 1,220.3, as the register has no value between them",
    ),
    ("# The rest of an anneal.\ncool 55/h to 371\n", "a schedule has to begin with a climb"),
  )
  with_tool(() => {
    write_file("odd", text)
    expect run_command("check odd --kiln no_lag") == complaint(1, "odd:2: {message}")
  })
}

// ---- Fahrenheit

test "check shows a Fahrenheit schedule in Celsius" with scenarios {
  fuse = """
    # A full fuse.
    climb 400F/h to 1,225F hold 45m
    climb 600F/h to 1,490F hold 10m
    cool full to 900F hold 1h
    cool 99F/h to 700F

    """

  timetable = """
    segment                 holds at  register     ramp     hold     ends
    climb 222.2/h to 662.8     662.5    0x612d  2:53:29  0:45:00  3:38:29
    climb 333.3/h to 810         810    0x6254  0:26:33  0:10:00  4:15:02
    cool 400/h to 482.2       482.25    0x5f89  0:49:09  1:00:00  6:04:12
    cool 55/h to 371.1        371.25    0x5dcd  2:01:05  0:00:00  8:05:17
    The schedule is within the kiln's limits. Times assume a start at 20 degrees.

    """

  with_tool(() => {
    write_file("fuse", fuse)
    write_file("glass", glass_kiln)
    expect run_command("check fuse --kiln glass") == CommandResult { stdout: timetable }
  })
}

test "a Fahrenheit schedule may go right up to each limit, and no further" with scenarios {
  timetable = """
    segment                holds at  register      ramp     hold      ends
    climb 300/h to 1,300       1300    0x6514   4:16:00  0:00:00   4:16:00
    cool 7.5/h to 1,200.5      1201    0x64b1  13:12:00  0:01:30  17:29:30
    cool 150/h to 0               0    0x0000   8:00:24  0:00:00  25:29:54
    The schedule is within the kiln's limits. Times assume a start at 20 degrees.

    """

  with_tool(() => {
    write_file(
      "edge",
      "climb 540F/h to 2,372F\ncool 13.5F/h to 2,192.9F hold 90s\ncool 270F/h to 32F\n",
    )
    write_file("hot", "climb 180F/h to 2,399F\n")
    write_file("fast", "climb 540.1F/h to 212F\n")
    write_file("cold", "climb 180F/h to 212F\ncool 90F/h to 31.9F\n")
    expect run_command("check edge --kiln example") == CommandResult { stdout: timetable }
    expect run_command("check hot --kiln example")
      == complaint(1, "hot:1: 1,315 is above the kiln's limit of 1,300")
    expect run_command("check fast --kiln example")
      == complaint(1, "fast:1: the kiln can't climb at 300.1/h, as its limit is 300/h")
    expect run_command("check cold --kiln example")
      == complaint(1, `cold:2: a temperature can't be below 32F, but found "31.9F"`)
  })
}

test "a Fahrenheit schedule isn't rounded past its temperatures or its rates" with scenarios {
  timetable = """
    segment                 holds at  register       ramp     hold       ends
    climb 55.5/h to 65.5        65.5    0x5418    0:49:11  0:10:00    0:59:11
    climb 222.2/h to 662.8     662.5    0x612d    2:41:12  0:00:00    3:40:23
    cool 5.5/h to 104.5        104.5    0x5688  101:27:16  0:00:00  105:07:40
    cool 0.5/h to 101.7       101.75    0x565c    5:30:00  0:00:00  110:37:40
    The schedule is within the kiln's limits. Times assume a start at 20 degrees.

    """

  with_tool(() => {
    write_file(
      "low",
      "climb 100F/h to 150F hold 10m\nclimb 400F/h to 1,225F\ncool 10F/h to 220F\ncool 1F/h to 215F\n",
    )
    expect run_command("check low --kiln no_lag") == CommandResult { stdout: timetable }
  })
}

test "rounding doesn't get a Fahrenheit number past a limit" with scenarios {
  (text, message) = each(
    ("climb 500F/h to 2,372.2F\n", "1: 1,300.2 is above the kiln's limit of 1,300.1"),
    (
      "climb 540F/h to 212F\nclimb 540.1F/h to 392F\n",
      "2: the kiln can't climb at 300.1/h, as its limit is 300/h",
    ),
    (
      "climb 0.1F/h to 70F\n",
      "1: a rate has to be at least 0.1/h in Celsius, but found \"0.1F/h\"",
    ),
  )
  with_tool(() => {
    write_file("edge", text)
    write_file("top", no_lag_kiln.replace("1,300", "1,300.1"))
    expect run_command("check edge --kiln top") == complaint(1, "edge:{message}")
  })
}

test "the kiln file takes no Fahrenheit" with scenarios {
  reason = "isn't a number from 0 to 65,504 with at most one decimal place"
  with_tool(() => {
    write_file("printed", "climb 180F/h to 212F\n")
    write_file("top", patient_kiln.replace("1,300", "2,372F"))
    write_file("lag", patient_kiln.replace("lag 5", "lag 9F"))
    expect run_command("check printed --kiln top") == complaint(1, "top:1: \"2,372F\" {reason}")
    expect run_command("check printed --kiln lag")
      == complaint(1, `lag:5: lag has to be a number above 0, like 5 or 2.5, but found "9F"`)
  })
}
