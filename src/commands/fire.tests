// Runs `kiln fire` on a simulated machine, whose controller is the file `registers`.
import unix { SignalKind }
import server/scenarios {
  CommandResult, HostProcess, main_host, read_file, remove_file, run_command, start_command, wait,
  write_file,
}
import ../main {
  aborted, complaint, element_warning_line, glaze, heating_warning_line, idle, registers, with_tool,
}

// A controller whose firing was killed at 20.03, with its element still on.
const abandoned: [u8] = ['K', 'C', 0, 0, 0x00, 0x4D, 0x02, 0x4D, 1, 0]

const off_notice = "kiln: no firing was started, and the element was told to turn off\n"

fn fire_command(schedule_name: Str, log_name: Str = "out") -> Text {
  "fire {schedule_name} --kiln no_lag --controller registers --log {log_name}"
}

fn setpoint_word() -> u16? { registers().le16(6) }
fn element_word() -> u16? { registers().le16(8) }

// This changes the file that a firing has open, where `write_file` might replace it.
fn set_register(at: Int, word: u16) {
  main_host().edit_disk(disk => {
    edit block = disk.files.get("registers") else panic("the scene has registers")
    block[at] = word.le_bytes()[0]
    block[at + 1] = word.le_bytes()[1]
  })
}

fn start_glaze() -> HostProcess {
  process = start_command(fire_command("glaze"))
  wait(10s)
  expect element_word() == 1
  process
}

fn expect_abort(process: HostProcess, timeout: Duration, reason: Str) {
  expect process.wait_for_exit(timeout) == 3
  expect process.stderr() == "kiln: aborted: {reason}\n"
  expect element_word() == 0
  expect read_file("out") is some(log) and log.ends_with("\"aborted: {reason}\"\n")
}

// ---- Firings that finish

test "fire leaves the controller at the last hold, with its element off" with scenarios {
  with_tool(() => {
    expect run_command(fire_command("brief")).exit_code == 0
    expect (setpoint_word(), element_word()) == (0x4D0C, 0)
  })
}

test "fire shows a firing from its first step to its end" with scenarios {
  shown = """
     0:00:00  setpoint 20.0, kiln 20.0
     0:00:00  element on
     0:00:00  climb 100/h to 20
     0:00:00  hold at 20 for 0:00:02
     0:00:02  element off
     0:00:02  finished

    """

  with_tool(() => {
    write_file("still", "climb 100/h to 20 hold 2s\n")
    expect run_command(fire_command("still")) == CommandResult { stdout: shown }
  })
}

// The ramp takes 3 seconds, so the firing takes 153 by the machine's own clock.
test "fire keeps real time, and shows a step each minute" with scenarios {
  with_tool(() => {
    write_file("soak", "climb 225/h to 20.2 hold 2m30s")
    began = Clock.monotonic()
    ran = run_command(fire_command("soak"))
    expect ran.exit_code == 0 and (Clock.monotonic() - began).seconds() == 153
    expect ran.stdout.lines().filter(line => line.contains("setpoint")).map(line => line[..8])
      == [" 0:00:00", " 0:01:00", " 0:02:00"]
  })
}

test "fire writes a Fahrenheit schedule's setpoints in Celsius" with scenarios {
  with_tool(() => {
    write_file("printed", "climb 405F/h to 68.4F hold 2s\n")
    ran = run_command(fire_command("printed"))
    expect ran.exit_code == 0 and ran.stdout.contains("climb 225/h to 20.2\n")
    expect (setpoint_word(), element_word()) == (0x4D0C, 0)
  })
}

test "a firing outlives the reader of its output" with scenarios {
  with_tool(() => {
    process = start_command(fire_command("brief"))
    process.close_output()
    expect process.wait_for_exit(1m) == 0
    expect element_word() == 0
  })
}

// ---- Taking charge of a controller

test "a wrong option is refused before anything is fired" with scenarios {
  with_tool(() => {
    expect run_command("fire brief --kiln no_lag --controller registers").exit_code == 2
    expect registers() == idle
  })
}

test "a mistyped controller isn't created" with scenarios {
  with_tool(() => {
    expect run_command("fire brief --kiln no_lag --controller lost --log out")
      == complaint(2, "lost: no such file or folder")
    expect read_file("lost") is none and read_file("out") is none
  })
}

test "nothing is written for a refused schedule, or to a file that isn't a controller"
    with scenarios {
  with_tool(() => {
    write_file("hot", "climb 100/h to 1400")
    expect run_command(fire_command("hot")).exit_code == 1
    expect run_command("fire brief --kiln no_lag --controller glaze --log out")
      == complaint(2, "--controller isn't a kiln controller's registers")
    expect registers() == idle and read_file("glaze") == glaze and read_file("out") is none
  })
}

test "notes that happen to begin with the signature are left alone" with scenarios {
  notes = "KC studio glaze notes\n"
  with_tool(() => {
    write_file("notes", notes)
    expect run_command("fire brief --kiln no_lag --controller notes --log out")
      == complaint(2, "--controller isn't a kiln controller's registers")
    expect read_file("notes") == notes and read_file("out") is none
  })
}

test "a second firing can't disturb the first" with scenarios {
  with_tool(() => {
    first = start_glaze()
    expect run_command(fire_command("brief", "second")) == complaint(2, "registers: it's busy")
    expect element_word() == 1 and first.exit_code() is none
  })
}

test "a command that's refused before it takes charge leaves even a live element alone"
    with scenarios {
  (command, exit_code) = each(
    ("fire brief --kiln no_lag --controller registers --log glaze --fast", 2),
    ("fire hot --kiln no_lag --controller registers --log glaze", 1),
    ("fire lost --kiln no_lag --controller registers --log glaze", 2),
    ("fire brief --kiln hot --controller registers --log glaze", 1),
    ("fire brief --kiln lost --controller registers --log glaze", 2),
  )
  with_tool(() => {
    write_file("registers", abandoned)
    write_file("hot", "climb 100/h to 1400")
    expect run_command(command).exit_code == exit_code
    expect registers() == abandoned
  })
}

test "a log that exists is no reason to write to a busy controller, or to some other file"
    with scenarios {
  other = "not a kiln's registers\n"
  with_tool(() => {
    first = start_glaze()
    expect run_command(fire_command("glaze")) == complaint(2, "registers: it's busy")
    expect element_word() == 1 and first.exit_code() is none

    write_file("other", other)
    expect run_command("fire glaze --kiln no_lag --controller other --log out")
      == complaint(2, "--controller isn't a kiln controller's registers")
    expect read_file("other") == other
  })
}

// ---- Trouble with the kiln

test "a kiln that's too hot to begin with gets the warning" with scenarios {
  reason = "the kiln is at 272.0, too far from the setpoint of 100.0"
  with_tool(() => {
    write_file("low", "climb 100/h to 100\n")
    write_file("registers", ['K', 'C', 0, 0, 0x40, 0x5C, 0, 0, 0, 0])
    expect run_command(fire_command("low")) == aborted("", "0:00:00", :off_but_hot, reason)
  })
}

test "a kiln that's far above its maximum to begin with gets the warning" with scenarios {
  reason = "the kiln is at 272.0, too far above its maximum of 221.9"
  with_tool(() => {
    write_file("low", "climb 100/h to 200\n")
    write_file("small", "max_temperature 221.9\nmax_climb 300\nmax_cool 150\nrunaway 400\n")
    set_register(4, 0x5C40)
    expect run_command("fire low --kiln small --controller registers --log out")
      == aborted("", "0:00:00", :off_but_hot, reason)
  })
}

test "a hot kiln whose controller won't take element-off gets that warning alone" with scenarios {
  reason = "the kiln is at 272.0, too far from the setpoint of 20.2"
  with_tool(() => {
    set_register(4, 0x5C40)

    // Starting the log takes three changes to the disk, and the five after those fail.
    main_host().edit_disk(disk => disk.failing_changes = [3, 0, 0, 0, 0])
    expect run_command(fire_command("brief")) == aborted("", "0:00:00", :unknown, reason)
  })
}

test "a kiln that doesn't heat is given up on" with scenarios {
  with_tool(() => {
    expect_abort(start_glaze(), 25m, "the kiln is at 20.0, too far from the setpoint of 60.0")
  })
}

// The setpoint is more than 5 degrees ahead after just over 3 minutes.
test "the example kiln is waited for in real time, and given up on after 10 minutes"
    with scenarios {
  with_tool(() => {
    process = start_command("fire glaze --kiln example --controller registers --log out")
    wait(4m)
    expect process.stdout().contains("waiting for the kiln")
    waiting_at = setpoint_word()
    wait(8m)
    expect setpoint_word() == waiting_at and element_word() == 1
    expect_abort(process, 70s, "the kiln has stalled at 20.0, with the setpoint at 25.0")
  })
}

test "a fault in the controller's own registers ends the firing at its next step" with scenarios {
  (at, word, reason) = each(
    (2, u16(1), "the thermocouple is open"),
    (2, 2, "the thermocouple is shorted"),
    (2, 0x0100, "the controller reports an unknown fault"),
    (4, 0x7E00, "the thermocouple's reading is impossible"),
  )
  is_paused = each(false, true)
  with_tool(() => {
    process = start_glaze()
    if is_paused { process.signal(:usr1) }
    wait(5s)
    set_register(at, word)
    expect_abort(process, 1.1s, reason)
  })
}

// The new file is what a controller would show if its driver had restarted, with the kiln still on.
test "a controller that's replaced during a firing isn't reported as turned off" with scenarios {
  with_tool(() => {
    process = start_glaze()
    running = registers()
    remove_file("registers")
    write_file("registers", running)
    expect process.wait_for_exit(2s) == 4
    expect process.stderr().ends_with("THE ELEMENT MAY STILL BE ON. Cut the kiln's power.\n")
  })
}

// ---- Signals

test "a signal to stop turns the element off" with scenarios {
  signal = each(SignalKind.int, :term, :hup, :quit, :alrm, :vtalrm, :prof, :xcpu, :io)
  with_tool(() => {
    process = start_glaze()
    process.signal(signal)
    expect_abort(process, 100ms, "stopped by the operator")
  })
}

test "no signal that can be caught leaves the element on with nothing watching it" with scenarios {
  signal = each(SignalKind.all.filter(kind => kind.can_be_received))
  with_tool(() => {
    process = start_glaze()
    process.signal(signal)
    wait(1s)
    logged = read_file("out")
    wait(2s)
    expect element_word() == 0 or read_file("out") != logged
  })
}

// A terminal sends these when it's resized, and a shell at `fg`.
test "a signal that's harmless doesn't spoil a firing" with scenarios {
  signal = each(SignalKind.winch, :cont, :chld)
  with_tool(() => {
    process = start_command(fire_command("brief"))
    wait(1s)
    process.signal(signal)
    expect process.wait_for_exit(1m) == 0
  })
}

test "signals pause and resume a firing" with scenarios {
  (pause, resume) = each((SignalKind.tstp, SignalKind.tstp), (:usr1, :usr2))
  with_tool(() => {
    process = start_glaze()
    process.signal(pause)
    wait(1s)
    paused_at = setpoint_word()
    wait(1m)
    expect setpoint_word() == paused_at and element_word() == 1

    process.signal(resume)
    wait(2s)
    expect setpoint_word() != paused_at
  })
}

test "SIGUSR1 never resumes, and SIGUSR2 never pauses" with scenarios {
  with_tool(() => {
    process = start_glaze()
    for (signal, pauses) in [(SignalKind.usr2, 0), (:usr1, 1), (:usr1, 1)] {
      process.signal(signal)
      wait(1s)
      expect read_file("out") is some(log)
        and (log.count("paused"), log.count("resumed")) == (pauses, 0)
    }
  })
}

// ---- Trouble with the log

test "after a kill, the same command turns the element off" with scenarios {
  with_tool(() => {
    start_glaze().signal(:kill)
    wait(1s)
    left = registers()
    log = read_file("out")
    expect element_word() == 1
    expect run_command(fire_command("glaze"))
      == CommandResult { exit_code: 2, stderr: "kiln: out: it already exists\n{off_notice}" }
    expect registers() == concat([left[..8], [0, 0]]) and read_file("out") == log
  })
}

test "whatever keeps the log from starting, element-off is the only write" with scenarios {
  (log, reason) = each(
    ("earlier", "it already exists"),
    ("registers", "it already exists"),
    ("lost/out", "no such file or folder"),
    ("glaze/out", "it isn't a folder"),
    ("denied", "access is denied"),
    ("full", "the disk is full"),
    ("unsynced", "the system reported an error"),
  )
  earlier = "seconds,event,register,setpoint,temperature,detail\n"
  with_tool(() => {
    write_file("registers", abandoned)
    write_file("earlier", earlier)
    main_host().edit_disk(disk => {
      disk.denied = ["denied"]
      if log == "full" { disk.free_bytes = 0 }
      if log == "unsynced" { disk.failing_syncs = 1 }
    })

    expect run_command(fire_command("glaze", log))
      == CommandResult { exit_code: 2, stderr: "kiln: {log}: {reason}\n{off_notice}" }
    expect registers() == concat([abandoned[..8], [0, 0]]) and read_file("earlier") == earlier
  })
}

test "without a log, element-off still gets five attempts, and then the warning" with scenarios {
  refusals = each(0..=5)
  is_interrupted = each(false, true)
  with_tool(() => {
    write_file("registers", abandoned)
    main_host().edit_disk(disk => disk.failing_changes = List.filled(refusals, 0))
    process = start_command(fire_command("glaze", "glaze"))
    wait(100ms)
    if is_interrupted and refusals > 0 { process.signal(:int) }

    (exit_code, ending) = if refusals < 5 { (2, off_notice) } else { (4, element_warning_line) }
    expect process.wait_for_exit(1s) == exit_code
    expect (process.stdout(), process.stderr()) == ("", "kiln: glaze: it already exists\n{ending}")
  })
}

test "a kiln that's too hot gets the warning last, even if the log is incomplete" with scenarios {
  with_tool(() => {
    process = start_glaze()
    main_host().edit_disk(disk => disk.failing_syncs = 1)
    set_register(4, 0x5C40)
    expect process.wait_for_exit(1.1s) == 4 and element_word() == 0
    expect process.stderr()
      .starts_with("kiln: the log is incomplete\nkiln: aborted: the kiln is at")
    expect process.stderr().ends_with(heating_warning_line)
  })
}

// Ten seconds in, the steps are being logged but not shown.
test "a full disk ends the firing at its next step" with scenarios {
  with_tool(() => {
    process = start_glaze()
    main_host().edit_disk(disk => disk.free_bytes = 0)
    expect process.wait_for_exit(1.1s) == 3
    expect process.stderr()
      == "kiln: the log is incomplete\nkiln: aborted: the log can't be written\n"
    expect element_word() == 0
  })
}

test "a log that can't be synced is reported, though the firing finished" with scenarios {
  with_tool(() => {
    process = start_command(fire_command("brief"))
    wait(1s)
    main_host().edit_disk(disk => disk.failing_syncs = 1)
    expect process.wait_for_exit(1m) == 2
    expect process.stderr() == "kiln: the log is incomplete\n"
    expect element_word() == 0
  })
}

// A program that's been killed can't write anything, so that's left out.
test "whatever file operation fails, the element ends up off or the operator is told"
    with scenarios {
  with_tool(() => {
    ran = simulate(except: [:crash, :power_loss], () => run_command(fire_command("brief")))
    expect element_word() == 0 or ran.exit_code == 4
    if ran.exit_code == 0 {
      expect read_file("out") is some(log) and log.ends_with("\"finished\"\n")
    }
  })
}
