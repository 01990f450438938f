# kiln

`kiln` fires a pottery or glass kiln on a schedule of ramps and holds, such as "climb at 100 degrees an hour to 600, and hold for 20 minutes". It drives an invented controller whose setpoint is a half float, and it rounds each step so that no ramp overshoots its hold or runs too fast. It has never run a real kiln.

It first checks the schedule against the kiln's limits. Then it writes a setpoint and reads the thermocouple at least once a second, and logs each step as CSV. It can pause, and it can wait for a kiln that doesn't keep up. It turns the element off if a sensor fails, if the temperature runs away or goes more than 50 above the kiln's maximum, or if the kiln stalls.

## A first firing

Build the program, and run the commands below, in the project's top folder.

    $ stet release -o out/kiln

A firing needs two files, in which `#` starts a comment. The schedule has a line for each *segment*, which is a ramp and any hold after it. It begins with a climb, which starts at the kiln's own temperature. This is examples/glaze.schedule:

    # A stoneware glaze firing, with a slow cool.
    climb 100/h to 600 hold 20m
    climb 150/h to 1,220.7 hold 10m
    cool 60/h to 800

The kiln file gives the kiln's limits. This is examples/studio.kiln:

    # A small electric kiln. Temperatures are in Celsius, and rates in degrees an hour.
    max_temperature 1,300
    max_climb 300
    max_cool 150
    runaway 40  # Abort if the kiln is further than this from the setpoint.
    lag 5  # Wait for the kiln while it trails the setpoint by more than this.
    max_wait 10m  # Abort if it's behind for this long without a break.

`check` holds the schedule to those limits, and prints a timetable for a kiln that keeps up. A half float can't store 1,220.7, so that climb holds at 1,220.

    $ out/kiln check examples/glaze.schedule --kiln examples/studio.kiln
    segment                 holds at  register     ramp     hold      ends
    climb 100/h to 600           600    0x60b0  5:48:00  0:20:00   6:08:00
    climb 150/h to 1,220.7      1220    0x64c4  4:08:00  0:10:00  10:26:00
    cool 60/h to 800             800    0x6240  7:00:00  0:00:00  17:26:00
    The schedule is within the kiln's limits. Times assume a start at 20 degrees.

`simulate` rehearses the firing on a simulated kiln, with a clock that jumps ahead. The log has to be a new file, so remove it before you run this again.

    $ out/kiln simulate examples/glaze.schedule --kiln examples/studio.kiln --log glaze.log
     0:00:00  setpoint 20.0, kiln 20.0
     0:00:00  element on
     0:00:00  climb 100/h to 600
     1:00:00  setpoint 120.0, kiln 119.9
     2:00:00  setpoint 220.0, kiln 219.9
     3:00:00  setpoint 320.0, kiln 319.8
     4:00:00  setpoint 420.0, kiln 419.8
     5:00:00  setpoint 520.0, kiln 519.5
     5:48:00  hold at 600 for 0:20:00
     6:00:00  setpoint 600.0, kiln 600.0
     6:08:00  climb 150/h to 1,220.7
     7:00:00  setpoint 730.0, kiln 729.5
     8:00:00  setpoint 880.0, kiln 879.5
     9:00:00  setpoint 1030.0, kiln 1029.0
    10:00:00  setpoint 1180.0, kiln 1179.0
    10:16:00  hold at 1220 for 0:10:00
    10:26:00  cool 60/h to 800
    11:00:00  setpoint 1186.0, kiln 1187.0
    12:00:00  setpoint 1126.0, kiln 1127.0
    13:00:00  setpoint 1066.0, kiln 1067.0
    14:00:00  setpoint 1006.0, kiln 1006.5
    15:00:00  setpoint 946.0, kiln 946.5
    16:00:00  setpoint 886.0, kiln 886.5
    17:00:00  setpoint 826.0, kiln 826.5
    17:26:00  element off
    17:26:00  finished

To rehearse a pause or a fault, add `--pause-at 2h` or `--fault stuck-relay`. `out/kiln simulate --help` lists all the options.

`fire` drives a controller in real time. Ctrl-Z pauses and resumes, as SIGUSR1 and SIGUSR2 do, and Ctrl-C aborts. To try it, this plain file can stand in for a controller:

    $ printf 'KC\0\0\0\115\0\0\0\0' > /tmp/registers
    $ out/kiln fire examples/glaze.schedule --kiln examples/studio.kiln --controller /tmp/registers --log fire.log

The stand-in kiln stays at 20 degrees. So the firing starts to wait for it after 3 minutes, and after about 13 minutes the kiln has stalled and the firing aborts.

## Exit codes

| Code | What happened |
|-|-|
| 0 | All went well. |
| 1 | The schedule or the limits were refused. |
| 2 | An option was wrong, or there was trouble with a file. |
| 3 | The firing aborted. |
| 4 | **You have to cut the kiln's power.** Either the controller didn't take *element-off*, the command that turns the element off, or the firing aborted because the kiln was too hot. |

The tool can't see the relay. So a kiln that's slow to cool, or was hot to begin with, gets the same warning as one whose relay is stuck.

## Waiting for the kiln

A kiln file may have both `lag` and `max_wait`, or neither. The kiln is *behind* while it reads more than `lag` below the setpoint in a climb or its hold, or more than `lag` above it in a cool or its hold. The schedule's clock then stops, with the heat still on, and the lost time is never made up. A kiln that's behind for `max_wait` without a break, even in a pause, has *stalled*, and the firing aborts. If it stalled above the setpoint, it counts as too hot. Without the two lines nothing waits, and a slow kiln aborts once it's beyond `runaway`.

If the kiln file has them, a schedule can also say `climb full to 804` or `cool full to 482 hold 1h`, where `full` is the kiln's `max_climb` or `max_cool`.

To rehearse a slow kiln, give `simulate` the degrees an hour that it can rise and fall, as in `--climbs 120 --cools 50`. Otherwise it manages twice its limits. `--fault stuck-thermocouple` freezes the reading.

## Schedules in Fahrenheit

Put a capital `F` straight after every rate and temperature, with no space and no degree sign:

    climb 400F/h to 1,225F hold 45m
    cool 150F/h to 900F hold 1h

Each is converted to a tenth in Celsius, so the first line is shown and fired as `climb 222.2/h to 662.8`. The rules still go by the numbers that you wrote:

- A rate is rounded down, so `100F/h` is `55.5/h`. `0.1F/h` leaves nothing, and is refused.
- A temperature goes to the nearest tenth, unless the hold's register value would then pass it. In that case it goes to the tenth on the safe side, so a climb to `150F` is to 65.5, and a cool to `220F` is to 104.5.
- A number that's above a limit before rounding is refused.

A temperature below `32F` is refused. So is a schedule that mixes the two scales, at the first line that differs from its first number. `full` goes with either. The kiln file, `--climbs` and `--cools` only take Celsius, and all that's shown or logged is in Celsius.

## Pipes and scripts

`fire` gives the warning to cut the power on standard error. If that goes anywhere but its terminal, it gives the warning on the terminal too, so it shows twice through `2>&1 | tee out`.

**From a script, the keys only work until the first Ctrl-Z.** That pauses the firing, but it also stops the script. The shell says `Stopped` and takes the keyboard, so until you type `fg`, no Ctrl-Z or Ctrl-C reaches `fire`, which is still running with the element on. So at each Ctrl-Z that it gets, `fire` writes this to the terminal, with its own process number:

    kiln: the element is still on. To abort, run: kill 1234

To resume, run `kill -USR2 1234`. Ctrl-Z stops `tee` too, so its progress lines stop, and the shell says `Stopped` once `fire` has ended.

## What it can't catch

### The element can be left on

- **There's no watchdog.** If the tool is killed or frozen, its computer sleeps or dies, or its log hangs, the element stays on, at the last setpoint. After a kill, running the same command turns it off: it finds that the log exists, writes element-off and exits with 2. A frozen run still has the controller's lock, so kill it first.
- SIGSTOP, SIGTTIN, SIGTTOU and the signals of a crash, such as SIGABRT and SIGSEGV, leave the element on too.
- The progress lines bring on SIGTTOU in the background of a terminal that has `stty tostop`, unless the tool was started after `trap '' TTOU`. So as not to risk that, on such a terminal Ctrl-Z only gets its reminder if `fire` is the first command of the foreground job, which it isn't in a script. In the background there, the warning to cut the power waits for `fg`.

### A fault can go unnoticed

- **Nothing watches the kiln after a firing.** It's read once more when the last segment is over, and then the element is turned off and the tool exits. A relay that has stuck, but hasn't yet taken the kiln past a limit, gets no warning.
- A reading that comes with a sensor fault gets no warning to cut the power, however hot it is.
- A stuck reading isn't noticed during a hold or a pause, unless the kiln is behind. It only shows once the setpoint has moved away from it.

### The ware can get a firing that you didn't mean

- **A schedule with no `F` at all is taken as Celsius.** If it was meant as Fahrenheit, only the kiln's limits can refuse it.
- `hold 1.30h` lasts 1:18:00. For an hour and a half, write `1h30m`.
- A new run begins at the first line, so starting again during an anneal climbs to the top again.
- A hold after a cool counts while the kiln is too cold, by up to `runaway`.
- A kiln that creeps on is waited for however long it takes. Each step that finds it no longer behind starts `max_wait` afresh, so nothing limits a firing's length, or the time that the ware spends near the top.
- A pause has no limit.
- SIGUSR1 straight after SIGUSR2 may be taken first, which leaves the firing running.

### A check or a rehearsal can mislead

- A `runaway` that's smaller than a step aborts a sound kiln. From 1,024 the register moves by whole degrees, so a margin of 0.9 aborts there. `check` accepts such a margin, but `simulate` shows the abort.
- In the same way, a `runaway` that's less than a step above `lag` aborts a slow kiln in place of waiting for it.
- A cool to below the room's temperature passes `check`, and can end in the warning to cut the power.
- `simulate` doesn't say if its fault or its pause never came. If an option is given twice, the last one counts.

## The controller

Its registers are 16-bit little-endian words in one file.

| Offset | Register | The tool | Contents |
|-|-|-|-|
| 0 | signature | reads | the bytes `KC` |
| 2 | status | reads | 0 if all is well. Bit 0 is an open thermocouple, and bit 1 a shorted one |
| 4 | thermocouple | reads | a half float |
| 6 | setpoint | writes | a half float |
| 8 | element | reads, writes | 1 lets the controller heat toward the setpoint, and 0 turns the element off |

`fire` only takes charge of a file that no other run has locked, that has the signature, and whose element register holds 0 or 1. Any other is refused with exit code 2, unchanged, and with no log. But any file of ten bytes or more that begins with `KC`, and has 0 or 1 in that register, passes for a controller.

## What's proved

The compiler proves these for every schedule, whatever the readings, the clock and the operator do, as long as the tool isn't killed or frozen. The proofs take the clock's readings as true. They say what can't go wrong, so they'd also hold of a program that aborted every firing, or never turned the element on.

### The schedule

- A schedule passes the check exactly when it begins with a climb, is within the kiln's limits, and each ramp can follow the one before. No other is fired.
- A schedule that has an `F` on only some of its rates and temperatures is never fired.
- Each segment keeps to the numbers on its own line, in either scale: its hold doesn't pass the exact temperature, its rate isn't above the exact rate, and neither number passes the check if it's above a limit before rounding. So the rules below hold of what you wrote.
- A Fahrenheit rate is rounded down to a tenth in Celsius. A temperature goes to the nearest tenth unless its hold would pass it, and otherwise to the tenth on the other side. A Celsius number is left as it is.
- Converting refuses just the temperatures below `32F`, never reverses the order of two climbs or two cools, and turns no rate but `0.1F/h` into 0.

### Ramps and holds

- No setpoint is past its segment's hold temperature, or above the kiln's maximum.
- The segments run in order, and a firing only finishes after the last.
- Each ramp ends on the register value that its hold uses, the closest one that doesn't overshoot, and stays there for at least the hold's time.
- The setpoint never changes faster than its ramp's rate, and doesn't change during a pause.
- While the latest reading shows the kiln to be behind, the schedule's clock stops, the setpoint doesn't change, no hold begins and no segment ends.

### When something goes wrong

- Every setpoint is followed by a reading. The firing only goes on if the status is 0, and the reading is a finite number within the `runaway` margin. The element isn't turned on until a reading has passed.
- After any reading more than 50 above the kiln's maximum, unless it comes with a sensor fault, nothing but element-off is written, and the firing aborts as too hot.
- A firing only finishes on a reading that's taken after its last segment, and passes the same checks.
- A step that finds the kiln has been behind for `max_wait` ends the firing, even in a pause.
- The firing listens for the operator in every segment, and never sleeps for more than a second at a time.
- After a sensor fault, a runaway, a stall, a failed write to the controller or the log, or a request to stop that it has heard, the firing sends element-off before it writes, logs or waits for anything else.
- Whether a firing finishes or aborts, its last write is element-off, and the log is closed after that.
- If a firing aborts because the kiln is too hot, the last message is to cut the power, and the exit code is 4.
- Whenever `fire` exits with 4, it has either found that standard error is its terminal, or tried to write to the terminal.
- `fire` doesn't panic during a firing.

### The controller and the log

- `fire` only takes charge of a controller once the schedule has passed, and it has the lock and has found the signature and an element register of 0 or 1. Only a firing writes a setpoint or turns the element on.
- Once `fire` has taken charge, it never exits without trying element-off, even if it can't start its log. If the controller didn't take it, the exit code is 4.
- The exit code that's chosen for a firing is 0 exactly when it finished, with the element off and the log saved.
- A failed read of a register never passes for a reading, and a failed write never counts as taken. The log never hides a failed write or sync from the firing.
- A read or a write only counts if a check finds that the file is still the controller. Nothing but element-off is sent unless a check has just found that.

## What's only tested

No proof covers what follows.

- **A good firing.** Tests show that it runs to its end, that its first setpoint is the kiln's own temperature, and that a step comes every second, which isn't so while a write hangs.
- **Reading the two files.** Tests cover splitting them into words, reading a number's digits and a ramp's direction, and what `full` stands for. They show that a segment gets just the converted numbers, and not gentler ones.
- **Half floats.** The proofs decode one from its bits, and tests compare that with the library for every word.
- **Pauses and waits.** Tests show that a request pauses or resumes the firing. They show that a ramp or a hold is made longer by the whole of a pause or a wait, that it goes on afterward, and that it doesn't otherwise run long.
- **Judging a reading.** Tests show that one below -60 is refused, that a kiln isn't given up on before `max_wait`, and that being behind no longer matters after the last segment. They also cover which reason is given for an abort, if there are several.
- **How a run ends.** Tests show that element-off gets five attempts, 200 ms apart, and that the log warns of a kiln that's too hot. They show that the tool notices trouble with the log's last rows or its close, and exits with the code that was chosen.
- **The controller's file.** Tests cover the register offsets. They show that the lock keeps another run out, that the checks notice a wrong, removed or replaced file, and that element-off is still sent to one that's been lost.
- **The rest.** Tests cover the signals, what shows on the terminal, the reminder at Ctrl-Z, the progress lines, the log's contents, the simulator, and the other messages and exit codes.

## Working on it

`stet test --scripts` runs the tests, and `stet prove` runs the proofs, which take several minutes the first time.

Start at src/main.stet. It has schedule.stet and limits.stet read the two files, and plan.stet check them. firing.stet then runs the plan, with its parts in src/firing/, and ending.stet chooses the last messages and the exit code. A firing only reaches the world through the ports in controller.stet, operator.stet and journal.stet, so `simulate` and `fire` share all of it.

A module's tests are beside it, and each command's are in src/commands/. The scripts in test/ run the built program, with a real clock, signals and terminal.
