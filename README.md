# kiln

Runs ramp-and-hold firing schedules on an invented kiln controller whose setpoint register is a half float. It checks a schedule against the kiln's limits, writes a setpoint and reads the thermocouple at least once a second, and logs each step as CSV. It can wait for a kiln that doesn't keep up. It turns the element off on a sensor fault, if the temperature runs away or goes more than 50 above the kiln's maximum, or if the kiln stalls.

## Running it

    stet release -o out/kiln
    out/kiln check examples/glaze.schedule --kiln examples/studio.kiln
    out/kiln simulate examples/glaze.schedule --kiln examples/studio.kiln --log glaze.log --pause-at 2h
    out/kiln simulate examples/glaze.schedule --kiln examples/studio.kiln --log stuck.log --fault stuck-relay
    out/kiln simulate examples/glaze.schedule --kiln examples/studio.kiln --log slow.log --climbs 120 --cools 50

`check` prints a timetable, for a kiln that keeps up. `simulate` fires a simulated kiln on a clock that jumps ahead. A schedule has a line for each ramp, in Celsius unless it's marked as Fahrenheit, and [examples/studio.kiln](examples/studio.kiln) shows a kiln's limits.

    climb 100/h to 600 hold 20m
    climb 150/h to 1,220.7 hold 10m
    cool 60/h to 800

`fire` drives a controller in real time. Ctrl-Z pauses and resumes, as SIGUSR1 and SIGUSR2 do, and Ctrl-C aborts. To try it, this plain file can stand in for a kiln that stays at 20 degrees:

    printf 'KC\0\0\0\115\0\0\0\0' > /tmp/registers
    out/kiln fire examples/glaze.schedule --kiln examples/studio.kiln --controller /tmp/registers --log fire.log

It exits with 0 if all went well, 1 if the schedule or the limits are refused, 2 for a wrong option or trouble with a file, 3 after an abort, and **4 if you have to cut the kiln's power**. That's when the controller didn't take element-off, or the firing aborted because the kiln was too hot. The tool can't see the relay, so a kiln that's slow to cool, or was hot to begin with, gets the same warning as one whose relay is stuck.

## Pipes and scripts

`fire` gives the warning to cut the power on standard error, and if that goes anywhere but its terminal, on the terminal too. So it shows twice through `2>&1 | tee out`.

**From a script, the keys only work until the first Ctrl-Z.** That pauses the firing, but it also stops the script. The shell says `Stopped` and takes the keyboard, so until you type `fg`, no Ctrl-Z or Ctrl-C reaches `fire`, which is still running with the element on. So at each Ctrl-Z that it gets, `fire` writes this to the terminal, with its own process number:

    kiln: the element is still on. To abort, run: kill 1234

To resume, run `kill -USR2 1234`. Ctrl-Z stops `tee` too, so its progress lines stop, and the shell says `Stopped` once `fire` has ended.

## Schedules in Fahrenheit

Put a capital `F` straight after every rate and temperature, with no space and no degree sign:

    climb 400F/h to 1,225F hold 45m
    cool 150F/h to 900F hold 1h

Each is converted to a tenth in Celsius, so the first line is shown and fired as `climb 222.2/h to 662.8`. The rules still go by the numbers that you wrote:

- A rate is rounded down, so `100F/h` is `55.5/h`. `0.1F/h` leaves nothing, and is refused.
- A temperature goes to the nearest tenth, unless the hold's register value would then pass it. In that case it goes to the tenth on the safe side, so a climb to `150F` is to 65.5, and a cool to `220F` is to 104.5.
- A number that's above a limit before rounding is refused.

A temperature below `32F` is refused. So is a schedule that mixes the two scales, at the first line that differs from its first number. `full` goes with either. The kiln file, `--climbs`, `--cools` and all that's shown or logged stay in Celsius.

## Waiting for the kiln

A kiln file may have `lag 5` and `max_wait 10m`, both or neither. The kiln is *behind* while it reads more than `lag` below the setpoint in a climb or its hold, or more than `lag` above it in a cool or its hold. The schedule's clock then stops, with the heat still on, and the lost time is never made up. A kiln that's behind for `max_wait` without a break, even in a pause, has stalled, and the firing aborts. If it stalled above the setpoint, it counts as too hot. Without the two lines, nothing waits.

With them, a schedule can say `climb full to 804` or `cool full to 482 hold 1h`, where `full` is the kiln's `max_climb` or `max_cool`.

To rehearse a slow kiln, give `simulate` the degrees an hour that it can rise and fall, as `--climbs N` and `--cools N`. Otherwise it manages twice its limits. `--fault stuck-thermocouple` freezes the reading.

## What it can't catch

- **There's no watchdog.** If the tool is killed or frozen, its computer sleeps or dies, or its log hangs, the element stays on, at the last setpoint. After a kill, running the same command turns it off: it finds that the log exists, writes element-off and exits with 2. A frozen run still has the controller's lock, so kill it first.
- **Nothing watches the kiln after a firing.** It's read once more when the last segment is over, and then the element is turned off and the tool exits. A relay that has stuck, but hasn't yet taken the kiln past a limit, gets no warning.
- SIGSTOP, SIGTTOU and SIGABRT can't be caught, and so leave the element on too. The progress lines bring on SIGTTOU in the background of a terminal that has `stty tostop`, unless the tool was started after `trap '' TTOU`. So as not to risk that, on such a terminal Ctrl-Z only gets its reminder if `fire` is the first command of the foreground job, which it isn't in a script. In the background there, the warning to cut the power waits for `fg`.
- **A kiln that creeps on is waited for however long it takes.** Each step that finds it no longer behind starts `max_wait` afresh, so nothing limits a firing's length, or the time that the ware spends near the top.
- **A schedule with no `F` at all is taken as Celsius.** If it was meant as Fahrenheit, only the kiln's limits can refuse it.
- **A stuck reading isn't noticed during a hold or a pause,** unless the kiln is behind. It only shows once the setpoint has moved away from it.
- **A `runaway` margin that's smaller than a step aborts a sound kiln.** From 1,024 the register moves by whole degrees, so a margin of 0.9 aborts there. `check` accepts such a margin, but `simulate` shows the abort.

## The controller

Its registers are 16-bit little-endian words in one file.

| Offset | Register | The tool | Contents |
|-|-|-|-|
| 0 | signature | reads | the bytes `KC` |
| 2 | status | reads | 0 if all is well. Bit 0 is an open thermocouple, and bit 1 a shorted one |
| 4 | thermocouple | reads | a half float |
| 6 | setpoint | writes | a half float |
| 8 | element | reads, writes | 1 lets the controller heat toward the setpoint, and 0 turns the element off |

`fire` only takes charge of a file that has the signature, and whose element register holds 0 or 1. Any other is refused with exit code 2, unchanged, and with no log.

## What's proved

These hold whatever the schedule, the readings, the clock and the operator do, as long as the tool isn't killed or frozen. They say what can't go wrong, so they'd also hold of a program that aborted every firing, or never turned the element on. It's the tests that show a good firing runs to its end.

**The schedule**

- A schedule passes the check exactly when it begins with a climb, is within the kiln's limits, and each ramp can follow the one before. No other is fired.
- A schedule that has an `F` on only some of its rates and temperatures is never fired.
- Each segment keeps to the numbers on its own line, in either scale: its hold doesn't pass the exact temperature, its rate isn't above the exact rate, and neither number passes the check if it's above a limit before rounding. So the rules below hold of what you wrote.
- A Fahrenheit rate is rounded down to a tenth in Celsius, and a temperature goes to the nearest tenth unless its hold would pass it, and otherwise to the tenth on the other side. A Celsius number is left as it is. Converting refuses just the temperatures below `32F`, never reverses the order of two climbs or two cools, and turns no rate but `0.1F/h` into 0.

Reading the two files is only tested. That includes splitting them into words, reading a number's digits and a ramp's direction, what `full` stands for, and that a segment gets just the converted numbers and not gentler ones.

**Ramps and holds**

- No setpoint is past its segment's hold temperature, or above the kiln's maximum.
- The segments run in order, and a firing only finishes after the last.
- Each ramp ends on the register value that its hold uses, the closest one that doesn't overshoot, and stays there for at least the hold's time.
- The setpoint never changes faster than its ramp's rate. That the first one is the kiln's own temperature is only tested.
- The setpoint doesn't change during a pause. That a request pauses or resumes the firing is only tested.
- While the latest reading shows the kiln to be behind, the schedule's clock stops, the setpoint doesn't change, no hold begins and no segment ends.

It's only tested that a ramp or a hold is made longer by the whole of a pause or a wait, that it goes on afterward, and that it doesn't otherwise run long.

**When something goes wrong**

- Every setpoint is followed by a reading. The firing only goes on if the status is 0, and the reading is a finite number within the `runaway` margin. The element isn't turned on until a reading has passed. Refusing one below -60 is only tested.
- After any reading more than 50 above the kiln's maximum, nothing but element-off is written, and the firing aborts as too hot. Which reason is given, if there are several, is only tested.
- A firing only finishes on a reading that's taken after its last segment, and passes the same checks. That being behind no longer matters by then is only tested.
- A step that finds the kiln has been behind for `max_wait` ends the firing, even in a pause. That it isn't given up on sooner, and that a sensor fault or a runaway is reported first, is only tested.
- The firing listens for the operator in every segment, and never sleeps for more than a second at a time. That a step comes every second is only tested, and isn't so while a write hangs.
- After a sensor fault, a runaway, a stall, a failed write to the controller or the log, or a request to stop that it has heard, the firing sends element-off before it writes, logs or waits for anything else.
- Whether a firing finishes or aborts, its last write is element-off, and the log is closed after that. The five attempts, 200 ms apart, are only tested.
- If a firing aborts because the kiln is too hot, the last message is to cut the power, and the exit code is 4. That the log warns of it too is only tested.
- Whenever `fire` exits with 4, it has either found that standard error is its terminal, or tried to write to the terminal. What then shows there is only tested, and so is the reminder at Ctrl-Z.
- `fire` doesn't panic during a firing.

**The controller and the log**

- `fire` only takes charge of a controller once the schedule has passed, and it has the lock and has found the signature and an element register of 0 or 1. Only a firing writes a setpoint or turns the element on.
- Once `fire` has taken charge, it never exits without trying element-off, even if it can't start its log. If the controller didn't take it, the exit code is 4.
- The exit code that's chosen for a firing is 0 exactly when it finished, with the element off and the log saved. That the tool then exits with that code, and notices trouble with the log's last rows or its close, is only tested.
- A failed read of a register never passes for a reading, and a failed write never counts as taken. The log never hides a failed write or sync from the firing.
- A read or a write only counts if a check finds that the file is still the controller. Nothing but element-off is sent unless a check has just found that.

It's only tested that the lock keeps another run out, that the checks notice a wrong, removed or replaced file, and that element-off is still sent to one that's been lost. Any file of ten bytes or more that begins with `KC`, and has 0 or 1 in that register, passes for a controller.

**Where the proofs stop**

They take the clock's readings as true. They decode a half float from its bits, and tests compare that with the library for every word. The register offsets, the signals, the log's contents, the progress lines, the simulator, and the other messages and exit codes are only tested. It has never run a real kiln.
