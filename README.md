# kiln

Runs ramp-and-hold firing schedules on an invented kiln controller whose setpoint register is a half float. It checks a schedule against the kiln's limits, writes a setpoint and reads the thermocouple at least once a second, and logs each step as CSV. It can wait for a kiln that doesn't keep up. It turns the element off on a sensor fault, if the temperature runs away, or if the kiln stalls.

## Running it

    stet release -o out/kiln
    out/kiln check examples/glaze.schedule --kiln examples/studio.kiln
    out/kiln simulate examples/glaze.schedule --kiln examples/studio.kiln --log glaze.log --pause-at 2h
    out/kiln simulate examples/glaze.schedule --kiln examples/studio.kiln --log stuck.log --fault stuck-relay
    out/kiln simulate examples/glaze.schedule --kiln examples/studio.kiln --log slow.log --climbs 120 --cools 50

`check` prints a timetable, for a kiln that keeps up. `simulate` fires a simulated kiln on a clock that jumps ahead. A schedule has a line for each ramp, in Celsius unless it's marked as Fahrenheit, and [examples/studio.kiln](examples/studio.kiln) shows a kiln's limits.

    climb 100/h to 600 hold 20m
    climb 150/h to 1,220.7 hold 10m
    cool 60/h to 800

`fire` drives a controller in real time. Ctrl-Z pauses and resumes, as SIGUSR1 and SIGUSR2 do, and Ctrl-C aborts. To try it, this plain file can stand in for a kiln that stays at 20 degrees:

    printf 'KC\0\0\0\115\0\0\0\0' > /tmp/registers
    out/kiln fire examples/glaze.schedule --kiln examples/studio.kiln --controller /tmp/registers --log fire.log

It exits with 0 if all went well, 1 if the schedule or the limits are refused, 2 for a wrong option or trouble with a file, 3 after an abort, and **4 if you have to cut the kiln's power**. That's when the controller didn't take element-off, or the firing aborted because the kiln was too hot. The tool can't see the relay, so a kiln that's slow to cool, or was hot to begin with, gets the same warning as one whose relay is stuck.

## Schedules in Fahrenheit

Put a capital `F` straight after every rate and temperature, with no space and no degree sign:

    climb 400F/h to 1,225F hold 45m
    cool 150F/h to 900F hold 1h

Each is converted to the nearest tenth in Celsius, and from then on counts as if you'd written that, so the first line is shown, checked and fired as `climb 222.2/h to 662.8`. A temperature below `32F` is refused. So is a schedule that mixes the two scales, at the first line that differs from its first number. `full` goes with either. The kiln file, `--climbs`, `--cools` and all that's shown or logged stay in Celsius.

## Waiting for the kiln

A kiln file may have `lag 5` and `max_wait 10m`, both or neither. The kiln is *behind* while it reads more than `lag` below the setpoint in a climb or its hold, or more than `lag` above it in a cool or its hold. The schedule's clock then stops, with the heat still on, and the lost time is never made up. A kiln that's behind for `max_wait` without a break, even in a pause, has stalled, and the firing aborts. If it stalled above the setpoint, it counts as too hot. Without the two lines, nothing waits.

With them, a schedule can say `climb full to 804` or `cool full to 482 hold 1h`, where `full` is the kiln's `max_climb` or `max_cool`.

To rehearse a slow kiln, give `simulate` the degrees an hour that it can rise and fall, as `--climbs N` and `--cools N`. Otherwise it manages twice its limits. `--fault stuck-thermocouple` freezes the reading.

## What it can't catch

- **There's no watchdog.** If the tool is killed or frozen, its computer sleeps or dies, or its log hangs, the element stays on, at the last setpoint. After a kill, running the same command turns it off: it finds that the log exists, writes element-off and exits with 2. A frozen run still has the controller's lock, so kill it first.
- SIGSTOP, SIGTTOU and SIGABRT can't be caught, and so leave the element on too. The progress lines bring on SIGTTOU in the background of a terminal that has `stty tostop`, unless the tool was started after `trap '' TTOU`.
- **A kiln that creeps on is waited for however long it takes.** Each step that finds it no longer behind starts `max_wait` afresh, so nothing limits a firing's length, or the time that the ware spends near the top.
- **A schedule with no `F` at all is taken as Celsius.** If it was meant as Fahrenheit, only the kiln's limits can refuse it.
- **A stuck reading isn't noticed during a hold or a pause,** unless the kiln is behind. It only shows once the setpoint has moved away from it.
- **A `runaway` margin that's smaller than a step aborts a sound kiln.** From 1,024 the register moves by whole degrees, so a margin of 0.9 aborts there. `check` accepts such a margin, but `simulate` shows the abort.

## The controller

Its registers are 16-bit little-endian words in one file.

| Offset | Register | The tool | Contents |
|-|-|-|-|
| 0 | signature | reads | the bytes `KC` |
| 2 | status | reads | 0 if all is well. Bit 0 is an open thermocouple, and bit 1 a shorted one |
| 4 | thermocouple | reads | a half float |
| 6 | setpoint | writes | a half float |
| 8 | element | writes | 1 lets the controller heat toward the setpoint, and 0 turns the element off |

## What's proved

These hold for every write of every firing, whatever the schedule, the readings, the clock and the operator do.

- No setpoint is past the hold temperature of its segment, or above the kiln's maximum.
- The segments run in order, and a firing only finishes after the last. Each ramp ends on the register value that its hold uses, the closest one that doesn't overshoot, and stays there for at least the hold's time.
- After the first setpoint, each change waits until the clock has moved on by as long as the rate needs, counted from the change before or from the start of its ramp, whichever is later. That the first setpoint is the kiln's own temperature, and that no ramp or hold runs long, is only tested.
- No change is made while the firing counts itself as paused. That a request pauses or resumes it, and that a pause is left out of a ramp's or a hold's time, is only tested.
- While the latest reading shows the kiln to be behind, the setpoint doesn't change, no hold begins, no segment ends, and the clock's readings add nothing to a ramp's or a hold's time. That the firing goes on once the kiln has caught up, and the time that it says it waited, are only tested.
- A step that finds the kiln still behind, `max_wait` or longer after the step or the segment's start that first found it so, ends the firing, paused or not. That it isn't given up on sooner, and that a sensor fault or a runaway comes first, is only tested.
- Whether a firing finishes or aborts, its last write is element-off, and the log is closed after that. It counts as off only if the controller took the command. No wait between attempts is over 200 ms. That there are five, and that they're no closer, is only tested.
- Each setpoint is written by a step, and the element isn't turned on until one has succeeded. A step succeeds only if it got a status of 0, and a finite reading within the runaway margin. Refusing a reading below -60 is only tested.
- After a sensor fault, a runaway, a stall, a write that the controller or the log doesn't take, or a request to stop that the firing has heard, nothing is written, logged or waited for before element-off.
- The firing listens for the operator in every segment, and never asks to wait for more than a second. That a step comes every second, even in a pause, is only tested, and isn't so while a write to the log or the controller hangs.
- The program doesn't panic during a firing.

Around the firing:

- A schedule passes the check exactly when it's within the kiln's limits and each ramp can follow the one before. No other can be fired, and only a firing writes a setpoint or turns the element on.
- A schedule that has an `F` on some of its rates and temperatures, and not on others, is never fired. Splitting the file into lines and words, and the refusal's line, words and exit code, are only tested.
- Converting from Fahrenheit gives the nearest tenth in Celsius, refuses exactly the temperatures below `32F`, never reverses the order of two temperatures, and only gives a rate of 0 for 0. A Celsius number is left as it is. Reading the digits, and that each segment gets its own converted rate and temperature, are only tested. The rules above go by the converted numbers, which can be up to 0.045 from the exact ones.
- A register's word only comes from a read of its two bytes that succeeded, and a command only counts as taken if its write succeeded. Neither counts unless a check found that the file is still the controller, and nothing but element-off is written unless one has just found that. That the check notices one that's been removed, replaced or wiped is only tested.
- A row only counts as logged if its write succeeded, whether or not it's shown, and the log only counts as saved at its close if the sync succeeded.
- If a firing finds the kiln more than the runaway margin above its setpoint, or stalled above it, the log never says just "element off", the last message is to cut the power, and the exit code is 4. What the log says in its place, and which of the two warnings is given, is only tested.
- `fire` only takes charge of a controller after the schedule has passed its check, the lock has been taken and the check for the signature has passed. That the lock keeps another run out, and that the check refuses other files, is only tested.
- Once it has taken charge, it doesn't return without sending element-off, and the exit code is 4 unless the controller took its last write. The messages and the exit code of 2 for a log that can't be started are only tested.
- A firing's outcome gives the exit code 4 exactly when the element may be on or the kiln was too hot, and 0 exactly when it finished, with the element off and the log saved. Noticing that a lost last row or a failed close leaves the log incomplete is only tested.

The proofs stop at the clock, the files and the half float. They take the clock's readings as true. They decode a half float from its bits, and tests compare that with the library for every word. They would also hold of a program that aborted every firing, or never turned the element on, so it's the tests that show a good firing runs to its end, with schedules of up to eight segments checked step by step.

These are only tested too: the rest of reading the two files, the register offsets, the real clock, the signals, the log's contents, the progress lines and the simulator. It has never run a real kiln.
