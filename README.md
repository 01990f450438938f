# kiln

Runs ramp-and-hold firing schedules on an invented kiln controller whose setpoint register is a half float. It checks a schedule against the kiln's limits, writes a setpoint and reads the thermocouple at least once a second, and logs each step as CSV. It turns the element off on a sensor fault, or if the temperature runs away.

## Running it

    stet release -o out/kiln
    out/kiln check examples/glaze.schedule --kiln examples/studio.kiln
    out/kiln simulate examples/glaze.schedule --kiln examples/studio.kiln --log glaze.log --pause-at 2h
    out/kiln simulate examples/glaze.schedule --kiln examples/studio.kiln --log stuck.log --fault stuck-relay

`check` prints a timetable. `simulate` fires a simulated kiln without the waiting. A schedule has a line for each ramp, in Celsius, and [examples/studio.kiln](examples/studio.kiln) shows a kiln's four limits.

    climb 100/h to 600 hold 20m
    climb 150/h to 1,220.7 hold 10m
    cool 60/h to 800

`fire` drives a controller in real time. Ctrl-Z pauses and resumes, as SIGUSR1 and SIGUSR2 do, and Ctrl-C aborts. To try it, this plain file can stand in for a kiln that stays at 20 degrees:

    printf 'KC\0\0\0\115\0\0\0\0' > /tmp/registers
    out/kiln fire examples/glaze.schedule --kiln examples/studio.kiln --controller /tmp/registers --log fire.log

It exits with 0 if all went well, 1 if the schedule or the limits are refused, 2 for a wrong option or trouble with a file, 3 after an abort, and **4 if the element may still be on**.

## The controller

Its registers are 16-bit little-endian words in one file.

| Offset | Register | The tool | Contents |
|-|-|-|-|
| 0 | signature | reads | the bytes `KC` |
| 2 | status | reads | 0 if all is well. Bit 0 is an open thermocouple, and bit 1 a shorted one |
| 4 | thermocouple | reads | a half float |
| 6 | setpoint | writes | a half float |
| 8 | element | writes | 1 lets the controller heat toward the setpoint, and 0 turns the element off |

## What's proved

- No setpoint that a ramp writes is past its hold temperature, and none in a firing is above the kiln's maximum.
- A ramp's last step writes the same register value as its hold does: the closest one that doesn't overshoot.
- A setpoint changes only once it has been kept for as long as the rate needs for that change. Measuring that time, and leaving pauses out of it, is only tested.
- Whether a firing finishes or aborts, its last write is element-off, and the log is closed after that. It counts as off only if the controller took the command.
- A step succeeds only if it got a reading with no fault that's within the runaway margin. After a fault or a runaway, nothing is written, logged or waited for before element-off. That a step comes every second, even in a pause, is only tested.
- A schedule passes the check exactly when it's within the kiln's limits and each ramp can follow the one before. No other can be fired.
- The program doesn't panic during a firing.

The proofs work out a half float's value from its bits, and a test compares that with the library's for every finite half float. These are only tested too: reading the two files, running each segment in turn for its full hold, the register offsets, the signals, the log's contents and the simulator. It has never run a real kiln.
