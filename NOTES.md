# Notes

## Open questions
None.

## Rules that always hold
1. Rounding never takes the setpoint past the hold temperature that I wrote, in either scale: not above it on a climb, and not below it on a cool.
2. A ramp ends on the very register value that its hold uses.
3. The setpoint never changes faster than the rate that I wrote, in either scale, even after a wait.
4. A schedule is never fired if it mixes Fahrenheit and Celsius, or is beyond my kiln's limits by the numbers that I wrote.
5. A firing only finishes once it has run every segment in order and every hold for its full time, and has then taken a good reading.
6. While the kiln is behind, the setpoint doesn't change, no hold's time counts and no segment ends.
7. A sensor fault, a temperature that runs away from the setpoint, or a kiln that stays behind for `max_wait` ends the firing, even during a pause.
8. A kiln that's too hot ends the firing, at any reading from the first to the last. I'm told to cut the power, and the exit code is 4. It's too hot if it's more than `runaway` above the setpoint, is more than 50 above `max_temperature`, or has stalled above the setpoint.
9. However a firing ends, the element is told to turn off before the log is closed.
10. `fire` only writes to a controller that it has taken charge of, which takes the lock, the signature and an element register of 0 or 1. From then on, it never exits of its own accord without telling the element to turn off, and that's all that it writes if the file stops being the controller.
11. Either warning to cut the power reaches `fire`'s terminal, wherever its output goes. Neither that nor the reminder at Ctrl-Z holds up a step or element-off.

## Other rules

### Schedules and kiln files
- A number is from 0 to 65,504, in either scale, with at most one decimal place, and commas only between thousands. A rate is above 0.
- A comment ends at any kind of line break, even a lone CR.
- A hold is optional. It and `max_wait` are written like `90s`, `20m` or `1h30m`. Times stop counting at about 36,000 years.
- A kiln file needs `max_temperature`, `max_climb`, `max_cool` and `runaway`. Any `lag` and `max_wait` must be above 0, and `lag` below `runaway`, or the file is refused, naming the limits concerned.
- `full` is shown everywhere as the rate that it stands for, and is refused if that's 0.
- A climb can't go down, and a cool can't go up. A ramp is also refused if the hold before it was rounded past its target, as with a climb to 1,220.7, which holds at 1,220, and then a cool to 1,220.3.
- In Fahrenheit, the converted tenth decides whether one ramp can follow another. A refusal for a limit gives that tenth too, or the next one up if only the exact number is above the limit.
- A mix of scales is reported ahead of any other mistake in the schedule. A word that isn't a number, or is on a line that isn't shaped like a segment, has no scale, and is refused for that.

### Ramps, holds and waits
- If the kiln is already past the first hold, the firing starts at that hold, or aborts without heating if the kiln is too hot.
- Each change of setpoint waits until the rate has paid for all of it, counted from the change before. So a late step is never caught up, and a ramp can take a little longer than planned.
- A pause keeps the setpoint and the heat, and stops the schedule's clock. It lasts within one run, and a new run begins at the first line.
- Whether the kiln is behind is judged by its latest reading, at every step and as each segment begins. The schedule's clock runs again from the step that finds it no longer behind, unless paused.
- The first time in each segment that it's behind, the log and the progress lines say `waiting for the kiln`. If that segment runs to its end, after any hold, they say `waited 0:07:01 for the kiln`, with its whole time behind, leaving pauses out, even if that leaves nothing. In the log, both have the event `wait`.
- The reading after the last segment comes after any `waited` line. It writes no setpoint, and has no row in the log.

### How a run ends
- A sensor fault is any status but 0, a register that can't be read, or a reading that's infinite, not a number or below -60.
- One bad reading aborts, with no grace period. The reason given is the first of these that applies: a sensor fault, a runaway, `the kiln is at 1351.0, too far above its maximum of 1300.0`, and `the kiln has stalled at 34.9, with the setpoint at 40.0`.
- SIGTERM, SIGHUP, SIGPWR and every other signal that would end the tool abort as Ctrl-C does, except for SIGKILL and the signals of a crash.
- The firing aborts if the controller's file is removed, renamed or replaced, or loses its signature. Element-off then doesn't count as taken. The element register isn't read again once `fire` has taken charge.
- Signals don't hurry the five attempts at element-off.
- If element-off isn't taken, the only warning, in the log and on standard error, is that the element may still be on. Otherwise a kiln that's too hot is logged as `element off, but the kiln may still be heating`.
- A log never replaces an existing file. If `fire` can't start its log, element-off is its only write, and it prints nothing on standard output. It reports the trouble with the log, and then either says that no firing was started, or warns that the element may still be on.

### Output that's closed or stalled
- If standard error is stalled, the tool waits to give its last message, and `fire` waits for a stalled terminal to take a warning. A stall in one doesn't keep the warning from the other.
- A reminder that the terminal can't take at once is tried again at least once a second, while the firing lasts. With no terminal, there's none.
- Progress lines are dropped or cut short if standard output is closed, or in `fire` if it stalls. That doesn't end the firing, or change its exit code.

### The simulator
- `--climbs` and `--cools` each take a number as in the kiln file, which may be 0. The simulated kiln keeps to its speeds in a fault too.
- A stuck thermocouple has a status of 0.
