# Notes

## Open questions
None.

## Rules that always hold
1. Rounding never takes the setpoint past the hold temperature that I wrote, in either scale: not above it on a climb, and not below it on a cool.
2. A ramp ends on the very register value that its hold uses.
3. The setpoint never changes faster than the rate that I wrote, in either scale, even after a wait.
4. However a firing ends, the element is told to turn off before the log is closed.
5. A sensor fault, or a temperature that runs away from the setpoint, ends the firing, even during a pause.
6. A schedule that's beyond my kiln's limits, by the numbers that I wrote, is never fired.
7. A firing that finishes has run every segment in order, and every hold for its full time.
8. If a firing ends because the kiln is too hot, I'm told to cut the power, and the exit code is 4.
9. Once `fire` has taken charge of a controller, it never exits of its own accord without telling the element to turn off.
10. `fire` never writes to a controller that another run is firing, or to a file that isn't a controller. The one exception is element-off, for a file that was the controller when `fire` took charge of it.
11. While the kiln is behind, the setpoint doesn't change, no hold's time counts and no segment ends.
12. A kiln that stays behind for `max_wait` ends the firing, even during a pause.
13. A schedule that mixes Fahrenheit and Celsius is never fired.
14. Either warning to cut the power reaches `fire`'s terminal, wherever its output goes. Neither that nor the reminder at Ctrl-Z holds up a step or element-off.
15. A firing only finishes on a good reading taken after its last segment.
16. No firing goes on after a reading more than 50 above the kiln's maximum.

## Other rules
- A schedule begins with a climb, which starts at the kiln's own temperature. If the kiln is already past that hold, it starts at the hold, or aborts without heating if the gap is beyond the `runaway` margin.
- A climb can't go down, and a cool can't go up. A ramp is also refused if the hold before it was rounded past its target, as with a climb to 1,220.7 and then a cool to 1,220.3.
- Each change of setpoint waits until the rate has paid for all of it, counted from the change before. So a late step is never caught up, and a ramp can take a little longer than planned.
- A hold that the register can't store is rounded toward where the ramp came from. `climb … to 1,220.7` holds at 1,220, and `cool … to 1,100.2` holds at 1,101.
- A number is from 0 to 65,504, with at most one decimal place, and commas only between thousands. A rate is above 0. `#` starts a comment, which ends at any kind of line break, even a lone CR.
- A capital `F` straight after a schedule's rate or temperature marks it as Fahrenheit, as in `400F/h` and `1,225F`. The number before it is written like any other, so it's at most 65,504. `f`, `°F` and a space before the `F` are refused, and so is an `F` in the kiln file, `--climbs` or `--cools`.
- A Fahrenheit temperature stands for (F − 32) × 5/9 and a rate for F × 5/9, each rounded to a tenth as README.md says. That tenth is what's shown, logged and fired, and what decides whether one ramp can follow another. A refusal for a limit gives that tenth too, or the next one up if only the exact number is above the limit.
- A schedule's scale is that of its first number, and `full` has none. One that mixes scales is refused, naming the first line with a number in the other scale, ahead of any other mistake in the schedule. A word that isn't a number, or is on a line that isn't shaped like a segment, has no scale, and is refused for that.
- A hold is optional, and is written like `90s`, `20m` or `1h30m`. Its time starts when the setpoint has arrived and the kiln isn't behind. Times stop counting at about 36,000 years.
- A kiln file needs `max_temperature`, `max_climb`, `max_cool` and `runaway`. `max_temperature` limits the setpoint, so the kiln itself may be above it before an abort, by up to `runaway` or 50, whichever is less.
- A reading more than 50 above `max_temperature` aborts with `the kiln is at 1351.0, too far above its maximum of 1300.0`, from the first reading on. A sensor fault or a runaway in the same reading comes first.
- It may also have `lag` and `max_wait`, both or neither. `max_wait` is written like a hold. Both must be above 0, and `lag` below `runaway`, or the file is refused, naming the limits concerned.
- The kiln is behind while its latest reading is more than `lag` below the setpoint in a climb or its hold, or more than `lag` above it in a cool or its hold. That's judged at every step, and as each segment begins. Without `lag`, it's never behind.
- While it's behind, the schedule's clock stops, and the heat, the steps and their checks go on. The clock runs again from the step that finds it no longer behind, unless paused. Lost time is never made up.
- The first time in each segment that it's behind, the log and the progress lines say `waiting for the kiln`. If that segment runs to its end, after any hold, they say `waited 0:07:01 for the kiln`, with its whole time behind, leaving pauses out, even if that leaves nothing. In the log, both have the event `wait`.
- A step that finds the kiln still behind, after `max_wait` or longer without a break, aborts with `the kiln has stalled at 34.9, with the setpoint at 40.0`. Pauses count toward that. A sensor fault, a runaway or a reading too far above the maximum at the same step comes first.
- `full` in place of a rate stands for the kiln's `max_climb` or `max_cool`, and is shown as that rate everywhere. It's refused if that limit is 0, or if the kiln file has no `lag`.
- A sensor fault is any status but 0, a register that can't be read, or a reading that's infinite, not a number or below -60.
- The reading after the last segment comes after any `waited` line, and aborts as a step's would, except that being behind no longer matters. It writes no setpoint, and has no row in the log.
- One bad reading aborts, with no grace period. Without `lag`, that includes a kiln that cools more slowly than its schedule, once it's beyond the `runaway` margin.
- A kiln is too hot when it's more than `runaway` above the setpoint or more than 50 above `max_temperature`, at the start, in a ramp, in a hold, in a pause or at the end, or when it has stalled above the setpoint. The log then says "element off, but the kiln may still be heating", and the warning to cut the power is the last line on standard error. If element-off isn't taken, the only warning is that the element may still be on.
- A pause keeps the setpoint and the heat, and stops the schedule's clock. It lasts within one run, and a new run begins at the first line.
- SIGTERM, SIGHUP, SIGPWR and every other signal that would end the tool, and can be caught, abort as Ctrl-C does. So does a write that the controller or the log doesn't take.
- Element-off is tried five times, 200 ms apart, whatever signals arrive meanwhile. If none is taken, the log says so before it's closed.
- A log never replaces an existing file. A controller that another run is firing is refused, and so is a file without the signature, or whose element register isn't 0 or 1.
- `fire` takes charge of a controller when it has the lock and has found the signature and an element register of 0 or 1. That register isn't looked at again. If it then can't start its log, for any reason, it writes element-off and no other register, and prints nothing on standard output. It reports the trouble with the log, says that no firing was started and exits with 2, or if element-off isn't taken, warns that the element may still be on and exits with 4.
- If the controller's file is removed, renamed or replaced during a firing, or loses its signature, the firing aborts. Element-off, and nothing else, is still sent to the file that was opened, but doesn't count as taken.
- If standard error is stalled, the tool waits to give its last message, and `fire` waits for a stalled terminal to take a warning. Element-off has been tried by then, and a stall in one doesn't keep the warning from the other.
- A reminder that the terminal can't take at once is tried again at least once a second, while the firing lasts. With no terminal, there's none.
- Progress lines are dropped or cut short if standard output is closed, or in `fire` if it stalls. The firing goes on, and its exit code is the same.
- The simulated kiln rises and falls at up to twice its limits, or at `--climbs` and `--cools` degrees an hour, in faults too. Each takes a number as in the kiln file, which may be 0. After `--fault stuck-thermocouple`, the reading stays as it was at that moment, with a status of 0.
