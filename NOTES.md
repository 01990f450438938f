# Notes

## Open questions
- **What does "no step faster than the rate" mean when the register moves in whole degrees?** It's read strictly: each change waits until the rate has paid for all of it, counted from the change before. So a late step is never caught up, and a ramp can take a little longer than planned.
- **What should a hold be when the register can't store its temperature?** It's rounded toward where the ramp came from. `climb … to 1,220.7` holds at 1,220, and `cool … to 1,100.2` holds at 1,101.

## Rules that always hold
1. Rounding never takes the setpoint past my hold temperature: not above it on a climb, and not below it on a cool.
2. A ramp ends on the very register value that its hold uses.
3. The setpoint never changes faster than the rate that I asked for.
4. However a firing ends, the element is told to turn off before the log is closed.
5. A sensor fault, or a temperature that runs away from the setpoint, ends the firing, even during a pause.
6. A schedule that's beyond my kiln's limits is never fired.
