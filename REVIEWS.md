# Reviews

## 2027-01-07, of 0eb59b6

### Bugs

FIRE stands for `kiln fire a.schedule --kiln a.kiln --controller registers --log a.log`, with the plain file from README.md as `registers`, the schedule `climb 3600/h to 30 hold 1h`, and the limits `max_temperature 1300`, `max_climb 9999`, `max_cool 9999` and `runaway 40`.

**1. Through a pipe or a script, Ctrl-Z hides the warning to cut the power, or leaves Ctrl-C unheard.** Run by itself, `fire` is sound.
- Input: in an interactive bash, run `FIRE 2>&1 | tee out`. Press Ctrl-Z twice, and then set the thermocouple to 900.
- Right answer: `paused`, `resumed`, and then "Cut the kiln's power" on the screen. README.md says, with no condition, that Ctrl-Z pauses and resumes and Ctrl-C aborts, and rule 8 says that I'm told to cut the power.
- What it did: the firing paused, resumed, aborted and wrote element-off, but nothing more was shown after the first Ctrl-Z, except for the shell's `[1]+ Stopped`. The warning only appeared after `fg`.
- Input: put FIRE and one more line in `go.sh`, and run `sh go.sh`. Press Ctrl-Z, Ctrl-Z and Ctrl-C. Then type `fg`, and press Ctrl-Z and Ctrl-C.
- Right answer: the second Ctrl-Z resumes, and Ctrl-C turns the element off.
- What it did: the first Ctrl-Z paused, and the shell said `Stopped` and took the keyboard. The next two keys did nothing, and the element stayed on. The Ctrl-Z after `fg` resumed the firing, but the shell said `Stopped` again, and Ctrl-C again did nothing while the setpoint went on rising.

**2. A text file that happens to begin with `KC` is damaged when it's given as the controller by mistake.** It takes a wrong name and such a file, so it's unlikely.
- Input: `echo 'KC studio glaze notes' > notes`, and then FIRE with `--controller notes`.
- Right answer: a refusal with exit code 2, and the file unchanged. Rule 10 says that `fire` never writes to a file that isn't a controller.
- What it did: it zeroed two bytes, leaving `KC studi\0\0glaze notes`. It logged "element off", said "the controller reports an unknown fault" and exited with 3.

### For the owner to decide

Each of these could hurt a user, and each was seen. The simulations use examples/studio.kiln. README.md and NOTES.md don't spell out the first four.

- **A relay that sticks near the end gets no warning.** `climb 150/h to 1,220 hold 10m` with `--fault stuck-relay --fault-at 8h7m` says "element off" and "finished", and exits with 0, with the kiln at 1,250 and rising. Should the tool watch the kiln for a while after element-off?
- **A sensor fault hides a kiln that's too hot.** A reading of 900 at a setpoint of 20, arriving along with a status of 4, gives plain "element off" and exit code 3. Should that get the warning too?
- **A hold after a cool counts in full while the kiln is too cold.** `climb 300/h to 600` and `cool full to 482 hold 1h`, with `--fault dead-element --fault-at 3h36m`, ends the anneal at 446 and exits with 0.
- **More signals leave the element on than README.md lists.** SIGILL, SIGTRAP, SIGBUS, SIGFPE, SIGSEGV, SIGSYS and SIGSTKFLT end the tool, and SIGTTIN freezes it. That last one comes unasked, when another command in the same background pipeline reads the terminal.
- **There's no watchdog.** SIGKILL, SIGSTOP, SIGTTOU and SIGABRT each left the element on. After a kill, the same command doesn't turn it off if the schedule has since been edited into one that's refused.
- **A stuck reading goes unnoticed in a hold.** `climb 300/h to 1,220 hold 2h` with `--fault stuck-thermocouple --fault-at 4h` reads 1,219 for two hours and exits with 0. A real controller would be heating all that time.
- **A schedule with every `F` forgotten is fired.** `climb 300/h to 1,225 hold 45m` goes to 1,225 Celsius, where 662.8 was meant.
- **A kiln that creeps is waited for without limit.** `climb 150/h to 1,220` with `--climbs 7` takes 170 hours, in place of 8, and exits with 0.
- **`check` accepts a `runaway` that's smaller than a step.** With 0.9 and no `lag`, `climb 150/h to 1,220` aborts a sound kiln at 1,024.
- **Fahrenheit is sometimes rounded up,** which is NOTES.md's open question. Of every tenth from 32F to 2,600F, the register only passes the exact temperature below 128 Celsius, and by less than 0.045, so no ware is at risk from that. Very slow rates feel it more: `1F/h` is fired 8% fast, and `0.1F/h` 80% fast.

### What else was tried, and found sound

- About 6,500 random simulations, in both scales and mixed, with slow kilns, pauses and faults. A separate model in exact fractions checked each refusal, and each log for overshoot, rate, holds, waits and stalls.
- Odd numbers, rates, holds and text, the edges of 32F and of the limits, a 500,000-line schedule (`check` 1 s, `simulate` 8 s), a 20 MB word, and holds of 30,000 years.
- `fire` with signals 1 to 36 and 64, a burst of Ctrl-C, a second run, and a start at -60 or in a hot kiln.
- Standard output closed, full, hung up, stopped by Ctrl-S, and stalled as a Unix or TCP socket. Steps stayed about a second apart, and the exit code was unchanged.
- A controller that's a link, a pipe or a folder, or is cut short in use. Cut to 2, 8 or 9 bytes, it aborts with 3 and not 4, since element-off makes the file whole again.
- A log that hits a size limit, or is renamed, removed or replaced in use. For the last two, the firing goes on, and only says at its end that the log is incomplete.
