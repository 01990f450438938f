# Reviews

## 2027-01-07, of 0eb59b6

### Bugs

FIRE stands for `kiln fire a.schedule --kiln a.kiln --controller registers --log a.log`, with the plain file from README.md as `registers`, the schedule `climb 3600/h to 30 hold 1h`, and the limits `max_temperature 1300`, `max_climb 9999`, `max_cool 9999` and `runaway 40`.

**1. Through a pipe or a script, Ctrl-Z hides the warning to cut the power, or leaves Ctrl-C unheard.** Run by itself, `fire` is sound.
- Input: in an interactive bash, run `FIRE 2>&1 | tee out`. Press Ctrl-Z twice, and then set the thermocouple to 900.
- Right answer: `paused`, `resumed`, and then "Cut the kiln's power" on the screen. README.md says, with no condition, that Ctrl-Z pauses and resumes and Ctrl-C aborts, and rule 8 says that I'm told to cut the power.
- What it did: the firing paused, resumed, aborted and wrote element-off, but nothing more was shown after the first Ctrl-Z, except for the shell's `[1]+ Stopped`. The warning only appeared after `fg`.
- Input: put FIRE and one more line in `go.sh`, and run `sh go.sh`. Press Ctrl-Z, Ctrl-Z and Ctrl-C. Then type `fg`, and press Ctrl-Z and Ctrl-C.
- Right answer: the second Ctrl-Z resumes, and Ctrl-C turns the element off.
- What it did: the first Ctrl-Z paused, and the shell said `Stopped` and took the keyboard. The next two keys did nothing, and the element stayed on. The Ctrl-Z after `fg` resumed the firing, but the shell said `Stopped` again, and Ctrl-C again did nothing while the setpoint went on rising.

**2. A text file that happens to begin with `KC` is damaged when it's given as the controller by mistake.** It takes a wrong name and such a file, so it's unlikely.
- Input: `echo 'KC studio glaze notes' > notes`, and then FIRE with `--controller notes`.
- Right answer: a refusal with exit code 2, and the file unchanged. Rule 10 says that `fire` never writes to a file that isn't a controller.
- What it did: it zeroed two bytes, leaving `KC studi\0\0glaze notes`. It logged "element off", said "the controller reports an unknown fault" and exited with 3.

### For the owner to decide

Each of these could hurt a user, and each was seen. The simulations use examples/studio.kiln. README.md and NOTES.md don't spell out the first four.

- **A relay that sticks near the end gets no warning.** `climb 150/h to 1,220 hold 10m` with `--fault stuck-relay --fault-at 8h7m` says "element off" and "finished", and exits with 0, with the kiln at 1,250 and rising. Should the tool watch the kiln for a while after element-off?
- **A sensor fault hides a kiln that's too hot.** A reading of 900 at a setpoint of 20, arriving along with a status of 4, gives plain "element off" and exit code 3. Should that get the warning too?
- **A hold after a cool counts in full while the kiln is too cold.** `climb 300/h to 600` and `cool full to 482 hold 1h`, with `--fault dead-element --fault-at 3h36m`, ends the anneal at 446 and exits with 0.
- **More signals leave the element on than README.md lists.** SIGILL, SIGTRAP, SIGBUS, SIGFPE, SIGSEGV, SIGSYS and SIGSTKFLT end the tool, and SIGTTIN freezes it. That last one comes unasked, when another command in the same background pipeline reads the terminal.
- **There's no watchdog.** SIGKILL, SIGSTOP, SIGTTOU and SIGABRT each left the element on. After a kill, the same command doesn't turn it off if the schedule has since been edited into one that's refused.
- **A stuck reading goes unnoticed in a hold.** `climb 300/h to 1,220 hold 2h` with `--fault stuck-thermocouple --fault-at 4h` reads 1,219 for two hours and exits with 0. A real controller would be heating all that time.
- **A schedule with every `F` forgotten is fired.** `climb 300/h to 1,225 hold 45m` goes to 1,225 Celsius, where 662.8 was meant.
- **A kiln that creeps is waited for without limit.** `climb 150/h to 1,220` with `--climbs 7` takes 170 hours, in place of 8, and exits with 0.
- **`check` accepts a `runaway` that's smaller than a step.** With 0.9 and no `lag`, `climb 150/h to 1,220` aborts a sound kiln at 1,024.
- **Fahrenheit is sometimes rounded up,** which is NOTES.md's open question. Of every tenth from 32F to 2,600F, the register only passes the exact temperature below 128 Celsius, and by less than 0.045, so no ware is at risk from that. Very slow rates feel it more: `1F/h` is fired 8% fast, and `0.1F/h` 80% fast.

### What else was tried, and found sound

- About 6,500 random simulations, in both scales and mixed, with slow kilns, pauses and faults. A separate model in exact fractions checked each refusal, and each log for overshoot, rate, holds, waits and stalls.
- Odd numbers, rates, holds and text, the edges of 32F and of the limits, a 500,000-line schedule (`check` 1 s, `simulate` 8 s), a 20 MB word, and holds of 30,000 years.
- `fire` with signals 1 to 36 and 64, a burst of Ctrl-C, a second run, and a start at -60 or in a hot kiln.
- Standard output closed, full, hung up, stopped by Ctrl-S, and stalled as a Unix or TCP socket. Steps stayed about a second apart, and the exit code was unchanged.
- A controller that's a link, a pipe or a folder, or is cut short in use. Cut to 2, 8 or 9 bytes, it aborts with 3 and not 4, since element-off makes the file whole again.
- A log that hits a size limit, or is renamed, removed or replaced in use. For the last two, the firing goes on, and only says at its end that the log is incomplete.

## 2027-01-07, a second look, at fb57696

The code is the same as above, so that review's bugs and gaps still stand. This one used the release build.

### Bugs

None found.

### For the owner to decide

Each was seen, and none is listed above. FIRE is as above, and the simulations use examples/studio.kiln unless they say otherwise.

- **Through `tee`, Ctrl-C loses the warning to cut the power.** Run `FIRE 2>&1 | tee out`, rename `registers` and press Ctrl-C at once, so that element-off doesn't count as taken. Ctrl-C ends `tee` too, so neither the screen nor `out` gets the warning, and only the log says "the element may still be on". With `tee -i` it's shown. Decide this along with bug 1 above.
- **A freeze that outlasts the last hold ends in "finished", with no fresh reading.** Fire `climb 3600/h to 20 hold 3s`, send SIGSTOP, set the thermocouple to 900, and send SIGCONT 4 seconds later. It says "element off" and "finished", and exits with 0. README.md makes no promise for a frozen tool, but should it read the kiln once more before it finishes?
- **No reading is compared with `max_temperature`, and any `runaway` is accepted.** With a limit of 1,300, `runaway 4000` and no `lag`, `climb 300/h to 1,220 hold 10m` with `--fault stuck-relay` reaches 2,220 and exits with 0.
- **A slow kiln is aborted, and not waited for, if `runaway` is less than a step above `lag`.** With `lag 5` and `runaway 5.5`, `climb 150/h to 1,220` with `--climbs 100` waits for ten hours and then aborts at 1,024. With `runaway 6` it finishes. `check` accepts both, and README.md only warns of a `runaway` that's itself smaller than a step.
- **Starting again during an anneal heats the ware back to the top.** With the kiln at 482 and a new log, `climb 300/h to 804` and `cool 150/h to 482 hold 1h` starts climbing from 482, with no warning. A schedule can't begin with a cool, so to finish an anneal it has to be rewritten as a climb.
- **`hold 1.30h` is 1 hour 18 minutes.** Someone who's used to a controller that takes hours and minutes as `1.30` would mean 12 minutes more. `check` does show 1:18:00.
- **A pause has no limit.** `climb 300/h to 1,220 hold 10m` with `--pause-at 4h5m --pause-for 12h` keeps the ware at 1,220 for 12 hours more, and exits with 0.
- **A pause that's sent straight after a resume is lost.** In a pause, `kill -USR2 PID; kill -USR1 PID` left the firing running, 20 times out of 20. With 10 ms between them it ended up paused every time.
- **A rehearsal can test nothing, and not say so.** `climb 300/h to 200` with `--fault stuck-relay` finishes with 0, since it's over before the fault's default time of 1h. `--fault-at` without `--fault` and `--pause-for` without `--pause-at` are ignored. Of two `--kiln` or `--fault` options, only the last counts.
- **A cool to below the room's temperature passes `check`, and ends in a false alarm.** `climb 300/h to 600` and `cool full to 0` says to cut the power and exits with 4, with the kiln at 20.

### What else was tried, and found sound

- 120 real-time runs of `fire` against a slow kiln with a noisy reading, random pauses and dying elements. Each log was checked for overshoot, rate, holds, waits, stalls and the time between steps.
- 2,500 Celsius schedules, two in five with a character changed, against the build from before Fahrenheit. Output, exit codes and logs were the same. Where nothing waited, `check`'s total was within a second of `simulate`'s.
- The 24 given cases, and test/fire.py, on the release build.
- 35 spellings of a hold. Files in Latin-1 or UTF-16, joined together, swapped, piped in or given by a name that isn't UTF-8.
- A log that's a dangling link, a device, a folder or the schedule. A second run through a hard or symbolic link. The folder renamed, and the schedule and limits changed, during a firing.
- Standard input, output and error closed, alone and together. Output that fills partway through a line, a stalled pipe that's shared with another writer, and a terminal that's never read.
- Signals that were ignored or blocked at the start, `nohup`, `timeout`, Ctrl-C held down while element-off is retried, and limits of 4 to 13 open files. Under `nohup`, SIGHUP doesn't abort.
- 120,000 pauses and resumes in one firing, with no growth in memory or open files, and a 30-day hold (`simulate` 6 s).
