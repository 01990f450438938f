#!/usr/bin/env python3
"""Plays the controller for the built program, $PROGRAM, with a real clock, pipes and signals."""
import contextlib
import csv
import os
import pty
import signal
import subprocess
import sys
import time

from stand_in import ELEMENT, KILN, SETPOINT, STATUS, THERMOCOUPLE, Controller, wait_until

with open("kiln", "w") as file:
    file.write(KILN)


class Firing:
    def __init__(self, name, schedule, stdout=subprocess.DEVNULL):
        self.log = f"{name}.csv"
        with open(f"{name}.schedule", "w") as file:
            file.write(schedule)
        self.controller = Controller(f"{name}.registers", 1022)
        self.command = [os.environ["PROGRAM"], "fire", f"{name}.schedule", "--kiln", "kiln",
                        "--controller", f"{name}.registers", "--log", self.log]
        self.process = subprocess.Popen(self.command, stdout=stdout)

    def __enter__(self):
        return self

    def __exit__(self, *_):
        self.process.kill()
        self.process.wait()

    def rows(self):
        if not os.path.exists(self.log):
            return []
        with open(self.log) as file:
            return list(csv.DictReader(file))

    def wait_for(self, detail):
        wait_until(
            lambda: any(row["detail"] == detail for row in self.rows()),
            lambda: f"the log never said {detail!r}",
        )

    def expect_end(self, exit_code, detail, element="element off"):
        assert self.process.wait(timeout=60) == exit_code, self.process.returncode
        assert self.controller.get(ELEMENT) == 0
        assert [row["detail"] for row in self.rows()[-2:]] == [element, detail]


# Three degrees at 3,600 an hour take three seconds, and the hold takes one more.
began = time.monotonic()
with Firing("whole", "climb 3600/h to 1025.9 hold 1s") as firing:
    firing.expect_end(0, "finished")
    assert time.monotonic() - began >= 4
    assert firing.controller.get(SETPOINT) == 1025

with Firing("paused", "climb 3600/h to 1060") as firing:
    firing.wait_for("element on")
    firing.process.send_signal(signal.SIGTSTP)
    firing.wait_for("paused")
    paused_at = firing.controller.get(SETPOINT)
    time.sleep(2.5)
    assert firing.controller.get(SETPOINT) == paused_at
    firing.process.send_signal(signal.SIGTSTP)
    firing.wait_for("resumed")
    firing.process.send_signal(signal.SIGINT)
    firing.expect_end(3, "aborted: stopped by the operator")

# Nobody presses a key for these, but each would otherwise end the program with the element on.
linux_only = ["SIGPWR", "SIGRTMIN", "SIGRTMAX"] if sys.platform == "linux" else []
for name in ["SIGALRM", "SIGVTALRM", "SIGPROF", "SIGXCPU", "SIGIO"] + linux_only:
    with Firing(name, "climb 1/h to 1022 hold 1h") as firing:
        firing.wait_for("element on")
        firing.process.send_signal(getattr(signal, name))
        firing.expect_end(3, "aborted: stopped by the operator")

with Firing("runaway", "climb 1/h to 1022 hold 1h") as firing:
    firing.wait_for("element on")
    firing.controller.put(THERMOCOUPLE, 1063)
    firing.expect_end(
        4, "aborted: the kiln is at 1063.0, too far from the setpoint of 1022.0",
        element="element off, but the kiln may still be heating",
    )

# The kiln runs away while the tool is frozen, and the hold is over by the time that it thaws.
with Firing("frozen", "climb 1/h to 1022 hold 3s") as firing:
    firing.wait_for("hold at 1022 for 0:00:03")
    firing.process.send_signal(signal.SIGSTOP)
    firing.controller.put(THERMOCOUPLE, 1100)
    time.sleep(3.5)
    firing.process.send_signal(signal.SIGCONT)
    firing.expect_end(
        4, "aborted: the kiln is at 1100.0, too far from the setpoint of 1022.0",
        element="element off, but the kiln may still be heating",
    )

# The same command leaves a live firing alone, and turns the element off once that's been killed.
with Firing("killed", "climb 1/h to 1022 hold 1h") as firing:
    firing.wait_for("element on")
    assert subprocess.run(firing.command, timeout=60).returncode == 2
    firing.process.kill()
    firing.process.wait()
    assert firing.controller.get(ELEMENT) == 1
    rows = firing.rows()
    assert subprocess.run(firing.command, timeout=60).returncode == 2
    assert firing.controller.get(ELEMENT) == 0 and firing.rows() == rows


def fill(output, most=1 << 30):
    """Writes to `output` until it's full or has taken `most` bytes, and returns how many it took."""
    taken = 0
    os.set_blocking(output, False)
    with contextlib.suppress(BlockingIOError):
        while taken < most:
            taken += os.write(output, b"x" * 32)
            time.sleep(0.0002)  # A terminal moves what it's given along in the background.
    os.set_blocking(output, True)
    return taken


# A full pipe that nobody reads, like a terminal after Ctrl-S, mustn't keep the element on.
_, full_pipe = os.pipe()
fill(full_pipe)

with Firing("stalled", "climb 1/h to 1022 hold 1h", stdout=full_pipe) as firing:
    firing.wait_for("element on")
    firing.controller.put(STATUS, 1)
    firing.expect_end(3, "aborted: the thermocouple is open")

    # No row should be over a second after the last. The rest is slack for a busy machine.
    times = [float(row["seconds"]) for row in firing.rows()]
    assert all(later - earlier < 3 for earlier, later in zip(times, times[1:])), times

# A terminal at the end of a dead connection fills up too, and unlike a pipe it takes half a line.
room = fill(pty.openpty()[1])
_, terminal = pty.openpty()
fill(terminal, room - 600)
with Firing("torn", "climb 1/h to 1022 hold 1ms\n" * 20, stdout=terminal) as firing:
    firing.expect_end(0, "finished")
