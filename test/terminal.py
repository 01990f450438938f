#!/usr/bin/env python3
"""Runs the built program, $PROGRAM, from an interactive shell, and reads what its terminal shows."""
import contextlib
import os
import pty
import re
import select
import signal
import struct
import tempfile
import time

THERMOCOUPLE, ELEMENT = 4, 8
CTRL_C, CTRL_Z = "\x03", "\x1a"

FIRE = '"$PROGRAM" fire schedule --kiln kiln --controller registers --log log'
HEATING = "kiln: THE KILN MAY STILL BE HEATING. Cut the kiln's power."
STILL_ON = "kiln: THE ELEMENT MAY STILL BE ON. Cut the kiln's power."
REMINDER = r"kiln: the element is still on\. To abort, run: (kill \d+)\r\n"


class Shell:
    """A bash on a terminal of its own, in a new folder that has all that FIRE needs."""

    def __init__(self):
        self.folder = tempfile.mkdtemp(dir=".")
        self.screen = ""
        self.write("kiln", "max_temperature 1300\nmax_climb 9999\nmax_cool 9999\nrunaway 40\n")
        self.write("schedule", "climb 1/h to 20 hold 2m\n")
        self.registers = os.open(self.path("registers"), os.O_RDWR | os.O_CREAT)
        os.write(self.registers, struct.pack("<2sHeeH", b"KC", 0, 20, 0, 0))
        self.pid, self.terminal = pty.fork()
        if self.pid == 0:
            # Whatever runs this script may be ignoring these.
            for name in ["SIGHUP", "SIGINT", "SIGPIPE", "SIGTSTP", "SIGTTOU"]:
                signal.signal(getattr(signal, name), signal.SIG_DFL)
            os.chdir(self.folder)
            os.execvp("bash", ["bash", "--norc", "--noediting", "+o", "history", "-i"])

    def __enter__(self):
        return self

    # The shell passes the hangup on to its jobs.
    def __exit__(self, *_):
        os.close(self.terminal)
        os.waitpid(self.pid, 0)

    def path(self, name):
        return os.path.join(self.folder, name)

    def write(self, name, text):
        with open(self.path(name), "w") as file:
            file.write(text)

    def read(self, name):
        with contextlib.suppress(FileNotFoundError), open(self.path(name)) as file:
            return file.read()
        return ""

    def type(self, keys):
        os.write(self.terminal, keys.encode())

    def wait_until(self, what, test):
        deadline = time.monotonic() + 30
        while not test():
            assert time.monotonic() < deadline, f"never saw {what}:\n{self.screen}\n{self.read('log')}"
            if select.select([self.terminal], [], [], 0.01)[0]:
                self.screen += os.read(self.terminal, 4096).decode()

    def wait_for_screen(self, pattern, times=1):
        self.wait_until(pattern, lambda: len(re.findall(pattern, self.screen)) >= times)

    def wait_for_log(self, text):
        self.wait_until(text, lambda: text in self.read("log"))

    def fire(self, command):
        self.type(command + "\n")
        self.wait_for_log("element on")

    def overheat(self):
        os.pwrite(self.registers, struct.pack("<e", 900), THERMOCOUPLE)

    def unplug(self):
        os.rename(self.path("registers"), self.path("elsewhere"))

    def is_element_on(self):
        return os.pread(self.registers, 2, ELEMENT) != b"\0\0"


# Ctrl-Z stops tee, and nothing starts it again.
with Shell() as shell:
    shell.fire(f"{FIRE} 2>&1 | tee out")
    for event in ["paused", "resumed"]:
        shell.type(CTRL_Z)
        shell.wait_for_log(event)
    shell.overheat()
    shell.wait_for_screen(HEATING)

# Ctrl-C ends tee.
with Shell() as shell:
    shell.fire(f"{FIRE} 2>&1 | tee out")
    shell.unplug()
    shell.type(CTRL_C)
    shell.wait_for_screen(STILL_ON)

# Ctrl-Z stops the script, so the shell takes the keys, and only the command can abort.
with Shell() as shell:
    shell.write("go.sh", f"{FIRE}\necho over\n")
    shell.fire("sh go.sh")
    shell.type(CTRL_Z)
    shell.wait_for_screen(REMINDER)
    shell.wait_for_screen("Stopped")
    assert shell.is_element_on()
    shell.type(re.search(REMINDER, shell.screen)[1] + "\n")
    shell.wait_for_log("aborted: stopped by the operator")
    assert not shell.is_element_on()
