#!/usr/bin/env python3
"""Runs the built program, $PROGRAM, from an interactive shell, and reads what its terminal shows."""
import contextlib
import os
import pty
import re
import select
import signal
import subprocess
import tempfile
import termios

from stand_in import ELEMENT, KILN, THERMOCOUPLE, Controller, wait_until

CTRL_C, CTRL_Z = "\x03", "\x1a"

PROMPT = "ready> "
FIRE = '"$PROGRAM" fire schedule --kiln kiln --controller registers --log log'
HEATING = "kiln: THE KILN MAY STILL BE HEATING. Cut the kiln's power."
STILL_ON = "kiln: THE ELEMENT MAY STILL BE ON. Cut the kiln's power."
REMINDER = r"kiln: the element is still on\. To abort, run: (kill \d+)\r\n"


class Shell:
    """A bash on a terminal of its own, in a new folder that has all that FIRE needs."""

    def __init__(self):
        self.folder = tempfile.mkdtemp(dir=".")
        self.screen = ""
        self.write("kiln", KILN)
        self.write("schedule", "climb 1/h to 20 hold 2m\n")
        self.controller = Controller(self.path("registers"), 20)
        self.terminal, self.inside = pty.openpty()
        self.pid = os.fork()
        if self.pid == 0:
            os.login_tty(self.inside)
            # Whatever runs this script may be ignoring these.
            for name in ["SIGHUP", "SIGINT", "SIGPIPE", "SIGTSTP", "SIGTTOU"]:
                signal.signal(getattr(signal, name), signal.SIG_DFL)
            os.chdir(self.folder)
            os.environ["PS1"] = PROMPT
            os.execvp("bash", ["bash", "--norc", "--noediting", "+o", "history", "-i"])

    def __enter__(self):
        return self

    # The shell passes the hangup on to its jobs.
    def __exit__(self, *_):
        os.close(self.terminal)
        os.close(self.inside)
        os.waitpid(self.pid, 0)

    def path(self, name):
        return os.path.join(self.folder, name)

    def write(self, name, text):
        with open(self.path(name), "w") as file:
            file.write(text)

    def read(self, name):
        with contextlib.suppress(FileNotFoundError), open(self.path(name)) as file:
            return file.read()
        return ""

    def type(self, keys):
        os.write(self.terminal, keys.encode())

    def watch_screen(self, seconds):
        if select.select([self.terminal], [], [], seconds)[0]:
            self.screen += os.read(self.terminal, 4096).decode()

    def wait_for(self, what, test):
        wait_until(test, lambda: f"never saw {what}:\n{self.screen}\n{self.read('log')}", self.watch_screen)

    def wait_for_screen(self, pattern, times=1):
        self.wait_for(pattern, lambda: len(re.findall(pattern, self.screen)) >= times)

    def wait_for_log(self, text):
        self.wait_for(text, lambda: text in self.read("log"))

    def fire(self, command):
        self.type(command + "\n")
        self.wait_for_log("element on")

    def expect_exit(self, exit_code):
        self.type('echo "exit code ${PIPESTATUS[0]}."\n')
        self.wait_for_screen(rf"exit code {exit_code}\.")

    def expect_steps(self):
        steps = self.read("log").count("step")
        self.wait_for("more steps", lambda: self.read("log").count("step") >= steps + 2)

    def set_flow(self, action):
        """Stalls the terminal, or starts it again. Unlike after Ctrl-S, no key can."""
        termios.tcflow(self.inside, action)

    def overheat(self):
        self.controller.put(THERMOCOUPLE, 900)

    def unplug(self):
        os.rename(self.path("registers"), self.path("elsewhere"))

    def is_element_on(self):
        return self.controller.get(ELEMENT) != 0


# Ctrl-Z stops tee, and nothing starts it again.
with Shell() as shell:
    shell.fire(f"{FIRE} 2>&1 | tee out")
    for event in ["paused", "resumed"]:
        shell.type(CTRL_Z)
        shell.wait_for_log(event)
    shell.overheat()
    shell.wait_for_screen(HEATING)

# Ctrl-C ends tee.
with Shell() as shell:
    shell.fire(f"{FIRE} 2>&1 | tee out")
    shell.unplug()
    shell.type(CTRL_C)
    shell.wait_for_screen(STILL_ON)

# Ctrl-Z stops the script, so the shell takes the keys, and only the command can abort.
with Shell() as shell:
    shell.write("go.sh", f"{FIRE}\necho over\n")
    shell.fire("sh go.sh")
    shell.type(CTRL_Z)
    shell.wait_for_screen(REMINDER)
    shell.wait_for_screen("Stopped")
    assert shell.is_element_on()
    shell.type(re.search(REMINDER, shell.screen)[1] + "\n")
    shell.wait_for_log("aborted: stopped by the operator")
    assert not shell.is_element_on()

# Wherever the output goes, the terminal gets each warning, and only gets it again through a pipe.
other_terminal = os.ttyname(pty.openpty()[1])
for redirection, times in [
    ("", 1),
    ("> out", 1),
    ("| cat", 1),
    ("2> /dev/tty", 1),
    ("2> errors", 1),
    ("> errors 2>&1", 1),
    (">&- 2>&-", 1),
    ("2>&1 | true", 1),
    (f"> {other_terminal} 2>&1", 1),
    ("2>&1 | tee errors", 2),
]:
    with Shell() as hot, Shell() as unplugged:
        hot.fire(f"{FIRE} {redirection}")
        unplugged.fire(f"{FIRE} {redirection}")
        hot.overheat()
        unplugged.unplug()
        for shell, warning in [(hot, HEATING), (unplugged, STILL_ON)]:
            shell.expect_exit(4)
            assert shell.screen.count("Cut the") == shell.screen.count(warning) == times, shell.screen
            assert "errors" not in redirection or shell.read("errors").endswith(f"{warning}\n")

# With no room in any file, the log can't start and element-off isn't taken.
with Shell() as shell:
    shell.type(f"(ulimit -f 0; {FIRE} 2> /dev/null)\n")
    shell.expect_exit(4)
    assert shell.screen.count(STILL_ON) == 1, shell.screen

# However it's started, each Ctrl-Z that reaches it gets a reminder, and an ordinary abort no warning.
for command in [FIRE, f"{FIRE} > out 2>&1", f"{FIRE} 2>&1 | tee out", f"stty tostop; {FIRE}"]:
    with Shell() as shell:
        shell.fire(command)
        for count, event in enumerate(["paused", "resumed"], 1):
            shell.type(CTRL_Z)
            shell.wait_for_log(event)
            shell.wait_for_screen(REMINDER, count)
        shell.type(CTRL_C)
        shell.wait_for_log("aborted: stopped by the operator")
        shell.wait_for_screen(PROMPT, 2)
        assert len(re.findall(REMINDER, shell.screen)) == 2, shell.screen
        assert "Cut the" not in shell.screen, shell.screen

# A standard error that's stalled doesn't keep the warning from the terminal.
with Shell() as shell:
    os.mkfifo(shell.path("errors"))
    errors = os.open(shell.path("errors"), os.O_RDWR | os.O_NONBLOCK)
    with contextlib.suppress(BlockingIOError):
        while True:
            os.write(errors, b"x")
    shell.fire(f"{FIRE} 2> errors")
    shell.overheat()
    shell.wait_for_screen(HEATING)
    os.close(errors)

# A terminal that's stalled holds up no step, element-off or standard error, and is warned later.
with Shell() as shell:
    shell.fire(f"{FIRE} > errors 2>&1")
    shell.set_flow(termios.TCOOFF)
    shell.type(CTRL_Z)
    shell.wait_for_log("paused")
    shell.expect_steps()
    shell.overheat()
    shell.wait_for("the warning in the file", lambda: HEATING in shell.read("errors"))
    assert not shell.is_element_on()
    shell.set_flow(termios.TCOON)
    shell.expect_exit(4)
    assert shell.screen.count(HEATING) == 1, shell.screen

# A reminder that the terminal can't take at once isn't lost.
with Shell() as shell:
    shell.fire(f"{FIRE} > out")
    shell.set_flow(termios.TCOOFF)
    shell.type(CTRL_Z)
    shell.wait_for_log("paused")
    shell.set_flow(termios.TCOON)
    shell.wait_for_screen(REMINDER)

# With tostop, a write from the background would freeze the firing.
with Shell() as shell:
    shell.write("go.sh", f"{FIRE} > errors 2>&1\necho over\n")
    shell.fire("stty tostop; sh go.sh")
    job = os.tcgetpgrp(shell.terminal)
    shell.type(CTRL_Z)
    shell.wait_for_screen("Stopped")
    os.killpg(job, signal.SIGTSTP)
    shell.expect_steps()
    shell.overheat()
    shell.wait_for("the warning in the file", lambda: HEATING in shell.read("errors"))
    assert not shell.is_element_on()
    shell.type("fg\n")
    shell.wait_for_screen(HEATING)

# With no terminal at all, standard error gets just what it always did.
with Shell() as shell:
    with subprocess.Popen(
        f"exec {FIRE}", shell=True, cwd=shell.folder, start_new_session=True, text=True,
        stdin=subprocess.DEVNULL, stdout=subprocess.DEVNULL, stderr=subprocess.PIPE,
    ) as process:
        shell.wait_for_log("element on")
        process.send_signal(signal.SIGTSTP)
        shell.wait_for_log("paused")
        shell.overheat()
        abort = "kiln: aborted: the kiln is at 900.0, too far from the setpoint of 20.0"
        assert process.communicate(timeout=30)[1] == f"{abort}\n{HEATING}\n"
        assert process.returncode == 4
