"""What fire.py and terminal.py share: a stand-in controller, its kiln's limits and a way to wait."""
import os
import struct
import time

KILN = "max_temperature 1300\nmax_climb 9999\nmax_cool 9999\nrunaway 40\n"

# Each register's offset and format.
STATUS, THERMOCOUPLE, SETPOINT, ELEMENT = (2, "<H"), (4, "<e"), (6, "<e"), (8, "<H")


class Controller:
    """A plain file of registers, for a kiln that stays at `temperature` until a test changes it."""

    def __init__(self, path, temperature):
        self.file = os.open(path, os.O_RDWR | os.O_CREAT)
        os.write(self.file, struct.pack("<2sHeeH", b"KC", 0, temperature, 0, 0))

    def get(self, register):
        offset, form = register
        return struct.unpack(form, os.pread(self.file, 2, offset))[0]

    def put(self, register, value):
        offset, form = register
        os.pwrite(self.file, struct.pack(form, value), offset)


def wait_until(test, describe_failure, pass_time=time.sleep):
    """Waits up to 30 seconds for `test()` to be true, calling `pass_time(seconds)` between tries."""
    deadline = time.monotonic() + 30
    while not test():
        assert time.monotonic() < deadline, describe_failure()
        pass_time(0.01)
