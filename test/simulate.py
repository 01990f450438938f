#!/usr/bin/env python3
"""Simulates long firings with the built program, $PROGRAM, and checks every step in their logs.

It decodes the register with Python's own half floats, and compares exact fractions.
"""
import csv
import os
import struct
import subprocess
from fractions import Fraction

MICROSECOND = Fraction(1, 1_000_000)


def check_firing(name, segments, lag=None, speeds=()):
    with open("kiln", "w") as file:
        file.write("max_temperature 65504\nmax_climb 65504\nmax_cool 65504\nrunaway 100\n")
        if lag is not None:
            file.write(f"lag {lag}\nmax_wait 10m\n")
    with open(name, "w") as file:
        file.writelines("{} {}/h to {} hold {}s\n".format(*segment) for segment in segments)
    subprocess.run(
        [os.environ["PROGRAM"], "simulate", name, "--kiln", "kiln", "--log", f"{name}.csv", *speeds],
        stdout=subprocess.DEVNULL, check=True,
    )

    upcoming = iter(segments)
    setpoint, stepped_at, target, is_holding = 20, 0, None, False
    now, logged_at, is_behind, waits = 0, 0, False, 0
    with open(f"{name}.csv") as file:
        rows = list(csv.DictReader(file))
    for row in rows:
        # `now` is by the schedule's clock, which stops while the kiln is behind.
        seconds = Fraction(row["seconds"])
        now += 0 if is_behind else seconds - logged_at
        logged_at = seconds
        assert not (is_behind and row["event"] in ("ramp", "hold", "end")), row
        if row["event"] in ("ramp", "end") and target is not None:
            # The segment before reached its hold, and stayed there for just as long as it should.
            assert 0 <= sign * (Fraction(target) - setpoint) < Fraction(target) / 1024, row
            assert now - changed_at == hold and is_holding == (hold > 0), row
        if row["event"] == "ramp":
            verb, rate, target, hold = next(upcoming)
            sign = 1 if verb == "climb" else -1
            changed_at, is_holding = now, False
        elif row["event"] == "hold":
            assert now == changed_at, row
            is_holding = True
        elif row["event"] == "step":
            assert seconds - stepped_at <= 1, row
            stepped_at, reading = seconds, Fraction(float(row["temperature"]))
            word = int(row["register"], 16)
            written = Fraction(struct.unpack("<e", struct.pack("<H", word))[0])
            assert written == Fraction(float(row["setpoint"])), row
            if written != setpoint:
                assert not is_holding and not is_behind, row
                assert sign * (Fraction(target) - written) >= 0, row
                assert 0 < sign * (written - setpoint) <= Fraction(rate) * (now - changed_at) / 3600, row
                # Nor is it a microsecond slower than the rate needs.
                assert abs(written - setpoint) > Fraction(rate) * (now - changed_at - MICROSECOND) / 3600, row
                setpoint, changed_at = written, now
        elif row["event"] == "wait":
            waits += 1
        is_behind = lag is not None and target is not None and sign * (setpoint - reading) > lag

    assert (waits > 0) == (lag is not None)
    assert next(upcoming, None) is None
    assert [row["detail"] for row in rows[-2:]] == ["element off", "finished"]


check_firing("glaze", [
    ("climb", "100", "600.3", 1200),
    ("climb", "333.3", "1220.7", 600),
    ("cool", "61", "800.2", 1),
])

# A glass-fusing schedule, with as many segments as a real one, and a thick piece's long anneal.
check_firing("fuse", [
    ("climb", "222", "538", 900),
    ("climb", "333", "663.3", 1800),
    ("climb", "333", "804.4", 600),
    ("cool", "999", "482.2", 12 * 3600),
    ("cool", "55.5", "427", 0),
    ("climb", "100", "440", 300),
    ("cool", "111", "371.1", 120),
    ("cool", "333", "50", 60),
])

# A kiln that's far slower than its schedule. It creeps on, so it's waited for through hours.
check_firing("slow", [
    ("climb", "999", "804.4", 600),
    ("cool", "999", "482.2", 3600),
    ("cool", "55.5", "427", 0),
    ("climb", "333", "1100", 60),
], lag=5, speeds=["--climbs", "150", "--cools", "80.5"])

# Every exponent that's above room temperature, out to the largest half float and back.
check_firing("widest", [
    ("climb", "65504", "65504", 5),
    ("cool", "9999.9", "20.1", 5),
])
