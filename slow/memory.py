#!/usr/bin/env python3
"""Runs the built program, $PROGRAM, on week-long passes, and checks its peak memory against the
figures in README.md. Run it by hand, in an empty folder. It takes a few minutes."""
import os
import random
import subprocess
import sys
from math import atan2, cos, degrees, hypot, pi, radians, sin
from pathlib import Path

sys.dont_write_bytecode = True
sys.path.insert(0, str(Path(__file__).resolve().parent.parent / "test"))
from helpers.runs import write_mount, write_pass

WEEK = 604_800
ARCH = [(0, (200, 0)), (WEEK // 2, (290, 60)), (WEEK, (20, 0))]
CIRCLING = [(3600 * n, (90 * n % 360, 30 if n % 24 == 0 else -30)) for n in range(169)]


def low_orbit():
    """A row each minute for an orbit like the ISS's, seen from 45° north."""
    latitude, tilt = radians(45), radians(51.6)
    for time in range(0, WEEK + 1, 60):
        along, spin = 2 * pi * time / 5570, -2 * pi * time / 86_164
        x, y, z = 6790 * cos(along), 6790 * sin(along) * cos(tilt), 6790 * sin(along) * sin(tilt)
        x, east = x * cos(spin) - y * sin(spin), x * sin(spin) + y * cos(spin)
        up = x * cos(latitude) + z * sin(latitude) - 6371
        north = z * cos(latitude) - x * sin(latitude)
        height = degrees(atan2(up, hypot(east, north)))
        yield time, (round(degrees(atan2(east, north)) % 360, 2), round(height, 2))


def erratic():
    """Mostly below the horizon, with dashes through the zenith."""
    rng, bearing = random.Random(1), 0
    for time in range(0, WEEK + 1, 60):
        height = -40 if rng.random() < 0.9 else rng.choice([rng.uniform(0, 89), rng.uniform(85, 90)])
        yield time, (round(bearing % 360, 2), round(height, 2))
        bearing += rng.uniform(0, 179)


def check(name, samples, stop, tolerance, gigabytes):
    mount = {
        "azimuth": {"min": -stop, "max": stop, "speed": 6, "start": 0},
        "elevation": {"min": 0, "max": 180, "speed": 3, "start": 90},
        "tolerance": tolerance,
    }
    write_mount(Path(), mount)
    write_pass(Path(name), [(1_800_000_000 + time, point) for time, point in samples])
    command = [os.environ["PROGRAM"], "-m", "mount.json", "-o", f"{name}-{stop}", name]
    _, status, usage = os.wait4(subprocess.Popen(command, stdout=subprocess.DEVNULL).pid, 0)
    peak = usage.ru_maxrss * 1024 / 1e9
    print(f"{name}, stops at ±{stop}, tolerance {tolerance}: {peak:.1f} GB of {gigabytes}")
    return status == 0 and peak <= gigabytes


def main():
    fits = [
        check("arch", ARCH, 270, 1, 1),
        check("arch", ARCH, 150, 30, 2),
        check("circling", CIRCLING, 270, 1, 2),
        check("circling", CIRCLING, 720, 1, 4),
        check("circling", CIRCLING, 3600, 10, 7),
        check("orbit", low_orbit(), 3600, 10, 7),
        check("erratic", erratic(), 720, 30, 14),
    ]
    sys.exit(0 if all(fits) else 1)


if __name__ == "__main__":
    main()
