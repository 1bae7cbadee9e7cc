#!/usr/bin/env python3
"""Runs the built program on orbits and mounts drawn from a fixed seed, and checks its files against
the rules in NOTES.md. The geometry here is written separately from the program's."""
import csv
import json
import os
import random
import re
import subprocess
from collections import Counter
from datetime import datetime, timezone
from itertools import groupby, takewhile
from math import acos, atan2, cos, degrees, hypot, radians, sin, sqrt
from pathlib import Path

EARTH_KM = 6371
MARGIN = 1e-5  # Nearer than this to the tolerance, floats may fairly disagree.
WIDE_CABLES = [(0, 360), (0, 450), (-180, 180), (-270, 270), (-360, 360), (10, 350)]
NARROW_CABLES = [(0, 180), (-90, 90), (10, 170), (0, 200), (45, 315)]

# Whether the dish is tipped over before it goes over the top, and after.
POSTURES = {
    "upright": (False, False),
    "tipped over backward": (True, True),
    "tips over backward at the peak": (False, True),
    "tipped over backward until the peak": (True, False),
    "upright and the other way round at the peak": (False, False),
    "tipped over backward and the other way round at the peak": (True, True),
    "tips over backward at a stop": (False, True),
    "tipped over backward until a stop": (True, False),
}


def stamp(second):
    return datetime.fromtimestamp(second, timezone.utc).strftime("%Y-%m-%dT%H:%M:%SZ")


def second_of(text):
    return int(datetime.fromisoformat(text.replace("Z", "+00:00")).timestamp())


def hundredths(text):
    whole, fraction = text.split(".")
    assert len(fraction) == 2, text
    return int(whole + fraction)


def course(a, b):
    """The distance and first heading from a to b, in radians, by the navigators' formulas."""
    turn, low, high = radians(b[0] - a[0]), radians(a[1]), radians(b[1])
    across = cos(high) * sin(turn)
    along = cos(low) * sin(high) - sin(low) * cos(high) * cos(turn)
    ahead = sin(low) * sin(high) + cos(low) * cos(high) * cos(turn)
    return atan2(hypot(across, along), ahead), atan2(across, along)


def interpolate(samples):
    path = {}
    for (start, a), (end, b) in zip(samples, samples[1:]):
        distance, heading = course(a, b)
        for second in range(start, end + 1):
            gone, low = distance * (second - start) / (end - start), radians(a[1])
            up = sin(low) * cos(gone) + cos(low) * sin(gone) * cos(heading)
            out = cos(low) * cos(gone) - sin(low) * sin(gone) * cos(heading)
            side = sin(gone) * sin(heading)
            path[second] = (a[0] + degrees(atan2(side, out)), degrees(atan2(up, hypot(side, out))))
    return path


def draw_pass(rng, start):
    """Samples a circular orbit from horizon to horizon."""
    radius = EARTH_KM + rng.uniform(350, 900)
    rate = sqrt(398_600 / radius**3)
    peak = radians(rng.choice([rng.uniform(5, 80), rng.uniform(80, 89), rng.uniform(89, 90)]))
    offset = (acos(EARTH_KM / radius * cos(peak)) - peak) * rng.choice([-1, 1])
    half = int(acos(EARTH_KM / radius / cos(offset)) / rate)
    heading = rng.uniform(0, 360)
    samples = []
    for time in [*range(-half, half, rng.choice([1, 10, 60])), half]:
        along, middle = radius * sin(rate * time), radius * cos(rate * time)
        side, up = middle * sin(offset), middle * cos(offset) - EARTH_KM
        bearing = (heading + degrees(atan2(side, along))) % 360
        height = degrees(atan2(up, hypot(along, side)))
        samples.append((start + half + time, (round(bearing, 3), round(height, 3))))
    return samples


def draw_mount(rng, cables=WIDE_CABLES):
    def axis(travels):
        low, high = rng.choice(travels)
        speed = rng.choice([0.5, 2, 3.25, 6, 15])
        return {"min": low, "max": high, "speed": speed, "start": rng.randint(low, high)}

    return {
        "azimuth": axis(cables),
        "elevation": axis([(0, 90), (0, 90), (5, 85), (0, 180), (5, 175), (0, 120)]),
        "tolerance": rng.choice([0.1, 1, 3, 10]),
    }


def check_limits(mount, rows):
    """Takes the rows of all the files in turn, so it also checks the joins between files."""
    for name in ["azimuth", "elevation"]:
        axis = {key: round(value * 100) for key, value in mount[name].items()}
        moves = [(second_of(row["time"]), hundredths(row[name])) for row in rows]
        assert moves[0][1] == axis["start"]
        assert all(axis["min"] <= angle <= axis["max"] for _, angle in moves)
        for (then, old), (now, new) in zip(moves, moves[1:]):
            assert now >= then and abs(new - old) <= (axis["speed"] if now == then + 1 else 0)


def check_misses(mount, path, pointing, listed):
    for second, target in path.items():
        error = degrees(course(pointing[second], target)[0])
        if abs(error - mount["tolerance"]) > MARGIN:
            assert (second in listed) == (error > mount["tolerance"]), stamp(second)
        if second in listed:
            assert -MARGIN <= float(listed[second]["error"]) - error <= 0.01 + MARGIN


def unbroken_bearings(path):
    """Each second's bearing, with no jump at north."""
    bearings = []
    for bearing, _ in path.values():
        last = bearings[-1] if bearings else bearing
        bearings.append(last + (bearing - last + 180) % 360 - 180)
    return bearings


def has_enough_travel(mount, path):
    """Whether some turn, upright or tipped, can face every point of the path without unwinding."""
    bearings = unbroken_bearings(path)
    heights = [height for _, height in path.values()]

    def fits(name, angles):
        return mount[name]["min"] <= min(angles) and max(angles) <= mount[name]["max"]

    return any(
        fits("azimuth", [bearing + 180 * halves for bearing in bearings])
        and fits("elevation", [180 - height if halves % 2 else height for height in heights])
        for halves in range(-5, 6)
    )


def end_of_lead_in(mount, rows):
    """The last second of the first move, which is at full speed and may overrun into the pass."""
    azimuths = [hundredths(row["azimuth"]) for row in rows]
    steps = [new - old for old, new in zip(azimuths, azimuths[1:])]
    full_speed = round(mount["azimuth"]["speed"] * 100) * (1 if steps[0] > 0 else -1)
    return second_of(rows[0]["time"]) + len(list(takewhile(lambda step: step == full_speed, steps)))


def check_route(mount, path, pointing, listed, posture, cable, late_until):
    """Compares the summary's words with the turns on which the dish is seen to have the signal."""
    bearings = dict(zip(path, unbroken_bearings(path)))
    peak = max(path, key=lambda second: path[second][1])
    swings = [at for at in path if abs(bearings[at] - bearings.get(at - 1, bearings[at])) >= 170]
    unwinds_at_peak = "other way round" in posture and cable == "unwinds midway"
    if unwinds_at_peak:
        assert path[peak][1] + mount["tolerance"] < 90
    elif "other way round" in posture:
        assert path[peak][1] + mount["tolerance"] > 89.99
        swings.append(peak)

    # Near the zenith, the signal says little about the azimuth. And a dish that's late may cross
    # the satellite on the way to its starting turn.
    highest = 85 - 2 * mount["tolerance"]
    on_target = [at for at in path if at not in listed and path[at][1] < highest]
    on_target = [at for at in on_target if late_until is None or at > late_until]

    # Halfway round, a dish that can tip may get a glimpse of the satellite behind it.
    way_round = [at for at in path if listed.get(at, {}).get("cause") == "unwinding"]
    if unwinds_at_peak and way_round and mount["elevation"]["max"] > 90:
        on_target = [at for at in on_target if not way_round[0] < at < way_round[-1]]

    # Tipping over adds half a turn, and swinging the other way through the zenith a whole one.
    halves = [round((pointing[at][0] - bearings[at]) / 180) for at in on_target]
    if posture.endswith("a stop"):
        assert mount["azimuth"]["max"] - mount["azimuth"]["min"] < 360 and cable == "no unwinding"
        postures = [tipped for tipped, _ in groupby(half % 2 for half in halves)]
        assert len(postures) < 2 or tuple(postures) == POSTURES[posture]
    else:
        for at, half in zip(on_target, halves):
            assert half % 2 == POSTURES[posture][at > peak], stamp(at)
    changes = [
        (abs(new - old), any(then < at <= now for at in swings))
        for then, now, old, new in zip(on_target, on_target[1:], halves, halves[1:])
    ]
    goes_back = any(change > (2 if through_zenith else 1) for change, through_zenith in changes)
    causes = {listed[at]["cause"] for at in path if at in listed}
    if cable == "no unwinding":
        assert not goes_back and "unwinding" not in causes
    else:
        # A dish that's late may never get to the turn that its route goes back from.
        assert cable == "unwinds midway" and (goes_back or late_until is not None)


def least_error(mount, target):
    """The least angle between the target and any position within the mount's travel."""

    def choices(name, ideals):
        low, high = mount[name]["min"], mount[name]["max"]
        turned = [low + (angle - low) % 360 for angle in ideals]
        return [low, high] + [angle for angle in turned if angle <= high]

    bearing, height = target
    errors = []
    for azimuth in choices("azimuth", [bearing, bearing + 180]):
        ahead = cos(radians(height)) * cos(radians(bearing - azimuth))
        for elevation in choices("elevation", [degrees(atan2(sin(radians(height)), ahead))]):
            errors.append(degrees(course((azimuth, elevation), target)[0]))
    return min(errors)


def check_causes(mount, path, pointing, listed, posture, may_be_late):
    def is_at_full_speed(second):
        if second - 1 not in path or second not in path:
            return False
        moves = zip(["azimuth", "elevation"], pointing[second - 1], pointing[second])
        return any(abs(new - old) > mount[name]["speed"] - MARGIN for name, old, new in moves)

    for second, target in path.items():
        cause = listed.get(second, {}).get("cause")
        if cause == "out of reach":
            assert least_error(mount, target) > mount["tolerance"] - 0.01, stamp(second)
        if cause == "at a stop":
            assert least_error(mount, target) < mount["tolerance"] + 0.01, stamp(second)
        if cause == "going over the top":
            assert posture.endswith(("the peak", "a stop")), stamp(second)
        if cause == "arrived late":
            assert may_be_late, stamp(second)
        if cause == "too fast":
            # A head start may give up a second in order to leave at full speed for the next.
            assert is_at_full_speed(second) or is_at_full_speed(second + 1), stamp(second)

    # With time to spare, only a stop can lose the first second, even if the dish has a head start.
    if not may_be_late and min(path) in listed:
        assert listed[min(path)]["cause"] in ["out of reach", "at a stop"]


def period(seconds):
    return f"{stamp(seconds[0])} to {stamp(seconds[-1])} ({len(seconds)} s)"


def expected_summary(name, rows, listed, route):
    """One pass's part of the summary, from its pointing file and off-target.csv."""
    lead_in = [second_of(row["time"]) for row in rows if row["phase"] == "lead-in"]
    during = [row for row in rows if row["phase"] == "pass"]
    seconds = [second_of(row["time"]) for row in during]
    assert [second_of(row["time"]) for row in rows] == list(range(lead_in[0], seconds[-1] + 1))
    lines = [
        f"lead-in  {period(lead_in)}",
        f"pass     {period(seconds)}",
        "begins   azimuth {azimuth}, elevation {elevation}".format(**during[0]),
        "ends     azimuth {azimuth}, elevation {elevation}".format(**during[-1]),
        f"route    {route}",
    ]
    for cause, run in groupby(seconds, lambda second: listed.get(second, {}).get("cause")):
        if cause:
            gap = list(run)
            assert all(listed[second]["file"] == name for second in gap)
            worst = max((listed[second]["error"] for second in gap), key=hundredths)
            lines.append(f"gap      {period(gap)}: {cause}, up to {worst}° off")
    if not any(second in listed for second in seconds):
        lines.append("no gaps")
    return name + "\n" + "".join(f"  {line}\n" for line in lines) + "\n"


def read_rows(file):
    return list(csv.DictReader(file.read_text().splitlines()))


def check_run(seed, cables):
    """Counts the kinds of route that were seen, and the passes that had to be followed whole."""
    rng, folder = random.Random(seed), Path(str(seed))
    folder.mkdir()
    mount = draw_mount(rng, cables)
    (folder / "mount.json").write_text(json.dumps(mount))
    now, passes = 1_800_000_000, []
    for name in "abc":
        pause = rng.choice([1, 20, 5000, 5000])
        samples = draw_pass(rng, now + pause)
        now = samples[-1][0]
        lines = [f"{stamp(time)},{bearing},{height}\n" for time, (bearing, height) in samples]
        (folder / name).write_text("time,azimuth,elevation\n" + "".join(lines))
        passes.append((interpolate(samples), pause == 5000 or name == "a"))

    command = [os.environ["PROGRAM"], "-m", "mount.json", "-o", "out", "c", "a", "b"]
    printed = subprocess.run(command, cwd=folder, check=True, stdout=subprocess.PIPE).stdout
    files = {file.name: read_rows(file) for file in sorted(folder.glob("out/*Z-*.csv"))}
    misses = read_rows(folder / "out/off-target.csv")
    listed = {second_of(row["time"]): row for row in misses}
    summary = (folder / "out/summary.txt").read_text(encoding="utf-8")
    routes = re.findall(r"^  route    (.*), (.*)$", summary, re.MULTILINE)
    assert len(files) == len(routes) == len(passes)
    assert [second_of(row["time"]) for row in misses] == sorted(listed)
    assert all(any(second in path for path, _ in passes) for second in listed)
    check_limits(mount, sum(files.values(), []))

    seen, expected, free = Counter(), "", None
    for (name, rows), (posture, cable), (path, has_time) in zip(files.items(), routes, passes):
        during = [row for row in rows if row["phase"] == "pass"]
        assert [second_of(row["time"]) for row in during] == list(path)
        positions = [(float(row["azimuth"]), float(row["elevation"])) for row in during]
        pointing = dict(zip(path, positions))
        check_misses(mount, path, pointing, listed)
        late_until = end_of_lead_in(mount, rows) if second_of(rows[0]["time"]) == free else None
        check_route(mount, path, pointing, listed, posture, cable, late_until)
        check_causes(mount, path, pointing, listed, posture, late_until is not None)
        free = max(path)
        expected += expected_summary(name, rows, listed, f"{posture}, {cable}")
        seen.update([posture, cable, (posture, cable)])
        if has_time and has_enough_travel(mount, path):
            seen["followed"] += 1
            # These orbits sweep at most half a turn, so unwinding would take more than that.
            assert abs(positions[-1][0] - positions[0][0]) <= 180 + 2 * mount["tolerance"]
            assert cable == "no unwinding"

    expected += f"Off target for {len(listed)} of {sum(len(path) for path, _ in passes)} s.\n"
    assert summary == expected == printed.decode(), summary
    return seen


def main():
    seen = Counter()
    for seed in range(300):
        print("seed", seed)
        seen += check_run(seed, WIDE_CABLES if seed < 200 else NARROW_CABLES)
    assert seen["followed"] >= 100 and seen["unwinds midway"] >= 10, seen
    assert all(seen[posture] for posture in POSTURES), seen
    for cable in ["no unwinding", "unwinds midway"]:
        assert seen["upright and the other way round at the peak", cable], seen


if __name__ == "__main__":
    main()
