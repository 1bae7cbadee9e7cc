#!/usr/bin/env python3
"""Runs the built program on orbits and mounts drawn from a fixed seed, and checks its files against
the rules in README.md and NOTES.md."""
import sys
from collections import Counter
from itertools import groupby, takewhile

sys.dont_write_bytecode = True
from helpers.checks import MARGIN, check_limits, check_misses, expected_summary
from helpers.draws import NARROW_CABLES, WIDE_CABLES, draw_mount, draw_pass
from helpers.geometry import has_enough_travel, interpolate, least_error, unbroken_bearings
from helpers.runs import hundredths, new_case, run, second_of, stamp, write_pass

# Whether the dish is tipped over before it goes over the top, and after.
POSTURES = {
    "upright": (False, False),
    "tipped over backward": (True, True),
    "tips over backward at the peak": (False, True),
    "tipped over backward until the peak": (True, False),
    "upright and the other way round at the peak": (False, False),
    "tipped over backward and the other way round at the peak": (True, True),
    "tips over backward at a stop": (False, True),
    "tipped over backward until a stop": (True, False),
}


def end_of_lead_in(mount, rows):
    """The last second of the first move, which is at full speed and may overrun into the pass."""
    azimuths = [hundredths(row["azimuth"]) for row in rows]
    steps = [new - old for old, new in zip(azimuths, azimuths[1:])]
    full_speed = round(mount["azimuth"]["speed"] * 100) * (1 if steps[0] > 0 else -1)
    return second_of(rows[0]["time"]) + len(list(takewhile(lambda step: step == full_speed, steps)))


def check_route(mount, path, pointing, listed, posture, cable, late_until):
    """Compares the summary's words with the turns on which the dish is seen to have the signal."""
    bearings = dict(zip(path, unbroken_bearings(path)))
    peak = max(path, key=lambda second: path[second][1])
    swings = [at for at in path if abs(bearings[at] - bearings.get(at - 1, bearings[at])) >= 170]
    unwinds_at_peak = "other way round" in posture and cable == "unwinds midway"
    if unwinds_at_peak:
        assert path[peak][1] + mount["tolerance"] < 90
    elif "other way round" in posture:
        assert path[peak][1] + mount["tolerance"] > 89.99
        swings.append(peak)

    # Near the zenith, the signal says little about the azimuth. And a dish that's late may cross
    # the satellite on the way to its starting turn.
    highest = 85 - 2 * mount["tolerance"]
    on_target = [at for at in path if at not in listed and path[at][1] < highest]
    on_target = [at for at in on_target if late_until is None or at > late_until]

    # Halfway round, a dish that can tip may get a glimpse of the satellite behind it.
    way_round = [at for at in path if listed.get(at, {}).get("cause") == "unwinding"]
    if unwinds_at_peak and way_round and mount["elevation"]["max"] > 90:
        on_target = [at for at in on_target if not way_round[0] < at < way_round[-1]]

    # Tipping over adds half a turn, and swinging the other way through the zenith a whole one.
    halves = [round((pointing[at][0] - bearings[at]) / 180) for at in on_target]
    if posture.endswith("a stop"):
        assert mount["azimuth"]["max"] - mount["azimuth"]["min"] < 360 and cable == "no unwinding"
        postures = [tipped for tipped, _ in groupby(half % 2 for half in halves)]
        assert len(postures) < 2 or tuple(postures) == POSTURES[posture]
    else:
        for at, half in zip(on_target, halves):
            assert half % 2 == POSTURES[posture][at > peak], stamp(at)
    changes = [
        (abs(new - old), any(then < at <= now for at in swings))
        for then, now, old, new in zip(on_target, on_target[1:], halves, halves[1:])
    ]
    goes_back = any(change > (2 if through_zenith else 1) for change, through_zenith in changes)
    causes = {listed[at]["cause"] for at in path if at in listed}
    if cable == "no unwinding":
        assert not goes_back and "unwinding" not in causes
    else:
        # A dish that's late may never get to the turn that its route goes back from.
        assert cable == "unwinds midway" and (goes_back or late_until is not None)


def check_causes(mount, path, pointing, listed, posture, may_be_late):
    def is_at_full_speed(second):
        if second - 1 not in path or second not in path:
            return False
        moves = zip(["azimuth", "elevation"], pointing[second - 1], pointing[second])
        return any(abs(new - old) > mount[name]["speed"] - MARGIN for name, old, new in moves)

    for second, target in path.items():
        cause = listed.get(second, {}).get("cause")
        if cause == "out of reach":
            assert least_error(mount, target) > mount["tolerance"] - 0.01, stamp(second)
        if cause == "at a stop":
            assert least_error(mount, target) < mount["tolerance"] + 0.01, stamp(second)
        if cause == "going over the top":
            assert posture.endswith(("the peak", "a stop")), stamp(second)
        if cause == "arrived late":
            assert may_be_late, stamp(second)
        if cause == "too fast":
            # A head start may give up a second in order to leave at full speed for the next.
            assert is_at_full_speed(second) or is_at_full_speed(second + 1), stamp(second)

    # With time to spare, only a stop can lose the first second, even if the dish has a head start.
    if not may_be_late and min(path) in listed:
        assert listed[min(path)]["cause"] in ["out of reach", "at a stop"]


def check_run(seed, cables):
    """Counts the kinds of route that were seen, and the passes that had to be followed whole."""
    rng, folder, mount = new_case(seed, lambda rng: draw_mount(rng, cables))
    now, passes = 1_800_000_000, []
    for name in "abc":
        pause = rng.choice([1, 20, 5000, 5000])
        samples = draw_pass(rng, now + pause)
        now = samples[-1][0]
        write_pass(folder / name, samples)
        passes.append((interpolate(samples), pause == 5000 or name == "a"))

    parts, misses, summary = run(folder, "out", ["c", "a", "b"])
    listed = {second_of(row["time"]): row for row in misses}
    assert len(parts) == len(passes)
    assert [second_of(row["time"]) for row in misses] == sorted(listed)
    assert all(any(second in path for path, _ in passes) for second in listed)
    check_limits(mount, [row for part in parts for row in part.rows])

    seen, expected, free = Counter(), "", None
    for part, (path, has_time) in zip(parts, passes):
        rows, (posture, cable) = part.rows, part.route.rsplit(", ", 1)
        during = [row for row in rows if row["phase"] == "pass"]
        assert [second_of(row["time"]) for row in during] == list(path)
        positions = [(float(row["azimuth"]), float(row["elevation"])) for row in during]
        pointing = dict(zip(path, positions))
        check_misses(mount, path, pointing, listed)
        late_until = end_of_lead_in(mount, rows) if second_of(rows[0]["time"]) == free else None
        check_route(mount, path, pointing, listed, posture, cable, late_until)
        check_causes(mount, path, pointing, listed, posture, late_until is not None)
        free = max(path)
        expected += expected_summary(part.file, rows, listed, part.route)
        seen.update([posture, cable, (posture, cable)])
        if has_time and has_enough_travel(mount, path):
            seen["followed"] += 1
            # These orbits sweep at most half a turn, so unwinding would take more than that.
            assert abs(positions[-1][0] - positions[0][0]) <= 180 + 2 * mount["tolerance"]
            assert cable == "no unwinding"

    expected += f"Off target for {len(listed)} of {sum(len(path) for path, _ in passes)} s.\n"
    assert summary == expected, summary
    return seen


def main():
    seen = Counter()
    for seed in range(300):
        print("seed", seed)
        seen += check_run(seed, WIDE_CABLES if seed < 200 else NARROW_CABLES)
    assert seen["followed"] >= 100 and seen["unwinds midway"] >= 10, seen
    assert all(seen[posture] for posture in POSTURES), seen
    for cable in ["no unwinding", "unwinds midway"]:
        assert seen["upright and the other way round at the peak", cable], seen


if __name__ == "__main__":
    main()
