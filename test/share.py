#!/usr/bin/env python3
"""Runs the built program with --share on crowded orbits drawn from a fixed seed, and checks its
files against the rules for sharing. A stretch is compared with a run of that stretch alone."""
import sys
from collections import Counter
from itertools import groupby

sys.dont_write_bytecode = True
from helpers.checks import check_limits, check_misses, expected_summary, period
from helpers.draws import draw_mount, draw_pass
from helpers.geometry import has_enough_travel, interpolate
from helpers.runs import AXES, hundredths, new_case, run, second_of, stamp, write_pass


def runs_of(seconds):
    groups = groupby(enumerate(sorted(seconds)), lambda pair: pair[1] - pair[0])
    return [[second for _, second in group] for _, group in groups]


def kept_by(parts):
    return {second: position for part in parts for second, position in part.kept.items()}


def misses_of(output, part):
    return {second_of(row["time"]): row for row in output.listed if row["file"] == part.file}


def seconds_to_move(mount, old, new):
    speeds = [round(mount[name]["speed"] * 100) for name in AXES]
    return max(-(-abs(b - a) // speed) for a, b, speed in zip(old, new, speeds))


def check_output(mount, paths, output):
    """Checks the commands, and rebuilds the list and the summary from the pointing files."""
    check_limits(mount, [row for part in output.parts for row in part.rows])
    ranks, rows, runs, summary = list(paths), [], [], ""
    for part in output.parts:
        misses = misses_of(output, part)
        assert set(misses) <= set(part.kept) <= set(paths[part.source])
        assert all(row["cause"] != "arrived late" for row in misses.values())
        pointing = {at: [angle / 100 for angle in angles] for at, angles in part.kept.items()}
        targets = {at: paths[part.source][at] for at in part.kept}
        check_misses(mount, targets, pointing, misses)
        waiting = [hundredths(part.rows[0][name]) for name in AXES]
        needed = seconds_to_move(mount, waiting, part.kept[min(part.kept)])
        assert len(part.rows) - len(part.kept) == max(needed, 1)
        rows += [(second, ranks.index(part.source), row) for second, row in misses.items()]
        summary += expected_summary(part.file, part.rows, misses, part.route)

    assert len(kept_by(output.parts)) == sum(len(part.kept) for part in output.parts)
    for rank, (name, path) in enumerate(paths.items()):
        gave_way = set(path) - set(kept_by(part for part in output.parts if part.source == name))
        row = {"file": name, "error": "", "cause": "gave way"}
        rows += [(at, rank, {"time": stamp(at), **row}) for at in gave_way]
        runs += [(span[0], rank, f"  {name}  {period(span)}\n") for span in runs_of(gave_way)]

    assert output.listed == [row for _, _, row in sorted(rows)]
    if runs:
        summary += "Gave way\n" + "".join(line for _, _, line in sorted(runs)) + "\n"
    summary += f"Off target for {len(rows)} of {sum(map(len, paths.values()))} s.\n"
    assert output.summary == summary, output.summary


def check_stretch(folder, mount, higher, stretch, output, name):
    """The stretch does no worse than the route that it takes alone, cut to fit by the rule."""
    before = max((second for second in higher if second < min(stretch)), default=None)
    after = min((second for second in higher if second > max(stretch)), default=None)

    def fits(second, position):
        return all(
            at is None or seconds_to_move(mount, higher[at], position) <= abs(second - at)
            for at in [before, after]
        )

    parts = [part for part in output.parts if part.source == name and min(part.kept) in stretch]
    assert len(parts) <= 1 and all(fits(*pair) for pair in kept_by(parts).items())
    if has_enough_travel(mount, stretch):
        assert all(part.route.endswith("no unwinding") for part in parts)
    if len(stretch) == 1:
        return "too short for a file of its own"

    write_pass(folder / "alone", stretch.items())
    alone = run(folder, f"alone-{name}-{min(stretch)}", ["alone"])
    cut = {at: position for at, position in alone.parts[0].kept.items() if fits(at, position)}
    on_target_alone = len(set(cut) - set(misses_of(alone, alone.parts[0])))
    on_target = sum(len(part.kept) - len(misses_of(output, part)) for part in parts)
    assert on_target >= on_target_alone
    if not parts:
        return "kept nothing"
    if on_target > on_target_alone:
        return "did better on another route"
    return "same route, cut" if kept_by(parts) == cut and len(cut) < len(stretch) else "other"


def check_run(seed):
    rng, folder, mount = new_case(seed, draw_mount)
    seen, paths, higher_parts = Counter(), {}, []
    for name in "abcd":
        # A row for each second, so that a stretch can be written out with just the same directions.
        orbit = interpolate(draw_pass(rng, 1_800_000_000 + rng.randrange(900)))
        seconds = list(orbit)[: rng.choice([30, 200, 2000, 2000])]
        path = {at: (round(orbit[at][0] % 360, 3), round(orbit[at][1], 3)) for at in seconds}
        write_pass(folder / name, path.items())
        paths[name] = path

        output = run(folder, f"out-{name}", ["--share", *paths])
        check_output(mount, paths, output)
        others = [(part.file, part.kept) for part in output.parts if part.source != name]
        assert others == [(part.file, part.kept) for part in higher_parts]

        higher = kept_by(higher_parts)
        for free in runs_of(set(path) - set(higher)):
            stretch = {at: path[at] for at in free}
            seen[check_stretch(folder, mount, higher, stretch, output, name)] += 1
        seen["split"] += len(output.parts) - len(others) > 1
        higher_parts = output.parts
    return seen


def main():
    seen = Counter()
    for seed in range(100):
        print("seed", seed)
        seen += check_run(seed)
    print(seen)
    for kind in ["kept nothing", "did better on another route", "same route, cut", "split"]:
        assert seen[kind] >= 10, seen


if __name__ == "__main__":
    main()
