#!/usr/bin/env python3
"""Runs the built program with and without --park, on orbits drawn from a fixed seed. The parked
run's files are rebuilt from the other's, by the rules for parking."""
import sys
from collections import Counter

sys.dont_write_bytecode = True
from helpers.checks import check_limits, period
from helpers.draws import draw_mount, draw_pass
from helpers.runs import AXES, hundredths, new_case, run, second_of, write_pass


def commands_of(part):
    return [
        (second_of(row["time"]), tuple(hundredths(row[name]) for name in AXES), row["phase"])
        for row in part.rows
    ]


def walk(mount, old, new):
    """The position in each second of a move at full speed, from `old` through `new`."""
    speeds, steps = [round(mount[name]["speed"] * 100) for name in AXES], [old]
    while steps[-1] != new:
        axes = zip(steps[-1], new, speeds)
        steps.append(tuple(at + max(-speed, min(speed, goal - at)) for at, goal, speed in axes))
    return steps


def timed(first, positions, phase):
    return [(first + at, position, phase) for at, position in enumerate(positions)]


def in_phase(commands, phase):
    return [command for command in commands if command[2] == phase]


def with_parking(mount, start, files):
    files = [list(commands) for commands in files]
    for commands, following in zip(files, files[1:] + [None]):
        end, position, _ = commands[-1]
        back = walk(mount, position, start)[1:]
        if following:
            during = in_phase(following, "pass")
            rise, opening, _ = during[0]
            out = walk(mount, start, opening)[:-1] or [start]
            if end + len(back) > rise - len(out):
                continue
            following[:] = timed(rise - len(out), out, "lead-in") + during
        commands += timed(end + 1, back, "park")
    return files


def summary_with(files, plain):
    """The plain summary, with each block's periods taken from these files."""
    blocks = plain.split("\n\n")
    for at, commands in enumerate(files):
        name, _lead_in, _pass, *rest = blocks[at].split("\n")
        periods = [
            f"  {phase:9}{period(seconds)}"
            for phase in ["lead-in", "pass", "park"]
            if (seconds := [command[0] for command in in_phase(commands, phase)])
        ]
        blocks[at] = "\n".join([name, *periods, *rest])
    return "\n\n".join(blocks)


def check_run(seed, is_shared):
    rng, folder, mount = new_case(seed, draw_mount)
    start, now = tuple(mount[name]["start"] * 100 for name in AXES), 1_800_000_000
    for name in "abcd":
        pause = rng.randrange(-600, 200) if is_shared else rng.choice([1, 20, 60, 150, 5000])
        samples = draw_pass(rng, now + pause)
        now = samples[-1][0]
        write_pass(folder / name, samples)

    arguments = ["--share"] * is_shared + rng.sample("abcd", 4)
    plain = run(folder, "plain", arguments)
    parked = run(folder, "parked", ["--park", *arguments])
    files = [commands_of(part) for part in parked.parts]

    # These must hold, whatever the rule for when to park.
    check_limits(mount, [row for part in parked.parts for row in part.rows])
    assert files[-1][-1][1] == start
    assert [(part.file, part.kept) for part in parked.parts] == [
        (part.file, part.kept) for part in plain.parts
    ]
    assert parked.listed == plain.listed

    assert files == with_parking(mount, start, map(commands_of, plain.parts))
    assert parked.summary == summary_with(files, plain.summary), parked.summary
    return Counter((is_shared, commands[-1][2]) for commands in files[:-1])


def main():
    seen = Counter()
    for seed in range(200):
        print("seed", seed)
        seen += check_run(seed, is_shared=seed % 2 == 1)
    print(seen)
    for is_shared in [False, True]:
        assert seen[is_shared, "park"] >= 10 and seen[is_shared, "pass"] >= 10, seen


if __name__ == "__main__":
    main()
