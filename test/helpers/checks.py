"""What every run's files have to meet, whatever its options."""
from itertools import groupby
from math import degrees

from .geometry import course
from .runs import hundredths, second_of, stamp

MARGIN = 1e-5  # Nearer than this to the tolerance, floats may fairly disagree.


def check_limits(mount, rows):
    """Takes the rows of all the files in turn, so it also checks the joins between files."""
    for name in ["azimuth", "elevation"]:
        axis = {key: round(value * 100) for key, value in mount[name].items()}
        moves = [(second_of(row["time"]), hundredths(row[name])) for row in rows]
        assert moves[0][1] == axis["start"]
        assert all(axis["min"] <= angle <= axis["max"] for _, angle in moves)
        for (then, old), (now, new) in zip(moves, moves[1:]):
            assert now >= then and abs(new - old) <= (axis["speed"] if now == then + 1 else 0)


def check_misses(mount, path, pointing, listed):
    for second, target in path.items():
        error = degrees(course(pointing[second], target)[0])
        if abs(error - mount["tolerance"]) > MARGIN:
            assert (second in listed) == (error > mount["tolerance"]), stamp(second)
        if second in listed:
            assert -MARGIN <= float(listed[second]["error"]) - error <= 0.01 + MARGIN


def period(seconds):
    return f"{stamp(seconds[0])} to {stamp(seconds[-1])} ({len(seconds)} s)"


def expected_summary(name, rows, listed, route):
    """One pass's part of the summary, from its pointing file and off-target.csv."""
    lead_in = [second_of(row["time"]) for row in rows if row["phase"] == "lead-in"]
    during = [row for row in rows if row["phase"] == "pass"]
    seconds = [second_of(row["time"]) for row in during]
    assert [second_of(row["time"]) for row in rows] == list(range(lead_in[0], seconds[-1] + 1))
    lines = [
        f"lead-in  {period(lead_in)}",
        f"pass     {period(seconds)}",
        "begins   azimuth {azimuth}, elevation {elevation}".format(**during[0]),
        "ends     azimuth {azimuth}, elevation {elevation}".format(**during[-1]),
        f"route    {route}",
    ]
    for cause, run in groupby(seconds, lambda second: listed.get(second, {}).get("cause")):
        if cause:
            gap = list(run)
            assert all(listed[second]["file"] == name for second in gap)
            worst = max((listed[second]["error"] for second in gap), key=hundredths)
            lines.append(f"gap      {period(gap)}: {cause}, up to {worst}° off")
    if not any(second in listed for second in seconds):
        lines.append("no gaps")
    return name + "\n" + "".join(f"  {line}\n" for line in lines) + "\n"
