"""Writes the input for the built program, $PROGRAM, runs it, and reads its output."""
import csv
import json
import os
import random
import re
import subprocess
from collections import namedtuple
from datetime import datetime, timezone
from pathlib import Path

AXES = ["azimuth", "elevation"]

# One pointing file. `kept` has the position in each second of its pass, in hundredths.
Part = namedtuple("Part", "file source rows kept route")
Output = namedtuple("Output", "parts listed summary")


def stamp(second):
    return datetime.fromtimestamp(second, timezone.utc).strftime("%Y-%m-%dT%H:%M:%SZ")


def second_of(text):
    return int(datetime.fromisoformat(text.replace("Z", "+00:00")).timestamp())


def hundredths(text):
    whole, fraction = text.split(".")
    assert len(fraction) == 2, text
    return int(whole + fraction)


def write_mount(folder, mount):
    (folder / "mount.json").write_text(json.dumps(mount))


def write_pass(file, samples):
    lines = [f"{stamp(time)},{bearing},{height}\n" for time, (bearing, height) in samples]
    file.write_text("time,azimuth,elevation\n" + "".join(lines))


def new_case(seed, draw_mount):
    """Makes a folder for this seed, and draws its mount. The passes are drawn from the same rng."""
    rng, folder = random.Random(seed), Path(str(seed))
    folder.mkdir()
    mount = draw_mount(rng)
    write_mount(folder, mount)
    return rng, folder, mount


def read_rows(file):
    return list(csv.DictReader(file.read_text().splitlines()))


def run(folder, out, arguments):
    command = [os.environ["PROGRAM"], "-m", "mount.json", "-o", out, *arguments]
    printed = subprocess.check_output(command, cwd=folder).decode()
    assert printed == (folder / out / "summary.txt").read_text(encoding="utf-8")
    files = sorted(folder.glob(f"{out}/*Z-*.csv"))
    routes = re.findall(r"^  route    (.*)$", printed, re.MULTILINE)
    assert len(files) == len(routes)
    parts = []
    for file, route in zip(files, routes):
        rows = read_rows(file)
        kept = {
            second_of(row["time"]): tuple(hundredths(row[name]) for name in AXES)
            for row in rows
            if row["phase"] == "pass"
        }
        when, source = file.stem.split("-")
        assert when == re.sub("[-:]", "", stamp(min(kept)))
        parts.append(Part(file.name, source, rows, kept, route))
    return Output(parts, read_rows(folder / out / "off-target.csv"), printed)
