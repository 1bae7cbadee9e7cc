#!/usr/bin/env python3
"""Runs the built program on passes that keep meeting the stops, drawn from a fixed seed, and checks
that none loses more seconds than it once did."""
import sys

sys.dont_write_bytecode = True
from helpers.draws import NARROW_CABLES, WIDE_CABLES, draw_mount
from helpers.runs import new_case, run, write_pass

# The seconds that each seed's pass lost at commit 1a3eb6d.
LOST_BEFORE = [
    31, 17, 427, 450, 26, 33, 677, 159, 757, 301, 231, 28, 0, 31, 2, 963, 3, 677, 195, 206, 0, 0,
    37, 1, 342, 387, 40, 43, 2, 193, 331, 723, 118, 299, 152, 121, 278, 16, 32, 0, 361, 0, 0, 13,
    469, 31, 0, 241, 0, 29, 4, 35, 613, 3, 49, 30, 115, 58, 102, 188, 0, 188, 3, 148, 2, 183, 2,
    285, 44, 86, 204, 598, 0, 102, 72, 327, 12, 0, 0, 2, 2, 0, 0, 0, 62, 14, 59, 32, 451, 315, 52,
    39, 28, 143, 301, 365, 0, 0, 137, 50, 12, 123, 99, 380, 0, 0, 317, 210, 216, 260, 0, 93, 373, 0,
    602, 85, 377, 0, 363, 135, 123, 79, 930, 73, 325, 63, 3, 2, 0, 15, 395, 41, 612, 511, 537, 25,
    0, 165, 145, 113, 919, 925, 5, 492, 276, 0, 334, 0, 0, 1197, 9, 333, 282, 466, 27, 25, 423, 2,
    1, 0, 21, 14, 0, 123, 4, 475, 486, 624, 211, 6, 0, 3, 18, 185, 45, 5, 35, 0, 4, 37, 30, 258, 59,
    29, 83, 0, 0, 71, 144, 0, 121, 122, 0, 551, 308, 441, 282, 450, 0, 221, 55, 62, 248, 72, 269,
    11, 0, 29, 0, 528, 266, 90, 0, 32, 511, 631, 254, 3, 108, 179, 0, 242, 0, 0, 150, 36, 121, 158,
    0, 4, 36, 408, 244, 112, 2, 423, 31, 399, 0, 6, 283, 30, 110, 35, 450, 23, 61, 333, 332, 2, 188,
    174, 112, 2, 2, 0, 328, 39, 2, 4, 0, 299, 4, 7, 94, 0, 28, 676, 4, 2, 43, 357, 26, 719, 143,
    108, 270, 2, 15, 721, 0, 7, 906, 1, 0, 325, 6, 422, 242, 214, 0, 153, 823, 301, 36, 53, 0, 773,
    12, 7,
]


def draw_any_mount(rng):
    mount = draw_mount(rng, WIDE_CABLES + NARROW_CABLES)
    if rng.random() < 0.3:
        low, high = rng.choice([(10, 90), (20, 20), (90, 180), (-20, 200)])
        mount["elevation"] = {"min": low, "max": high, "speed": rng.choice([0.1, 3]), "start": low}
    return mount


def draw_wanderer(rng, mount):
    """Mostly goes one way round, near the zenith, near the lowest elevation, or anywhere."""
    tolerance, lowest = mount["tolerance"], min(mount["elevation"]["min"], 80)
    bands = [(90 - 1.5 * tolerance, 90), (lowest - 1.3 * tolerance, lowest), (-10, 89)]
    bands, way = rng.sample(bands, rng.randint(1, 3)), rng.choice([-1, 1])
    samples, time, bearing = [], 1_800_000_000, rng.uniform(0, 360)
    for _ in range(rng.randint(2, 9)):
        height = rng.uniform(*rng.choice(bands))
        samples.append((time, (round(bearing % 360, 2), round(height, 2))))
        time += rng.choice([2, 30, 120, 300])
        bearing += way * rng.uniform(-40, 130)
    return samples


def seconds_lost(seed):
    rng, folder, mount = new_case(seed, draw_any_mount)
    write_pass(folder / "a", draw_wanderer(rng, mount))
    return len(run(folder, "out", ["a"]).listed)


def main():
    for seed, before in enumerate(LOST_BEFORE):
        lost = seconds_lost(seed)
        assert lost <= before, (seed, lost, before)


if __name__ == "__main__":
    main()
