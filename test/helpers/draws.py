"""Draws mounts and orbits. The figures in losses.py depend on each seed drawing just what it does
now, so don't add, remove or reorder a call of the rng."""
from math import acos, atan2, cos, degrees, hypot, radians, sin, sqrt

EARTH_KM = 6371
WIDE_CABLES = [(0, 360), (0, 450), (-180, 180), (-270, 270), (-360, 360), (10, 350)]
NARROW_CABLES = [(0, 180), (-90, 90), (10, 170), (0, 200), (45, 315)]


def draw_pass(rng, start):
    """Samples a circular orbit from horizon to horizon."""
    radius = EARTH_KM + rng.uniform(350, 900)
    rate = sqrt(398_600 / radius**3)
    peak = radians(rng.choice([rng.uniform(5, 80), rng.uniform(80, 89), rng.uniform(89, 90)]))
    offset = (acos(EARTH_KM / radius * cos(peak)) - peak) * rng.choice([-1, 1])
    half = int(acos(EARTH_KM / radius / cos(offset)) / rate)
    heading = rng.uniform(0, 360)
    samples = []
    for time in [*range(-half, half, rng.choice([1, 10, 60])), half]:
        along, middle = radius * sin(rate * time), radius * cos(rate * time)
        side, up = middle * sin(offset), middle * cos(offset) - EARTH_KM
        bearing = (heading + degrees(atan2(side, along))) % 360
        height = degrees(atan2(up, hypot(along, side)))
        samples.append((start + half + time, (round(bearing, 3), round(height, 3))))
    return samples


def draw_mount(rng, cables=WIDE_CABLES):
    def axis(travels):
        low, high = rng.choice(travels)
        speed = rng.choice([0.5, 2, 3.25, 6, 15])
        return {"min": low, "max": high, "speed": speed, "start": rng.randint(low, high)}

    return {
        "azimuth": axis(cables),
        "elevation": axis([(0, 90), (0, 90), (5, 85), (0, 180), (5, 175), (0, 120)]),
        "tolerance": rng.choice([0.1, 1, 3, 10]),
    }
