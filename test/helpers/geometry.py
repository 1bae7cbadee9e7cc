"""Geometry on the sky, in degrees. It's written separately from the program's, to check that."""
from math import atan2, cos, degrees, hypot, radians, sin


def course(a, b):
    """The distance and first heading from a to b, in radians, by the navigators' formulas."""
    turn, low, high = radians(b[0] - a[0]), radians(a[1]), radians(b[1])
    across = cos(high) * sin(turn)
    along = cos(low) * sin(high) - sin(low) * cos(high) * cos(turn)
    ahead = sin(low) * sin(high) + cos(low) * cos(high) * cos(turn)
    return atan2(hypot(across, along), ahead), atan2(across, along)


def interpolate(samples):
    path = {}
    for (start, a), (end, b) in zip(samples, samples[1:]):
        distance, heading = course(a, b)
        for second in range(start, end + 1):
            gone, low = distance * (second - start) / (end - start), radians(a[1])
            up = sin(low) * cos(gone) + cos(low) * sin(gone) * cos(heading)
            out = cos(low) * cos(gone) - sin(low) * sin(gone) * cos(heading)
            side = sin(gone) * sin(heading)
            path[second] = (a[0] + degrees(atan2(side, out)), degrees(atan2(up, hypot(side, out))))
    return path


def unbroken_bearings(path):
    """Each second's bearing, with no jump at north."""
    bearings = []
    for bearing, _ in path.values():
        last = bearings[-1] if bearings else bearing
        bearings.append(last + (bearing - last + 180) % 360 - 180)
    return bearings


def has_enough_travel(mount, path):
    """Whether some turn, upright or tipped, can face every point of the path without unwinding."""
    bearings = unbroken_bearings(path)
    heights = [height for _, height in path.values()]

    def fits(name, angles):
        return mount[name]["min"] <= min(angles) and max(angles) <= mount[name]["max"]

    return any(
        fits("azimuth", [bearing + 180 * halves for bearing in bearings])
        and fits("elevation", [180 - height if halves % 2 else height for height in heights])
        for halves in range(-5, 6)
    )


def least_error(mount, target):
    """The least angle between the target and any position within the mount's travel."""

    def choices(name, ideals):
        low, high = mount[name]["min"], mount[name]["max"]
        turned = [low + (angle - low) % 360 for angle in ideals]
        return [low, high] + [angle for angle in turned if angle <= high]

    bearing, height = target
    errors = []
    for azimuth in choices("azimuth", [bearing, bearing + 180]):
        ahead = cos(radians(height)) * cos(radians(bearing - azimuth))
        for elevation in choices("elevation", [degrees(atan2(sin(radians(height)), ahead))]):
            errors.append(degrees(course((azimuth, elevation), target)[0]))
    return min(errors)
