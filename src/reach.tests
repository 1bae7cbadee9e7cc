import ./fixtures {
  Azimuth, Bearing, Cable, Degrees, Height, ShortCable, Sweep, WideTolerance, mount_with, plan_from,
  position, sweep, tour,
}
import ./mount { Axis }
import ./pass { Pass }
import ./plan { options_for }
import ./track { Rest }

// The least error of any position in whole degrees, which is under 0.72° more than the least of
// all.
fn least_error(mount: Mount, target: Direction) -> Int {
  var least = 18_000
  for azimuth in mount.azimuth.low..=mount.azimuth.high by 100 {
    for elevation in mount.elevation.low..=mount.elevation.high by 100 {
      least = min(least, sky.pointing_error(Position { azimuth, elevation }, target))
    }
  }

  least
}

type Elevation = Int where -90 <= it <= 270

test "a second is out of reach just when no position has the signal" (
  low: Azimuth,
  cable: ShortCable,
  elevations: (Elevation, Elevation),
  point: (Bearing, Height),
) {
  (bottom, top) = (min(elevations.0, elevations.1), max(elevations.0, elevations.1))
  var mount = mount_with(low, low + cable, top, bottom)
  target = Direction { bearing: F64(point.0) * 0.999, height: F64(point.1) * 0.999 }
  least = least_error(mount, target)
  pass = Pass { name: "point", start: 0, path: [target] }

  // These tolerances are in hundredths, on either side of the true least error.
  for tolerance in [least + 1, least - 73].filter(angle => 1 <= angle <= 9000) {
    mount.tolerance = tolerance
    for option in options_for(mount, pass, Rest { position: position(low, bottom) }) {
      expect option.misses.any(miss => miss.cause is :out_of_reach) == (tolerance < least)
    }
  }
}

type HighUp = Int where 30 <= it <= 89

test "no second is lost at a cable stop if another elevation has the signal there" (
  corners: [(Azimuth, HighUp); 3],
  cable: ShortCable,
  tolerance: WideTolerance,
  is_tipped: Bool,
) {
  mount =
    mount_with(0, cable, speeds: (6, 90), tolerance: Degrees(2 * tolerance), is_tipped: is_tipped)
  pass = tour(corners.map(((bearing, height)) => (bearing, F64(height))))
  chosen = plan_from(mount, pass, mount.azimuth.low / 100, 90)
  for miss in chosen.misses.filter(found => found.cause is :at_stop) {
    stop = chosen.commands[miss.second - chosen.start].azimuth
    if stop != mount.azimuth.low and stop != mount.azimuth.high { continue }
    waiting = Mount { ..mount, azimuth: Axis { low: stop, high: stop, speed: 1 } }
    expect least_error(waiting, pass.path[miss.second]) >= mount.tolerance
  }
}

// A sweep that's `offset` degrees outside the elevation's travel, but within the tolerance. The
// satellite gets there after `laps` turns far below the horizon.
fn near_miss(low: Int, high: Int, first: Int, last: Int, offset: Int, laps: Int) -> (Mount, Pass) {
  mount = mount_with(low, high, 10 + offset, 10 + offset, tolerance: Degrees(offset.abs() + 1))
  var pass = sweep(first + laps * 360 * if first < last { -1 } else { 1 }, last)
  for edit point in pass.path[..laps * 360] { point.height = -60.0 }
  (mount, pass)
}

type Offset = Int where -10 <= it <= 10
type Laps = Int where 0 <= it <= 3

test "a satellite that's only within the tolerance is followed on a turn that has the cable" (
  first: Azimuth,
  last: Azimuth,
  spare: (Cable, Cable),
  offset: Offset,
  laps: Laps,
) {
  (low, high) = (min(first, last) - spare.0, max(first, last) + spare.1)
  (mount, pass) = near_miss(low, high, first, last, offset, laps)
  chosen = plan_from(mount, pass, low, 10 + offset)
  expect not chosen.unwinds and chosen.misses.size == laps * 360
}

test "a near miss that crosses the stop costs no more than the time for a turn" (
  before: Sweep,
  after: Sweep,
  offset: Offset,
  is_clockwise: Bool,
) {
  (first, last) = if is_clockwise { (-before, after) } else { (before, -after) }
  (mount, pass) = near_miss(0, 360, first, last, offset, 0)
  expect plan_from(mount, pass, 180, 10 + offset).misses.size <= 60
}
