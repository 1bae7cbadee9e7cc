import ../fixtures {
  Bearing, Degrees, Percent, WideTolerance, ends, mount_with, plan_from, position, sweep, tour,
}

test "if no turn has enough cable, the dish unwinds only where that saves signal" {
  mount = mount_with(0, 360)
  expect plan_from(mount, sweep(270, 450), 180).unwinds
  expect ends(plan_from(mount, sweep(270, 370), 180)) == (position(270, 10), position(360, 10))
  expect ends(plan_from(mount, sweep(350, 450), 180)) == (position(0, 10), position(90, 10))
}

type Loop = Int where -1500 <= it <= 1500
type ElevationSpeed = Degrees where 0.25 <= it <= 3

test "loops within the tolerance of the zenith lose nothing, whenever they come" (
  bearing: Bearing,
  loops: [Loop; 3],
  tolerance: WideTolerance,
  inside: Percent,
  speed: ElevationSpeed,
  is_tipped: Bool,
) {
  // The satellite comes down twice, on the same turn.
  top = 90.0 - F64(tolerance) * (0.5 + F64(inside) * 0.0049)
  dip: List<(Int, F64)> = [(bearing, top), (bearing, 60.0), (bearing, top)]
  far: List<(Int, F64)> = loops.map(swing => (bearing + swing, top))
  mount =
    mount_with(0, 360, speeds: (6, speed), tolerance: Degrees(tolerance), is_tipped: is_tipped)
  pass = tour(far[0..1] + dip + far[1..2] + dip + far[2..3])
  chosen = plan_from(mount, pass, 180, 90)
  expect not chosen.unwinds and chosen.misses.size == 0
}

test "a dish that has to unwind later doesn't also unwind for a loop" (
  swing: Loop,
  is_tipped: Bool,
) {
  pass =
    tour([(300, 20.0), (300, 87.5), (300 + swing, 87.5), (300, 87.5), (300, 20.0), (540, 20.0)])
  mount = mount_with(0, 360, tolerance: 3, is_tipped: is_tipped)
  chosen = plan_from(mount, pass, 180, 90)
  expect chosen.unwinds and chosen.misses.all(miss => miss.second > pass.end() - 120)
}
