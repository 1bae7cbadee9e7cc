import ../fixtures {
  Azimuth, Speed, Sweep, arch, ends, manner, mount_with, plan_from, position, sweep, tour,
}

test "an overhead pass is kept by tipping over, where the mount allows it" {
  pass = arch(60, each(89.2, 90.0))
  chosen = plan_from(mount_with(0, 360, top: 180), pass, 0)
  expect manner(chosen) is (:upright, :tip_at_peak) and chosen.misses.is_empty()
  expect ends(chosen) == (position(60, 0), position(60, 180))

  limited = plan_from(mount_with(0, 360, top: each(90, 100)), pass, 0)
  expect manner(limited) is (:upright, none) and not limited.misses.is_empty()
}

test "a dish that can't face the rise starts on its back" {
  chosen = plan_from(mount_with(180, 300, top: 180), arch(60, 90.0), 200)
  expect manner(chosen) is (:tipped, :tip_at_peak) and chosen.misses.is_empty()
  expect ends(chosen) == (position(240, 180), position(240, 0))
}

test "tipping over for a whole pass avoids the stop" {
  chosen = plan_from(mount_with(0, 360, top: 180), sweep(270, 450), 270)
  expect manner(chosen) is (:tipped, none) and chosen.misses.is_empty()
  expect ends(chosen) == (position(90, 170), position(270, 170))
}

type UnderOneTurn = Int where 180 <= it < 360
type Graze = Int where -10 <= it <= 5
type LowDown = Int where 0 <= it <= 60

test "a pass that needs both postures costs no more than the time to go over the top" (
  low: Azimuth,
  cable: UnderOneTurn,
  sweeps: (Sweep, Graze, Sweep),
  heights: [LowDown; 3],
  speeds: (Speed, Speed),
  is_clockwise: Bool,
  starts_tipped: Bool,
) {
  mount = mount_with(low, low + cable, top: 180, speeds: (speeds.0 + 3, speeds.1 + 3))

  // The satellite comes up to the stop, and may be past it for a moment before it goes for good.
  (stop, way) = if is_clockwise { (low + cable, 1) } else { (low, -1) }
  edge = stop + if starts_tipped { 180 } else { 0 }
  corner = (edge - way * 20, F64(heights[1]))
  approach =
    tour([(edge - way * sweeps.0, F64(heights[0])), (edge + way * sweeps.1, corner.1), corner])
  departure = tour([corner, (edge + way * sweeps.2, F64(heights[2]))])
  pass = Pass { ..approach, path: approach.path + departure.path }

  grazing = approach.path.count(point => (point.bearing - F64(edge)) * F64(way) > 0.0)
  over_the_top = 18_000.ceil_div(min(mount.azimuth.speed, mount.elevation.speed))
  chosen = plan_from(mount, pass, low, 90)
  expect chosen.misses.size <= grazing + over_the_top
}

test "a satellite that grazes the stop and turns back doesn't keep the dish from tipping" {
  mount = mount_with(0, 192, top: 180, speeds: (7.2, 7.2))
  approach = tour([(25, 18.0), (-3, 0.0), (20, 0.0)])
  pass = Pass { ..approach, path: approach.path + tour([(20, 0.0), (-58, 0.0)]).path }
  chosen = plan_from(mount, pass, 0, 90)
  expect manner(chosen) is (:upright, :tip_at_stop)
    and not chosen.unwinds
    and chosen.misses.size <= 30
}
