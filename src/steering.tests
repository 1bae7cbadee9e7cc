import ./fixtures { Degrees, ends, mount_with, plan_from, position, sweep }
import ./routing/candidates
import ./sky { Direction }

test "a head start keeps a satellite that's a little faster than the motor" {
  mount = mount_with(0, 360, speeds: (0.9, 3))  // Over 20 s, it falls 2° behind.
  chosen = plan_from(mount, sweep(100, 120), 100)
  expect chosen.misses.is_empty()
  expect Degrees.units(ends(chosen).0.azimuth) == 100.99
}

test "a head start stops at half a turn" {
  // The satellite waits below the horizon, and then rises 300° further round within three seconds.
  hidden = List.filled(100, Direction { bearing: 0.0, height: -10.0 })
  dash = [100.0, 200.0].map(bearing => Direction { bearing, height: -10.0 })
  risen = List.filled(50, Direction { bearing: 300.0, height: 10.0 })
  (mount, pass) = (mount_with(0, 360), Pass { name: "dash", start: 0, path: hidden + dash + risen })
  way = candidates.routes(mount, pass, position(0, 0))
      .first_where(found => found.aims[0].azimuth == 0)
    else panic("there's no such route")
  expect steer(mount, pass, way)[99].azimuth == 18_000
}
