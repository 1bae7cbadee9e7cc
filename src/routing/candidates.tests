import ../fixtures { arch, mount_with, position, sweep }

// Each route's first and last azimuths in degrees, and how often it unwinds. It leaves out those
// that unwind at the peak.
fn outlines(mount: Mount, pass: Pass, from: Int = 180) -> List<(Int, Int, Int)> {
  routes(mount, pass, position(from, 0))
    .filter(route => route.maneuver() is not :unwind_at_peak)
    .map(
      route => (
        route.aims[0].azimuth / 100,
        route.aims[route.aims.size - 1].azimuth / 100,
        List.filled_by(route.aims.size, at => route.is_unwinding(at)).count(jumps => jumps),
      )
    )
}

test "a pass across the stop can be met there, left there or unwound" {
  expect outlines(mount_with(0, 360), sweep(300, 420))
    == [(-60, 60, 0), (300, 420, 0), (300, 60, 1)]
  expect outlines(mount_with(0, 360), sweep(420, 300))
    == [(60, -60, 0), (60, 300, 1), (420, 300, 0)]
}

test "a pass that circles twice unwinds twice" {
  expect outlines(mount_with(0, 360), sweep(10, 800)).has((10, 80, 2))
}

test "a pass that only grazes the stop isn't unwound" {
  expect outlines(mount_with(0, 360), sweep(300, 361)) == [(-60, 1, 0), (300, 361, 0)]
}

test "a pass through the zenith can swing either way" {
  found = outlines(mount_with(0, 450), arch(260, 90.0))
  expect found.has((260, 440, 0)) and found.has((260, 80, 0))
}

test "a mount with endless travel tries only the nearby turns" {
  expect outlines(mount_with(-9_000_000, 9_000_000), sweep(10, 50)) == [(10, 50, 0), (370, 410, 0)]
}

test "a pass that circles a hundred times isn't tried on hundreds of turns" {
  mount = mount_with(each(-9_000_000, 0), 9_000_000)
  expect routes(mount, sweep(36_000, 0), position(180, 0)).size < 20
}

test "an unwinding at the peak needs cable both before it and after" {
  (rise, expected) = each((300, 1), (100, 0))
  found = routes(mount_with(0, 360), arch(rise, 80.0), position(180, 0))
  expect found.count(route => route.maneuver() is :unwind_at_peak) == expected
}
