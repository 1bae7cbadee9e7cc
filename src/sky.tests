import ./fixtures { Bearing, Percent }

type AboveHorizon = Int where 1 <= it <= 90

fn toward(bearing: F64, height: F64) -> Direction { Direction { bearing, height } }

fn error_at(azimuth: Int, elevation: Int, target: Direction) -> Int {
  pointing_error(Position { azimuth, elevation }, target)
}

test "a dish faces the same way on any turn, and when it's tipped over" {
  target = toward(30.0, 40.0)
  expect error_at(each(3000, 39_000, -33_000), 4000, target) == 0
  expect error_at(each(21_000, -15_000), 14_000, target) == 0
}

test "an error in azimuth counts for less high up" {
  expect error_at(0, 0, toward(90.0, 0.0)) == 9000
  expect error_at(0, 4500, toward(90.0, 45.0)) == 6000
  expect error_at(0, 8900, toward(180.0, 89.0)) == 200
  expect error_at(0, 9000, toward(90.0, 90.0)) == 0
}

test "an error is rounded up" {
  expect error_at(0, 1000, toward(0.0, 11.0)) == 100
  expect error_at(0, 1000, toward(0.0, 11.001)) == 101
}

test "a path crosses north and the zenith directly" {
  expect error_at(0, 0, between(toward(350.0, 0.0), toward(10.0, 0.0), 0.5)) == 0
  expect between(toward(90.0, 80.0), toward(270.0, 80.0), 0.5).is_zenith()
}

test "a path keeps to the shortest arc, at a steady rate" (
  from: (Bearing, AboveHorizon),
  to: (Bearing, AboveHorizon),
  percent: Percent,
) {
  (a, b) = (toward(F64(from.0), F64(from.1)), toward(F64(to.0), F64(to.1)))
  fraction = F64(percent) / 100.0
  point = between(a, b, fraction)
  expect (separation(a, point) - fraction * separation(a, b)).abs() < noise
  expect (separation(point, b) - (1.0 - fraction) * separation(a, b)).abs() < noise
}

test "the azimuths on target end where the error passes the tolerance" (
  bearing: Bearing,
  height: AboveHorizon,
  is_tipped: Bool,
) {
  target = toward(F64(bearing) + 0.123, F64(height) - 0.9)
  elevation = if is_tipped { 18_030 - height * 100 } else { height * 100 - 30 }
  near = Position { azimuth: 50_000, elevation }
  (low, high) = azimuths_on_target(near, target, 100) else panic("some azimuths are on target")
  expect error_at(each(low, high), elevation, target) <= 100
  expect error_at(each(low - 1, high + 1), elevation, target) > 100
}

test "the elevations on target end where the error passes the tolerance" (
  bearing: Bearing,
  height: AboveHorizon,
) {
  target = toward(F64(bearing) + 0.123, 70.0 + F64(height) / 5.0)
  near = Position { azimuth: 50_000, elevation: 9000 }
  (low, high) = elevations_on_target(near, target, 2000) else panic("some elevations are on target")
  expect error_at(50_000, each(low, high), target) <= 2000
  expect separation(toward(140.0, F64(each(low - 1, high + 1)) / 100.0), target) > 20.0
}
