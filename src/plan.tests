import ./fixtures {
  Azimuth, Bearing, Cable, Degrees, Height, mount_with, plan_from, position, sweep,
}
import ./sky { Direction }

test "a lead-in starts where the pass before ended" {
  passes = [sweep(10, 70), sweep(190, 200, start: 2000)]
  tracks = plan_passes(mount_with(0, 360), position(0, 0), passes)
  expect tracks[1].start == 1980 and tracks[1].commands[0] == position(70, 10)
}

test "passes may touch, but not share a second" {
  (mount, start) = (mount_with(0, 360), position(0, 0))
  tracks = plan_passes(mount, start, [sweep(10, 70), sweep(71, 80, start: 1061)])
  expect tracks[1].start == 1060 and tracks[1].misses.is_empty()
  expect plan_passes(mount, start, [sweep(10, 70), sweep(71, 80, start: 1060)]) fails Overlap { .. }
}

type Tilt = Int where 0 <= it <= 180
type AnySpeed = Degrees where 0.01 <= it <= 90
type AnyTolerance = Degrees where 0.01 <= it <= 90

test "any mount can be given a track for a satellite that jumps about" (
  points: [(Bearing, Height); 5],
  low: Azimuth,
  cable: Cable,
  bottom: Height,
  tilt: Tilt,
  speeds: (AnySpeed, AnySpeed),
  tolerance: AnyTolerance,
) {
  mount = mount_with(low, low + cable, bottom + tilt, bottom, speeds, tolerance)
  path = points.map(((bearing, height)) => Direction { bearing: F64(bearing), height: F64(height) })
  chosen = plan_from(mount, Pass { name: "wild", start: 0, path }, low, bottom)
  expect chosen.end() == 4 and chosen.commands.all(command => mount.has(command))
}
