// Finds where a mount can have the signal of a satellite that its stops keep it from facing.
import ./mount { Mount, Position, is_within_travel }
import ./sky { Direction, can_face, hundredths, nearest_turn, quarter_turn, tip }

pub fn has_signal(mount: Mount, position: Position, target: Direction) -> Bool {
  sky.pointing_error(position, target) <= mount.tolerance
}

// The lowest and highest elevations that the mount has in the aim's posture.
fn elevations_for(mount: Mount, aim: Position) -> (Int, Int) {
  (low, high) = (mount.elevation.low, mount.elevation.high)
  zenith = quarter_turn.clamp(low, high)
  if aim.elevation > quarter_turn { (zenith, high) } else { (low, zenith) }
}

// Points as near to `target` as the aim's posture allows, from the nearest azimuth to the aim's.
fn closest(mount: Mount, aim: Position, target: Direction) -> Position {
  claim is_within_travel(mount, result)

  azimuth = mount.nearest(aim).azimuth
  (low, high) = elevations_for(mount, aim)
  best = nearest_turn(sky.best_elevation(azimuth, target), (low + high) / 2)
  Position { azimuth, elevation: best.clamp(low, high) }
}

// Where a dish that can't get to `aim` has the signal, if moving its elevation is enough. It only
// leaves the nearest position to the aim if it has to.
pub fn hold(mount: Mount, aim: Position, target: Direction) -> Position? {
  claim if result is some(position) {
    is_within_travel(mount, position) and has_signal(mount, position, target)
  }

  nearest = mount.nearest(aim)
  error = sky.pointing_error(nearest, target)
  if error <= mount.tolerance { return nearest }

  // Leaving the satellite's height can at best halve the error, as it does across the zenith.
  if error > 2 * mount.tolerance + 1 { return none }
  best = closest(mount, aim, target)
  if has_signal(mount, best, target) { best } else { none }
}

// The lowest and highest elevations in the aim's posture that have the signal, from the nearest
// azimuth to the aim's.
pub fn elevations_that_hold(mount: Mount, aim: Position, target: Direction) -> (Int, Int)? {
  held = try hold(mount, aim, target)
  (low, high) = elevations_for(mount, aim)
  (lowest, highest) = try sky.elevations_on_target(held, target, mount.tolerance)
  (max(low, lowest), min(high, highest))
}

// Whether any position within the mount's travel has the signal, give or take a hundredth.
pub fn can_reach(mount: Mount, target: Direction) -> Bool {
  claim if can_face(mount, target) { result }
  claim if result and not can_face(mount, target) {
    any position: Position {
      is_within_travel(mount, position) and has_signal(mount, position, target)
    }
  }

  // In each posture, the azimuth that's nearest to the bearing is the best at every elevation.
  middle = (mount.azimuth.low + mount.azimuth.high) / 2
  upright = Position { azimuth: hundredths(target.bearing), elevation: hundredths(target.height) }
  can_face(mount, target) or [upright, tip(upright)].any(facing => {
    aim = Position { ..facing, azimuth: nearest_turn(facing.azimuth, middle) }
    (mount.nearest(aim).elevation - aim.elevation).abs() <= mount.tolerance
      and has_signal(mount, closest(mount, aim, target), target)
  })
}
