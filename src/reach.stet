// Finds where a mount can have the signal of a satellite that its stops keep it from facing.
//
// A dish *faces* the satellite if it points straight at it, and *has the signal* if it's within the
// tolerance. It *leans* if it moves its elevation so as to have the signal at a stop.
// It's *blocked* if the stops lose it the signal when it doesn't lean.
import ./mount { Mount, Position, is_within_travel }
import ./sky { Direction, can_face, hundredths, nearest_turn, quarter_turn, tip }

pub fn has_signal(mount: Mount, position: Position, target: Direction) -> Bool {
  sky.pointing_error(position, target) <= mount.tolerance
}

fn facing(target: Direction) -> Position {
  Position { azimuth: hundredths(target.bearing), elevation: hundredths(target.height) }
}

// The lowest and highest elevations that the mount has in the aim's posture.
fn elevations_for(mount: Mount, aim: Position) -> (Int, Int) {
  (low, high) = (mount.elevation.low, mount.elevation.high)
  zenith = quarter_turn.clamp(low, high)
  if aim.elevation > quarter_turn { (zenith, high) } else { (low, zenith) }
}

// Points as near to `target` as the aim's posture allows, from the nearest azimuth to the aim's.
fn closest(mount: Mount, aim: Position, target: Direction) -> Position {
  claim is_within_travel(mount, result)

  azimuth = mount.nearest(aim).azimuth
  (low, high) = elevations_for(mount, aim)
  best = nearest_turn(sky.best_elevation(azimuth, target), (low + high) / 2)
  Position { azimuth, elevation: best.clamp(low, high) }
}

// Whether no elevation in the aim's posture could have the signal, from the nearest azimuth to the
// aim's. It misses some such seconds, but rules out most without the cost of trigonometry.
fn is_far_off(mount: Mount, aim: Position, target: Direction) -> Bool {
  upright = facing(target)
  ideal = if aim.elevation > quarter_turn { tip(upright) } else { upright }
  nearest = mount.nearest(Position { ..ideal, azimuth: aim.azimuth })
  aside = min((nearest_turn(nearest.azimuth, ideal.azimuth) - ideal.azimuth).abs(), quarter_turn)

  // The error in radians is at least the product of these angles' sines, and so of their shares of
  // a quarter turn. A radian is over 57°.
  across = aside * (quarter_turn - upright.elevation.abs()) * 5700 / (quarter_turn * quarter_turn)
  max(across, (nearest.elevation - ideal.elevation).abs()) > mount.tolerance + 1
}

// Where a dish that can't get to `aim` has the signal, if leaning is enough. It only leaves the
// nearest position to the aim if it has to.
pub fn lean(mount: Mount, aim: Position, target: Direction) -> Position? {
  claim if result is some(position) {
    is_within_travel(mount, position) and has_signal(mount, position, target)
  }

  if is_far_off(mount, aim, target) { return none }
  nearest = mount.nearest(aim)
  if has_signal(mount, nearest, target) { return nearest }
  best = closest(mount, aim, target)
  if has_signal(mount, best, target) { best } else { none }
}

// The lowest and highest elevations in the aim's posture that have the signal, from the nearest
// azimuth to the aim's.
pub fn elevations_to_lean_to(mount: Mount, aim: Position, target: Direction) -> (Int, Int)? {
  leaning = try lean(mount, aim, target)
  (low, high) = elevations_for(mount, aim)
  (lowest, highest) = try sky.elevations_on_target(leaning, target, mount.tolerance)
  (max(low, lowest), min(high, highest))
}

// Whether any position within the mount's travel has the signal, give or take a hundredth.
pub fn can_reach(mount: Mount, target: Direction) -> Bool {
  claim if can_face(mount, target) { result }
  claim if result and not can_face(mount, target) {
    any position: Position {
      is_within_travel(mount, position) and has_signal(mount, position, target)
    }
  }

  // In each posture, the azimuth that's nearest to the bearing is the best at every elevation.
  middle = (mount.azimuth.low + mount.azimuth.high) / 2
  upright = facing(target)
  can_face(mount, target) or [upright, tip(upright)].any(aim => {
    lean(mount, Position { ..aim, azimuth: nearest_turn(aim.azimuth, middle) }, target) is not none
  })
}

// For claims, whose proofs are quicker if they don't look inside `can_reach`.
pub spec fn is_in_reach(mount: Mount, target: Direction) -> Bool {
  opaque
  can_reach(mount, target)
}
