// The routes that go the other way round at the peak, where the bearing would lead into a stop.
import ../mount { Mount }
import ../pass { Pass }
import ../route { Crossing, Route, has_no_jump, is_along, is_as_named }
import ../sky { full_turn, quarter_turn }
import ./swing { swing_at_peak }

// The swing that ends at the same bearing, from the opposite direction.
fn other_way(swing: Int) -> Int {
  if swing > 0 { swing - full_turn } else { swing + full_turn }
}

// Keeps the shape's posture, and turns against the satellite's bearing at the peak.
pub fn go_round_peak(mount: Mount, pass: Pass, peak: Int, shape: Route) -> Route {
  proved require peak == pass.peak() and is_along(pass, shape) and shape.crossing is none
  claim is_as_named(mount, pass, result) and result.posture == shape.posture
  claim result.crossing?.maneuver is :round_zenith | :unwind_at_peak

  var swing = swing_at_peak(mount.azimuth, pass, peak, shape, shape, other_way)
  axis = mount.elevation
  if sky.hundredths(pass.path[peak].height) + mount.tolerance >= quarter_turn {
    // The dish has no need to pass the zenith, so that stop isn't to blame.
    for edit aim in swing.aims { aim.elevation = aim.elevation.clamp(axis.low, axis.high) }
    return swing.join(shape, shape, :round_zenith)
  }

  // The dish has to be back at the satellite's height by the time that it has gone round.
  goal = shape.aims[swing.to].elevation
  for at in 1..swing.aims.size {
    reach = axis.speed * (swing.aims.size - at)
    swing.aims[at].elevation = swing.aims[at].elevation.clamp(goal - reach, goal + reach)
  }

  swing.join(shape, shape, :unwind_at_peak)
}

// Whether the dish can meet the satellite both before the crossing and after it. If not, it would
// wait at a stop, and have nothing to unwind from or nothing to unwind for.
fn has_cable_on_both_sides(mount: Mount, route: Route) -> Bool {
  Crossing { from, to, .. } = route.crossing else return false
  [route.aims[..from + 1], route.aims[to..]].all(side => {
    side.any(aim => (mount.nearest(aim).azimuth - aim.azimuth).abs() <= mount.tolerance)
  })
}

// The route doesn't both go the other way round and jump back a turn, where one would undo the
// other.
pub spec fn goes_back_one_way(route: Route) -> Bool {
  if route.crossing?.maneuver is :round_zenith | :unwind_at_peak { has_no_jump(route) }
}

// Once a route is on its turn, and perhaps unwound, its way round may be pointless.
pub fn is_worth_trying(mount: Mount, route: Route) -> Bool {
  match route.maneuver() {
    :round_zenith => not route.jumps()
    :unwind_at_peak => not route.jumps() and has_cable_on_both_sides(mount, route)
    :tip_at_peak | :tip_at_stop | none => true
  }
}
