// A shape is a route whose starting turn hasn't been chosen yet. This has the plain ones, which
// only face the satellite, and the turns that a shape is tried on.
import ../mount { Axis, Mount, Position }
import ../pass { Pass }
import ../route { Posture, Route, about_face, is_along, is_rewound }
import ../sky { full_turn, quarter_turn, tip }
import ../turn { bearing_at, swings_at_most }

// The shape faces the satellite in one posture, and never jumps at north.
pub spec fn is_plain(pass: Pass, shape: Route, posture: Posture) -> Bool {
  is_along(pass, shape)
    and shape.posture == posture
    and shape.crossing is none
    and swings_at_most(shape.aims, 18_000)
    and every at, aim in shape.aims {
      aim.azimuth == bearing_at(pass, at) + if posture is :tipped { 18_000 } else { 0 }
    }
}

pub spec fn are_plain_shapes(mount: Mount, pass: Pass, shapes: [Route]) -> Bool {
  if mount.elevation.high > 9000 {
    shapes.size == 2 and is_plain(pass, shapes[0], :upright) and is_plain(pass, shapes[1], :tipped)
  } else {
    shapes.size == 1 and is_plain(pass, shapes[0], :upright)
  }
}

// Follows the bearing through north without a jump, so 359° leads to 360° and 361°.
fn upright(pass: Pass) -> Route {
  claim is_plain(pass, result, :upright)

  first_bearing = pass.path.first_where(point => not point.is_zenith())?.bearing
  var azimuth = sky.hundredths(first_bearing else 0.0), aims = List<Position>()
  for at, point in pass.path {
    invariant azimuth == bearing_at(pass, at - 1)

    if not point.is_zenith() {
      azimuth = sky.nearest_turn(sky.hundredths(point.bearing), azimuth)
    }

    aims.push(Position { azimuth, elevation: sky.hundredths(point.height) })
  }

  Route { aims }
}

// The upright shape, and then the tipped one if the mount can tip. Every route is made from these.
pub fn plain_shapes(mount: Mount, pass: Pass) -> List<Route> {
  claim are_plain_shapes(mount, pass, result)

  var shapes: List<Route> = [upright(pass)]
  can_tip = mount.elevation.high > quarter_turn
  if can_tip {
    shapes.push(Route { aims: shapes[0].aims.map(tip), posture: :tipped })
  }

  shapes
}

// Through the zenith the dish can swing round either way, and perhaps only one has enough cable.
pub fn with_about_face_reversed(shape: Route) -> Route? {
  claim if result is some(other) { is_rewound(shape, other) }

  for at in 1..shape.aims.size {
    swing = shape.aims[at].azimuth - shape.aims[at - 1].azimuth
    if swing.abs() >= about_face { return shape.turned(-swing.sign(), at) }
  }

  none
}

// The index at which the mount can first face the satellite, or 0 if it never can.
pub fn rise_of(mount: Mount, pass: Pass) -> Int {
  pass.path.find_where(point => sky.can_face(mount, point)) else 0
}

// Returns the whole turns that are worth adding to `aims`, for a dish that's at `from` and can
// first face the satellite at the index `rise`. They include a start beyond a stop, where the dish
// waits for the satellite to come round.
pub fn starting_turns(axis: Axis, aims: [Position], rise: Int, from: Int) -> List<Int> {
  require 0 <= rise < aims.size and axis.has(from)

  // Each costs as much memory as the pass, so their number mustn't grow with it.
  claim result.size <= 6

  first = aims[rise].azimuth
  var widest = 0
  for aim in aims { widest = max(widest, (aim.azimuth - first).abs()) }

  // Starting further off than the pass is wide would only make the lead-in longer.
  fewest = (max(axis.low, from - widest) - first).floor_div(full_turn)
  most = (min(axis.high, from + widest) - first).ceil_div(full_turn)

  // Of those, the outermost have the most cable, and the two beside the dish are reached soonest.
  below = (from - first).floor_div(full_turn)
  var turns = [fewest, fewest + 1, below, below + 1, most - 1, most]
    .filter(turn => fewest <= turn <= most)
    .sorted()
  turns.dedup()
  turns
}
