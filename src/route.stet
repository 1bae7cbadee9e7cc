// Lists the ways that a mount could go about a pass, before its speed is taken into account.
import ./mount { Axis, Mount, Position }
import ./pass { Pass }
import ./sky { full_turn }

// `aims` has where the dish should ideally be in each second, which may be beyond a stop.
// At each index in `unwinds_at`, they jump back by a whole turn.
pub data Route { aims: List<Position>, unwinds_at: List<Int> = [] }

// A bearing only changes by this much in a second when the satellite goes through the zenith.
const about_face = 17_000

// Follows the bearing through north without a jump, so 359° leads to 360° and 361°.
fn upright(pass: Pass) -> Route {
  first_bearing = pass.path.first_where(point => not point.is_zenith())?.bearing
  var azimuth = sky.hundredths(first_bearing else 0.0), aims = List<Position>()
  for point in pass.path {
    if not point.is_zenith() {
      azimuth = sky.nearest_turn(sky.hundredths(point.bearing), azimuth)
    }

    aims.push(Position { azimuth, elevation: sky.hundredths(point.height) })
  }

  Route { aims }
}

fn Route.turned(take self, turns: Int, from_index: Int = 0) -> Route {
  for edit aim in @aims[from_index..] { aim.azimuth += turns * full_turn }
  self
}

// Through the zenith the dish can swing round either way, and perhaps only one has enough cable.
fn Route.other_way_round(self) -> Route? {
  for at in 1..@aims.size {
    swing = @aims[at].azimuth - @aims[at - 1].azimuth
    if swing.abs() >= about_face { return @turned(-swing.sign(), at) }
  }

  none
}

// Goes back a turn whenever the cable has run out, the signal is about to be lost, and the turn
// before can reach the satellite.
fn Route.unwound(take self, mount: Mount) -> Route {
  axis = mount.azimuth
  var shift = 0, has_begun = false
  for at in 0..@aims.size {
    azimuth = @aims[at].azimuth + shift
    overrun = azimuth - azimuth.clamp(axis.low, axis.high)
    back = -overrun.sign() * full_turn
    if has_begun and overrun.abs() > mount.tolerance and axis.has(azimuth + back) {
      shift += back
      @unwinds_at.push(at)
    }

    has_begun = has_begun or overrun.abs() <= mount.tolerance
    @aims[at].azimuth += shift
  }

  self
}

spec fn fits_cable(axis: Axis, aims: [Position], turns: Int) -> Bool {
  every aim in aims { axis.low <= aim.azimuth + turns * 36_000 <= axis.high }
}

// Returns the fewest and the most whole turns that are worth adding to `aims`, for a dish that's at
// `from`. They include a start beyond a stop, where the dish waits for the satellite to come round.
fn starting_turns(axis: Axis, aims: [Position], from: Int) -> (Int, Int) {
  require aims.size > 0 and axis.has(from)
  claim result.0 <= result.1

  // If any turn has enough cable for the whole pass, so has one of these.
  claim every turns: Int {
    if fits_cable(axis, aims, turns) { fits_cable(axis, aims, min(max(turns, result.0), result.1)) }
  }

  first = aims[0].azimuth
  var widest = 0
  for aim in aims { widest = max(widest, (aim.azimuth - first).abs()) }

  // Starting further off than the pass is wide would only make the lead-in longer.
  lowest = max(axis.low, from - widest)
  highest = min(axis.high, from + widest)
  ((lowest - first).floor_div(full_turn), (highest - first).ceil_div(full_turn))
}

pub fn routes(mount: Mount, pass: Pass, from: Position) -> List<Route> {
  var shapes: List<Route> = [upright(pass)], found = List<Route>()
  shapes += shapes.filter_map(shape => shape.other_way_round())
  for shape in shapes {
    (fewest, most) = starting_turns(mount.azimuth, shape.aims, from.azimuth)
    for turns in fewest..=most {
      route = shape.turned(turns)
      unwound = route.unwound(mount)
      found.push(route)
      if not unwound.unwinds_at.is_empty() { found.push(unwound) }
    }
  }

  found
}
