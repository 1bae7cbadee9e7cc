// Lists the ways that a mount could go about a pass, before its speed is taken into account.
import ./mount { Axis, Mount, Position }
import ./pass { Pass }
import ./sky { faces, full_turn, half_turn, quarter_turn, tip }

// From the most preferred to the least.
pub table Posture | words: Str {
  upright         | "upright"
  tipped          | "tipped over backward"
  tips_over       | "tips over backward at the peak"
  rights_itself   | "tipped over backward until the peak"
}

// `aims` has where the dish should ideally be in each second, which may be beyond a stop.
// Where the route unwinds, they jump back by a whole turn.
// Between the two indexes in `crossing`, they go over the top from one posture to the other.
pub data Route { aims: List<Position>, posture: Posture = :upright, crossing: (Int, Int)? = none }

pub fn Route.is_crossing(self, at: Int) -> Bool {
  @crossing is some((from, to)) and from < at <= to
}

// A bearing only changes by this much in a second when the satellite goes through the zenith.
const about_face = 17_000

// An about-face can be made either way round, so only a wider swing than this is an unwinding.
const widest_swing = full_turn - about_face

// Whether the aims go back a turn, in the second before `at` or since they began to cross over.
pub fn Route.is_unwinding(self, at: Int) -> Bool {
  claim result == unwinds_at(self, at)

  departure = if @crossing is some((from, to)) and from < at <= to { from } else { at - 1 }
  at > 0
    and ((@aims[at].azimuth - @aims[at - 1].azimuth).abs() > widest_swing
      or (@aims[at].azimuth - @aims[departure].azimuth).abs() > widest_swing)
}

pub fn Route.unwinds(self) -> Bool {
  claim result == not is_unbroken(self)

  for at in 1..@aims.size {
    if @is_unwinding(at) { return true }
  }

  false
}

// The aims swing by more than 190°, in one second or in the course of a crossing.
pub spec fn unwinds_at(route: Route, at: Int) -> Bool {
  0 < at < route.aims.size
    and ((route.aims[at].azimuth - route.aims[at - 1].azimuth).abs() > 19_000
      or route.crossing is some((from, to))
        and 0 <= from < at <= to
        and (route.aims[at].azimuth - route.aims[from].azimuth).abs() > 19_000)
}

pub spec fn is_unbroken(route: Route) -> Bool {
  every at in 1..route.aims.size { not unwinds_at(route, at) }
}

// Unless the route unwinds anyway, each goal is on the same turn as its aim.
pub spec fn stays_near(route: Route, goals: [Position]) -> Bool {
  goals.size == route.aims.size
    and if is_unbroken(route) {
      every at, aim in route.aims { (goals[at].azimuth - aim.azimuth).abs() <= 18_000 }
    }
}

// Except while they go over the top, the aims face the satellite in the posture that's named.
pub spec fn is_along(pass: Pass, route: Route) -> Bool {
  starts_tipped = route.posture is :tipped | :rights_itself
  (from, to) = route.crossing else (pass.path.size, pass.path.size)
  route.aims.size == pass.path.size
    and (route.crossing is none) == (route.posture is :upright | :tipped)
    and (route.crossing is none or 0 <= from <= to < pass.path.size)
    and every at in 0..pass.path.size {
      from <= at < to or faces(route.aims[at], pass.path[at], starts_tipped == (at < from))
    }
}

// Follows the bearing through north without a jump, so 359° leads to 360° and 361°.
fn upright(pass: Pass) -> Route {
  claim is_along(pass, result) and result.posture is :upright

  first_bearing = pass.path.first_where(point => not point.is_zenith())?.bearing
  var azimuth = sky.hundredths(first_bearing else 0.0), aims = List<Position>()
  for point in pass.path {
    if not point.is_zenith() {
      azimuth = sky.nearest_turn(sky.hundredths(point.bearing), azimuth)
    }

    aims.push(Position { azimuth, elevation: sky.hundredths(point.height) })
  }

  Route { aims }
}

// Changes from one route to the other around the peak, in as few seconds as the azimuth motor
// allows. For an overhead pass the two azimuths are nearly the same, so the dish hardly turns.
fn cross_over(pass: Pass, before: Route, after: Route, speed: Int, posture: Posture) -> Route {
  proved require is_along(pass, before) and is_along(pass, after)
  proved require (before.posture, after.posture, posture) is (:upright, :tipped, :tips_over)
    | (:tipped, :upright, :rights_itself)
  claim is_along(pass, result)

  peak = pass.path.find_max_by(point => point.height) else panic("a pass is never empty")
  last = pass.path.size - 1
  var from = peak, to = peak, swing = half_turn
  while swing.abs() > speed * (to - from) and to - from < last {
    (from, to) = (max(from - 1, 0), min(to + 1, last))
    swing = sky.nearest_turn(after.aims[to].azimuth - before.aims[from].azimuth, 0)
  }

  departure = before.aims[from].azimuth
  var aims = copy before.aims[..from]
  for at in from..to {
    azimuth = departure + swing * (at - from) / (to - from)
    aims.push(Position { azimuth, elevation: sky.best_elevation(azimuth, pass.path[at]) })
  }

  turns = (departure + swing - after.aims[to].azimuth) / full_turn
  aims.extend(after.turned(turns).aims[to..])
  Route { aims, posture, crossing: (from, to) }
}

// The two differ only by whole turns.
spec fn is_rewound(route: Route, other: Route) -> Bool {
  other.posture == route.posture
    and other.crossing == route.crossing
    and other.aims.size == route.aims.size
    and every at, aim in route.aims {
      other.aims[at].elevation == aim.elevation
        and (other.aims[at].azimuth - aim.azimuth).floor_mod(36_000) == 0
    }
}

fn Route.turned(take self, turns: Int, from_index: Int = 0) -> Route {
  claim is_rewound(old self, result)
  claim every at, aim in result.aims {
    aim.azimuth == old @aims[at].azimuth + if at < from_index { 0 } else { turns * 36_000 }
  }

  for edit aim in @aims[from_index..] { aim.azimuth += turns * full_turn }
  self
}

// Through the zenith the dish can swing round either way, and perhaps only one has enough cable.
fn Route.other_way_round(self) -> Route? {
  claim if result is some(other) { is_rewound(self, other) }

  for at in 1..@aims.size {
    swing = @aims[at].azimuth - @aims[at - 1].azimuth
    if swing.abs() >= about_face { return @turned(-swing.sign(), at) }
  }

  none
}

// Goes back a turn whenever the cable has run out, the signal is about to be lost, and the turn
// before can reach the satellite. It's none if that never happens.
fn Route.unwound(take self, mount: Mount) -> Route? {
  claim if result is some(other) { is_rewound(old self, other) }

  axis = mount.azimuth
  var shift = 0, has_begun = false, has_gone_back = false
  for at in 0..@aims.size {
    azimuth = @aims[at].azimuth + shift
    overrun = azimuth - azimuth.clamp(axis.low, axis.high)
    back = -overrun.sign() * full_turn
    if has_begun and overrun.abs() > mount.tolerance and axis.has(azimuth + back) {
      shift += back
      has_gone_back = true
    }

    has_begun = has_begun or overrun.abs() <= mount.tolerance
    @aims[at].azimuth += shift
  }

  if has_gone_back { self } else { none }
}

spec fn fits_cable(axis: Axis, aims: [Position], turns: Int) -> Bool {
  every aim in aims { axis.low <= aim.azimuth + turns * 36_000 <= axis.high }
}

// Returns the fewest and the most whole turns that are worth adding to `aims`, for a dish that's at
// `from`. They include a start beyond a stop, where the dish waits for the satellite to come round.
fn starting_turns(axis: Axis, aims: [Position], from: Int) -> (Int, Int) {
  require aims.size > 0 and axis.has(from)
  claim result.0 <= result.1

  // If any turn has enough cable for the whole pass, so has one of these.
  claim every turns: Int {
    if fits_cable(axis, aims, turns) { fits_cable(axis, aims, min(max(turns, result.0), result.1)) }
  }

  first = aims[0].azimuth
  var widest = 0
  for aim in aims { widest = max(widest, (aim.azimuth - first).abs()) }

  // Starting further off than the pass is wide would only make the lead-in longer.
  lowest = max(axis.low, from - widest)
  highest = min(axis.high, from + widest)
  ((lowest - first).floor_div(full_turn), (highest - first).ceil_div(full_turn))
}

// The routes that differ in more than their starting turn.
fn shapes(mount: Mount, pass: Pass) -> List<Route> {
  claim every shape in result { is_along(pass, shape) }

  can_tip = mount.elevation.high > quarter_turn
  forward = upright(pass)
  backward = Route { aims: forward.aims.map(tip), posture: :tipped }
  var found: List<Route> = if can_tip { [forward, backward] } else { [forward] }
  found += found.filter_map(shape => shape.other_way_round())
  if can_tip {
    found.push(cross_over(pass, forward, backward, mount.azimuth.speed, :tips_over))
    found.push(cross_over(pass, backward, forward, mount.azimuth.speed, :rights_itself))
  }

  found
}

pub fn routes(mount: Mount, pass: Pass, from: Position) -> List<Route> {
  claim every route in result { is_along(pass, route) }

  var found = List<Route>()
  for shape in shapes(mount, pass) {
    (fewest, most) = starting_turns(mount.azimuth, shape.aims, from.azimuth)
    for turns in fewest..=most {
      route = shape.turned(turns)
      unwound = route.unwound(mount)
      found.push(route)
      if unwound is some(other) { found.push(other) }
    }
  }

  found
}
