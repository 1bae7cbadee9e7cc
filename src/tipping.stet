// The routes that change posture where the cable runs out.
part of route

// The aim has to face the satellite.
fn can_hold(mount: Mount, aim: Position, target: Direction) -> Bool {
  mount.has(aim) or hold(mount, aim, target) is not none
}

// About when a dish that leaves at the index `from` can join `after`, which moves on meanwhile.
fn likely_arrival(mount: Mount, departure: Position, from: Int, after: [Position]) -> Int {
  first_guess = min(from + mount.seconds_to_move(departure, after[from]), after.size - 1)
  from + max(mount.seconds_to_move(departure, after[first_guess]), 1)
}

// The index from which changing to `after` saves the most seconds, if any could. In the next
// second, `before` is past the low stop if `side` is -1, or the high one if it's 1.
fn best_departure(mount: Mount, pass: Pass, before: Route, after: Route, side: Int) -> Int? {
  require before.aims.size == after.aims.size == pass.path.size
  claim if result is some(from) { 0 <= from < pass.path.size - 1 }

  // Until it has had the signal, the dish might as well have begun in the other posture.
  var met = 0
  while met < pass.path.size and not can_hold(mount, before.aims[met], pass.path[met]) { met += 1 }

  // These count the seconds that each route can hold, from an index to the end.
  var staying = 0, changing = List.filled(pass.path.size + 1, 0)
  var most = Int.min_value(), best: Int? = none
  for at in reverse met + 1..pass.path.size {
    (aim, target) = (before.aims[at], pass.path[at])
    if can_hold(mount, aim, target) { staying += 1 }
    changing[at] = changing[at + 1] + if can_hold(mount, after.aims[at], target) { 1 } else { 0 }
    is_past_stop = (aim.azimuth - mount.nearest(aim).azimuth).sign() == side
    if not is_past_stop or changing[at] <= staying { continue }

    arrival = likely_arrival(mount, mount.nearest(before.aims[at - 1]), at - 1, after.aims)
    saved = changing[min(arrival, pass.path.size)] - staying
    if saved >= most { (most, best) = (saved, at - 1) }
  }

  best
}

// Goes over the top from the index `from`, in as few seconds as both motors allow.
fn cross_from(
  mount: Mount,
  pass: Pass,
  from: Int,
  before: Route,
  after: Route,
  posture: Posture,
) -> Route {
  require 0 <= from < pass.path.size - 1
  proved require is_along(pass, before) and is_along(pass, after)
  proved require (before.posture, after.posture, posture) is (:upright, :tipped, :tips_at_stop)
    | (:tipped, :upright, :rights_at_stop)
  claim is_along(pass, result) and result.posture == posture and not result.unwinds_at_peak

  departure = mount.nearest(before.aims[from])
  var to = from + 1
  while to < pass.path.size - 1 and mount.seconds_to_move(departure, after.aims[to]) > to - from {
    to += 1
  }

  // These aims keep within the stops, which aren't to blame for the seconds that they lose.
  arrival = mount.nearest(after.aims[to])
  var aims = copy before.aims[..from + 1]
  for at in from + 1..to {
    azimuth = departure.azimuth + (arrival.azimuth - departure.azimuth) * (at - from) / (to - from)
    reach = mount.elevation.speed * (to - at)
    elevation = sky.best_elevation(azimuth, pass.path[at])
      .clamp(arrival.elevation - reach, arrival.elevation + reach)
    aims.push(mount.nearest(Position { azimuth, elevation }))
  }

  aims.extend(after.aims[to..])
  Route { aims, posture, crossing: (from, to) }
}

// The routes that follow `shape` until the cable runs out, and then `other`, half a turn back.
fn crossings_at_stop(
  mount: Mount,
  pass: Pass,
  from: Position,
  shape: Route,
  other: Route,
  posture: Posture,
) -> List<Route> {
  proved require is_along(pass, shape) and is_along(pass, other)
  proved require (shape.posture, other.posture, posture) is (:upright, :tipped, :tips_at_stop)
    | (:tipped, :upright, :rights_at_stop)
  claim every route in result {
    is_along(pass, route) and route.posture == posture and is_unbroken(route)
  }

  var found = List<Route>()
  for turns in starting_turns(mount.azimuth, shape.aims, rise_of(mount, pass), from.azimuth) {
    before = (copy shape).turned(turns)
    for side in [-1, 1] {
      shift = before.aims[0].azimuth - side * half_turn - other.aims[0].azimuth
      after = (copy other).turned(shift / full_turn)
      departure = best_departure(mount, pass, before, after, side) else continue
      route = cross_from(mount, pass, departure, before, after, posture)
      if not route.unwinds() { found.push(route) }
    }
  }

  found
}

// With less than a turn of cable, unwinding can't get back to a bearing, but the other posture may.
fn tips_at_stops(mount: Mount, pass: Pass, plain: [Route], from: Position) -> List<Route> {
  proved require are_plain_shapes(mount, pass, plain)
  claim every route in result { is_as_named(mount, pass, route) and has_no_jump(route) }

  [forward, backward] = plain else return []
  if mount.azimuth.high - mount.azimuth.low >= full_turn { return [] }
  crossings_at_stop(mount, pass, from, forward, backward, :tips_at_stop)
    + crossings_at_stop(mount, pass, from, backward, forward, :rights_at_stop)
}
