// The routes that change posture, at the peak or where the cable runs out.
import ../mount { Mount, Position }
import ../pass { Pass }
import ../reach { lean }
import ../route { Crossing, Route, has_no_jump, is_along, is_as_named, is_unbroken }
import ../sky { Direction, full_turn, half_turn }
import ./shape { are_plain_shapes, rise_of, starting_turns }
import ./swing { swing_at_peak }

// The two shapes face the satellite for the whole pass, each in its own posture.
spec fn are_opposite_postures(pass: Pass, one: Route, other: Route) -> Bool {
  is_along(pass, one)
    and is_along(pass, other)
    and one.crossing is none
    and other.crossing is none
    and one.posture != other.posture
}

// For an overhead pass, the two shapes have nearly the same azimuth, so the dish hardly turns.
pub fn tip_at_peak(mount: Mount, pass: Pass, peak: Int, before: Route, after: Route) -> Route {
  require 0 <= peak < pass.path.size
  proved require are_opposite_postures(pass, before, after)
  claim is_along(pass, result) and result.posture == before.posture
  claim result.crossing is some(Crossing { maneuver: :tip_at_peak, from, to })
    and from <= peak <= to

  swing =
    swing_at_peak(mount.azimuth, pass, peak, before, after, change => sky.nearest_turn(change, 0))
  swing.join(before, after, :tip_at_peak)
}

// The aim has to face the satellite. The dish may lean.
fn can_have_signal(mount: Mount, aim: Position, target: Direction) -> Bool {
  mount.has(aim) or lean(mount, aim, target) is not none
}

// About when a dish that leaves at the index `from` can join `after`, which moves on meanwhile.
fn likely_arrival(mount: Mount, departure: Position, from: Int, after: [Position]) -> Int {
  first_guess = min(from + mount.seconds_to_move(departure, after[from]), after.size - 1)
  from + max(mount.seconds_to_move(departure, after[first_guess]), 1)
}

// The index from which changing to `after` saves the most seconds, if any could. In the next
// second, `before` is past the low stop if `side` is -1, or the high one if it's 1.
fn best_departure(mount: Mount, pass: Pass, before: Route, after: Route, side: Int) -> Int? {
  require before.aims.size == after.aims.size == pass.path.size
  claim if result is some(from) { 0 <= from < pass.path.size - 1 }

  // Until it has had the signal, the dish might as well have begun in the other posture.
  var met = 0
  while met < pass.path.size and not can_have_signal(mount, before.aims[met], pass.path[met]) {
    met += 1
  }

  // These count the seconds in which each route can have the signal, from an index to the end.
  var staying = 0, changing = List.filled(pass.path.size + 1, 0)
  var most = Int.min_value(), best: Int? = none
  for at in reverse met + 1..pass.path.size {
    (aim, target) = (before.aims[at], pass.path[at])
    if can_have_signal(mount, aim, target) { staying += 1 }
    changing[at] = changing[at + 1]
      + if can_have_signal(mount, after.aims[at], target) { 1 } else { 0 }
    is_past_stop = (aim.azimuth - mount.nearest(aim).azimuth).sign() == side
    if not is_past_stop or changing[at] <= staying { continue }

    arrival = likely_arrival(mount, mount.nearest(before.aims[at - 1]), at - 1, after.aims)
    saved = changing[min(arrival, pass.path.size)] - staying
    if saved >= most { (most, best) = (saved, at - 1) }
  }

  best
}

// Goes over the top from the index `from`, in as few seconds as both motors allow.
fn tip_at_stop(mount: Mount, pass: Pass, from: Int, before: Route, after: Route) -> Route {
  require 0 <= from < pass.path.size - 1
  proved require are_opposite_postures(pass, before, after)
  claim is_along(pass, result) and result.posture == before.posture
  claim result.crossing?.maneuver is :tip_at_stop

  departure = mount.nearest(before.aims[from])
  var to = from + 1
  while to < pass.path.size - 1 and mount.seconds_to_move(departure, after.aims[to]) > to - from {
    to += 1
  }

  // These aims keep within the stops, which aren't to blame for the seconds that they lose.
  arrival = mount.nearest(after.aims[to])
  var aims = copy before.aims[..from + 1]
  for at in from + 1..to {
    azimuth = departure.azimuth + (arrival.azimuth - departure.azimuth) * (at - from) / (to - from)
    reach = mount.elevation.speed * (to - at)
    elevation = sky.best_elevation(azimuth, pass.path[at])
      .clamp(arrival.elevation - reach, arrival.elevation + reach)
    aims.push(mount.nearest(Position { azimuth, elevation }))
  }

  aims.extend(after.aims[to..])
  Route { aims, posture: before.posture, crossing: Crossing { maneuver: :tip_at_stop, from, to } }
}

// The routes that follow `shape` until the cable runs out, and then `other`, half a turn back.
fn best_tip_on_each_turn(
  mount: Mount,
  pass: Pass,
  from: Position,
  shape: Route,
  other: Route,
) -> List<Route> {
  proved require are_opposite_postures(pass, shape, other)
  claim every route in result {
    is_along(pass, route)
      and route.posture == shape.posture
      and route.crossing?.maneuver is :tip_at_stop
      and is_unbroken(route)
  }

  var found = List<Route>()
  for turns in starting_turns(mount.azimuth, shape.aims, rise_of(mount, pass), from.azimuth) {
    before = (copy shape).turned(turns)
    for side in [-1, 1] {
      shift = before.aims[0].azimuth - side * half_turn - other.aims[0].azimuth
      after = (copy other).turned(shift / full_turn)
      departure = best_departure(mount, pass, before, after, side) else continue
      route = tip_at_stop(mount, pass, departure, before, after)
      if not route.unwinds() { found.push(route) }
    }
  }

  found
}

// With less than a turn of cable, unwinding can't get back to a bearing, but the other posture may.
pub fn routes_for_short_cable(
  mount: Mount,
  pass: Pass,
  plain: [Route],
  from: Position,
) -> List<Route> {
  proved require are_plain_shapes(mount, pass, plain)
  claim every route in result { is_as_named(mount, pass, route) and has_no_jump(route) }

  [upright_shape, tipped_shape] = plain else return []
  if mount.azimuth.high - mount.azimuth.low >= full_turn { return [] }
  best_tip_on_each_turn(mount, pass, from, upright_shape, tipped_shape)
    + best_tip_on_each_turn(mount, pass, from, tipped_shape, upright_shape)
}
