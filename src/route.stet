// Lists the ways that a mount could go about a pass, before its speed is taken into account.
part fitting, tipping

import ./mount { Axis, Mount, Position, is_within_travel }
import ./pass { Pass }
import ./reach { can_reach, has_signal, hold }
import ./sky { Direction, faces, faces_alike, full_turn, half_turn, quarter_turn, tip }
import ./turn { Turn, bearing_at, has_enough_travel, has_travel_for, is_clear, swings_at_most }
import ./winding { Turns, is_between }

// A dish that's tipped over backward faces the satellite from the other side of the zenith.
pub type Posture = upright | tipped

// The ways to go over the top. The first two change posture, whichever the dish was in. The others
// keep it, and go the other way round at the peak, against the satellite's bearing.
pub type Maneuver =
  | tip_at_peak
  | tip_at_stop     // Where the cable runs out.
  | round_zenith    // The peak is within the tolerance of the zenith.
  | unwind_at_peak  // It's further off, so the whole crossing counts as an unwinding.

// The dish leaves the satellite after the index `from`, and is back with it at `to`.
pub data Crossing { maneuver: Maneuver, from: Int, to: Int }

// `aims` has where the dish should ideally be in each second, which may be beyond a stop.
// Where the route unwinds at a stop, they jump back by a whole turn.
pub data Route {
  aims: List<Position>,
  posture: Posture = :upright,  // The one that it begins in.
  crossing: Crossing? = none,
}

pub fn Route.maneuver(self) -> Maneuver? { @crossing?.maneuver }

pub fn Route.is_crossing(self, at: Int) -> Bool {
  @crossing is some(crossing) and crossing.from < at <= crossing.to
}

pub fn Route.is_unwinding_at_peak(self, at: Int) -> Bool {
  @maneuver() is :unwind_at_peak and @is_crossing(at)
}

// A bearing only changes by this much in a second when the satellite goes through the zenith.
const about_face = 17_000

// An about-face can be made either way round, so only a wider swing than this is an unwinding.
const widest_swing = full_turn - about_face

// Whether the aims go back a turn, in the second before `at` or since they began to cross over.
fn Route.is_jumping(self, at: Int) -> Bool {
  claim result == jumps_at(self, at)

  if at <= 0 { return false }
  azimuth = @aims[at].azimuth
  if (azimuth - @aims[at - 1].azimuth).abs() > widest_swing { return true }

  crossing = @crossing else return false
  widest = if crossing.maneuver is :tip_at_peak { widest_swing } else { full_turn }
  @is_crossing(at) and (azimuth - @aims[crossing.from].azimuth).abs() > widest
}

fn Route.jumps(self) -> Bool {
  claim result == not has_no_jump(self)

  for at in 1..@aims.size {
    if @is_jumping(at) { return true }
  }

  false
}

pub fn Route.is_unwinding(self, at: Int) -> Bool {
  claim result == unwinds_at(self, at)

  @is_jumping(at) or @is_unwinding_at_peak(at)
}

pub fn Route.unwinds(self) -> Bool {
  claim result == not is_unbroken(self)

  @maneuver() is :unwind_at_peak or @jumps()
}

// The aims swing by more than 190°, in one second or in the course of a crossing. One that goes the
// other way round, or back from a stop, may take up to a turn.
spec fn jumps_at(route: Route, at: Int) -> Bool {
  0 < at < route.aims.size
    and ((route.aims[at].azimuth - route.aims[at - 1].azimuth).abs() > 19_000
      or route.crossing is some(Crossing { maneuver, from, to })
        and 0 <= from < at <= to
        and (route.aims[at].azimuth - route.aims[from].azimuth).abs()
          > if maneuver is :tip_at_peak { 19_000 } else { 36_000 })
}

spec fn has_no_jump(route: Route) -> Bool {
  every at in 1..route.aims.size { not jumps_at(route, at) }
}

pub spec fn unwinds_at(route: Route, at: Int) -> Bool {
  jumps_at(route, at) or route.crossing?.maneuver is :unwind_at_peak and route.is_crossing(at)
}

pub spec fn is_unbroken(route: Route) -> Bool {
  has_no_jump(route) and route.crossing?.maneuver is not :unwind_at_peak
}

// Unless the route unwinds anyway, each goal is on the same turn as its aim.
pub spec fn stays_near(route: Route, goals: [Position]) -> Bool {
  goals.size == route.aims.size
    and if is_unbroken(route) {
      every at, aim in route.aims { (goals[at].azimuth - aim.azimuth).abs() <= 18_000 }
    }
}

// Except while they go over the top, the aims face the satellite in the posture that's named.
pub spec fn is_along(pass: Pass, route: Route) -> Bool {
  starts_tipped = route.posture is :tipped
  ends_tipped = starts_tipped != (route.crossing?.maneuver is :tip_at_peak | :tip_at_stop)
  (from, to) = (route.crossing?.from else pass.path.size, route.crossing?.to else pass.path.size)
  route.aims.size == pass.path.size
    and (route.crossing is none or 0 <= from <= to < pass.path.size)
    and every at in 0..pass.path.size {
      is_tipped = if at < from { starts_tipped } else { ends_tipped }
      from <= at < to or faces(route.aims[at], pass.path[at], is_tipped)
    }
}

// A route only goes the other way round at the pass's highest point. That's an unwinding, unless a
// dish that points straight up has the signal there. It only changes posture at a stop if the mount
// can tip and has less than a turn of cable, and then it never unwinds.
spec fn crosses_as_named(mount: Mount, pass: Pass, route: Route) -> Bool {
  Crossing { maneuver, from, to } = route.crossing else return true
  match maneuver {
    :tip_at_peak => true
    :tip_at_stop => mount.elevation.high > 9000
      and mount.azimuth.high - mount.azimuth.low < 36_000
      and is_unbroken(route)
    :round_zenith | :unwind_at_peak => {
      peak = pass.peak()
      misses_zenith = 9000 - sky.hundredths(pass.path[peak].height) > mount.tolerance
      from <= peak <= to and (maneuver is :unwind_at_peak) == misses_zenith
    }
  }
}

// The aims do what the summary's words for the route say.
pub spec fn is_as_named(mount: Mount, pass: Pass, route: Route) -> Bool {
  is_along(pass, route) and crosses_as_named(mount, pass, route)
}

// Follows the bearing through north without a jump, so 359° leads to 360° and 361°.
fn upright(pass: Pass) -> Route {
  claim is_plain(pass, result, :upright)

  first_bearing = pass.path.first_where(point => not point.is_zenith())?.bearing
  var azimuth = sky.hundredths(first_bearing else 0.0), aims = List<Position>()
  for at, point in pass.path {
    invariant azimuth == bearing_at(pass, at - 1)

    if not point.is_zenith() {
      azimuth = sky.nearest_turn(sky.hundredths(point.bearing), azimuth)
    }

    aims.push(Position { azimuth, elevation: sky.hundredths(point.height) })
  }

  Route { aims }
}

// The shape faces the satellite in one posture, and never jumps at north.
spec fn is_plain(pass: Pass, shape: Route, posture: Posture) -> Bool {
  is_along(pass, shape)
    and shape.posture == posture
    and shape.crossing is none
    and swings_at_most(shape.aims, 18_000)
    and every at, aim in shape.aims {
      aim.azimuth == bearing_at(pass, at) + if posture is :tipped { 18_000 } else { 0 }
    }
}

spec fn are_plain_shapes(mount: Mount, pass: Pass, shapes: [Route]) -> Bool {
  if mount.elevation.high > 9000 {
    shapes.size == 2 and is_plain(pass, shapes[0], :upright) and is_plain(pass, shapes[1], :tipped)
  } else {
    shapes.size == 1 and is_plain(pass, shapes[0], :upright)
  }
}

// The upright shape, and then the tipped one if the mount can tip. Every route is made from these.
fn plain_shapes(mount: Mount, pass: Pass) -> List<Route> {
  claim are_plain_shapes(mount, pass, result)

  var shapes: List<Route> = [upright(pass)]
  can_tip = mount.elevation.high > quarter_turn
  if can_tip {
    shapes.push(Route { aims: shapes[0].aims.map(tip), posture: :tipped })
  }

  shapes
}

// The azimuth motor's move from one shape to another at the peak, between the indexes `from` and
// `to`. It has an aim for each second but the last, in which it arrives at the azimuth `arrival`.
data Swing { from: Int, to: Int, aims: List<Position>, arrival: Int }

// The swing that takes as few seconds as the motor allows, and points as near to the satellite as
// it can meanwhile. Given the change in azimuth, `way_round` adds the whole turns that it should
// take.
fn swing_at_peak(
  axis: Axis,
  pass: Pass,
  peak: Int,
  before: Route,
  after: Route,
  way_round: fn(Int) -> Int,
) -> Swing {
  require 0 <= peak < pass.path.size
  claim 0 <= result.from <= peak <= result.to < pass.path.size
  claim result.aims.size == result.to - result.from

  last = pass.path.size - 1
  var from = peak, to = peak, angle = half_turn
  while angle.abs() > axis.speed * (to - from) and to - from < last {
    (from, to) = (max(from - 1, 0), min(to + 1, last))
    angle = way_round(after.aims[to].azimuth - before.aims[from].azimuth)
  }

  departure = before.aims[from].azimuth
  aims = List.filled_by(to - from, seconds => {
    azimuth = departure + angle * seconds / (to - from)
    Position { azimuth, elevation: sky.best_elevation(azimuth, pass.path[from + seconds]) }
  })

  Swing { from, to, aims, arrival: departure + angle }
}

// Follows `before`, then the swing, and then `after` on the turn where the swing arrives.
fn Swing.join(self, before: Route, after: Route, maneuver: Maneuver) -> Route {
  turns = (@arrival - after.aims[@to].azimuth) / full_turn
  var aims = copy before.aims[..@from]
  aims.extend(@aims)
  aims.extend(after.turned(turns).aims[@to..])
  Route { aims, posture: before.posture, crossing: Crossing { maneuver, from: @from, to: @to } }
}

// The swing that ends at the same bearing, from the opposite direction.
fn other_way(swing: Int) -> Int {
  if swing > 0 { swing - full_turn } else { swing + full_turn }
}

// Keeps the shape's posture, and turns against the satellite's bearing at the peak.
fn go_round_peak(mount: Mount, pass: Pass, peak: Int, shape: Route) -> Route {
  proved require peak == pass.peak() and is_along(pass, shape) and shape.crossing is none
  claim is_as_named(mount, pass, result)

  var swing = swing_at_peak(mount.azimuth, pass, peak, shape, shape, other_way)
  axis = mount.elevation
  if sky.hundredths(pass.path[peak].height) + mount.tolerance >= quarter_turn {
    // The dish has no need to pass the zenith, so that stop isn't to blame.
    for edit aim in swing.aims { aim.elevation = aim.elevation.clamp(axis.low, axis.high) }
    return swing.join(shape, shape, :round_zenith)
  }

  // The dish has to be back at the satellite's height by the time that it has gone round.
  goal = shape.aims[swing.to].elevation
  for at in 1..swing.aims.size {
    reach = axis.speed * (swing.aims.size - at)
    swing.aims[at].elevation = swing.aims[at].elevation.clamp(goal - reach, goal + reach)
  }

  swing.join(shape, shape, :unwind_at_peak)
}

// The two differ only by whole turns.
spec fn is_rewound(route: Route, other: Route) -> Bool {
  other.posture == route.posture
    and other.crossing == route.crossing
    and other.aims.size == route.aims.size
    and every at, aim in route.aims {
      other.aims[at].elevation == aim.elevation
        and (other.aims[at].azimuth - aim.azimuth).floor_mod(36_000) == 0
    }
}

fn Route.turned(take self, turns: Int, from_index: Int = 0) -> Route {
  claim is_rewound(old self, result)
  claim every at, aim in result.aims {
    aim.azimuth == old @aims[at].azimuth + if at < from_index { 0 } else { turns * 36_000 }
  }

  for edit aim in @aims[from_index..] { aim.azimuth += turns * full_turn }
  self
}

// Through the zenith the dish can swing round either way, and perhaps only one has enough cable.
fn Route.other_way_round(self) -> Route? {
  claim if result is some(other) { is_rewound(self, other) }

  for at in 1..@aims.size {
    swing = @aims[at].azimuth - @aims[at - 1].azimuth
    if swing.abs() >= about_face { return @turned(-swing.sign(), at) }
  }

  none
}

// Goes back a turn whenever the cable has run out, the signal is about to be lost, and the turn
// before can reach the satellite. A dish that `waits` stays at the stop while any elevation has the
// signal, so it may have several turns to make up. Also returns how often it went back.
fn Route.unwound(take self, mount: Mount, pass: Pass, waits: Bool) -> (Route, Int) {
  claim is_rewound(old self, result.0)

  axis = mount.azimuth
  var shift = 0, has_begun = false, times = 0
  for at in 0..@aims.size {
    aim = Position { ..@aims[at], azimuth: @aims[at].azimuth + shift }
    overrun = aim.azimuth - aim.azimuth.clamp(axis.low, axis.high)
    turns = if waits { overrun.abs().ceil_div(full_turn) } else { 1 }
    back = -overrun.sign() * turns * full_turn
    if has_begun
        and overrun.abs() > mount.tolerance
        and axis.has(aim.azimuth + back)
        and not (waits and hold(mount, aim, pass.path[at]) is not none) {
      shift += back
      times += 1
    }

    has_begun = has_begun or overrun.abs() <= mount.tolerance
    @aims[at].azimuth += shift
  }

  (self, times)
}

// The ways to unwind a route, if it ever runs out of cable. Waiting at the stop is only worth
// trying if it saves an unwinding.
fn Route.unwindings(self, mount: Mount, pass: Pass) -> List<Route> {
  claim every route in result { is_rewound(self, route) }

  (prompt, times) = @unwound(mount, pass, waits: false)
  if times == 0 { return [] }
  (patient, fewer) = @unwound(mount, pass, waits: true)
  if 0 < fewer < times { [prompt, patient] } else { [prompt] }
}

// Returns the whole turns that are worth adding to `aims`, for a dish that's at `from` and can
// first face the satellite at the index `rise`. They include a start beyond a stop, where the dish
// waits for the satellite to come round.
fn starting_turns(axis: Axis, aims: [Position], rise: Int, from: Int) -> List<Int> {
  require 0 <= rise < aims.size and axis.has(from)

  // Each costs as much memory as the pass, so their number mustn't grow with it.
  claim result.size <= 6

  first = aims[rise].azimuth
  var widest = 0
  for aim in aims { widest = max(widest, (aim.azimuth - first).abs()) }

  // Starting further off than the pass is wide would only make the lead-in longer.
  fewest = (max(axis.low, from - widest) - first).floor_div(full_turn)
  most = (min(axis.high, from + widest) - first).ceil_div(full_turn)

  // Of those, the outermost have the most cable, and the two beside the dish are reached soonest.
  below = (from - first).floor_div(full_turn)
  var turns = [fewest, fewest + 1, below, below + 1, most - 1, most]
    .filter(turn => fewest <= turn <= most)
    .sorted()
  turns.dedup()
  turns
}

// The routes that differ in more than their starting turn.
fn shapes(mount: Mount, pass: Pass, plain: [Route]) -> List<Route> {
  proved require are_plain_shapes(mount, pass, plain)
  claim every shape in result { is_as_named(mount, pass, shape) }

  var found = plain + plain.filter_map(shape => shape.other_way_round())
  peak = pass.peak()
  for before in plain {
    for after in plain {
      found.push(
        if before.posture == after.posture {
          go_round_peak(mount, pass, peak, before)
        } else {
          tip_at_peak(mount, pass, peak, before, after)
        }
      )
    }
  }

  found
}

// The shape on each turn that's worth trying, with and without unwinding.
fn on_each_turn(mount: Mount, pass: Pass, shape: Route, rise: Int, from: Position) -> List<Route> {
  claim every route in result { is_rewound(shape, route) }

  var found = List<Route>()
  for turns in starting_turns(mount.azimuth, shape.aims, rise, from.azimuth) {
    route = shape.turned(turns)
    unwound = route.unwindings(mount, pass)
    found.push(route)
    found += unwound
  }

  found
}

// Whether the dish can meet the satellite both before the crossing and after it. If not, it would
// wait at a stop, and have nothing to unwind from or nothing to unwind for.
fn Route.has_cable_on_both_sides(self, mount: Mount) -> Bool {
  Crossing { from, to, .. } = @crossing else return false
  [@aims[..from + 1], @aims[to..]].all(side => {
    side.any(aim => (mount.nearest(aim).azimuth - aim.azimuth).abs() <= mount.tolerance)
  })
}

fn rise_of(mount: Mount, pass: Pass) -> Int {
  pass.path.find_where(point => sky.can_face(mount, point)) else 0
}

// The route doesn't both go the other way round and jump back a turn, where one would undo the
// other.
spec fn goes_back_one_way(route: Route) -> Bool {
  if route.crossing?.maneuver is :round_zenith | :unwind_at_peak { has_no_jump(route) }
}

fn Route.is_worth_trying(self, mount: Mount) -> Bool {
  match @maneuver() {
    :round_zenith => not @jumps()
    :unwind_at_peak => not @jumps() and @has_cable_on_both_sides(mount)
    :tip_at_peak | :tip_at_stop | none => true
  }
}

fn turned_shapes(mount: Mount, pass: Pass, plain: [Route], from: Position) -> List<Route> {
  proved require are_plain_shapes(mount, pass, plain)
  claim every route in result { goes_back_one_way(route) }
  claim every route in result { is_as_named(mount, pass, route) }

  rise = rise_of(mount, pass)
  var found = List<Route>()
  for shape in shapes(mount, pass, plain) {
    invariant every route in found { is_as_named(mount, pass, route) }

    found += on_each_turn(mount, pass, shape, rise, from)
  }

  found.retain(route => route.is_worth_trying(mount))
  found
}

// Only the turns near `from` are tried, and those near any of `others`.
pub fn routes(mount: Mount, pass: Pass, from: Position, others: [Position] = []) -> List<Route> {
  claim every route in result { is_as_named(mount, pass, route) }
  claim offers_every_turn(mount, pass, from, result, 19_000)
  claim offers_every_turn(mount, pass, from, result, swing_within_speed(mount))
  claim every route in result { goes_back_one_way(route) }

  plain = plain_shapes(mount, pass)
  var found = routes_near(mount, pass, plain, from)
  for other in others {
    spec fewer = found
    found = union(found, routes_near(mount, pass, plain, other))
    proof more_routes_offer_as_much(mount, pass, from, fewer, found, 19_000)
    proof more_routes_offer_as_much(mount, pass, from, fewer, found, swing_within_speed(mount))
  }

  found
}

fn routes_near(mount: Mount, pass: Pass, plain: [Route], from: Position) -> List<Route> {
  proved require are_plain_shapes(mount, pass, plain)
  claim every route in result { is_as_named(mount, pass, route) }
  claim offers_every_turn(mount, pass, from, result, 19_000)
  claim offers_every_turn(mount, pass, from, result, swing_within_speed(mount))
  claim every route in result { goes_back_one_way(route) }

  // A pass with several swings may have a clear route that isn't a shape on one turn. If the motor
  // can keep up with any clear route, that has to be offered too.
  clear = clear_routes(mount, pass, plain, from, widest_swing)
  within_speed = clear_routes(mount, pass, plain, from, min(mount.azimuth.speed, widest_swing))
  shaped = turned_shapes(mount, pass, plain, from) + tips_at_stops(mount, pass, plain, from)
  found = union(union(shaped, clear), within_speed)
  proof more_routes_offer_as_much(mount, pass, from, clear, found, 19_000)
  proof more_routes_offer_as_much(mount, pass, from, within_speed, found, swing_within_speed(mount))
  found
}

fn union(take found: List<Route>, more: [Route]) -> List<Route> {
  claim every route in result { (old found).has(route) or more.has(route) }
  claim every route in old found { result.has(route) }
  claim every route in more { result.has(route) }

  for route in more { found.push_unique(route) }
  found
}
