// Lists the ways that a mount could go about a pass, before its speed is taken into account.
part tipping

import ./mount { Axis, Mount, Position, is_within_travel }
import ./pass { Pass }
import ./reach { can_reach, has_signal, hold }
import ./sky { Direction, faces, full_turn, half_turn, quarter_turn, tip }
import ./turn { Turn, bearing_at, has_enough_travel, has_travel_for, is_clear, swings_at_most }
import ./winding { Turns, is_between }

// From the most preferred to the least.
pub table Posture | words: Str {
  upright         | "upright"
  tipped          | "tipped over backward"
  tips_over       | "tips over backward at the peak"
  rights_itself   | "tipped over backward until the peak"
  upright_about   | "upright and the other way round at the peak"
  tipped_about    | "tipped over backward and the other way round at the peak"
  tips_at_stop    | "tips over backward at a stop"
  rights_at_stop  | "tipped over backward until a stop"
}

fn Posture.turns_about(self) -> Bool { self is :upright_about | :tipped_about }

// `aims` has where the dish should ideally be in each second, which may be beyond a stop.
// Where the route unwinds at a stop, they jump back by a whole turn.
// Between the two indexes in `crossing`, they go over the top. That takes them from one posture to
// the other, or round the other side of the zenith from the satellite.
pub data Route {
  aims: List<Position>,
  posture: Posture = :upright,
  crossing: (Int, Int)? = none,
  unwinds_at_peak: Bool = false,  // Whether the whole crossing counts as an unwinding.
}

pub fn Route.is_crossing(self, at: Int) -> Bool {
  @crossing is some((from, to)) and from < at <= to
}

// A bearing only changes by this much in a second when the satellite goes through the zenith.
const about_face = 17_000

// An about-face can be made either way round, so only a wider swing than this is an unwinding.
const widest_swing = full_turn - about_face

// Whether the aims go back a turn, in the second before `at` or since they began to cross over.
fn Route.is_jumping(self, at: Int) -> Bool {
  claim result == jumps_at(self, at)

  departure = if @crossing is some((from, to)) and from < at <= to { from } else { at - 1 }
  widest_crossing = if @posture.turns_about() { full_turn } else { widest_swing }
  at > 0
    and ((@aims[at].azimuth - @aims[at - 1].azimuth).abs() > widest_swing
      or (@aims[at].azimuth - @aims[departure].azimuth).abs() > widest_crossing)
}

fn Route.jumps(self) -> Bool {
  claim result == not has_no_jump(self)

  for at in 1..@aims.size {
    if @is_jumping(at) { return true }
  }

  false
}

pub fn Route.is_unwinding(self, at: Int) -> Bool {
  claim result == unwinds_at(self, at)

  @is_jumping(at) or @unwinds_at_peak and @is_crossing(at)
}

pub fn Route.unwinds(self) -> Bool {
  claim result == not is_unbroken(self)

  @unwinds_at_peak or @jumps()
}

// The aims swing by more than 190°, in one second or in the course of a crossing. One that goes the
// other way round may take up to a turn.
spec fn jumps_at(route: Route, at: Int) -> Bool {
  widest = if route.posture is :upright_about | :tipped_about { 36_000 } else { 19_000 }
  0 < at < route.aims.size
    and ((route.aims[at].azimuth - route.aims[at - 1].azimuth).abs() > 19_000
      or route.crossing is some((from, to))
        and 0 <= from < at <= to
        and (route.aims[at].azimuth - route.aims[from].azimuth).abs() > widest)
}

spec fn has_no_jump(route: Route) -> Bool {
  every at in 1..route.aims.size { not jumps_at(route, at) }
}

pub spec fn unwinds_at(route: Route, at: Int) -> Bool {
  jumps_at(route, at) or route.unwinds_at_peak and route.is_crossing(at)
}

pub spec fn is_unbroken(route: Route) -> Bool { has_no_jump(route) and not route.unwinds_at_peak }

// Unless the route unwinds anyway, each goal is on the same turn as its aim.
pub spec fn stays_near(route: Route, goals: [Position]) -> Bool {
  goals.size == route.aims.size
    and if is_unbroken(route) {
      every at, aim in route.aims { (goals[at].azimuth - aim.azimuth).abs() <= 18_000 }
    }
}

// Except while they go over the top, the aims face the satellite in the posture that's named.
pub spec fn is_along(pass: Pass, route: Route) -> Bool {
  starts_tipped = route.posture is :tipped | :rights_itself | :tipped_about | :rights_at_stop
  ends_tipped = route.posture is :tipped | :tips_over | :tipped_about | :tips_at_stop
  (from, to) = route.crossing else (pass.path.size, pass.path.size)
  route.aims.size == pass.path.size
    and (route.crossing is none) == (route.posture is :upright | :tipped)
    and (route.crossing is none or 0 <= from <= to < pass.path.size)
    and every at in 0..pass.path.size {
      is_tipped = if at < from { starts_tipped } else { ends_tipped }
      from <= at < to or faces(route.aims[at], pass.path[at], is_tipped)
    }
}

// A route only goes the other way round at the pass's highest point. That's an unwinding, unless a
// dish that points straight up has the signal there. It only changes posture at a stop if the mount
// can tip and has less than a turn of cable, and then it never unwinds.
pub spec fn crosses_as_named(mount: Mount, pass: Pass, route: Route) -> Bool {
  if route.posture is :upright_about | :tipped_about {
    peak = pass.peak()
    route.crossing is some((from, to))
      and from <= peak <= to
      and route.unwinds_at_peak == (9000 - sky.hundredths(pass.path[peak].height) > mount.tolerance)
  } else if route.posture is :tips_at_stop | :rights_at_stop {
    mount.elevation.high > 9000
      and mount.azimuth.high - mount.azimuth.low < 36_000
      and is_unbroken(route)
  } else {
    not route.unwinds_at_peak
  }
}

// Follows the bearing through north without a jump, so 359° leads to 360° and 361°.
fn upright(pass: Pass) -> Route {
  claim is_along(pass, result) and result.posture is :upright
  claim every at, aim in result.aims { aim.azimuth == bearing_at(pass, at) }
  claim swings_at_most(result.aims, 18_000)

  first_bearing = pass.path.first_where(point => not point.is_zenith())?.bearing
  var azimuth = sky.hundredths(first_bearing else 0.0), aims = List<Position>()
  for at, point in pass.path {
    invariant azimuth == bearing_at(pass, at - 1)

    if not point.is_zenith() {
      azimuth = sky.nearest_turn(sky.hundredths(point.bearing), azimuth)
    }

    aims.push(Position { azimuth, elevation: sky.hundredths(point.height) })
  }

  Route { aims }
}

fn Route.tipped(self) -> Route { Route { aims: @aims.map(tip), posture: :tipped } }

// The swing that ends at the same bearing, from the opposite direction.
fn other_way(swing: Int) -> Int {
  if swing > 0 { swing - full_turn } else { swing + full_turn }
}

// Changes from one route to the other around the index `peak`, in as few seconds as the azimuth
// motor allows. For an overhead pass, an upright and a tipped route have nearly the same azimuth,
// so the dish hardly turns. To keep its posture, it turns against the satellite's bearing.
fn cross_over(
  mount: Mount,
  pass: Pass,
  peak: Int,
  before: Route,
  after: Route,
  posture: Posture,
) -> Route {
  require 0 <= peak < pass.path.size
  proved require is_along(pass, before) and is_along(pass, after)
  proved require (before.posture, after.posture, posture) is (:upright, :tipped, :tips_over)
    | (:tipped, :upright, :rights_itself)
    | (:upright, :upright, :upright_about)
    | (:tipped, :tipped, :tipped_about)
  claim is_along(pass, result)
  claim result.posture == posture and result.crossing is some((from, to)) and from <= peak <= to
  claim result.unwinds_at_peak
    == (posture.turns_about() and 9000 - sky.hundredths(pass.path[peak].height) > mount.tolerance)

  keeps_posture = before.posture == after.posture
  unwinds_at_peak =
    keeps_posture and sky.hundredths(pass.path[peak].height) + mount.tolerance < quarter_turn
  last = pass.path.size - 1
  var from = peak, to = peak, swing = half_turn
  while swing.abs() > mount.azimuth.speed * (to - from) and to - from < last {
    (from, to) = (max(from - 1, 0), min(to + 1, last))
    change = after.aims[to].azimuth - before.aims[from].azimuth
    swing = if keeps_posture { other_way(change) } else { sky.nearest_turn(change, 0) }
  }

  departure = before.aims[from].azimuth
  var aims = copy before.aims[..from]
  for at in from..to {
    azimuth = departure + swing * (at - from) / (to - from)
    var elevation = sky.best_elevation(azimuth, pass.path[at])
    if unwinds_at_peak {
      // The dish has to be back at the satellite's height by the time that it has gone round.
      (goal, reach) = (after.aims[to].elevation, mount.elevation.speed * (to - at))
      if at > from { elevation = elevation.clamp(goal - reach, goal + reach) }
    } else if keeps_posture {
      // The dish has no need to pass the zenith, so that stop isn't to blame.
      elevation = elevation.clamp(mount.elevation.low, mount.elevation.high)
    }

    aims.push(Position { azimuth, elevation })
  }

  turns = (departure + swing - after.aims[to].azimuth) / full_turn
  aims.extend(after.turned(turns).aims[to..])
  Route { aims, posture, crossing: (from, to), unwinds_at_peak }
}

// The two differ only by whole turns.
spec fn is_rewound(route: Route, other: Route) -> Bool {
  other.posture == route.posture
    and other.crossing == route.crossing
    and other.unwinds_at_peak == route.unwinds_at_peak
    and other.aims.size == route.aims.size
    and every at, aim in route.aims {
      other.aims[at].elevation == aim.elevation
        and (other.aims[at].azimuth - aim.azimuth).floor_mod(36_000) == 0
    }
}

fn Route.turned(take self, turns: Int, from_index: Int = 0) -> Route {
  claim is_rewound(old self, result)
  claim every at, aim in result.aims {
    aim.azimuth == old @aims[at].azimuth + if at < from_index { 0 } else { turns * 36_000 }
  }

  for edit aim in @aims[from_index..] { aim.azimuth += turns * full_turn }
  self
}

// Through the zenith the dish can swing round either way, and perhaps only one has enough cable.
fn Route.other_way_round(self) -> Route? {
  claim if result is some(other) { is_rewound(self, other) }

  for at in 1..@aims.size {
    swing = @aims[at].azimuth - @aims[at - 1].azimuth
    if swing.abs() >= about_face { return @turned(-swing.sign(), at) }
  }

  none
}

// Goes back a turn whenever the cable has run out, the signal is about to be lost, and the turn
// before can reach the satellite. A dish that `waits` stays at the stop while any elevation has the
// signal, so it may have several turns to make up. Also returns how often it went back.
fn Route.unwound(take self, mount: Mount, pass: Pass, waits: Bool) -> (Route, Int) {
  claim is_rewound(old self, result.0)

  axis = mount.azimuth
  var shift = 0, has_begun = false, times = 0
  for at in 0..@aims.size {
    aim = Position { ..@aims[at], azimuth: @aims[at].azimuth + shift }
    overrun = aim.azimuth - aim.azimuth.clamp(axis.low, axis.high)
    turns = if waits { overrun.abs().ceil_div(full_turn) } else { 1 }
    back = -overrun.sign() * turns * full_turn
    if has_begun
        and overrun.abs() > mount.tolerance
        and axis.has(aim.azimuth + back)
        and not (waits and hold(mount, aim, pass.path[at]) is not none) {
      shift += back
      times += 1
    }

    has_begun = has_begun or overrun.abs() <= mount.tolerance
    @aims[at].azimuth += shift
  }

  (self, times)
}

// The ways to unwind a route, if it ever runs out of cable. Waiting at the stop is only worth
// trying if it saves an unwinding.
fn Route.unwindings(self, mount: Mount, pass: Pass) -> List<Route> {
  claim every route in result { is_rewound(self, route) }

  (prompt, times) = @unwound(mount, pass, waits: false)
  if times == 0 { return [] }
  (patient, fewer) = @unwound(mount, pass, waits: true)
  if 0 < fewer < times { [prompt, patient] } else { [prompt] }
}

// Returns the whole turns that are worth adding to `aims`, for a dish that's at `from` and can
// first face the satellite at the index `rise`. They include a start beyond a stop, where the dish
// waits for the satellite to come round.
fn starting_turns(axis: Axis, aims: [Position], rise: Int, from: Int) -> List<Int> {
  require 0 <= rise < aims.size and axis.has(from)

  // Each costs as much memory as the pass, so their number mustn't grow with it.
  claim result.size <= 6

  first = aims[rise].azimuth
  var widest = 0
  for aim in aims { widest = max(widest, (aim.azimuth - first).abs()) }

  // Starting further off than the pass is wide would only make the lead-in longer.
  fewest = (max(axis.low, from - widest) - first).floor_div(full_turn)
  most = (min(axis.high, from + widest) - first).ceil_div(full_turn)

  // Of those, the outermost have the most cable, and the two beside the dish are reached soonest.
  below = (from - first).floor_div(full_turn)
  var turns = [fewest, fewest + 1, below, below + 1, most - 1, most]
    .filter(turn => fewest <= turn <= most)
    .sorted()
  turns.dedup()
  turns
}

// The routes that differ in more than their starting turn.
fn shapes(mount: Mount, pass: Pass) -> List<Route> {
  claim every shape in result {
    is_along(pass, shape) and crosses_as_named(mount, pass, shape)
  }

  can_tip = mount.elevation.high > quarter_turn
  forward = upright(pass)
  backward = forward.tipped()
  var found: List<Route> = if can_tip { [forward, backward] } else { [forward] }
  found += found.filter_map(shape => shape.other_way_round())
  found + crossings(mount, pass, forward, backward)
}

// The routes that go over the top, given the upright and the tipped one.
fn crossings(mount: Mount, pass: Pass, forward: Route, backward: Route) -> List<Route> {
  proved require is_along(pass, forward) and forward.posture is :upright
  proved require is_along(pass, backward) and backward.posture is :tipped
  claim every shape in result {
    is_along(pass, shape) and crosses_as_named(mount, pass, shape)
  }

  can_tip = mount.elevation.high > quarter_turn
  peak = pass.peak()
  var found: List<Route> = [cross_over(mount, pass, peak, forward, forward, :upright_about)]
  if can_tip {
    found.push(cross_over(mount, pass, peak, forward, backward, :tips_over))
    found.push(cross_over(mount, pass, peak, backward, forward, :rights_itself))
    found.push(cross_over(mount, pass, peak, backward, backward, :tipped_about))
  }

  found
}

// The shape on each turn that's worth trying, with and without unwinding.
fn on_each_turn(mount: Mount, pass: Pass, shape: Route, rise: Int, from: Position) -> List<Route> {
  claim every route in result { is_rewound(shape, route) }

  var found = List<Route>()
  for turns in starting_turns(mount.azimuth, shape.aims, rise, from.azimuth) {
    route = shape.turned(turns)
    unwound = route.unwindings(mount, pass)
    found.push(route)
    found += unwound
  }

  found
}

// Whether the dish can meet the satellite both before the crossing and after it. If not, it would
// wait at a stop, and have nothing to unwind from or nothing to unwind for.
fn Route.has_cable_on_both_sides(self, mount: Mount) -> Bool {
  (from, to) = @crossing else return false
  [@aims[..from + 1], @aims[to..]].all(side => {
    side.any(aim => (mount.nearest(aim).azimuth - aim.azimuth).abs() <= mount.tolerance)
  })
}

fn rise_of(mount: Mount, pass: Pass) -> Int {
  pass.path.find_where(point => sky.can_face(mount, point)) else 0
}

fn turned_shapes(mount: Mount, pass: Pass, from: Position) -> List<Route> {
  claim every route in result {
    if route.posture.turns_about() { has_no_jump(route) }
  }

  claim every route in result {
    is_along(pass, route) and crosses_as_named(mount, pass, route)
  }

  rise = rise_of(mount, pass)
  var found = List<Route>()
  for shape in shapes(mount, pass) {
    invariant every route in found {
      is_along(pass, route) and crosses_as_named(mount, pass, route)
    }

    found += on_each_turn(mount, pass, shape, rise, from)
  }

  found.retain(route => not (route.posture.turns_about() and route.jumps()))
  found.retain(route => not route.unwinds_at_peak or route.has_cable_on_both_sides(mount))
  found
}

// Whether a route has to keep within the cable's low stop in one second, and within its high one.
data Stops { minds_low: Bool, minds_high: Bool }

spec fn keeps_within(axis: Axis, stops: Stops, azimuth: Int) -> Bool {
  (not stops.minds_low or axis.low <= azimuth) and (not stops.minds_high or azimuth <= axis.high)
}

// The stops matter whenever the mount can face the satellite.
fn stops_to_face(mount: Mount, target: Direction) -> Stops {
  is_faced = sky.can_face(mount, target)
  Stops { minds_low: is_faced, minds_high: is_faced }
}

spec fn faces_alike(one: Position, other: Position) -> Bool {
  one.elevation == other.elevation and (one.azimuth - other.azimuth).floor_mod(36_000) == 0
}

// When it can only have the signal, a stop also matters if the dish would lose that there.
fn stops_to_hold(mount: Mount, aim: Position, target: Direction) -> Stops {
  if sky.can_face(mount, target) or not can_reach(mount, target) {
    return stops_to_face(mount, target)
  }

  nearest = mount.nearest(aim)
  Stops {
    minds_low: not has_signal(mount, Position { ..nearest, azimuth: mount.azimuth.low }, target),
    minds_high: not has_signal(mount, Position { ..nearest, azimuth: mount.azimuth.high }, target),
  }
}

// If the dish may move its elevation, a stop only matters if that can't keep the signal there.
fn stops_to_lean(mount: Mount, aim: Position, target: Direction) -> Stops {
  is_in_reach = can_reach(mount, target)
  (low, high) = (mount.azimuth.low, mount.azimuth.high)
  Stops {
    minds_low: is_in_reach and hold(mount, Position { ..aim, azimuth: low }, target) is none,
    minds_high: is_in_reach and hold(mount, Position { ..aim, azimuth: high }, target) is none,
  }
}

// If the aim has enough travel on the turn of `one`, it has on just those that keep to its stops.
proof fn stops_decide_travel(
  mount: Mount,
  aim: Position,
  target: Direction,
  stops: Stops,
  one: Position,
  other: Position,
) {
  require stops_to_hold(mount, aim, target) == stops
  require faces_alike(one, aim) and faces_alike(other, aim) and has_travel_for(mount, one, target)
  claim has_travel_for(mount, other, target) == keeps_within(mount.azimuth, stops, other.azimuth)

  elevation = mount.nearest(aim).elevation
  prove one.azimuth.floor_mod(36_000) == other.azimuth.floor_mod(36_000)
  prove has_signal(mount, Position { ..one, elevation }, target)
    == has_signal(mount, Position { ..other, elevation }, target)
}

// The route faces the same way as `aims`, and has no swing that's wider than `widest`. It starts no
// further from the azimuth `from`.
spec fn does_as_well(from: Int, route: Route, aims: [Position], widest: Int) -> Bool {
  route.crossing is none
    and route.aims.size == aims.size > 0
    and swings_at_most(route.aims, widest)
    and is_between(route.aims[0].azimuth, from, aims[0].azimuth)
    and every at, aim in route.aims { faces_alike(aim, aims[at]) }
}

// It also has enough travel, and is within the stops wherever they are.
pub spec fn stands_for(
  mount: Mount,
  pass: Pass,
  from: Position,
  route: Route,
  aims: [Position],
  widest: Int,
) -> Bool {
  opaque
  does_as_well(from.azimuth, route, aims, widest)
    and route.aims.size == pass.path.size
    and every at, aim in route.aims {
      has_travel_for(mount, aim, pass.path[at])
        and (is_within_travel(mount, aim) or not is_within_travel(mount, aims[at]))
    }
}

spec fn has_cable(axis: Axis, stops: [Stops], aims: [Position]) -> Bool {
  aims.size == stops.size and every at, aim in aims { keeps_within(axis, stops[at], aim.azimuth) }
}

fn Route.keeps_to(self, axis: Axis, stops: [Stops]) -> Bool {
  require @aims.size == stops.size
  claim result == has_cable(axis, stops, @aims)

  for at, aim in @aims {
    if stops[at].minds_low and aim.azimuth < axis.low { return false }
    if stops[at].minds_high and aim.azimuth > axis.high { return false }
  }

  true
}

// `aims` adds `turns` to the shape, and has no swing above `widest`.
spec fn is_turned(shape: Route, turns: [Int], aims: [Position], widest: Int) -> Bool {
  shape.crossing is none
    and swings_at_most(shape.aims, 18_000)
    and shape.aims.size == turns.size == aims.size
    and widest <= 19_000
    and swings_at_most(aims, widest)
    and every at, aim in aims {
      aim.elevation == shape.aims[at].elevation
        and aim.azimuth == shape.aims[at].azimuth + turns[at] * 36_000
    }
}

// Adds `preferred` turns, or as near to that as has cable for the whole pass. To that end, any
// swing may go the long way round, if that's no wider than `widest`.
fn fit_to_cable(axis: Axis, stops: [Stops], shape: Route, preferred: Int, widest: Int) -> Route {
  require shape.aims.size == stops.size > 0
  claim is_rewound(shape, result)
  claim every turns: [Int], aims: [Position] {
    if is_turned(shape, turns, aims, widest) and has_cable(axis, stops, aims) {
      does_as_well(shape.aims[0].azimuth + preferred * 36_000, result, aims, widest)
        and has_cable(axis, stops, result.aims)
    }
  }

  seconds = stops.size
  cable = List.filled_by(seconds, at => turns_with_cable(axis, stops[at], shape.aims[at].azimuth))
  swings = List.filled_by(seconds, at => {
    turns_of_swing(shape.aims[at].azimuth - shape.aims[max(at - 1, 0)].azimuth, widest)
  })

  added = winding.fit(cable, swings, preferred)
  prove every turns: [Int], aims: [Position] {
    if is_turned(shape, turns, aims, widest) and has_cable(axis, stops, aims) {
      winding.fits(cable, swings, turns)
    }
  }

  Route {
    ..shape,
    aims: List.filled_by(seconds, at => Position {
      ..shape.aims[at],
      azimuth: shape.aims[at].azimuth + added[at] * full_turn,
    }),
  }
}

fn turns_with_cable(axis: Axis, stops: Stops, azimuth: Int) -> Turns {
  Turns {
    fewest: if stops.minds_low {
      (axis.low - azimuth).ceil_div(full_turn)
    } else {
      Int.min_value()
    },
    most: if stops.minds_high {
      (axis.high - azimuth).floor_div(full_turn)
    } else {
      Int.max_value()
    },
  }
}

// Going the long way round gains or loses a turn.
fn turns_of_swing(swing: Int, widest: Int) -> Turns {
  Turns {
    fewest: if full_turn - swing <= widest { -1 } else { 0 },
    most: if full_turn + swing <= widest { 1 } else { 0 },
  }
}

// If the shape can be kept within the stops, one of these routes does that as well.
spec fn offers_fit(
  axis: Axis,
  stops: [Stops],
  from: Position,
  shape: Route,
  widest: Int,
  found: [Route],
) -> Bool {
  every turns: [Int], aims: [Position] {
    if is_turned(shape, turns, aims, widest) and has_cable(axis, stops, aims) {
      any route in found {
        does_as_well(from.azimuth, route, aims, widest) and has_cable(axis, stops, route.aims)
      }
    }
  }
}

// The shape fitted to the cable, from the turn on each side of the dish.
fn nearest_fits(
  axis: Axis,
  stops: [Stops],
  from: Position,
  shape: Route,
  widest: Int,
) -> List<Route> {
  require shape.aims.size == stops.size > 0
  claim every route in result { is_rewound(shape, route) }
  claim offers_fit(axis, stops, from, shape, widest, result)

  below = (from.azimuth - shape.aims[0].azimuth).floor_div(full_turn)
  [
    fit_to_cable(axis, stops, shape, below, widest),
    fit_to_cable(axis, stops, shape, below + 1, widest),
  ]
}

// Leaves out a fit that couldn't be kept within the stops, since each route costs time and memory.
fn exact_fits(
  axis: Axis,
  stops: [Stops],
  from: Position,
  shape: Route,
  widest: Int,
) -> List<Route> {
  require shape.aims.size == stops.size > 0
  claim every route in result { is_rewound(shape, route) }
  claim offers_fit(axis, stops, from, shape, widest, result)

  nearest_fits(axis, stops, from, shape, widest).filter(route => route.keeps_to(axis, stops))
}

// Any turn that has enough travel, and no swing above `widest`, has a route that stands for it.
pub spec fn offers_every_turn(
  mount: Mount,
  pass: Pass,
  from: Position,
  found: [Route],
  widest: Int,
) -> Bool {
  every turn: Turn, aims: [Position] {
    if is_clear(mount, pass, turn, aims) and swings_at_most(aims, widest) {
      any route in found { stands_for(mount, pass, from, route, aims, widest) }
    }
  }
}

// The shape fitted so as to face the satellite, to hold its signal, and to hold it by leaning at
// the stops. Any of those may lose the least.
fn fitted(mount: Mount, pass: Pass, from: Position, shape: Route, widest: Int) -> List<Route> {
  proved require is_along(pass, shape) and shape.posture is :upright | :tipped
  claim every route in result { is_rewound(shape, route) }
  claim every turns: [Int], aims: [Position] {
    if is_turned(shape, turns, aims, widest) and has_enough_travel(mount, pass, aims) {
      any route in result { stands_for(mount, pass, from, route, aims, widest) }
    }
  }

  to_face = pass.path.map(target => stops_to_face(mount, target))
  to_hold = List.filled_by(to_face.size, at => stops_to_hold(mount, shape.aims[at], pass.path[at]))
  to_lean = List.filled_by(to_face.size, at => stops_to_lean(mount, shape.aims[at], pass.path[at]))
  holding = exact_fits(mount.azimuth, to_hold, from, shape, widest)
  prove every turns: [Int], aims: [Position] {
    if is_turned(shape, turns, aims, widest) and has_enough_travel(mount, pass, aims) {
      any route in holding { stands_for(mount, pass, from, route, aims, widest) }
    }
  } by {
    prove every at, aim in aims { keeps_within(mount.azimuth, to_hold[at], aim.azimuth) } by {
      stops_decide_travel(mount, shape.aims[at], pass.path[at], to_hold[at], aim, aim)
    }

    prove every at, aim in aims {
      if is_within_travel(mount, aim) { sky.can_face(mount, pass.path[at]) }
    } by {
      prove faces(aim, pass.path[at], shape.posture is :tipped)
    }

    prove every route in holding {
      if does_as_well(from.azimuth, route, aims, widest)
          and has_cable(mount.azimuth, to_hold, route.aims) {
        stands_for(mount, pass, from, route, aims, widest)
      }
    } by {
      prove every at, aim in route.aims { has_travel_for(mount, aim, pass.path[at]) } by {
        stops_decide_travel(mount, shape.aims[at], pass.path[at], to_hold[at], aims[at], aim)
      }
    }
  }

  facing = nearest_fits(mount.azimuth, to_face, from, shape, widest)
  facing + holding + exact_fits(mount.azimuth, to_lean, from, shape, widest)
}

// The routes that keep one posture, and have cable for the whole pass if any such route does.
fn clear_routes(mount: Mount, pass: Pass, from: Position, widest: Int) -> List<Route> {
  require widest <= widest_swing
  claim every route in result {
    is_along(pass, route) and route.posture is :upright | :tipped and not route.unwinds_at_peak
  }

  claim offers_every_turn(mount, pass, from, result, widest)

  forward = upright(pass)
  backward = forward.tipped()
  var found = fitted(mount, pass, from, forward, widest)
  if mount.elevation.high > quarter_turn { found += fitted(mount, pass, from, backward, widest) }

  prove every turn: Turn, aims: [Position] {
    if is_clear(mount, pass, turn, aims) and swings_at_most(aims, widest) {
      any route in found { stands_for(mount, pass, from, route, aims, widest) }
    }
  } by {
    if turn.is_tipped {
      prove is_turned(backward, turn.turns, aims, widest)
    } else {
      prove is_turned(forward, turn.turns, aims, widest)
    }
  }

  found
}

// Only the turns near `from` are tried, and those near any of `others`.
pub fn routes(mount: Mount, pass: Pass, from: Position, others: [Position] = []) -> List<Route> {
  claim every route in result {
    is_along(pass, route) and crosses_as_named(mount, pass, route)
  }

  claim offers_every_turn(mount, pass, from, result, 19_000)
  claim offers_every_turn(mount, pass, from, result, min(mount.azimuth.speed, 19_000))

  // No route both goes the other way round and jumps back a turn, since one would undo the other.
  claim every route in result {
    if route.posture is :upright_about | :tipped_about { has_no_jump(route) }
  }

  var found = routes_near(mount, pass, from)
  for other in others { found = union(found, routes_near(mount, pass, other)) }
  found
}

fn routes_near(mount: Mount, pass: Pass, from: Position) -> List<Route> {
  claim every route in result {
    is_along(pass, route) and crosses_as_named(mount, pass, route)
  }

  claim offers_every_turn(mount, pass, from, result, 19_000)
  claim offers_every_turn(mount, pass, from, result, min(mount.azimuth.speed, 19_000))
  claim every route in result {
    if route.posture is :upright_about | :tipped_about { has_no_jump(route) }
  }

  // A pass with several swings may have a clear route that isn't a shape on one turn. If the motor
  // can keep up with any clear route, that has to be offered too.
  clear = clear_routes(mount, pass, from, widest_swing)
  within_speed = clear_routes(mount, pass, from, min(mount.azimuth.speed, widest_swing))
  found = union(union(turned_shapes(mount, pass, from), clear), within_speed)
  union(found, tips_at_stops(mount, pass, from))
}

fn union(take found: List<Route>, more: [Route]) -> List<Route> {
  claim every route in result { (old found).has(route) or more.has(route) }
  claim every route in old found { result.has(route) }
  claim every route in more { result.has(route) }

  for route in more { found.push_unique(route) }
  found
}
