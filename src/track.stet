// Drives the mount along one route, and finds the seconds in which it's off target.
import ./mount { Mount, Position, can_move, has_moved, is_within_limits, is_within_travel }
import ./pass { Pass }
import ./reach { can_reach, is_in_reach }
import ./route {
  Maneuver, Posture, Route, is_along, is_as_named, is_unbroken, stays_near, unwinds_at,
}
import ./sky { Direction, half_turn }

// Why a second is lost. `is_routes_fault` says whether another route might have saved it.
pub table Cause | words: Str           | is_routes_fault: Bool {
  out_of_reach  | "out of reach"       | false
  too_fast      | "too fast"           | false
  at_stop       | "at a stop"          | true
  unwinding     | "unwinding"          | true
  crossing      | "going over the top" | true
  late          | "arrived late"       | true
}

// A second in which the dish points `error` away from the satellite, which is too far.
pub data Miss { second: Int, error: Int, cause: Cause }

// Where the dish is waiting, and the second of its last command, if it has had one.
pub data Rest { position: Position, since: Int? = none }

// Whether the dish can be at `position` for the first second of the pass.
pub spec fn has_time(mount: Mount, pass: Pass, rest: Rest, position: Position) -> Bool {
  if rest.since is some(since) { can_move(mount, rest.position, position, pass.start - since) }
}

// `commands[n]` is for second `start + n`. The first `lead_in` of them come before the pass.
pub data Track {
  name: Text,
  rank: Int = 0,  // With --share, its pass's place on the command line, counted from 0.
  start: Int,
  lead_in: Int,
  commands: List<Position>,
  park: List<Position> = [],  // With --park, the way back to `start`, in the seconds that follow.
  misses: List<Miss>,
  posture: Posture,  // The one that its route begins in.
  maneuver: Maneuver?,
  unwinds: Bool,
  meets_stop: Bool,         // Whether an aim is ever past a cable stop, even within the tolerance.
  waited: ProofOnly<Rest>,  // Where the dish was before, and since when.
  route: ProofOnly<Route>,
  opening: ProofOnly<Position>,  // Where the lead-in heads for.
}

// The first second after the lead-in.
pub fn Track.rise(self) -> Int { @start + @lead_in }

// The last second of the pass.
pub fn Track.end(self) -> Int { @start + @commands.size - 1 }

// Where and when the pass ends, before any parking.
pub fn Track.rest(self) -> Rest {
  Rest { position: @commands[@commands.size - 1], since: @end() }
}

// The track's last command, which may be a parking one.
pub spec fn leaves_dish_at(track: Track, position: Position) -> Bool {
  (if track.park.is_empty() { track.commands.last() } else { track.park.last() }) == position
}

// The mount can carry out all of the track's commands, and it has both a lead-in and a pass.
pub spec fn can_play(mount: Mount, track: Track) -> Bool {
  1 <= track.lead_in < track.commands.size and is_within_limits(mount, track.commands + track.park)
}

// The next track begins where the previous one left the dish, and not before it did.
pub spec fn carries_on(next: Track, previous: Track) -> Bool {
  next.commands.first() is some(first)
    and leaves_dish_at(previous, first)
    and next.start >= previous.start + previous.commands.size + previous.park.size - 1
}

// Played in order from `start`, the tracks keep to the mount's limits, and never give one second
// two different positions.
pub spec fn can_play_all(mount: Mount, start: Position, tracks: [Track]) -> Bool {
  every at, track in tracks {
    can_play(mount, track)
      and if at == 0 { track.commands[0] == start } else { carries_on(track, tracks[at - 1]) }
  }
}

pub spec fn never_parks(tracks: [Track]) -> Bool {
  every track in tracks { track.park.is_empty() }
}

// After a lead-in, there's one command for each second of the pass, and no more.
pub spec fn covers(track: Track, pass: Pass) -> Bool {
  track.name == pass.name
    and track.lead_in >= 1
    and track.start + track.lead_in == pass.start
    and track.commands.size == track.lead_in + pass.path.size
    and track.park.is_empty()
}

// The first command is where the dish already is, and doesn't come before the dish is free.
spec fn begins_at(track: Track, rest: Rest) -> Bool {
  track.waited == rest
    and track.commands.first() == rest.position
    and (rest.since else track.start) <= track.start
}

// If there's time, the lead-in arrives just as the pass begins. If not, it takes all that there is.
spec fn arrives_if_it_can(mount: Mount, pass: Pass, rest: Rest, track: Track) -> Bool {
  in_time = has_time(mount, pass, rest, track.opening)
  (track.commands.get(track.lead_in) == track.opening) == in_time
    and (in_time or rest.since == track.start)
    and (track.lead_in == 1 or not can_move(mount, rest.position, track.opening, track.lead_in - 1))
}

pub spec fn is_off_target(mount: Mount, pass: Pass, pointing: [Position], at: Int) -> Bool {
  0 <= at < min(pointing.size, pass.path.size)
    and sky.pointing_error(pointing[at], pass.path[at]) > mount.tolerance
}

// Of the pass's first `seconds`, each one whose command is off target is listed once, in order and
// with its error. No other is, so the list's length is the number of seconds that are lost.
pub spec fn lists_misses(
  mount: Mount,
  pass: Pass,
  pointing: [Position],
  seconds: Int,
  misses: [Miss],
) -> Bool {
  pointing.size == pass.path.size
    and (every miss in misses {
      at = miss.second - pass.start
      0 <= at < min(seconds, pass.path.size)
        and miss.error == sky.pointing_error(pointing[at], pass.path[at])
        and miss.error > mount.tolerance
    })
    and (every at in 0..seconds {
      if is_off_target(mount, pass, pointing, at) {
        any miss in misses { miss.second == pass.start + at }
      }
    })
    and (every later in 1..misses.size { misses[later - 1].second < misses[later].second })
    and misses.size == range_list(0, seconds).count(at => is_off_target(mount, pass, pointing, at))
}

// The first second of the stretch up to `at` in which the dish hasn't had the signal on its turn.
spec fn behind_since(
  mount: Mount,
  pass: Pass,
  aims: [Position],
  pointing: [Position],
  at: Int,
) -> Int {
  claim result <= at and (at < 0 or result >= 0)

  if not 0 < at <= min(aims.size, pointing.size) { return at }
  has_caught_up = not is_off_target(mount, pass, pointing, at - 1)
    and (pointing[at - 1].azimuth - aims[at - 1].azimuth).abs() < 18_000
  if has_caught_up { at } else { behind_since(mount, pass, aims, pointing, at - 1) }
}

// Whether `cause` drew the dish away from the satellite in the seconds from `since` until `end`.
// It's only too fast if nothing else did.
spec fn is_delay(cause: Cause, route: Route, is_late: Bool, since: Int, end: Int) -> Bool {
  was_late = is_late and since == 0
  has_unwound = any at in since..end { unwinds_at(route, at) }
  has_crossed = any at in since..end { route.is_crossing(at) }
  match cause {
    :unwinding => has_unwound
    :late => was_late and not has_unwound
    :crossing => has_crossed and not was_late and not has_unwound
    :too_fast => not has_crossed and not was_late and not has_unwound
    :out_of_reach | :at_stop => false
  }
}

// Whether the stops would lose the signal even if the motors were as fast as need be.
pub spec fn is_blocked(mount: Mount, aim: Position, target: Direction) -> Bool {
  not is_within_travel(mount, aim)
    and sky.pointing_error(mount.nearest(aim), target) > mount.tolerance
}

// Whether the dish is unwinding at the peak, and isn't waiting at the end of its cable.
spec fn is_on_way_round(mount: Mount, route: Route, at: Int, command: Position) -> Bool {
  route.crossing?.maneuver is :unwind_at_peak
    and route.is_crossing(at)
    and route.aims.get(at) is some(aim)
    and not (command.azimuth == mount.azimuth.low and aim.azimuth < command.azimuth)
    and not (command.azimuth == mount.azimuth.high and aim.azimuth > command.azimuth)
}

spec fn has_true_cause(
  mount: Mount,
  pass: Pass,
  route: Route,
  pointing: [Position],
  is_late: Bool,
  miss: Miss,
) -> Bool {
  at = miss.second - pass.start
  0 <= at < min(pass.path.size, min(route.aims.size, pointing.size))
    and if is_on_way_round(mount, route, at, pointing[at]) {
      miss.cause is :unwinding
    } else if is_blocked(mount, route.aims[at], pass.path[at]) {
      miss.cause == if is_in_reach(mount, pass.path[at]) { :at_stop } else { :out_of_reach }
    } else {
      is_delay(
        miss.cause,
        route,
        is_late,
        behind_since(mount, pass, route.aims, pointing, at),
        at + 1,
      )
    }
}

// The dish is never driven to more than half a turn from the aim, or further off if it's already
// there. So if the aims are unbroken, it can't go back a turn.
spec fn keeps_to_turn(aims: [Position], commands: [Position], lead_in: Int) -> Bool {
  lead_in >= 1 and commands.size == lead_in + aims.size and every at, aim in aims {
    (before, now) = (commands[lead_in + at - 1].azimuth, commands[lead_in + at].azimuth)
    min(before, aim.azimuth - 18_000) <= now <= max(before, aim.azimuth + 18_000)
  }
}

// What the track says of its posture, maneuver and unwinding is true of its route and commands.
spec fn describes_route(mount: Mount, pass: Pass, track: Track) -> Bool {
  is_as_named(mount, pass, track.route)
    and track.posture == track.route.posture
    and track.maneuver == track.route.crossing?.maneuver
    and track.unwinds == not is_unbroken(track.route)
    and (track.unwinds or keeps_to_turn(track.route.aims, track.commands, track.lead_in))
}

pub spec fn is_sound(mount: Mount, pass: Pass, rest: Rest, track: Track) -> Bool {
  covers(track, pass)
    and begins_at(track, rest)
    and arrives_if_it_can(mount, pass, rest, track)
    and is_within_limits(mount, track.commands)
    and describes_route(mount, pass, track)
    and lists_misses(mount, pass, track.commands[track.lead_in..], pass.path.size, track.misses)
    and every miss in track.misses {
      is_late = track.commands[track.lead_in] != track.opening
      has_true_cause(mount, pass, track.route, track.commands[track.lead_in..], is_late, miss)
    }
}

// `pointing` has the command for each second of the pass.
fn find_misses(
  mount: Mount,
  pass: Pass,
  route: Route,
  pointing: [Position],
  is_late: Bool,
) -> List<Miss> {
  require pointing.size == pass.path.size
  proved require is_along(pass, route)
  claim lists_misses(mount, pass, pointing, pass.path.size, result)
  claim every miss in result { has_true_cause(mount, pass, route, pointing, is_late, miss) }

  // `delay` is why the dish has left the satellite, and stands until it has caught up.
  var misses = List<Miss>(), delay: Cause = if is_late { :late } else { :too_fast }
  for at, target in pass.path {
    invariant lists_misses(mount, pass, pointing, at, misses)
    invariant every miss in misses { has_true_cause(mount, pass, route, pointing, is_late, miss) }
    invariant is_delay(
      delay,
      route,
      is_late,
      behind_since(mount, pass, route.aims, pointing, at),
      at,
    )

    aim = route.aims[at]
    spec since = behind_since(mount, pass, route.aims, pointing, at)
    delay = next_delay(route, at, delay)
    prove is_delay(delay, route, is_late, since, at + 1)

    error = sky.pointing_error(pointing[at], target)
    if error > mount.tolerance {
      is_going_round = route.is_unwinding_at_peak(at)
      cause = cause_of_miss(mount, target, aim, pointing[at], delay, is_going_round)
      miss = Miss { second: pass.start + at, error, cause }
      prove has_true_cause(mount, pass, route, pointing, is_late, miss)
      misses.push(miss)
    } else if (pointing[at].azimuth - aim.azimuth).abs() < half_turn {
      delay = :too_fast
    }
  }

  misses
}

// Why the dish would be behind in the second `at`, given why it would be in the one before.
fn next_delay(route: Route, at: Int, delay: Cause) -> Cause {
  claim every since in 0..=at {
    every is_late: Bool {
      if is_delay(delay, route, is_late, since, at) {
        is_delay(result, route, is_late, since, at + 1)
      }
    }
  }

  if route.is_unwinding(at) { return :unwinding }
  if delay is :too_fast and route.is_crossing(at) { :crossing } else { delay }
}

// `command` is off target. The stops are only to blame if the nearest that they allow is too.
fn cause_of_miss(
  mount: Mount,
  target: Direction,
  aim: Position,
  command: Position,
  delay: Cause,
  is_going_round: Bool,
) -> Cause {
  nearest = mount.nearest(aim)
  is_out_of_cable = nearest.azimuth != aim.azimuth and nearest.azimuth == command.azimuth
  if is_going_round and not is_out_of_cable { return :unwinding }

  is_blocked =
    nearest != aim and (nearest == command or sky.pointing_error(nearest, target) > mount.tolerance)
  if not is_blocked { return delay }
  if can_reach(mount, target) { :at_stop } else { :out_of_reach }
}

// If the goals are within the limits, a dish that arrives in time is commanded to just those.
pub spec fn keeps_to_goals(mount: Mount, goals: [Position], track: Track) -> Bool {
  if is_within_limits(mount, goals) and track.commands.get(track.lead_in) == goals.first() {
    every at, goal in goals { track.commands.get(track.lead_in + at) == goal }
  }
}

// How many rows it takes to get to `opening` at full speed. A lead-in has at least one.
pub fn lead_in_rows(mount: Mount, from: Position, opening: Position) -> Int {
  max(mount.seconds_to_move(from, opening), 1)
}

// `goals` are the route's aims, or a refinement of them.
pub fn follow(mount: Mount, pass: Pass, route: Route, goals: [Position], rest: Rest) -> Track {
  require goals.size == pass.path.size
  proved require is_as_named(mount, pass, route) and stays_near(route, goals)
  proved require is_within_travel(mount, rest.position)
  proved require if rest.since is some(since) { since < pass.start }
  claim is_sound(mount, pass, rest, result)
  claim identical(result.route, route) and result.opening == mount.nearest(goals[0])
  claim keeps_to_goals(mount, goals, result)

  // The lead-in begins as late as it can. If the pass before leaves too little time, it's cut
  // short.
  opening = mount.nearest(goals[0])
  needed = lead_in_rows(mount, rest.position, opening)
  lead_in = if rest.since is some(since) { min(needed, pass.start - since) } else { needed }
  commands = mount.drive(rest.position, List.filled(lead_in - 1, goals[0]) + goals)
  misses =
    find_misses(mount, pass, route, commands[lead_in..], is_late: commands[lead_in] != opening)
  track = Track {
    name: pass.name,
    start: pass.start - lead_in,
    lead_in,
    commands,
    misses,
    posture: route.posture,
    maneuver: route.maneuver(),
    unwinds: route.unwinds(),
    meets_stop: route.aims.any(aim => not mount.azimuth.has(aim.azimuth)),
    waited: proof_only(rest),
    route: proof_only(route),
    opening: proof_only(opening),
  }

  // Taking the parts one at a time keeps the proof quick.
  prove has_moved(mount, rest.position, goals[0], lead_in, track.commands[lead_in])
  prove arrives_if_it_can(mount, pass, rest, track)
  prove describes_route(mount, pass, track)
  track
}
