// Drives the mount along one route, and finds the seconds in which it's off target.
import ./mount { Mount, Position, can_move, is_within_limits, is_within_travel }
import ./pass { Pass }
import ./route { Posture, Route, is_along, is_unbroken, stays_near, tip }
import ./sky { Direction, full_turn, half_turn }

// Why a second is lost. `is_routes_fault` says whether another route might have saved it.
pub table Cause | words: Str           | is_routes_fault: Bool {
  out_of_reach  | "out of reach"       | false
  too_fast      | "too fast"           | false
  at_stop       | "at a stop"          | true
  unwinding     | "unwinding"          | true
  crossing      | "going over the top" | true
  late          | "arrived late"       | true
}

// A second in which the dish points `error` away from the satellite, which is too far.
pub data Miss { second: Int, error: Int, cause: Cause }

// Where the dish is waiting, and the second of its last command, if it has had one.
pub data Rest { position: Position, since: Int? = none }

// Whether the dish can be at `position` for the first second of the pass.
pub spec fn has_time(mount: Mount, pass: Pass, rest: Rest, position: Position) -> Bool {
  if rest.since is some(since) { can_move(mount, rest.position, position, pass.start - since) }
}

// `commands[n]` is for second `start + n`. The first `lead_in` of them come before the pass.
pub data Track {
  name: Text,
  start: Int,
  lead_in: Int,
  commands: List<Position>,
  misses: List<Miss>,
  posture: Posture,
  unwinds: Bool,
  meets_stop: Bool,  // Whether the cable ever holds it back, even within the tolerance.
  route: ProofOnly<Route>,
  opening: ProofOnly<Position>,  // Where the lead-in heads for.
}

pub fn Track.end(self) -> Int { @start + @commands.size - 1 }

pub fn Track.rest(self) -> Rest {
  Rest { position: @commands[@commands.size - 1], since: @end() }
}

// After a lead-in, there's one command for each second of the pass.
pub spec fn covers(track: Track, pass: Pass) -> Bool {
  track.name == pass.name
    and track.lead_in >= 1
    and track.start + track.lead_in == pass.start
    and track.commands.size == track.lead_in + pass.path.size
}

// The first command is where the dish already is, and doesn't come before the dish is free.
spec fn begins_at(track: Track, rest: Rest) -> Bool {
  track.commands.first() == rest.position and (rest.since else track.start) <= track.start
}

// If there's time, the lead-in arrives just as the pass begins. If not, it takes all that there is.
spec fn leads_in(mount: Mount, pass: Pass, rest: Rest, track: Track) -> Bool {
  in_time = has_time(mount, pass, rest, track.opening)
  (track.commands.get(track.lead_in) == track.opening) == in_time
    and (in_time or rest.since == track.start)
    and (track.lead_in == 1 or not can_move(mount, rest.position, track.opening, track.lead_in - 1))
}

pub spec fn is_off_target(mount: Mount, pass: Pass, pointing: [Position], at: Int) -> Bool {
  0 <= at < min(pointing.size, pass.path.size)
    and sky.pointing_error(pointing[at], pass.path[at]) > mount.tolerance
}

// Of the pass's first `seconds`, each one whose command is off target is listed once, in order and
// with its error. No other is, so the list's length is the number of seconds that are lost.
pub spec fn lists_misses(
  mount: Mount,
  pass: Pass,
  pointing: [Position],
  seconds: Int,
  misses: [Miss],
) -> Bool {
  pointing.size == pass.path.size
    and (every miss in misses {
      at = miss.second - pass.start
      0 <= at < min(seconds, pass.path.size)
        and miss.error == sky.pointing_error(pointing[at], pass.path[at])
        and miss.error > mount.tolerance
    })
    and (every at in 0..seconds {
      if is_off_target(mount, pass, pointing, at) {
        any miss in misses { miss.second == pass.start + at }
      }
    })
    and (every later in 1..misses.size { misses[later - 1].second < misses[later].second })
    and misses.size == range_list(0, seconds).count(at => is_off_target(mount, pass, pointing, at))
}

// The dish is never driven to more than half a turn from the aim, or further off if it's already
// there. So if the aims are unbroken, it can't go back a turn.
spec fn keeps_to_turn(aims: [Position], commands: [Position], lead_in: Int) -> Bool {
  lead_in >= 1 and commands.size == lead_in + aims.size and every at, aim in aims {
    (before, now) = (commands[lead_in + at - 1].azimuth, commands[lead_in + at].azimuth)
    min(before, aim.azimuth - 18_000) <= now <= max(before, aim.azimuth + 18_000)
  }
}

// What the track says of its posture and its unwinding is true of its route and its commands.
spec fn describes_route(pass: Pass, track: Track) -> Bool {
  is_along(pass, track.route)
    and track.posture == track.route.posture
    and track.unwinds == not is_unbroken(track.route)
    and (track.unwinds or keeps_to_turn(track.route.aims, track.commands, track.lead_in))
}

pub spec fn is_sound(mount: Mount, pass: Pass, rest: Rest, track: Track) -> Bool {
  covers(track, pass)
    and begins_at(track, rest)
    and leads_in(mount, pass, rest, track)
    and is_within_limits(mount, track.commands)
    and describes_route(pass, track)
    and lists_misses(mount, pass, track.commands[track.lead_in..], pass.path.size, track.misses)
}

// Whether any position within the mount's travel faces `target`.
fn can_face(mount: Mount, target: Direction) -> Bool {
  upright = Position {
    azimuth: sky.hundredths(target.bearing),
    elevation: sky.hundredths(target.height),
  }

  low = mount.azimuth.low
  [upright, tip(upright)].any(aim => mount.has(Position {
    ..aim,
    azimuth: low + (aim.azimuth - low).floor_mod(full_turn),
  }))
}

// `pointing` has the command for each second of the pass.
fn find_misses(
  mount: Mount,
  pass: Pass,
  route: Route,
  pointing: [Position],
  is_late: Bool,
) -> List<Miss> {
  require pointing.size == pass.path.size
  claim lists_misses(mount, pass, pointing, pass.path.size, result)

  // `delay` is why the dish has left the satellite, and stands until it has caught up.
  var misses = List<Miss>(), delay: Cause? = if is_late { :late } else { none }
  for at, target in pass.path {
    invariant lists_misses(mount, pass, pointing, at, misses)

    aim = route.aims[at]
    if route.is_crossing(at) { delay = delay else :crossing }
    if route.is_unwinding(at) { delay = :unwinding }

    error = sky.pointing_error(pointing[at], target)
    if error > mount.tolerance {
      misses.push(Miss {
        second: pass.start + at,
        error,
        cause: cause_of_miss(mount, target, aim, delay),
      })
    } else if (pointing[at].azimuth - aim.azimuth).abs() < half_turn {
      delay = none
    }
  }

  misses
}

fn cause_of_miss(mount: Mount, target: Direction, aim: Position, delay: Cause?) -> Cause {
  if mount.has(aim) { return delay else :too_fast }
  if can_face(mount, target) { :at_stop } else { :out_of_reach }
}

// `goals` are the route's aims, or a refinement of them.
pub fn follow(mount: Mount, pass: Pass, route: Route, goals: [Position], rest: Rest) -> Track {
  require goals.size == pass.path.size
  proved require is_along(pass, route) and stays_near(route, goals)
  proved require is_within_travel(mount, rest.position)
  proved require if rest.since is some(since) { since < pass.start }
  claim is_sound(mount, pass, rest, result)
  claim identical(result.route, route) and result.opening == mount.nearest(goals[0])

  // The lead-in begins as late as it can. If the pass before leaves too little time, it's cut
  // short.
  opening = mount.nearest(goals[0])
  needed = max(mount.seconds_to_move(rest.position, opening), 1)
  lead_in = if rest.since is some(since) { min(needed, pass.start - since) } else { needed }
  commands = mount.drive(rest.position, List.filled(lead_in - 1, goals[0]) + goals)
  misses =
    find_misses(mount, pass, route, commands[lead_in..], is_late: commands[lead_in] != opening)
  Track {
    name: pass.name,
    start: pass.start - lead_in,
    lead_in,
    commands,
    misses,
    posture: route.posture,
    unwinds: route.unwinds(),
    meets_stop: route.aims.any(aim => not mount.azimuth.has(aim.azimuth)),
    route: proof_only(route),
    opening: proof_only(opening),
  }
}
