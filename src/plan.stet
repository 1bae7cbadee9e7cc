// Chooses a track for each pass, each of which starts where the one before left the dish.
part proofs/plan

import ./choice { follows_whole_pass, rules_out_unwinding }
import ./mount { Mount, Position, is_within_limits, is_within_travel }
import ./pass { Pass }
import ./reach { is_in_reach }
import ./route { Route, is_as_named, is_unbroken }
import ./routing/candidates
import ./routing/fitting { offers_every_turn, stands_for, swing_within_speed }
import ./sky
import ./steering
import ./track {
  Rest, Track, can_play_all, has_time, is_blocked, is_sound, keeps_to_goals, never_parks,
}
import ./turn { Turn, has_travel_for, is_clear, swings_at_most }

pub data Overlap { earlier: Text, later: Text }

Overlap is Shown {
  fn text(self) -> LogLine {
    "pass {@later} begins before pass {@earlier} is over, so leave one out, or use --share"
  }
}

// The passes have to be in order of time.
pub fn plan_passes(mount: Mount, start: Position, passes: [Pass]) -> List<Track> {
  proved require is_within_travel(mount, start)
  claim succeeds == every at in 1..passes.size {
    passes[at - 1].start + passes[at - 1].path.size <= passes[at].start
  }

  claim if succeeds { is_sound_plan(mount, start, passes, result) }
  claim if succeeds { can_play_all(mount, start, result) and never_parks(result) }

  for at in 1..passes.size {
    if passes[at].start <= passes[at - 1].end() {
      fail Overlap { earlier: passes[at - 1].name, later: passes[at].name }
    }
  }

  var tracks = List<Track>()
  for at, pass in passes {
    invariant tracks.size == at and is_sound_so_far(mount, start, passes, tracks)
    invariant at == 0
      or track.covers(tracks[at - 1], passes[at - 1])
        and is_within_limits(mount, tracks[at - 1].commands)

    rest = if at == 0 { Rest { position: start } } else { tracks[at - 1].rest() }
    next = plan_pass(mount, pass, rest)
    spec planned = next
    tracks.push(next)
    proof same_plan(mount, pass, passes[at], planned, tracks[at])
  }

  tracks
}

pub fn plan_pass(mount: Mount, pass: Pass, rest: Rest) -> Track {
  proved require is_within_travel(mount, rest.position)
  proved require if rest.since is some(since) { since < pass.start }
  claim is_well_planned(mount, pass, result)
  claim result.waited == rest and is_sound(mount, pass, rest, result)

  options = options_for(mount, pass, rest)
  chosen = choose(options)
  prove uses_open_turn(mount, pass, rest, chosen)
  chosen
}

// The tracks that compete for a pass. The turns near the dish are tried, and those near any of
// `others`.
pub fn options_for(mount: Mount, pass: Pass, rest: Rest, others: [Position] = []) -> List<Track> {
  proved require is_within_travel(mount, rest.position)
  proved require if rest.since is some(since) { since < pass.start }
  claim every option in result { is_sound(mount, pass, rest, option) }
  claim serves_every_turn(mount, pass, rest, result)
  claim follows_every_open_turn(mount, pass, rest, result)

  ways = candidates.routes(mount, pass, rest.position, others)
  var options = List<Track>()
  for at, way in ways {
    invariant every option in options { is_sound(mount, pass, rest, option) }
    invariant goes_straight_along(mount, ways[..at], options)  // Only unwinding ones are skipped.

    // A track costs time and memory, so none is made for a route that's already ruled out.
    if way.unwinds() and options.any(rules_out_unwinding) { continue }
    options += tracks_along(mount, pass, way, rest)
  }

  proof every_turn_is_served(mount, pass, rest, ways, options)
  proof every_open_turn_is_followed(mount, pass, rest, options)
  options
}

// The track that goes straight along the route, and if that has gaps, those that are steered.
fn tracks_along(mount: Mount, pass: Pass, way: Route, rest: Rest) -> List<Track> {
  proved require is_as_named(mount, pass, way)
  proved require is_within_travel(mount, rest.position)
  proved require if rest.since is some(since) { since < pass.start }
  claim every option in result { is_sound(mount, pass, rest, option) }
  claim result.size > 0 and is_direct(mount, way, result[0])

  var tracks: List<Track> = [track.follow(mount, pass, way, way.aims, rest)]
  if tracks[0].misses.is_empty() { return tracks }
  for goals in steering.refinements(mount, pass, way) {
    invariant tracks.size > 0 and is_direct(mount, way, tracks[0])
    invariant every option in tracks { is_sound(mount, pass, rest, option) }

    tracks.push(track.follow(mount, pass, way, goals, rest))
  }

  tracks
}

fn choose(options: [Track]) -> Track {
  claim options.has(result) and is_best(result, options)

  // The dish never unwinds for nothing, and never loses a signal that it could simply have kept.
  claim every option in options {
    if not option.unwinds {
      result.misses.size <= option.misses.size
        and (not result.unwinds or result.misses.size < option.misses.size)
    }
  }

  options[choice.winner(options, options.map(option => option.misses.size))]
}

// Each pass is well planned, and the dish neither jumps nor goes back in time between them.
pub spec fn is_sound_plan(mount: Mount, start: Position, passes: [Pass], tracks: [Track]) -> Bool {
  tracks.size == passes.size and is_sound_so_far(mount, start, passes, tracks)
}

spec fn is_sound_so_far(mount: Mount, start: Position, passes: [Pass], tracks: [Track]) -> Bool {
  tracks.size <= passes.size and every at in 0..tracks.size {
    is_well_planned(mount, passes[at], tracks[at])
      and if at == 0 {
        tracks[at].waited == Rest { position: start }
      } else {
        takes_over(tracks[at], tracks[at - 1])
      }
  }
}

// The next track has the dish from the last command of the previous one.
pub spec fn takes_over(next: Track, previous: Track) -> Bool {
  previous.commands.last() == next.waited.position
    and next.waited.since is some(since)
    and since == previous.start + previous.commands.size - 1
}

// The track is sound, and unwinds only as the rule allows.
spec fn is_well_planned(mount: Mount, pass: Pass, chosen: Track) -> Bool {
  opaque
  is_sound(mount, pass, chosen.waited, chosen)
    and uses_open_turn(mount, pass, chosen.waited, chosen)
    and is_best(chosen, options_for(mount, pass, chosen.waited))
}

spec fn is_best(chosen: Track, options: [Track]) -> Bool {
  if any option in options { follows_whole_pass(option) } {
    not chosen.unwinds
      and every option in options { option.unwinds or chosen.misses.size <= option.misses.size }
  } else {
    every option in options { chosen.misses.size <= option.misses.size }
  }
}

// The turn has enough travel for the whole pass, and the dish has time to get to its start.
spec fn is_open(mount: Mount, pass: Pass, rest: Rest, turn: Turn, aims: [Position]) -> Bool {
  is_clear(mount, pass, turn, aims) and has_time(mount, pass, rest, mount.nearest(aims[0]))
}

// The motors can keep to these aims, and they have the signal.
spec fn is_flawless(mount: Mount, pass: Pass, aims: [Position]) -> Bool {
  aims.size == pass.path.size
    and is_within_limits(mount, aims)
    and every at, aim in aims { sky.pointing_error(aim, pass.path[at]) <= mount.tolerance }
}

// If any turn is open, the dish doesn't unwind. If the motors can also keep up, nothing is lost.
// This is about all the turns that there are, and not only the routes that are tried.
spec fn uses_open_turn(mount: Mount, pass: Pass, rest: Rest, chosen: Track) -> Bool {
  opaque
  every turn: Turn, aims: [Position] {
    if is_open(mount, pass, rest, turn, aims) {
      not chosen.unwinds and if is_flawless(mount, pass, aims) { chosen.misses.is_empty() }
    }
  }
}

// The track goes straight along `way`, with no head start.
spec fn is_direct(mount: Mount, way: Route, option: Track) -> Bool {
  identical(option.route, way)
    and way.aims.size > 0
    and option.opening == mount.nearest(way.aims[0])
    and keeps_to_goals(mount, way.aims, option)
}

// The route stands for `aims`, and the motor can keep up with it if it can with them.
spec fn serves(mount: Mount, pass: Pass, rest: Rest, way: Route, aims: [Position]) -> Bool {
  opaque
  speed = swing_within_speed(mount)
  stands_for(
    mount,
    pass,
    rest.position,
    way,
    aims,
    if swings_at_most(aims, speed) { speed } else { 19_000 },
  )
}

// Each turn that has enough travel has an option that goes straight along a route that serves it.
spec fn serves_every_turn(mount: Mount, pass: Pass, rest: Rest, options: [Track]) -> Bool {
  every turn: Turn, aims: [Position] {
    if is_clear(mount, pass, turn, aims) {
      any option in options {
        is_direct(mount, option.route, option) and serves(mount, pass, rest, option.route, aims)
      }
    }
  }
}

// If a turn is open, an option follows the whole pass, and loses nothing if that turn wouldn't.
spec fn follows_every_open_turn(mount: Mount, pass: Pass, rest: Rest, options: [Track]) -> Bool {
  every turn: Turn, aims: [Position] {
    if is_open(mount, pass, rest, turn, aims) {
      any option in options {
        follows_whole_pass(option)
          and if is_flawless(mount, pass, aims) { option.misses.is_empty() }
      }
    }
  }
}
