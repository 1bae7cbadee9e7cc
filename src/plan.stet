// Chooses a track for each pass, each of which starts where the one before left the dish.
import ./mount { Mount, Position, is_within_travel }
import ./pass { Pass }
import ./route
import ./steering
import ./track { Rest, Track, is_sound }

// It never unwinds, and loses no second through its choice of route.
spec fn follows_whole_pass(option: Track) -> Bool {
  not option.unwinds and every miss in option.misses { miss.cause is :out_of_reach | :too_fast }
}

// Fewest lost seconds comes first, and the rest only breaks ties.
fn rank(option: Track) -> (Int, Bool, Int, Bool, Int) {
  (option.misses.size, option.unwinds, Int(option.posture), option.meets_stop, option.lead_in)
}

spec fn is_best(chosen: Track, options: [Track]) -> Bool {
  if any option in options { follows_whole_pass(option) } {
    not chosen.unwinds
      and every option in options { option.unwinds or chosen.misses.size <= option.misses.size }
  } else {
    every option in options { chosen.misses.size <= option.misses.size }
  }
}

fn choose(options: [Track]) -> Track {
  claim options.has(result) and is_best(result, options)

  // The dish never unwinds for nothing, and never loses a signal that it could simply have kept.
  claim every option in options {
    if not option.unwinds {
      result.misses.size <= option.misses.size
        and (not result.unwinds or result.misses.size < option.misses.size)
    }
  }

  can_follow = options.any(
    option => not option.unwinds and option.misses.all(miss => not miss.cause.is_routes_fault)
  )
  options.min_by(option => (can_follow and option.unwinds, rank(option)))
    else panic("every pass has a route")
}

fn options_for(mount: Mount, pass: Pass, rest: Rest) -> List<Track> {
  proved require is_within_travel(mount, rest.position)
  proved require if rest.since is some(since) { since < pass.start }
  claim every option in result { is_sound(mount, pass, rest, option) }

  var options = List<Track>()
  for way in route.routes(mount, pass, rest.position) {
    direct = track.follow(mount, pass, way, way.aims, rest)
    has_gaps = not direct.misses.is_empty()
    options.push(direct)

    // A head start usually shortens a gap that it can't close, but not always, so both compete.
    if has_gaps {
      options.push(track.follow(mount, pass, way, steering.steer(mount, pass, way), rest))
    }
  }

  options
}

pub fn plan_pass(mount: Mount, pass: Pass, rest: Rest) -> Track {
  proved require is_within_travel(mount, rest.position)
  proved require if rest.since is some(since) { since < pass.start }
  claim is_sound(mount, pass, rest, result)
  claim is_best(result, options_for(mount, pass, rest))

  choose(options_for(mount, pass, rest))
}

pub data Overlap { earlier: Text, later: Text }

Overlap is Shown {
  fn text(self) -> LogLine {
    "pass {@later} begins before pass {@earlier} is over, so leave one out"
  }
}

// Where the dish waits before the pass at index `at`.
fn rest_before(start: Position, tracks: [Track], at: Int) -> Rest {
  if at == 0 { Rest { position: start } } else { tracks[at - 1].rest() }
}

// Each pass has a sound track, and the dish neither jumps nor goes back in time between them.
pub spec fn is_sound_plan(mount: Mount, start: Position, passes: [Pass], tracks: [Track]) -> Bool {
  tracks.size == passes.size and every at in 0..tracks.size {
    is_sound(mount, passes[at], rest_before(start, tracks, at), tracks[at])
      and if at == 0 {
        tracks[at].commands[0] == start
      } else {
        takes_over(tracks[at], tracks[at - 1])
      }
  }
}

spec fn takes_over(next: Track, previous: Track) -> Bool {
  next.commands.first() == previous.commands.last()
    and next.start >= previous.start + previous.commands.size - 1
}

// The passes have to be in order of time.
pub fn plan_passes(mount: Mount, start: Position, passes: [Pass]) -> List<Track> {
  proved require is_within_travel(mount, start)
  claim succeeds == every at in 1..passes.size {
    passes[at - 1].start + passes[at - 1].path.size <= passes[at].start
  }

  claim if succeeds { is_sound_plan(mount, start, passes, result) }

  for at in 1..passes.size {
    if passes[at].start <= passes[at - 1].end() {
      fail Overlap { earlier: passes[at - 1].name, later: passes[at].name }
    }
  }

  var tracks = List<Track>()
  for at, pass in passes {
    invariant is_sound_plan(mount, start, passes[..at], tracks)

    tracks.push(plan_pass(mount, pass, rest_before(start, tracks, at)))
  }

  tracks
}
