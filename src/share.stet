// Shares the dish between passes: joins their parts by lead-ins, and lists the seconds that gave
// way.
import ./lead_in { has_shortest_lead_in, plays_all, with_lead_in }
import ./mount { Mount, Position, is_within_travel }
import ./part { is_part_of, is_playable }
import ./pass { Pass }
import ./plan { takes_over }
import ./track { Rest, Track, can_play_all, never_parks }

// An unbroken run of seconds, from `first` through `last`, that the pass of this rank didn't keep.
pub data GaveWay { rank: Int, first: Int, last: Int }

// The tracks are in order of time, and the runs in order of first second, then rank.
pub data Schedule { tracks: List<Track>, gave_way: List<GaveWay> = [] }

// The dish neither jumps nor goes back in time between the tracks.
spec fn is_joined(mount: Mount, start: Position, tracks: [Track]) -> Bool {
  every at, track in tracks {
    has_shortest_lead_in(mount, track)
      and track.park.is_empty()
      and if at == 0 {
        track.waited == Rest { position: start }
      } else {
        takes_over(track, tracks[at - 1])
      }
  }
}

fn join(mount: Mount, start: Position, parts: [Track]) -> List<Track> {
  proved require is_within_travel(mount, start) and is_playable(mount, parts)
  claim is_joined(mount, start, result)
  claim plays_all(result, parts)

  var tracks = List<Track>()
  for at, part in parts {
    rest = if at == 0 { Rest { position: start } } else { parts[at - 1].rest() }
    tracks.push(with_lead_in(mount, rest, part))
  }

  tracks
}

spec fn times_kept(tracks: [Track], rank: Int, second: Int) -> Int {
  tracks.count(
    track => track.rank == rank and track.lead_in <= second - track.start < track.commands.size
  )
}

spec fn times_given_up(runs: [GaveWay], rank: Int, second: Int) -> Int {
  runs.count(run => run.rank == rank and run.first <= second <= run.last)
}

spec fn is_run_of(pass: Pass, run: GaveWay) -> Bool {
  pass.start <= run.first <= run.last < pass.start + pass.path.size
}

// Each second of the pass is either kept once or given up once, and never both.
spec fn accounts_for(pass: Pass, rank: Int, tracks: [Track], runs: [GaveWay]) -> Bool {
  every second in pass.start..pass.start + pass.path.size {
    times_kept(tracks, rank, second) + times_given_up(runs, rank, second) == 1
  }
}

spec fn are_apart(parts: [Track]) -> Bool {
  every later in 0..parts.size {
    every earlier in 0..later {
      parts[earlier].start + parts[earlier].commands.size <= parts[later].start
    }
  }
}

// The seconds of a pass that are in none of its parts.
fn runs_given_up(pass: Pass, rank: Int, parts: [Track]) -> List<GaveWay> {
  proved require are_apart(parts)
  proved require every part in parts {
    part.lead_in == 0
      and part.commands.size > 0
      and if part.rank == rank {
        pass.start <= part.start and part.start + part.commands.size <= pass.start + pass.path.size
      }
  }

  claim every run in result { run.rank == rank and is_run_of(pass, run) }
  claim accounts_for(pass, rank, parts, result)

  var runs = List<GaveWay>(), first = pass.start
  for at, part in parts {
    invariant pass.start <= first <= pass.start + pass.path.size
    invariant every later in at..parts.size {
      if parts[later].rank == rank { first <= parts[later].start }
    }

    invariant every second in pass.start..pass.start + pass.path.size {
      times_kept(parts[..at], rank, second) + times_given_up(runs, rank, second)
        == if second < first { 1 } else { 0 }
    }

    if part.rank != rank { continue }
    if first < part.start { runs.push(GaveWay { rank, first, last: part.start - 1 }) }
    first = part.end() + 1
  }

  if first <= pass.end() { runs.push(GaveWay { rank, first, last: pass.end() }) }
  runs
}

fn all_given_up(mount: Mount, passes: [Pass], parts: [Track]) -> List<GaveWay> {
  proved require is_playable(mount, parts)
  proved require every part in parts {
    0 <= part.rank < passes.size and is_part_of(mount, passes[part.rank], part)
  }

  claim every run in result {
    0 <= run.rank < passes.size and is_run_of(passes[run.rank], run)
  }

  claim every rank, pass in passes { accounts_for(pass, rank, parts, result) }

  var runs = List<GaveWay>()
  for rank, pass in passes { runs += runs_given_up(pass, rank, parts) }

  runs.sort_by(run => (run.first, run.rank))
  runs
}

pub spec fn is_sound_schedule(
  mount: Mount,
  start: Position,
  passes: [Pass],
  schedule: Schedule,
) -> Bool {
  is_joined(mount, start, schedule.tracks)
    and (every track in schedule.tracks {
      0 <= track.rank < passes.size and is_part_of(mount, passes[track.rank], track)
    })
    and (every run in schedule.gave_way {
      0 <= run.rank < passes.size and is_run_of(passes[run.rank], run)
    })
    and every rank, pass in passes { accounts_for(pass, rank, schedule.tracks, schedule.gave_way) }
}

// The passes are in order of rank, highest first.
pub fn share_dish(mount: Mount, start: Position, passes: [Pass]) -> Schedule {
  proved require is_within_travel(mount, start)
  claim is_sound_schedule(mount, start, passes, result)
  claim can_play_all(mount, start, result.tracks) and never_parks(result.tracks)
  claim plays_all(result.tracks, part.parts_of(mount, start, passes))

  parts = part.parts_of(mount, start, passes)
  tracks = join(mount, start, parts)
  gave_way = all_given_up(mount, passes, parts)
  prove every rank, pass in passes { accounts_for(pass, rank, tracks, gave_way) } by {
    prove every second in pass.start..pass.start + pass.path.size {
      times_kept(tracks, rank, second) == times_kept(parts, rank, second)
    }
  }

  Schedule { tracks, gave_way }
}
