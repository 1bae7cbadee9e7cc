// Gives a track that's already planned a new lead-in, and leaves the seconds of its pass alone.
import ./mount { Mount, Position, can_move, is_within_limits, is_within_travel }
import ./track { Rest, Track, lead_in_rows }

// The track begins where the dish is, once it's free, and as late as it can.
pub spec fn has_shortest_lead_in(mount: Mount, track: Track) -> Bool {
  1 <= track.lead_in < track.commands.size
    and is_within_limits(mount, track.commands)
    and track.commands[0] == track.waited.position
    and (track.waited.since else track.start) <= track.start
    and (track.lead_in == 1
      or not can_move(mount, track.commands[0], track.commands[track.lead_in], track.lead_in - 1))
}

// After their lead-ins, the two have the same seconds, with the same positions, misses and route.
pub spec fn plays(track: Track, planned: Track) -> Bool {
  track.name == planned.name
    and track.rank == planned.rank
    and track.start + track.lead_in == planned.start + planned.lead_in
    and track.misses == planned.misses
    and (track.posture, track.maneuver, track.unwinds)
      == (planned.posture, planned.maneuver, planned.unwinds)
    and 0 <= track.lead_in <= track.commands.size
    and 0 <= planned.lead_in <= planned.commands.size
    and track.commands[track.lead_in..] == planned.commands[planned.lead_in..]
}

pub spec fn plays_all(tracks: [Track], planned: [Track]) -> Bool {
  tracks.size == planned.size and every at, track in tracks { plays(track, planned[at]) }
}

// Any lead-in that `planned` has is replaced.
pub fn with_lead_in(mount: Mount, rest: Rest, planned: Track) -> Track {
  proved require 0 <= planned.lead_in < planned.commands.size
  proved require is_within_limits(mount, planned.commands)
  proved require is_within_travel(mount, rest.position)
  proved require if rest.since is some(since) {
    seconds = planned.start + planned.lead_in - since
    seconds > 0 and can_move(mount, rest.position, planned.commands[planned.lead_in], seconds)
  }

  claim result.waited == rest and has_shortest_lead_in(mount, result) and plays(result, planned)
  claim result.park == planned.park

  opening = planned.commands[planned.lead_in]
  rows = lead_in_rows(mount, rest.position, opening)
  arrival = mount.drive(rest.position, List.filled(rows, opening))
  Track {
    ..planned,
    start: planned.rise() - rows,
    lead_in: rows,
    commands: arrival + planned.commands[planned.lead_in + 1..],
    waited: proof_only(rest),
    opening: proof_only(opening),
  }
}
