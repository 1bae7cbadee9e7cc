// Sends the dish back to `start` after each track. The tracks are planned first, with no regard to
// parking, so that it can't change a route.
import ./lead_in { has_shortest_lead_in, plays, plays_all, with_lead_in }
import ./mount { Mount, Position, can_move, has_moved, is_within_limits, is_within_travel }
import ./track {
  Rest, Track, can_play, can_play_all, carries_on, lead_in_rows, leaves_dish_at, never_parks,
}

// Each axis heads for `start` at full speed, and the last row is the first in which both are there.
spec fn goes_back(mount: Mount, from: Position, start: Position, rows: [Position]) -> Bool {
  rows.is_empty() == (from == start) and every at, row in rows {
    has_moved(mount, from, start, at + 1, row) and (row == start) == (at == rows.size - 1)
  }
}

// A command for each second after `from`, up to the first that's at `start`.
fn way_back(mount: Mount, from: Position, start: Position) -> List<Position> {
  proved require is_within_travel(mount, from) and is_within_travel(mount, start)
  claim goes_back(mount, from, start, result) and is_within_limits(mount, [from] + result)
  claim result.size == mount.seconds_to_move(from, start)

  mount.drive(from, List.filled(mount.seconds_to_move(from, start), start))[1..]
}

// The motors can have the dish at `start` in some second before the next pass, and still keep to
// both passes.
spec fn can_park(mount: Mount, start: Position, track: Track, next: Track) -> Bool {
  (end, rise) = (track.start + track.commands.size - 1, next.start + next.lead_in)
  track.commands.last() is some(from)
    and next.commands.get(next.lead_in) is some(to)
    and any second in end..rise {
      can_move(mount, from, start, second - end) and can_move(mount, start, to, rise - second)
    }
}

// Whether the dish can be at `start` by the first row of a lead-in from there to the next pass.
fn has_time_to_park(mount: Mount, start: Position, track: Track, next: Track) -> Bool {
  proved require is_within_travel(mount, start) and can_play(mount, track) and can_play(mount, next)
  claim result == can_park(mount, start, track, next)

  arrival = track.end() + mount.seconds_to_move(track.rest().position, start)
  arrival <= next.rise() - lead_in_rows(mount, start, next.commands[next.lead_in])
}

spec fn parks(mount: Mount, start: Position, track: Track) -> Bool {
  track.commands.last() is some(from) and goes_back(mount, from, start, track.park)
}

// If there's time, the dish parks, and leaves as late as it can. If not, it does as was planned.
spec fn parks_if_it_can(
  mount: Mount,
  start: Position,
  track: Track,
  next: Track,
  planned_next: Track,
) -> Bool {
  if can_park(mount, start, track, next) {
    parks(mount, start, track) and has_shortest_lead_in(mount, next)
  } else {
    track.park.is_empty() and next.commands == planned_next.commands
  }
}

// No pass is changed, the mount can play the tracks, and they leave the dish where they found it.
pub spec fn is_sound_parking(
  mount: Mount,
  start: Position,
  planned: [Track],
  tracks: [Track],
) -> Bool {
  opaque
  plays_all(tracks, planned)
    and can_play_all(mount, start, tracks)
    and (if tracks.last() is some(last) {
      leaves_dish_at(last, start) and parks(mount, start, last)
    })
    and (tracks.is_empty() or tracks[0].commands == planned[0].commands)
    and every at in 1..tracks.size {
      parks_if_it_can(mount, start, tracks[at - 1], tracks[at], planned[at])
    }
}

// The tracks are in order of time. Where two are too close, the dish goes straight on to the next.
pub fn park_dish(mount: Mount, start: Position, take tracks: List<Track>) -> List<Track> {
  proved require is_within_travel(mount, start)
  proved require can_play_all(mount, start, tracks) and never_parks(tracks)
  claim is_sound_parking(mount, start, old tracks, result)
  claim result.size == old tracks.size

  spec planned = tracks
  for at in 0..tracks.size {
    invariant plays_all(tracks, planned) and can_play_all(mount, start, tracks)
    invariant every later in at..tracks.size { tracks[later].park.is_empty() }
    invariant every later in at + 1..tracks.size { identical(tracks[later], planned[later]) }
    invariant every next in 1..min(at + 1, tracks.size) {
      parks_if_it_can(mount, start, tracks[next - 1], tracks[next], planned[next])
    }

    invariant if at > 0 and at == tracks.size { parks(mount, start, tracks[at - 1]) }

    is_last = at == tracks.size - 1
    if not is_last and not has_time_to_park(mount, start, tracks[at], tracks[at + 1]) { continue }

    tracks[at].park = way_back(mount, tracks[at].rest().position, start)
    if not is_last {
      parked = Rest { position: start, since: tracks[at].end() + tracks[at].park.size }
      tracks[at + 1] = with_lead_in(mount, parked, tracks[at + 1])
    }
  }

  tracks
}
