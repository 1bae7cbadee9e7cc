// Sends the dish back to `start` after each track. The tracks are planned first, with no regard to
// parking, so that it can't change a route.
import ./lead_in { rows_needed, with_lead_in }
import ./mount { Mount, Position }
import ./track { Rest, Track }

// A command for each second after `from`, up to the first that's at `start`.
fn way_back(mount: Mount, from: Position, start: Position) -> List<Position> {
  mount.drive(from, List.filled(mount.seconds_to_move(from, start), start))[1..]
}

// Whether the dish can be at `start` by the first row of a lead-in from there to the next pass.
fn has_time_to_park(mount: Mount, start: Position, track: Track, next: Track) -> Bool {
  arrival = track.end() + mount.seconds_to_move(track.rest().position, start)
  arrival <= next.rise() - rows_needed(mount, start, next.commands[next.lead_in])
}

// The tracks are in order of time. Where two are too close, the dish goes straight on to the next.
pub fn park_dish(mount: Mount, start: Position, take tracks: List<Track>) -> List<Track> {
  for at in 0..tracks.size {
    is_last = at == tracks.size - 1
    if not is_last and not has_time_to_park(mount, start, tracks[at], tracks[at + 1]) { continue }

    tracks[at].park = way_back(mount, tracks[at].rest().position, start)
    if not is_last {
      parked = Rest { position: start, since: tracks[at].end() + tracks[at].park.size }
      tracks[at + 1] = with_lead_in(mount, parked, tracks[at + 1])
    }
  }

  tracks
}
