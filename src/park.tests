import ./fixtures { Crowd, crowd, mount_with, position, still }
import ./pass { Pass }
import ./plan
import ./share

// The tracks before and after parking at 180°, as high as the satellites.
fn plan_and_park(passes: [Pass]) -> (List<Track>, List<Track>) {
  (mount, start) = (mount_with(0, 360), position(180, 10))
  planned = plan.plan_passes(mount, start, passes)
  (planned, park_dish(mount, start, planned))
}

fn Track.pointing(self) -> [Position] { @commands[@lead_in..] }

test "each axis goes back at full speed, and stays once it's there" {
  expect way_back(mount_with(0, 360), position(100, 10), position(87, 14))
    == [position(94, 13), position(88, 14), position(87, 14)]
  expect way_back(mount_with(0, 360), position(100, 10), position(100, 10)).is_empty()
}

test "the next lead-in may begin in the second in which the dish is parked" {
  // It's 10 s back from 120°, and 10 s out again.
  (_, tracks) = plan_and_park([still(120, 0, 50), still(120, 70, 80)])
  expect tracks[0].park.size == 10
  expect tracks[1].start == 60 and tracks[1].commands[0] == position(180, 10)
}

test "with any less time, the dish goes straight on to the next pass" {
  (planned, tracks) = plan_and_park([still(120, 0, 50), still(120, each(51..70), 80)])
  expect tracks[0].park.is_empty()
  expect tracks[1].start == planned[1].start and tracks[1].commands == planned[1].commands
  expect tracks[1].park.last() == position(180, 10)
}

test "a pass that begins at start still needs a second for its lead-in" {
  (rise, rows) = each((60, 0), (61, 10))
  (_, tracks) = plan_and_park([still(120, 0, 50), still(180, rise, 80)])
  expect tracks[0].park.size == rows and tracks[1].park.is_empty()
}

test "a late dish parks only if it goes through start anyway, and is no later for it" {
  (bearing, rows) = each((120, 10), (121, 0))
  (planned, tracks) = plan_and_park([still(bearing, 0, 50), still(300, 65, 99)])
  expect planned[1].misses[0].cause is :late
  expect tracks[0].park.size == rows
  expect tracks[1].pointing() == planned[1].pointing() and tracks[1].misses == planned[1].misses
}

// Steps toward `to` a second at a time. It leaves out `from`.
fn walk(mount: Mount, from: Position, to: Position) -> List<Position> {
  var steps = List<Position>(), dish = from
  while dish != to {
    (turn, tilt) = (to.azimuth - dish.azimuth, to.elevation - dish.elevation)
    dish.azimuth += turn.sign() * min(turn.abs(), mount.azimuth.speed)
    dish.elevation += tilt.sign() * min(tilt.abs(), mount.elevation.speed)
    steps.push(dish)
  }

  steps
}

test "a shared dish parks just as a slow model does" (drawn: Crowd) {
  (mount, start, passes) = crowd(drawn)
  planned = share.share_dish(mount, start, passes).tracks
  tracks = park_dish(mount, start, planned)
  expect tracks.size == planned.size

  var lead_in = copy planned[0].commands[..planned[0].lead_in]
  for at, track in planned {
    expect tracks[at].commands == lead_in + track.pointing()
    expect tracks[at].rise() == track.rise() and tracks[at].misses == track.misses

    var back = walk(mount, track.rest().position, start)
    if planned.get(at + 1) is some(next) {
      lead_in = [start] + walk(mount, start, next.pointing()[0])
      lead_in.truncate(max(lead_in.size - 1, 1))
      if track.end() + back.size > next.rise() - lead_in.size {
        back.clear()
        lead_in = next.commands[..next.lead_in]
      }
    }

    expect tracks[at].park == back
  }
}
