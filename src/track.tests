import ./fixtures { arch, mount_with, position, sweep }
import ./routing/candidates

// Follows the route that starts at the azimuth `first`, for a dish that's resting at 180°.
fn follow_from(
  mount: Mount,
  pass: Pass,
  first: Int,
  unwinds: Bool = false,
  since: Int? = none,
) -> Track {
  rest = Rest { position: position(180, 0), since }
  routes = candidates.routes(mount, pass, rest.position)
  chosen = routes.first_where(
    way => way.aims[0].azimuth == first * 100 and way.unwinds() == unwinds
  ) else panic("there's no such route")
  follow(mount, pass, chosen, chosen.aims, rest)
}

fn Track.losses(self) -> List<(Int, Cause)> { @misses.map(miss => (miss.second, miss.cause)) }

fn lost(first: Int, last: Int, cause: Cause) -> List<(Int, Cause)> {
  List.filled_by(last - first + 1, at => (first + at, cause))
}

test "the lead-in arrives just as the pass begins" {
  track = follow_from(mount_with(0, 360), sweep(200, 201), 200)
  expect track.start == 996 and track.misses.is_empty()
  expect track.commands == [(180, 0), (186, 3), (192, 6), (198, 9), (200, 10), (201, 10)].map(
    ((a, e)) => position(a, e)
  )
}

test "a lead-in that's cut short loses the start of the pass" {
  track = follow_from(mount_with(0, 360), sweep(240, 300), 240, since: 995)
  expect track.start == 995
  expect track.losses() == lost(1000, 1005, :late)
}

test "running out of cable loses the rest of the pass, or the time to unwind" {
  (mount, pass) = (mount_with(0, 360), sweep(350, 480))
  expect follow_from(mount, pass, 350).losses() == lost(1012, 1130, :at_stop)

  // The dish is 352° away at 1012, and closes by 7° a second, so it's still 2° away at 1062.
  expect follow_from(mount, pass, 350, unwinds: true).losses() == lost(1012, 1062, :unwinding)
}

test "a bearing that no turn can face is out of reach" {
  expect follow_from(mount_with(0, 270), sweep(260, 280), 260).losses()
    == lost(1012, 1020, :out_of_reach)
}

test "a high pass outruns the azimuth motor" {
  track = follow_from(mount_with(0, 360), arch(90, 88.0), 90)
  expect not track.misses.is_empty()
  expect track.misses.all(miss => miss.cause is :too_fast and 1170 < miss.second < 1210)
}

test "a satellite that's within the tolerance of a stop isn't lost because of that stop" {
  var mount = mount_with(0, 360)
  mount.elevation.low = 1050  // That's half a degree above the sweep.
  expect follow_from(mount, sweep(240, 300), 240, since: 995).losses() == lost(1000, 1005, :late)
}

test "the zenith isn't out of reach, whatever its bearing" {
  zenith = Direction { bearing: 300.0, height: 90.0 }
  expect sky.can_face(mount_with(0, 90), zenith)
    and not sky.can_face(mount_with(0, 360, top: 89), zenith)
}

test "on the way round at the peak, the cable is only blamed while the dish is at its end" {
  // The aims get round to 0° well before the satellite does.
  (mount, pass) = (mount_with(0, 360), arch(185, 70.0))
  rest = Rest { position: position(180, 0) }
  routes = candidates.routes(mount, pass, rest.position)
  way = routes.first_where(found => found.maneuver() is :unwind_at_peak)
    else panic("there's no such route")

  prompt = follow(mount, pass, way, way.aims, rest)
  for miss in prompt.misses {
    is_waiting = prompt.commands[miss.second - prompt.start].azimuth == 0
    expect miss.cause == if is_waiting { Cause.at_stop } else { Cause.unwinding }
  }

  to = way.crossing?.to else panic("it has a crossing")
  behind = follow(mount, pass, way, List.filled_by(361, at => way.aims[max(at - 20, 0)]), rest)
  expect prompt.losses().has((1000 + to, :at_stop))
  expect behind.losses().has((1000 + to, :unwinding))
}
