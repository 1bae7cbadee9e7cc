// The routes that go back a turn where the cable runs out.
import ../mount { Mount, Position }
import ../pass { Pass }
import ../reach { lean }
import ../route { Route, is_rewound }
import ../sky { full_turn }

// Goes back a turn whenever the cable has run out, the signal is about to be lost, and the turn
// before can reach the satellite. A dish that `waits` stays at the stop while leaning keeps the
// signal, so it may have several turns to make up. Also returns how often it went back.
fn unwound(mount: Mount, pass: Pass, take route: Route, waits: Bool) -> (Route, Int) {
  claim is_rewound(old route, result.0)

  axis = mount.azimuth
  var shift = 0, has_begun = false, times = 0
  for at in 0..route.aims.size {
    aim = Position { ..route.aims[at], azimuth: route.aims[at].azimuth + shift }
    overrun = aim.azimuth - aim.azimuth.clamp(axis.low, axis.high)
    turns = if waits { overrun.abs().ceil_div(full_turn) } else { 1 }
    back = -overrun.sign() * turns * full_turn
    if has_begun
        and overrun.abs() > mount.tolerance
        and axis.has(aim.azimuth + back)
        and not (waits and lean(mount, aim, pass.path[at]) is not none) {
      shift += back
      times += 1
    }

    has_begun = has_begun or overrun.abs() <= mount.tolerance
    route.aims[at].azimuth += shift
  }

  (route, times)
}

// The ways to unwind a route, if it ever runs out of cable. Waiting at the stop is only worth
// trying if it saves an unwinding.
pub fn unwindings(mount: Mount, pass: Pass, route: Route) -> List<Route> {
  claim every other in result { is_rewound(route, other) }

  (prompt, times) = unwound(mount, pass, route, waits: false)
  if times == 0 { return [] }
  (patient, fewer) = unwound(mount, pass, route, waits: true)
  if 0 < fewer < times { [prompt, patient] } else { [prompt] }
}
