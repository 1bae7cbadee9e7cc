// Uses the tolerance to get a head start where the satellite is about to outrun a motor, and to
// keep the signal at a cable stop. It only proposes goals: `Mount.drive` enforces the limits.
import ./mount { Axis, Mount, Position }
import ./pass { Pass }
import ./reach
import ./route { Route, stays_near }
import ./sky { half_turn }

// The angles that one axis may take in one second.
data Window { low: Int, high: Int } where low <= high

fn Window.nearest(self, angle: Int) -> Int { angle.clamp(@low, @high) }

// A second that's lost wherever the axis is leaves it free to prepare for later ones.
fn window_on(axis: Axis, on_target: (Int, Int)?) -> Window {
  if on_target is some((low, high)) and max(low, axis.low) <= min(high, axis.high) {
    Window { low: max(low, axis.low), high: min(high, axis.high) }
  } else {
    Window { low: axis.low, high: axis.high }
  }
}

spec fn keeps_to(windows: [Window], speed: Int, angles: [Int]) -> Bool {
  angles.size == windows.size
    and (every at in 0..angles.size { windows[at].low <= angles[at] <= windows[at].high })
    and every at in 1..angles.size { -speed <= angles[at] - angles[at - 1] <= speed }
}

// Wherever the axis is in `window`, it can get into `next`.
spec fn leads_to(window: Window, next: Window, speed: Int) -> Bool {
  next.low - speed <= window.low and window.high <= next.high + speed
}

// No motion that keeps to the windows is ruled out, and if there is one, then from the index `from`
// onward there are no dead ends.
spec fn is_narrowed(windows: [Window], narrowed: [Window], speed: Int, from: Int) -> Bool {
  narrowed.size == windows.size
    and (every at, window in windows {
      window.low <= narrowed[at].low and narrowed[at].high <= window.high
    })
    and every other: [Int] {
      if keeps_to(windows, speed, other) {
        keeps_to(narrowed, speed, other) and every at in 1..windows.size {
          at <= from or leads_to(narrowed[at - 1], narrowed[at], speed)
        }
      }
    }
}

// Narrows each window to the part from which the next can be reached, or else to its nearest edge.
fn narrow(windows: [Window], speed: Int) -> List<Window> {
  claim is_narrowed(windows, result, speed, 0)

  var narrowed = copy windows
  for at in reverse 1..windows.size {
    invariant is_narrowed(windows, narrowed, speed, at - 1)

    (own, next) = (windows[at - 1], narrowed[at])
    narrowed[at - 1] = Window {
      low: own.nearest(next.low - speed),
      high: own.nearest(next.high + speed),
    }
  }

  narrowed
}

// Stays as near to the aims as the windows allow.
fn steer_axis(speed: Int, aims: [Int], windows: [Window]) -> List<Int> {
  require speed > 0 and aims.size == windows.size

  // If any motion keeps to every window, this one does.
  claim every other: [Int] {
    if keeps_to(windows, speed, other) { keeps_to(windows, speed, result) }
  }

  claim if keeps_to(windows, speed, aims) { result == aims }

  narrowed = narrow(windows, speed)
  var angles = List<Int>()
  for at, window in narrowed {
    invariant every other: [Int] {
      if keeps_to(windows, speed, other) { keeps_to(narrowed[..at], speed, angles) }
    }

    invariant if keeps_to(windows, speed, aims) { angles == aims[..at] }

    goal = window.nearest(aims[at])
    from = angles.last() else goal
    angles.push(goal.clamp(from - speed, from + speed))
  }

  angles
}

// An aim can only be off target while it goes over the top. One hundredth of the tolerance is left
// over, for the rounding of the aim.
fn elevations_near_aim(mount: Mount, pass: Pass, route: Route, at: Int) -> (Int, Int)? {
  aim = route.aims[at]
  may_miss = route.is_crossing(at) or route.is_crossing(at + 1)
  if may_miss and not reach.has_signal(mount, aim, pass.path[at]) { return none }
  (aim.elevation - mount.tolerance + 1, aim.elevation + mount.tolerance - 1)
}

// The elevation is steered first, and the azimuth gets whatever tolerance that leaves. If the dish
// `leans`, its elevation is also steered to keep the signal at a cable stop.
fn steer(mount: Mount, pass: Pass, route: Route, leans: Bool = false) -> List<Position> {
  require route.aims.size == pass.path.size
  claim stays_near(route, result)

  seconds = pass.path.size
  elevation_windows = List.filled_by(seconds, at => {
    aim = route.aims[at]
    on_target = if leans and not mount.azimuth.has(aim.azimuth) {
      reach.elevations_to_lean_to(mount, aim, pass.path[at])
    } else {
      elevations_near_aim(mount, pass, route, at)
    }

    window_on(mount.elevation, on_target)
  })

  elevations =
    steer_axis(mount.elevation.speed, route.aims.map(aim => aim.elevation), elevation_windows)

  azimuth_windows = List.filled_by(seconds, at => {
    near = Position { azimuth: route.aims[at].azimuth, elevation: elevations[at] }
    window_on(mount.azimuth, sky.azimuths_on_target(near, pass.path[at], mount.tolerance))
  })

  azimuths = steer_axis(mount.azimuth.speed, route.aims.map(aim => aim.azimuth), azimuth_windows)

  // A head start of more than half a turn would be an unwinding that the route doesn't own up to.
  may_leave_turn = route.unwinds()
  List.filled_by(seconds, at => {
    aim = route.aims[at].azimuth
    azimuth = if may_leave_turn {
      azimuths[at]
    } else {
      azimuths[at].clamp(aim - half_turn, aim + half_turn)
    }

    Position { azimuth, elevation: elevations[at] }
  })
}

// Leans at a cable stop, in just the seconds in which that keeps the signal.
fn lean_at_stops(mount: Mount, pass: Pass, route: Route) -> List<Position> {
  require route.aims.size == pass.path.size
  claim stays_near(route, result)

  List.filled_by(pass.path.size, at => {
    aim = route.aims[at]
    leaning = if mount.azimuth.has(aim.azimuth) {
      none
    } else {
      reach.lean(mount, aim, pass.path[at])
    }

    if leaning is some(position) and position != mount.nearest(aim) {
      Position { ..aim, elevation: position.elevation }
    } else {
      aim
    }
  })
}

// Goals that may lose fewer seconds than the route's aims. A head start usually shortens a gap that
// it can't close, but not always, and a slow motor may be late back from leaning. So all compete.
pub fn refinements(mount: Mount, pass: Pass, route: Route) -> List<List<Position>> {
  require route.aims.size == pass.path.size
  claim every goals in result { stays_near(route, goals) }

  (steered, leaning) = (steer(mount, pass, route), lean_at_stops(mount, pass, route))
  if leaning == route.aims { return [steered] }
  [steered, leaning, steer(mount, pass, route, leans: true)]
}
