// A route is one way that a mount could go about a pass, before its speed is taken into account.
// routing/ builds them.
import ./mount { Mount, Position }
import ./pass { Pass }
import ./sky { faces, full_turn }

// A dish that's tipped over backward faces the satellite from the other side of the zenith.
pub type Posture = upright | tipped

// The ways to go over the top. The first two change posture, whichever the dish was in. The others
// keep it, and go the other way round at the peak, against the satellite's bearing.
pub type Maneuver =
  | tip_at_peak
  | tip_at_stop     // Where the cable runs out.
  | round_zenith    // The peak is within the tolerance of the zenith.
  | unwind_at_peak  // It's further off, so the whole crossing counts as an unwinding.

// The dish leaves the satellite after the index `from`, and is back with it at `to`.
pub data Crossing { maneuver: Maneuver, from: Int, to: Int }

// `aims` has where the dish should ideally be in each second, which may be beyond a stop.
// Where the route unwinds at a stop, they jump back by a whole turn.
pub data Route {
  aims: List<Position>,
  posture: Posture = :upright,  // The one that it begins in.
  crossing: Crossing? = none,
}

pub fn Route.maneuver(self) -> Maneuver? { @crossing?.maneuver }

pub fn Route.is_crossing(self, at: Int) -> Bool {
  @crossing is some(crossing) and crossing.from < at <= crossing.to
}

pub fn Route.is_unwinding_at_peak(self, at: Int) -> Bool {
  @maneuver() is :unwind_at_peak and @is_crossing(at)
}

// A bearing only changes by this much in a second when the satellite goes through the zenith.
pub const about_face = 17_000

// An about-face can be made either way round, so only a wider swing than this is an unwinding.
pub const widest_swing = full_turn - about_face

// Whether the aims go back a turn, in the second before `at` or since they began to cross over.
fn Route.is_jumping(self, at: Int) -> Bool {
  claim result == jumps_at(self, at)

  if at <= 0 { return false }
  azimuth = @aims[at].azimuth
  if (azimuth - @aims[at - 1].azimuth).abs() > widest_swing { return true }

  crossing = @crossing else return false
  widest = if crossing.maneuver is :tip_at_peak { widest_swing } else { full_turn }
  @is_crossing(at) and (azimuth - @aims[crossing.from].azimuth).abs() > widest
}

pub fn Route.jumps(self) -> Bool {
  claim result == not has_no_jump(self)

  for at in 1..@aims.size {
    if @is_jumping(at) { return true }
  }

  false
}

pub fn Route.is_unwinding(self, at: Int) -> Bool {
  claim result == unwinds_at(self, at)

  @is_jumping(at) or @is_unwinding_at_peak(at)
}

pub fn Route.unwinds(self) -> Bool {
  claim result == not is_unbroken(self)

  @maneuver() is :unwind_at_peak or @jumps()
}

// Adds whole turns to the aims, from the index `from_index` on.
pub fn Route.turned(take self, turns: Int, from_index: Int = 0) -> Route {
  claim is_rewound(old self, result)
  claim every at, aim in result.aims {
    aim.azimuth == old @aims[at].azimuth + if at < from_index { 0 } else { turns * 36_000 }
  }

  for edit aim in @aims[from_index..] { aim.azimuth += turns * full_turn }
  self
}

// The aims swing by more than 190°, in one second or in the course of a crossing. One that goes the
// other way round, or back from a stop, may take up to a turn.
spec fn jumps_at(route: Route, at: Int) -> Bool {
  0 < at < route.aims.size
    and ((route.aims[at].azimuth - route.aims[at - 1].azimuth).abs() > 19_000
      or route.crossing is some(Crossing { maneuver, from, to })
        and 0 <= from < at <= to
        and (route.aims[at].azimuth - route.aims[from].azimuth).abs()
          > if maneuver is :tip_at_peak { 19_000 } else { 36_000 })
}

pub spec fn has_no_jump(route: Route) -> Bool {
  every at in 1..route.aims.size { not jumps_at(route, at) }
}

pub spec fn unwinds_at(route: Route, at: Int) -> Bool {
  jumps_at(route, at) or route.crossing?.maneuver is :unwind_at_peak and route.is_crossing(at)
}

pub spec fn is_unbroken(route: Route) -> Bool {
  has_no_jump(route) and route.crossing?.maneuver is not :unwind_at_peak
}

// Unless the route unwinds anyway, each goal is on the same turn as its aim.
pub spec fn stays_near(route: Route, goals: [Position]) -> Bool {
  goals.size == route.aims.size
    and if is_unbroken(route) {
      every at, aim in route.aims { (goals[at].azimuth - aim.azimuth).abs() <= 18_000 }
    }
}

// Except while they go over the top, the aims face the satellite in the posture that's named.
pub spec fn is_along(pass: Pass, route: Route) -> Bool {
  starts_tipped = route.posture is :tipped
  ends_tipped = starts_tipped != (route.crossing?.maneuver is :tip_at_peak | :tip_at_stop)
  (from, to) = (route.crossing?.from else pass.path.size, route.crossing?.to else pass.path.size)
  route.aims.size == pass.path.size
    and (route.crossing is none or 0 <= from <= to < pass.path.size)
    and every at in 0..pass.path.size {
      is_tipped = if at < from { starts_tipped } else { ends_tipped }
      from <= at < to or faces(route.aims[at], pass.path[at], is_tipped)
    }
}

// A route only goes the other way round at the pass's highest point. That's an unwinding, unless a
// dish that points straight up has the signal there. It only changes posture at a stop if the mount
// can tip and has less than a turn of cable, and then it never unwinds.
spec fn crosses_as_named(mount: Mount, pass: Pass, route: Route) -> Bool {
  Crossing { maneuver, from, to } = route.crossing else return true
  match maneuver {
    :tip_at_peak => true
    :tip_at_stop => mount.elevation.high > 9000
      and mount.azimuth.high - mount.azimuth.low < 36_000
      and is_unbroken(route)
    :round_zenith | :unwind_at_peak => {
      peak = pass.peak()
      misses_zenith = 9000 - sky.hundredths(pass.path[peak].height) > mount.tolerance
      from <= peak <= to and (maneuver is :unwind_at_peak) == misses_zenith
    }
  }
}

// The aims do what the summary's words for the route say.
pub spec fn is_as_named(mount: Mount, pass: Pass, route: Route) -> Bool {
  opaque
  is_along(pass, route) and crosses_as_named(mount, pass, route)
}

// The two differ only by whole turns.
pub spec fn is_rewound(route: Route, other: Route) -> Bool {
  other.posture == route.posture
    and other.crossing == route.crossing
    and other.aims.size == route.aims.size
    and every at, aim in route.aims {
      other.aims[at].elevation == aim.elevation
        and (other.aims[at].azimuth - aim.azimuth).floor_mod(36_000) == 0
    }
}
