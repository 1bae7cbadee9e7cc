// Says what a starting turn is, and when it has enough travel. Only claims use this, and it doesn't
// depend on how the routes are built.
import ./mount { Mount, Position, is_within_travel }
import ./pass { Pass }
import ./sky { can_face, hundredths }

// A way to face the satellite for a whole pass without unwinding. It adds `turns` to each bearing,
// and goes the long way round in the second `swings_back_at`.
pub data Turn { turns: Int, is_tipped: Bool, swings_back_at: Int? }

// The bearing in the second `at`, with no jump at north. It stands still at the zenith.
pub spec fn bearing_at(pass: Pass, at: Int) -> Int {
  if not 0 <= at < pass.path.size {
    return hundredths(pass.path.first_where(point => not point.is_zenith())?.bearing else 0.0)
  }

  before = bearing_at(pass, at - 1)
  if pass.path[at].is_zenith() { return before }
  before + (hundredths(pass.path[at].bearing) - before + 18_000).floor_mod(36_000) - 18_000
}

spec fn swing_at(pass: Pass, at: Int) -> Int { bearing_at(pass, at) - bearing_at(pass, at - 1) }

// The first second in which the bearing changes by 170° or more.
spec fn is_about_face(pass: Pass, at: Int) -> Bool {
  0 < at < pass.path.size
    and swing_at(pass, at).abs() >= 17_000
    and every earlier in 1..at { swing_at(pass, earlier).abs() < 17_000 }
}

pub spec fn is_allowed(mount: Mount, pass: Pass, turn: Turn) -> Bool {
  (not turn.is_tipped or mount.elevation.high > 9000)
    and if turn.swings_back_at is some(at) { is_about_face(pass, at) }
}

// Whether `aims` face the satellite on this turn, in each second of the pass.
pub spec fn is_on_turn(pass: Pass, turn: Turn, aims: [Position]) -> Bool {
  aims.size == pass.path.size and every at, aim in aims {
    height = hundredths(pass.path[at].height)
    back = if turn.swings_back_at is some(swing) and swing <= at {
      if swing_at(pass, swing) > 0 { -36_000 } else { 36_000 }
    } else {
      0
    }

    aim.elevation == (if turn.is_tipped { 18_000 - height } else { height })
      and aim.azimuth
        == bearing_at(pass, at)
          + turn.turns * 36_000
          + back
          + (if turn.is_tipped { 18_000 } else { 0 })
  }
}

// The aims are within the mount's travel whenever any position could face the satellite, which
// one can at some time.
spec fn has_enough_travel(mount: Mount, pass: Pass, aims: [Position]) -> Bool {
  aims.size == pass.path.size
    and (any point in pass.path { can_face(mount, point) })
    and every at, aim in aims {
      is_within_travel(mount, aim) or not can_face(mount, pass.path[at])
    }
}

// The mount can take this turn, whose aims are `aims`, and never runs out of travel on it.
pub spec fn is_clear(mount: Mount, pass: Pass, turn: Turn, aims: [Position]) -> Bool {
  is_allowed(mount, pass, turn)
    and is_on_turn(pass, turn, aims)
    and has_enough_travel(mount, pass, aims)
}
