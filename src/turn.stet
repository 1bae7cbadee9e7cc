// Says what a starting turn is, and when it has enough travel. Only claims use this, and it doesn't
// depend on how the routes are built.
import ./mount { Mount, Position, is_within_travel }
import ./pass { Pass }
import ./sky { can_face, hundredths }

// A way to face the satellite for a whole pass, which adds `turns[n]` to the bearing in second n.
pub data Turn { turns: List<Int>, is_tipped: Bool }

// The bearing in the second `at`, with no jump at north. It stands still at the zenith.
pub spec fn bearing_at(pass: Pass, at: Int) -> Int {
  if not 0 <= at < pass.path.size {
    return hundredths(pass.path.first_where(point => not point.is_zenith())?.bearing else 0.0)
  }

  before = bearing_at(pass, at - 1)
  if pass.path[at].is_zenith() { return before }
  before + (hundredths(pass.path[at].bearing) - before + 18_000).floor_mod(36_000) - 18_000
}

// Whether `aims` face the satellite on this turn, in each second of the pass.
spec fn is_on_turn(pass: Pass, turn: Turn, aims: [Position]) -> Bool {
  aims.size == turn.turns.size == pass.path.size and every at, aim in aims {
    height = hundredths(pass.path[at].height)
    aim.elevation == (if turn.is_tipped { 18_000 - height } else { height })
      and aim.azimuth
        == bearing_at(pass, at)
          + turn.turns[at] * 36_000
          + (if turn.is_tipped { 18_000 } else { 0 })
  }
}

pub spec fn swings_at_most(aims: [Position], widest: Int) -> Bool {
  every at in 1..aims.size { -widest <= aims[at].azimuth - aims[at - 1].azimuth <= widest }
}

// The aims are within the mount's travel whenever any position could face the satellite, which
// one can at some time.
spec fn has_enough_travel(mount: Mount, pass: Pass, aims: [Position]) -> Bool {
  aims.size == pass.path.size
    and (any point in pass.path { can_face(mount, point) })
    and every at, aim in aims {
      is_within_travel(mount, aim) or not can_face(mount, pass.path[at])
    }
}

// The mount can take this turn, whose aims are `aims`, and never runs out of travel on it. It may
// go either way round wherever the bearing changes by 170° or more, but it never unwinds.
pub spec fn is_clear(mount: Mount, pass: Pass, turn: Turn, aims: [Position]) -> Bool {
  (not turn.is_tipped or mount.elevation.high > 9000)
    and is_on_turn(pass, turn, aims)
    and swings_at_most(aims, 19_000)
    and has_enough_travel(mount, pass, aims)
}
