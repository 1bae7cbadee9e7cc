// Says what a starting turn is, and when it has enough travel. Only claims use this, and it doesn't
// depend on how the routes are built.
import ./mount { Mount, Position, is_within_travel }
import ./pass { Pass }
import ./reach { has_signal, is_in_reach }
import ./sky { Direction, can_face, hundredths }

// A way to face the satellite for a whole pass, which adds `turns[n]` to the bearing in second n.
pub data Turn { turns: List<Int>, is_tipped: Bool }

// The bearing in the second `at`, with no jump at north. It stands still at the zenith.
pub spec fn bearing_at(pass: Pass, at: Int) -> Int {
  if not 0 <= at < pass.path.size {
    return hundredths(pass.path.first_where(point => not point.is_zenith())?.bearing else 0.0)
  }

  before = bearing_at(pass, at - 1)
  if pass.path[at].is_zenith() { return before }
  before + (hundredths(pass.path[at].bearing) - before + 18_000).floor_mod(36_000) - 18_000
}

// Whether `aims` face the satellite on this turn, in each second of the pass.
spec fn is_on_turn(pass: Pass, turn: Turn, aims: [Position]) -> Bool {
  aims.size == turn.turns.size == pass.path.size and every at, aim in aims {
    height = hundredths(pass.path[at].height)
    aim.elevation == (if turn.is_tipped { 18_000 - height } else { height })
      and aim.azimuth
        == bearing_at(pass, at)
          + turn.turns[at] * 36_000
          + (if turn.is_tipped { 18_000 } else { 0 })
  }
}

pub spec fn swings_at_most(aims: [Position], widest: Int) -> Bool {
  every at in 1..aims.size { -widest <= aims[at].azimuth - aims[at - 1].azimuth <= widest }
}

// The aim is within the mount's travel if any position could face the satellite. If one could only
// have the signal, the stops leave the aim that, and so would the elevation's stops alone.
pub spec fn has_travel_for(mount: Mount, aim: Position, target: Direction) -> Bool {
  opaque
  if can_face(mount, target) {
    is_within_travel(mount, aim)
  } else if is_in_reach(mount, target) {
    has_signal(mount, mount.nearest(aim), target)
      and has_signal(mount, Position { ..mount.nearest(aim), azimuth: aim.azimuth }, target)
  } else {
    true
  }
}

pub spec fn has_enough_travel(mount: Mount, pass: Pass, aims: [Position]) -> Bool {
  aims.size == pass.path.size
    and every at, aim in aims { has_travel_for(mount, aim, pass.path[at]) }
}

// The mount can take this turn, whose aims are `aims`, and never runs out of travel on it. It may
// go either way round wherever the bearing changes by 170° or more, but it never unwinds.
pub spec fn is_clear(mount: Mount, pass: Pass, turn: Turn, aims: [Position]) -> Bool {
  opaque
  (not turn.is_tipped or mount.elevation.high > 9000)
    and is_on_turn(pass, turn, aims)
    and swings_at_most(aims, 19_000)
    and has_enough_travel(mount, pass, aims)
}
