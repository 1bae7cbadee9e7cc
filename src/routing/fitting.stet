// The routes that keep one posture, on a turn that has cable for the whole pass if any has.
part proofs/fitting

import ../mount { Axis, Mount, Position, is_within_travel }
import ../pass { Pass }
import ../reach { can_reach, has_signal, lean }
import ../route { Route, is_along, is_rewound, widest_swing }
import ../sky { Direction, faces, faces_alike, full_turn }
import ../turn { Turn, has_enough_travel, has_travel_for, is_clear, swings_at_most }
import ./shape { are_plain_shapes }
import ./winding { Turns, is_between }

// Whether a route has to keep within the cable's low stop in one second, and within its high one.
data Stops { minds_low: Bool, minds_high: Bool }

spec fn keeps_within(axis: Axis, stops: Stops, azimuth: Int) -> Bool {
  (not stops.minds_low or axis.low <= azimuth) and (not stops.minds_high or azimuth <= axis.high)
}

// The stops matter whenever the mount can face the satellite.
fn stops_to_face(mount: Mount, target: Direction) -> Stops {
  is_faced = sky.can_face(mount, target)
  Stops { minds_low: is_faced, minds_high: is_faced }
}

// When it can only have the signal, a stop also matters if the dish would be blocked there.
fn stops_to_have_signal(mount: Mount, aim: Position, target: Direction) -> Stops {
  if sky.can_face(mount, target) or not can_reach(mount, target) {
    return stops_to_face(mount, target)
  }

  nearest = mount.nearest(aim)
  Stops {
    minds_low: not has_signal(mount, Position { ..nearest, azimuth: mount.azimuth.low }, target),
    minds_high: not has_signal(mount, Position { ..nearest, azimuth: mount.azimuth.high }, target),
  }
}

// If the dish may lean, a stop only matters if that can't keep the signal there.
fn stops_to_lean(mount: Mount, aim: Position, target: Direction) -> Stops {
  is_in_reach = can_reach(mount, target)
  (low, high) = (mount.azimuth.low, mount.azimuth.high)
  Stops {
    minds_low: is_in_reach and lean(mount, Position { ..aim, azimuth: low }, target) is none,
    minds_high: is_in_reach and lean(mount, Position { ..aim, azimuth: high }, target) is none,
  }
}

// The route faces the same way as `aims`, and has no swing that's wider than `widest`. It starts no
// further from the azimuth `from`.
spec fn does_as_well(from: Int, route: Route, aims: [Position], widest: Int) -> Bool {
  route.crossing is none
    and route.aims.size == aims.size > 0
    and swings_at_most(route.aims, widest)
    and is_between(route.aims[0].azimuth, from, aims[0].azimuth)
    and every at, aim in route.aims { faces_alike(aim, aims[at]) }
}

// It also has enough travel, and is within the stops wherever they are.
pub spec fn stands_for(
  mount: Mount,
  pass: Pass,
  from: Position,
  route: Route,
  aims: [Position],
  widest: Int,
) -> Bool {
  opaque
  does_as_well(from.azimuth, route, aims, widest)
    and route.aims.size == pass.path.size
    and every at, aim in route.aims {
      has_travel_for(mount, aim, pass.path[at])
        and (is_within_travel(mount, aim) or not is_within_travel(mount, aims[at]))
    }
}

spec fn has_cable(axis: Axis, stops: [Stops], aims: [Position]) -> Bool {
  aims.size == stops.size and every at, aim in aims { keeps_within(axis, stops[at], aim.azimuth) }
}

fn keeps_to_stops(axis: Axis, stops: [Stops], aims: [Position]) -> Bool {
  require aims.size == stops.size
  claim result == has_cable(axis, stops, aims)

  for at, aim in aims {
    if stops[at].minds_low and aim.azimuth < axis.low { return false }
    if stops[at].minds_high and aim.azimuth > axis.high { return false }
  }

  true
}

// `aims` adds `turns` to the shape, and has no swing above `widest`.
spec fn is_turned(shape: Route, turns: [Int], aims: [Position], widest: Int) -> Bool {
  shape.crossing is none
    and swings_at_most(shape.aims, 18_000)
    and shape.aims.size == turns.size == aims.size
    and widest <= 19_000
    and swings_at_most(aims, widest)
    and every at, aim in aims {
      aim.elevation == shape.aims[at].elevation
        and aim.azimuth == shape.aims[at].azimuth + turns[at] * 36_000
    }
}

// Adds `preferred` turns, or as near to that as has cable for the whole pass. To that end, any
// swing may go the long way round, if that's no wider than `widest`.
fn fit_to_cable(axis: Axis, stops: [Stops], shape: Route, preferred: Int, widest: Int) -> Route {
  require shape.aims.size == stops.size > 0
  claim is_rewound(shape, result)
  claim every turns: [Int], aims: [Position] {
    if is_turned(shape, turns, aims, widest) and has_cable(axis, stops, aims) {
      does_as_well(shape.aims[0].azimuth + preferred * 36_000, result, aims, widest)
        and has_cable(axis, stops, result.aims)
    }
  }

  seconds = stops.size
  cable = List.filled_by(seconds, at => turns_with_cable(axis, stops[at], shape.aims[at].azimuth))
  swings = List.filled_by(seconds, at => {
    turns_of_swing(shape.aims[at].azimuth - shape.aims[max(at - 1, 0)].azimuth, widest)
  })

  added = winding.fit(cable, swings, preferred)
  prove every turns: [Int], aims: [Position] {
    if is_turned(shape, turns, aims, widest) and has_cable(axis, stops, aims) {
      winding.fits(cable, swings, turns)
    }
  }

  Route {
    ..shape,
    aims: List.filled_by(seconds, at => Position {
      ..shape.aims[at],
      azimuth: shape.aims[at].azimuth + added[at] * full_turn,
    }),
  }
}

fn turns_with_cable(axis: Axis, stops: Stops, azimuth: Int) -> Turns {
  Turns {
    fewest: if stops.minds_low {
      (axis.low - azimuth).ceil_div(full_turn)
    } else {
      Int.min_value()
    },
    most: if stops.minds_high {
      (axis.high - azimuth).floor_div(full_turn)
    } else {
      Int.max_value()
    },
  }
}

// Going the long way round gains or loses a turn.
fn turns_of_swing(swing: Int, widest: Int) -> Turns {
  Turns {
    fewest: if full_turn - swing <= widest { -1 } else { 0 },
    most: if full_turn + swing <= widest { 1 } else { 0 },
  }
}

// If the shape can be kept within the stops, one of these routes does that as well.
spec fn offers_fit(
  axis: Axis,
  stops: [Stops],
  from: Position,
  shape: Route,
  widest: Int,
  found: [Route],
) -> Bool {
  every turns: [Int], aims: [Position] {
    if is_turned(shape, turns, aims, widest) and has_cable(axis, stops, aims) {
      any route in found {
        does_as_well(from.azimuth, route, aims, widest) and has_cable(axis, stops, route.aims)
      }
    }
  }
}

// The shape fitted to the cable, from the turn on each side of the dish. Either may miss the stops.
fn attempts(axis: Axis, stops: [Stops], from: Position, shape: Route, widest: Int) -> List<Route> {
  require shape.aims.size == stops.size > 0
  claim every route in result { is_rewound(shape, route) }
  claim offers_fit(axis, stops, from, shape, widest, result)

  below = (from.azimuth - shape.aims[0].azimuth).floor_div(full_turn)
  [
    fit_to_cable(axis, stops, shape, below, widest),
    fit_to_cable(axis, stops, shape, below + 1, widest),
  ]
}

// The attempts that keep within the stops.
fn successes(axis: Axis, stops: [Stops], from: Position, shape: Route, widest: Int) -> List<Route> {
  require shape.aims.size == stops.size > 0
  claim every route in result { is_rewound(shape, route) }
  claim offers_fit(axis, stops, from, shape, widest, result)

  attempts(axis, stops, from, shape, widest)
    .filter(route => keeps_to_stops(axis, stops, route.aims))
}

// The widest swing that the azimuth motor can make in a second, and that isn't an unwinding.
pub spec fn swing_within_speed(mount: Mount) -> Int { min(mount.azimuth.speed, 19_000) }

// Any turn that has enough travel, and no swing above `widest`, has a route that stands for it.
pub spec fn offers_every_turn(
  mount: Mount,
  pass: Pass,
  from: Position,
  found: [Route],
  widest: Int,
) -> Bool {
  every turn: Turn, aims: [Position] {
    if is_clear(mount, pass, turn, aims) and swings_at_most(aims, widest) {
      any route in found { stands_for(mount, pass, from, route, aims, widest) }
    }
  }
}

pub proof fn more_routes_offer_as_much(
  mount: Mount,
  pass: Pass,
  from: Position,
  fewer: [Route],
  more: [Route],
  widest: Int,
) {
  require offers_every_turn(mount, pass, from, fewer, widest)
  require every route in fewer { more.has(route) }
  claim offers_every_turn(mount, pass, from, more, widest)
}

// Each way to add turns to the shape that has enough travel has a route that stands for it.
spec fn stands_for_turns_of(
  mount: Mount,
  pass: Pass,
  from: Position,
  shape: Route,
  widest: Int,
  found: [Route],
) -> Bool {
  every turns: [Int], aims: [Position] {
    if is_turned(shape, turns, aims, widest) and has_enough_travel(mount, pass, aims) {
      any route in found { stands_for(mount, pass, from, route, aims, widest) }
    }
  }
}

// The shape fitted to the cable in three ways: to face the satellite, to have its signal, and to
// have it by leaning at the stops. Any of those may lose the least.
fn in_one_posture(
  mount: Mount,
  pass: Pass,
  from: Position,
  shape: Route,
  widest: Int,
) -> List<Route> {
  proved require is_along(pass, shape) and shape.crossing is none
  claim every route in result {
    is_along(pass, route) and route.posture == shape.posture and route.crossing is none
  }

  claim stands_for_turns_of(mount, pass, from, shape, widest, result)

  (axis, aims, path) = (mount.azimuth, shape.aims, pass.path)
  to_face = path.map(target => stops_to_face(mount, target))
  to_have_signal = List.filled_by(path.size, at => stops_to_have_signal(mount, aims[at], path[at]))
  to_lean = List.filled_by(path.size, at => stops_to_lean(mount, aims[at], path[at]))

  // If no turn has enough cable, an attempt that fails may still lose the least, since no other
  // route chooses which way to take each about-face. But each route costs time and memory, so only
  // the attempts to face the satellite are kept when they fail.
  facing = attempts(axis, to_face, from, shape, widest)
  with_signal = successes(axis, to_have_signal, from, shape, widest)
  leaning = successes(axis, to_lean, from, shape, widest)
  proof signal_fits_stand_for_turns(mount, pass, from, shape, widest, to_have_signal, with_signal)
  facing + with_signal + leaning
}

// The routes that keep one posture, and have cable for the whole pass if any such route does.
pub fn clear_routes(
  mount: Mount,
  pass: Pass,
  plain: [Route],
  from: Position,
  widest: Int,
) -> List<Route> {
  require widest <= widest_swing
  proved require are_plain_shapes(mount, pass, plain)
  claim every route in result { is_along(pass, route) and route.crossing is none }
  claim offers_every_turn(mount, pass, from, result, widest)

  var found = in_one_posture(mount, pass, from, plain[0], widest)
  if plain.get(1) is some(tipped) { found += in_one_posture(mount, pass, from, tipped, widest) }

  prove every turn: Turn, aims: [Position] {
    if is_clear(mount, pass, turn, aims) and swings_at_most(aims, widest) {
      any route in found { stands_for(mount, pass, from, route, aims, widest) }
    }
  } by {
    // Every turn is one of these two shapes, with whole turns added.
    if turn.is_tipped {
      prove is_turned(plain[1], turn.turns, aims, widest)
    } else {
      prove is_turned(plain[0], turn.turns, aims, widest)
    }
  }

  found
}
