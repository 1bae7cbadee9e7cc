// Why a turn that has enough travel is followed, and so rules out unwinding.
part of plan

// Each route that doesn't unwind has an option that goes straight along it.
spec fn goes_straight_along(mount: Mount, ways: [Route], options: [Track]) -> Bool {
  every way in ways {
    not is_unbroken(way) or any option in options { is_direct(mount, way, option) }
  }
}

proof fn serving_route_is_unbroken(
  mount: Mount,
  pass: Pass,
  rest: Rest,
  way: Route,
  aims: [Position],
) {
  require serves(mount, pass, rest, way, aims)
  require is_as_named(mount, pass, way)
  claim is_unbroken(way)
}

proof fn every_turn_is_served(
  mount: Mount,
  pass: Pass,
  rest: Rest,
  ways: [Route],
  options: [Track],
) {
  require every way in ways { is_as_named(mount, pass, way) }
  require offers_every_turn(mount, pass, rest.position, ways, 19_000)
  require offers_every_turn(mount, pass, rest.position, ways, swing_within_speed(mount))
  require goes_straight_along(mount, ways, options)
  claim serves_every_turn(mount, pass, rest, options)

  prove every turn: Turn, aims: [Position] {
    if is_clear(mount, pass, turn, aims) {
      any option in options {
        is_direct(mount, option.route, option) and serves(mount, pass, rest, option.route, aims)
      }
    }
  } by {
    prove any way in ways { serves(mount, pass, rest, way, aims) }
    prove every way in ways {
      if serves(mount, pass, rest, way, aims) { is_unbroken(way) }
    }

    prove every way in ways {
      every option in options {
        if is_direct(mount, way, option) and serves(mount, pass, rest, way, aims) {
          is_direct(mount, option.route, option) and serves(mount, pass, rest, option.route, aims)
        }
      }
    }
  }
}

// Going straight along a route that stands for an open turn follows the whole pass.
proof fn open_turn_is_followed(
  mount: Mount,
  pass: Pass,
  rest: Rest,
  turn: Turn,
  aims: [Position],
  option: Track,
) {
  require is_within_travel(mount, rest.position) and is_open(mount, pass, rest, turn, aims)
  require is_sound(mount, pass, rest, option) and is_direct(mount, option.route, option)
  require serves(mount, pass, rest, option.route, aims)
  claim follows_whole_pass(option)
  claim if is_flawless(mount, pass, aims) { option.misses.is_empty() }

  way = option.route
  serving_route_is_unbroken(mount, pass, rest, way, aims)
  prove every at, aim in way.aims {
    not is_blocked(mount, aim, pass.path[at]) or not is_in_reach(mount, pass.path[at])
  }

  if is_flawless(mount, pass, aims) {
    prove every at, aim in aims { option.commands[option.lead_in + at] == way.aims[at] }
    prove every at, aim in aims {
      sky.pointing_error(way.aims[at], pass.path[at]) == sky.pointing_error(aim, pass.path[at])
    } by {
      sky.turns_change_no_error(way.aims[at], aim, pass.path[at])
    }
  }
}

proof fn every_open_turn_is_followed(mount: Mount, pass: Pass, rest: Rest, options: [Track]) {
  require is_within_travel(mount, rest.position) and serves_every_turn(mount, pass, rest, options)
  require every option in options { is_sound(mount, pass, rest, option) }
  claim follows_every_open_turn(mount, pass, rest, options)

  prove every turn: Turn, aims: [Position] {
    if is_open(mount, pass, rest, turn, aims) {
      any option in options {
        follows_whole_pass(option)
          and if is_flawless(mount, pass, aims) { option.misses.is_empty() }
      }
    }
  } by {
    prove every option in options {
      if is_direct(mount, option.route, option) and serves(mount, pass, rest, option.route, aims) {
        follows_whole_pass(option)
          and if is_flawless(mount, pass, aims) { option.misses.is_empty() }
      }
    } by {
      open_turn_is_followed(mount, pass, rest, turn, aims, option)
    }
  }
}

// The prover needs help to carry this from a track to its copy in a list.
proof fn same_plan(mount: Mount, pass: Pass, same: Pass, one: Track, other: Track) {
  require identical(pass, same) and identical(one, other) and is_well_planned(mount, pass, one)
  claim is_well_planned(mount, same, other)

  prove uses_open_turn(mount, pass, one.waited, one)
  prove every turn: Turn, aims: [Position] {
    if is_open(mount, same, other.waited, turn, aims) {
      not other.unwinds and if is_flawless(mount, same, aims) { other.misses.is_empty() }
    }
  } by {
    prove is_open(mount, pass, one.waited, turn, aims)
    prove if is_flawless(mount, same, aims) { is_flawless(mount, pass, aims) }
  }
}
