// Why the routes that are fitted to have the signal stand for every turn that has enough travel.
part of fitting

// If the aim has enough travel on the turn of `one`, it has on just those that keep to its stops.
proof fn stops_decide_travel(
  mount: Mount,
  aim: Position,
  target: Direction,
  stops: Stops,
  one: Position,
  other: Position,
) {
  require stops_to_have_signal(mount, aim, target) == stops
  require faces_alike(one, aim) and faces_alike(other, aim) and has_travel_for(mount, one, target)
  claim has_travel_for(mount, other, target) == keeps_within(mount.azimuth, stops, other.azimuth)

  elevation = mount.nearest(aim).elevation
  sky.turns_change_no_error(Position { ..one, elevation }, Position { ..other, elevation }, target)
}

proof fn signal_fits_stand_for_turns(
  mount: Mount,
  pass: Pass,
  from: Position,
  shape: Route,
  widest: Int,
  stops: [Stops],
  found: [Route],
) {
  require is_along(pass, shape) and shape.crossing is none and stops.size == pass.path.size
  require every at in 0..stops.size {
    stops_to_have_signal(mount, shape.aims[at], pass.path[at]) returns _
      and stops_to_have_signal(mount, shape.aims[at], pass.path[at]) == stops[at]
  }

  require offers_fit(mount.azimuth, stops, from, shape, widest, found)
  claim stands_for_turns_of(mount, pass, from, shape, widest, found)

  prove every turns: [Int], aims: [Position] {
    if is_turned(shape, turns, aims, widest) and has_enough_travel(mount, pass, aims) {
      any route in found { stands_for(mount, pass, from, route, aims, widest) }
    }
  } by {
    prove every at, aim in aims { keeps_within(mount.azimuth, stops[at], aim.azimuth) } by {
      stops_decide_travel(mount, shape.aims[at], pass.path[at], stops[at], aim, aim)
    }

    prove every at, aim in aims {
      if is_within_travel(mount, aim) { sky.can_face(mount, pass.path[at]) }
    }

    prove every route in found {
      if does_as_well(from.azimuth, route, aims, widest)
          and has_cable(mount.azimuth, stops, route.aims) {
        stands_for(mount, pass, from, route, aims, widest)
      }
    } by {
      prove every at, aim in route.aims { has_travel_for(mount, aim, pass.path[at]) } by {
        stops_decide_travel(mount, shape.aims[at], pass.path[at], stops[at], aims[at], aim)
      }
    }
  }
}
