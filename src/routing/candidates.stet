// Gathers the routes that are tried for a pass. The modules beside this one each make one kind.
import ../mount { Mount, Position }
import ../pass { Pass }
import ../route { Route, is_as_named, is_rewound, widest_swing }
import ./fitting { clear_routes, more_routes_offer_as_much, offers_every_turn, swing_within_speed }
import ./shape { are_plain_shapes, plain_shapes, rise_of, starting_turns, with_about_face_reversed }
import ./tipping { tip_at_peak, routes_for_short_cable }
import ./unwinding { unwindings }
import ./way_round { go_round_peak, goes_back_one_way, is_worth_trying }

// Only the turns near `from` are tried, and those near any of `others`. Of two routes that tie in
// every way, the earlier is chosen, so their order matters.
pub fn routes(mount: Mount, pass: Pass, from: Position, others: [Position] = []) -> List<Route> {
  claim every route in result { is_as_named(mount, pass, route) }
  claim offers_every_turn(mount, pass, from, result, 19_000)
  claim offers_every_turn(mount, pass, from, result, swing_within_speed(mount))
  claim every route in result { goes_back_one_way(route) }

  plain = plain_shapes(mount, pass)
  var found = routes_near(mount, pass, plain, from)
  for other in others {
    spec fewer = found
    found = union(found, routes_near(mount, pass, plain, other))
    proof more_routes_offer_as_much(mount, pass, from, fewer, found, 19_000)
    proof more_routes_offer_as_much(mount, pass, from, fewer, found, swing_within_speed(mount))
  }

  found
}

fn routes_near(mount: Mount, pass: Pass, plain: [Route], from: Position) -> List<Route> {
  proved require are_plain_shapes(mount, pass, plain)
  claim every route in result { is_as_named(mount, pass, route) }
  claim offers_every_turn(mount, pass, from, result, 19_000)
  claim offers_every_turn(mount, pass, from, result, swing_within_speed(mount))
  claim every route in result { goes_back_one_way(route) }

  // A pass with several swings may have a clear route that isn't a shape on one turn. If the motor
  // can keep up with any clear route, that has to be offered too.
  clear = clear_routes(mount, pass, plain, from, widest_swing)
  within_speed = clear_routes(mount, pass, plain, from, min(mount.azimuth.speed, widest_swing))
  shaped =
    turned_shapes(mount, pass, plain, from) + routes_for_short_cable(mount, pass, plain, from)
  found = union(union(shaped, clear), within_speed)
  proof more_routes_offer_as_much(mount, pass, from, clear, found, 19_000)
  proof more_routes_offer_as_much(mount, pass, from, within_speed, found, swing_within_speed(mount))
  found
}

fn turned_shapes(mount: Mount, pass: Pass, plain: [Route], from: Position) -> List<Route> {
  proved require are_plain_shapes(mount, pass, plain)
  claim every route in result { goes_back_one_way(route) }
  claim every route in result { is_as_named(mount, pass, route) }

  rise = rise_of(mount, pass)
  var found = List<Route>()
  for shape in shapes(mount, pass, plain) { found += on_each_turn(mount, pass, shape, rise, from) }

  found.retain(route => is_worth_trying(mount, route))
  found
}

// The shape is as it's named on any turn, and however it's unwound. A tip at a stop wouldn't be.
spec fn can_be_rewound(mount: Mount, pass: Pass, shape: Route) -> Bool {
  is_as_named(mount, pass, shape) and shape.crossing?.maneuver is not :tip_at_stop
}

// The routes that differ in more than their starting turn.
fn shapes(mount: Mount, pass: Pass, plain: [Route]) -> List<Route> {
  proved require are_plain_shapes(mount, pass, plain)
  claim every shape in result { can_be_rewound(mount, pass, shape) }

  var found = plain + plain.filter_map(shape => with_about_face_reversed(shape))
  peak = pass.peak()
  for before in plain {
    invariant every shape in found { can_be_rewound(mount, pass, shape) }

    for after in plain {
      found.push(
        if before.posture == after.posture {
          go_round_peak(mount, pass, peak, before)
        } else {
          tip_at_peak(mount, pass, peak, before, after)
        }
      )
    }
  }

  found
}

// The shape on each turn that's worth trying, with and without unwinding.
fn on_each_turn(mount: Mount, pass: Pass, shape: Route, rise: Int, from: Position) -> List<Route> {
  proved require can_be_rewound(mount, pass, shape)
  claim every route in result { is_rewound(shape, route) }
  claim every route in result { is_as_named(mount, pass, route) }

  var found = List<Route>()
  for turns in starting_turns(mount.azimuth, shape.aims, rise, from.azimuth) {
    route = shape.turned(turns)
    unwound = unwindings(mount, pass, route)
    found.push(route)
    found += unwound
  }

  found
}

fn union(take found: List<Route>, more: [Route]) -> List<Route> {
  claim every route in result { (old found).has(route) or more.has(route) }
  claim every route in old found { result.has(route) }
  claim every route in more { result.has(route) }

  for route in more { found.push_unique(route) }
  found
}
