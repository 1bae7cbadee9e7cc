import ./fixtures { mount_with, position, sweep, waypoint }
import ./plan
import ./track { Rest }

test "a stretch is the part of a pass between the seconds that higher passes kept" {
  pass = sweep(100, 200)
  expect Slot {}.stretch_of(pass) == pass
  expect Slot { before: waypoint(999, 0), after: waypoint(1101, 0) }.stretch_of(pass) == pass
  expect Slot { before: waypoint(1009, 0), after: waypoint(1011, 0) }.stretch_of(pass)
    == sweep(110, 110, start: 1010)

  expect Slot { before: waypoint(1009, 0), after: waypoint(1010, 0) }.stretch_of(pass) is none
  expect Slot { before: waypoint(1100, 0) }.stretch_of(pass) is none
  expect Slot { after: waypoint(1000, 0) }.stretch_of(pass) is none
}

// What's kept of a pass that goes from 100° at 1000 to 200° at 1100.
fn kept_in(slot: Slot) -> Span {
  mount = mount_with(0, 360)
  slot.kept_by(mount, plan.plan_pass(mount, sweep(100, 200), Rest { position: position(0, 0) }))
}

test "a track keeps the seconds that the dish can get to, and get away from" {
  expect kept_in(Slot {}) == Span { first: 1000, last: 1100 }

  // The dish gains 5° a second on the satellite, and arrives with no time to spare.
  expect kept_in(Slot { before: waypoint(999, 44) }) == Span { first: 1010, last: 1100 }
  expect kept_in(Slot { before: waypoint(999, 43) }) == Span { first: 1011, last: 1100 }
  expect kept_in(Slot { after: waypoint(1101, 256) }) == Span { first: 1000, last: 1090 }
  expect kept_in(Slot { after: waypoint(1101, 257) }) == Span { first: 1000, last: 1089 }
}

test "the elevation motor can be the one that sets the limit" {
  above = Waypoint { second: 999, position: position(100, 70) }
  expect kept_in(Slot { before: above }) == Span { first: 1019, last: 1100 }
}

test "a track keeps nothing if the dish would have to leave before it arrives" {
  high = position(150, 90)
  kept = kept_in(Slot {
    before: Waypoint { second: 1030, position: high },
    after: Waypoint { second: 1083, position: high },
  })

  expect kept.last < kept.first
}
