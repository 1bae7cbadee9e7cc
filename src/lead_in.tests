import ./fixtures { mount_with, position, sweep }
import ./plan

test "a lead-in from somewhere else takes the place of the old one" {
  mount = mount_with(0, 360)
  planned = plan.plan_pass(mount, sweep(100, 101), Rest { position: position(300, 90) })
  track = with_lead_in(mount, Rest { position: position(87, 14) }, planned)
  expect track.start == 997 and track.lead_in == 3
  expect track.commands
    == [position(87, 14), position(93, 11), position(99, 10), position(100, 10), position(101, 10)]
}

test "a dish that's already in place has a lead-in of one row" {
  mount = mount_with(0, 360)
  planned = plan.plan_pass(mount, sweep(100, 101), Rest { position: position(300, 90) })
  track = with_lead_in(mount, Rest { position: position(100, 10), since: 999 }, planned)
  expect track.start == 999
  expect track.commands == [position(100, 10), position(100, 10), position(101, 10)]
}
