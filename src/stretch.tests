import ./fixtures { arch, manner, mount_with, position, sweep, waypoint }

fn plan_in(slot: Slot, mount: Mount, stretch: Pass, start: Int) -> Track {
  plan_stretch(mount, position(start, 10), slot, stretch)
}

fn Track.first_azimuth(self) -> Int { @commands[@lead_in].azimuth / 100 }

test "a stretch takes the turn that gives way for fewer seconds" {
  (mount, stretch) = (mount_with(-270, 270), sweep(200, 260))
  expect plan_in(Slot {}, mount, stretch, -100).first_azimuth() == -160
  expect plan_in(Slot { after: waypoint(1061, 200) }, mount, stretch, -100).first_azimuth() == 200
}

test "a turn that waits at a stop wins if getting to the other would lose more" {
  // It's 60 s to the start of the clear turn, and the stop costs 9 s.
  (mount, stretch) = (mount_with(-270, 270), sweep(200, 280))
  expect plan_in(Slot { before: waypoint(900, 200) }, mount, stretch, 0).first_azimuth() == -160
  expect plan_in(Slot { before: waypoint(999, 200) }, mount, stretch, 0).first_azimuth() == 200
}

test "a second that gives way isn't also counted as off target" {
  // The upper turn's last 9 s are at the stop, and the dish has left by then.
  (mount, stretch) = (mount_with(-270, 270), sweep(200, 280))
  slot = Slot { after: waypoint(1081, 100) }
  options = plan.options_for(mount, stretch, Rest { position: position(0, 10) })
  upper = options.first_where(option => option.first_azimuth() == 200) else panic("it's tried")
  expect upper.misses.size == 9
  expect seconds_lost(mount, slot, upper) == 1080 - slot.kept_by(mount, upper).last
}

test "the tie on the lead-in is judged from the higher pass before, however long ago it was" {
  (mount, stretch) = (mount_with(-270, 270), sweep(200, 260))
  expect plan_in(Slot { before: waypoint(0, 30) }, mount, stretch, 10).first_azimuth() == 200
  expect plan_in(Slot { before: waypoint(0, 10) }, mount, stretch, 30).first_azimuth() == -160
}

test "a turn that would follow the stretch rules out unwinding, even if it's out of time" {
  // Going back a turn at 270° would take the dish from one higher pass to the next.
  slot = Slot { before: waypoint(999, 200), after: waypoint(1201, 40) }
  expect not plan_in(slot, mount_with(-270, 270), sweep(200, 400), 0).unwinds
  expect plan_in(slot, mount_with(-100, 270), sweep(200, 400), 0).unwinds
}

test "the turn beside a higher pass is tried, though it isn't beside the mount's start" {
  (mount, stretch) = (mount_with(-270, 270), sweep(150, 155))
  slot = each(Slot { before: waypoint(999, -200) }, Slot { after: waypoint(1006, -200) })
  expect plan_in(slot, mount, stretch, 180).first_azimuth() == -210
}

test "a turn midway between two distant higher passes is tried" {
  slot = Slot { before: waypoint(880, 0), after: waypoint(1120, 1440) }
  expect plan_in(slot, mount_with(0, 1440), sweep(0, 0), 0).first_azimuth() == 720
}

test "the fastest mount can wait thousands of years for a higher pass" {
  mount = mount_with(-10_000_000, 10_000_000, speeds: (10_000_000, 3))
  slot = Slot { before: waypoint(-60_000_000_000, 0), after: waypoint(250_000_000_000, 1440) }
  alone = plan.plan_pass(mount, sweep(10, 20), Rest { position: position(0, 10) })
  expect plan_in(slot, mount, sweep(10, 20), 0).commands == alone.commands
}

test "a stretch that's too short for its pass's way round the zenith may unwind" {
  mount = mount_with(0, 450, speeds: (2, 6), tolerance: 10)
  pass = arch(304, 89.35)
  whole = plan_in(Slot {}, mount, pass, 180)
  expect manner(whole) is (:upright, :round_zenith) and choice.rules_out_unwinding(whole)

  slot = Slot { before: waypoint(1150, 169), after: waypoint(1252, 141) }
  stretch = slot.stretch_of(pass) else panic("the slot is in the pass")
  expect plan_in(slot, mount, stretch, 180).unwinds
}
