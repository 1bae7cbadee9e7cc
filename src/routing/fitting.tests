import ../fixtures { Azimuth, Cable, Degrees, arch, ends, mount_with, plan_from, position, sweep }

test "the far turn is chosen when the near one would run out of cable" {
  chosen = plan_from(mount_with(-270, 270), sweep(200, 320), 200)
  expect ends(chosen) == (position(-160, 10), position(-40, 10))
  expect chosen.lead_in == 60 and chosen.misses.is_empty()
}

// The stops are put around the pass, so this knows that a turn fits without asking the code.
test "a pass that has enough cable on some turn is followed without a break" (
  first: Azimuth,
  last: Azimuth,
  spare: (Cable, Cable),
  parked: u16,
) {
  (low, high) = (min(first, last) - spare.0, max(first, last) + spare.1)
  chosen = plan_from(mount_with(low, high), sweep(first, last), low + parked % (high - low + 1))
  (begin, end) = ends(chosen)
  expect not chosen.unwinds and chosen.misses.is_empty()
  expect end.azimuth - begin.azimuth == (last - first) * 100
}

test "a satellite that circles below the horizon is met on the turn that it rises on" {
  var pass = sweep(10, 900)
  for edit point in pass.path[..790] { point.height = -10.0 }
  chosen = plan_from(mount_with(0, 360), pass, 10)
  expect not chosen.unwinds and ends(chosen).1 == position(180, 10)
  expect chosen.misses.size == 790 and chosen.misses.all(miss => miss.cause is :out_of_reach)
}

test "through the zenith, the dish swings the way that has cable" {
  chosen = plan_from(mount_with(0, 360), arch(each(90, 270), 90.0), 180)
  expect not chosen.unwinds and chosen.misses.all(miss => miss.cause is :too_fast)
}

test "swinging the other way through the zenith never counts as unwinding" {
  path = [90.0, 270.0, 90.0, 270.0].flat_map(bearing => List.filled(100, Direction {
    bearing,
    height: 80.0,
  }))

  chosen = plan_from(mount_with(0, 360), Pass { name: "shuttle", start: 0, path }, 90)
  expect ends(chosen) == (position(90, 80), position(270, 80))
  expect not chosen.unwinds and chosen.misses.all(miss => miss.cause is :too_fast)
}

test "a later swing through the zenith goes the long way if the cable will be needed" {
  // Both swings are 175° the short way round, which would take the dish from 10° to 560°.
  path = sweep(10, 80).path + sweep(255, 155).path + sweep(155, 255).path + sweep(70, 200).path
  chosen = plan_from(mount_with(0, 450), Pass { name: "twice", start: 0, path }, 10)
  expect not chosen.unwinds and ends(chosen) == (position(10, 10), position(200, 10))
}

test "if no turn has enough cable, an attempt to face the satellite may still lose the least" {
  // The route goes past the stop to 385°, and comes back by the second about-face.
  path = sweep(150, 180).path + sweep(355, 385).path + sweep(200, 230).path
  chosen = plan_from(mount_with(0, 360), Pass { name: "twice", start: 0, path }, 180)
  expect not chosen.unwinds and chosen.misses.size == 31
}

test "a late dish that has cable for a high pass isn't said to unwind" {
  mount = mount_with(each(150, 170, 190), 460, speeds: (each(2, 6), each(0.4, 3)), tolerance: 3)
  chosen = plan_from(mount, arch(200, each(88.0, 89.5)), 250, since: 999)
  expect not chosen.unwinds and Degrees.units(ends(chosen).1.azimuth) == 380
}
