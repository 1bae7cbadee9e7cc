import ./fixtures { ends, manner, mount_with, pass_through, plan_from, position, sweep }

// A track that's at a stop for 10 s, and so doesn't rule out unwinding.
fn blocked_track() -> Track { plan_from(mount_with(0, 360), sweep(350, 371), 350) }

test "ties go to no unwinding, the simpler maneuver, upright, clear cable and a short lead-in" {
  best = Track { ..blocked_track(), meets_stop: false, lead_in: 1 }
  ranked = [
    best,
    Track { ..best, lead_in: 2 },
    Track { ..best, meets_stop: true },
    Track { ..best, posture: :tipped },
    Track { ..best, maneuver: :tip_at_peak },
    Track { ..best, maneuver: :tip_at_peak, posture: :tipped },
    Track { ..best, maneuver: :round_zenith },
    Track { ..best, maneuver: :round_zenith, posture: :tipped },
    Track { ..best, maneuver: :tip_at_stop },
    Track { ..best, maneuver: :tip_at_stop, posture: :tipped },
    Track { ..best, unwinds: true },
    Track { ..best, unwinds: true, maneuver: :tip_at_peak },
    Track { ..best, unwinds: true, maneuver: :unwind_at_peak },
  ]
  for at in 1..ranked.size {
    expect winner([ranked[at], ranked[at - 1]], [5, 5]) == 1
    expect winner([ranked[at - 1], ranked[at]], [5, 4]) == 1
  }
}

test "the first option wins a complete tie" {
  expect winner([blocked_track(), blocked_track()], [5, 5]) == 0
}

test "the nearer turn is chosen when both have enough cable" {
  (mount, pass) = (mount_with(-270, 270), sweep(200, 260))
  expect ends(plan_from(mount, pass, 30)).0 == position(200, 10)
  expect ends(plan_from(mount, pass, 10)).0 == position(-160, 10)
}

test "a turn that's clear of the stop beats a nearer one that grazes it" {
  expect ends(plan_from(mount_with(-270, 270), sweep(200, 271), 200)).0 == position(-160, 10)
}

test "the dish stays upright when tipping gains nothing" {
  expect manner(plan_from(mount_with(0, 360, top: 180), sweep(10, 100), 190)) is (:upright, none)
}

test "a turn that follows the whole pass rules out an unwinding at the peak that loses less" {
  // It's only 70 s from 160° to 300° by the south.
  pass = pass_through([
    "00:00Z,160,30", "01:40Z,160,85", "01:42Z,50,85", "01:44Z,300,85", "03:24Z,300,30",
  ])
  chosen = plan_from(mount_with(-90, 360, speeds: (2, 2), tolerance: 2), pass, 180)
  expect not chosen.unwinds and ends(chosen) == (position(160, 30), position(-60, 30))
  expect chosen.misses.size == 96 and chosen.misses.all(miss => miss.cause is :too_fast)
}

test "a turn that leans at the stop follows the pass, so it rules out an unwinding that loses less" {
  mount = mount_with(0, 360, bottom: 10, speeds: (0.5, 0.5), tolerance: 10)
  pass = pass_through([
    "00:00Z,306.64,77.75", "02:00Z,69.79,64.28", "02:30Z,178.88,4.53", "03:00Z,268.29,47.97",
    "05:00Z,282.3,52.51",
  ])
  chosen = plan_from(mount, pass, 327, 36)
  expect not chosen.unwinds and ends(chosen).0.azimuth == 0
  expect chosen.misses.size == 180 and chosen.misses.all(miss => miss.cause is :too_fast)
}
