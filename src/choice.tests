import ./fixtures { mount_with, plan_from, sweep }

// A track that's at a stop for 10 s, and so doesn't rule out unwinding.
fn blocked_track() -> Track { plan_from(mount_with(0, 360), sweep(350, 371), 350) }

test "ties go to no unwinding, the simpler maneuver, upright, clear cable and a short lead-in" {
  best = Track { ..blocked_track(), meets_stop: false, lead_in: 1 }
  ranked = [
    best,
    Track { ..best, lead_in: 2 },
    Track { ..best, meets_stop: true },
    Track { ..best, posture: :tipped },
    Track { ..best, maneuver: :tip_at_peak },
    Track { ..best, maneuver: :tip_at_peak, posture: :tipped },
    Track { ..best, maneuver: :round_zenith },
    Track { ..best, maneuver: :round_zenith, posture: :tipped },
    Track { ..best, maneuver: :tip_at_stop },
    Track { ..best, maneuver: :tip_at_stop, posture: :tipped },
    Track { ..best, unwinds: true },
    Track { ..best, unwinds: true, maneuver: :tip_at_peak },
    Track { ..best, unwinds: true, maneuver: :unwind_at_peak },
  ]
  for at in 1..ranked.size {
    expect winner([ranked[at], ranked[at - 1]], [5, 5]) == 1
    expect winner([ranked[at - 1], ranked[at]], [5, 4]) == 1
  }
}

test "the first option wins a complete tie" {
  expect winner([blocked_track(), blocked_track()], [5, 5]) == 0
}
