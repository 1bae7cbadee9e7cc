import ../fixtures {
  Bearing, Degrees, Percent, Speed, WideTolerance, arch, ends, manner, mount_with, pass_through,
  plan_from, position,
}
import ../plan { options_for }
import ../sky
import ../track { Cause, Rest }

test "a pass that comes within the tolerance of the zenith is kept by going the other way round" {
  // The bearing runs from 230° through west to 410°, but the dish can go through east to 50°.
  mount = mount_with(0, 360, tolerance: 10)
  chosen = plan_from(mount, arch(230, each(84.0, 89.5)), 230)
  expect not chosen.unwinds and chosen.misses.size == 0
  expect ends(chosen) == (position(230, 0), position(50, 0))
}

// Whether any motion in whole degrees of azimuth has the signal in every second, with a fifth of
// the tolerance to spare. It knows nothing of routes, and takes the elevation to keep up.
fn can_keep_signal(mount: Mount, pass: Pass) -> Bool {
  (low, step) = (mount.azimuth.low / 100, mount.azimuth.speed / 100)
  widest = (F64(mount.tolerance) * 0.008).to_radians().sin()
  var reached = List.filled(mount.azimuth.high / 100 - low + 1, true)
  for point in pass.path {
    reached = List.filled_by(reached.size, at => {
      aside = (F64(low + at) - point.bearing).to_radians()

      // With the satellite behind it, the dish does best to point straight up.
      share = if aside.cos() > 0.0 { aside.sin().abs() } else { 1.0 }
      point.height.to_radians().cos() * share <= widest
        and reached[max(at - step, 0)..min(at + step + 1, reached.size)].has(true)
    })
  }

  reached.has(true)
}

type AboutOneTurn = Int where 300 <= it <= 400

test "a high pass has no gap and no unwinding if any motion could keep its signal" (
  rise: Bearing,
  cable: AboutOneTurn,
  tolerance: WideTolerance,
  aside: Percent,
  is_clockwise: Bool,
) {
  mount = mount_with(0, cable, tolerance: Degrees(tolerance))
  var pass = arch(rise, 90.0 - F64(tolerance * aside) / 100.0)
  if not is_clockwise { pass.path.reverse() }
  chosen = plan_from(mount, pass, 180)
  if chosen.unwinds or chosen.misses.size > 0 { expect not can_keep_signal(mount, pass) }
}

test "a high pass that has to unwind does so at the peak" {
  pass = pass_through(["00:00Z,160,0", "05:00Z,150,45", "07:00Z,350,45", "12:00Z,340,0"])
  chosen = plan_from(mount_with(0, 360, speeds: (2, 2), tolerance: 2), pass, 180)
  expect chosen.misses.size <= 110
  expect chosen.unwinds and chosen.misses.all(miss => miss.cause is :unwinding)
}

// The seconds lost by a dish with one turn of cable, if it leaves the satellite before an arch's
// peak, and goes straight to where it will be as long after. It knows nothing of routes.
fn loss_by_skipping_peak(speed: Int, pass: Pass) -> Int {
  azimuths = pass.path.map(point => sky.hundredths(point.bearing).floor_mod(36_000))
  for half in 1..=180 {
    (before, after) = (azimuths[..181 - half], azimuths[180 + half..])
    can_rejoin = (after[0] - before[180 - half]).abs() <= speed * 2 * half
    if can_rejoin and keeps_up(speed, before) and keeps_up(speed, after) { return 2 * half - 1 }
  }

  pass.path.size
}

fn keeps_up(speed: Int, azimuths: [Int]) -> Bool {
  for at in 1..azimuths.size {
    if (azimuths[at] - azimuths[at - 1]).abs() > speed { return false }
  }

  true
}

type Westerly = Int where 190 <= it <= 350
type Peak = Int where 60 <= it <= 88  // These all miss the zenith by more than the tolerance.

test "a high pass across the stop loses no more than it would by going round at the peak" (
  rise: Westerly,
  peak: Peak,
  speeds: (Speed, Speed),
  is_clockwise: Bool,
  is_tipped: Bool,
) {
  mount = mount_with(0, 360, speeds: speeds, is_tipped: is_tipped)
  var pass = arch(rise, F64(peak))
  if not is_clockwise { pass.path.reverse() }
  chosen = plan_from(mount, pass, 180, 90)
  expect chosen.misses.size <= loss_by_skipping_peak(mount.azimuth.speed, pass)
}

test "going the other way round is an unwinding only beyond the tolerance of the zenith" {
  (peak, cause) = each((89.0, Cause.crossing), (88.99, Cause.unwinding))
  chosen = plan_from(mount_with(0, 360), arch(230, peak), 230)
  expect manner(chosen) is (:upright, :round_zenith | :unwind_at_peak)
  expect chosen.unwinds == (cause is :unwinding)
  expect 0 < chosen.misses.size <= 33 and chosen.misses[0].cause == cause
}

test "a slow elevation motor doesn't lengthen an unwinding at the peak" {
  mount = mount_with(0, 360, speeds: (6, 0.5))
  pass = arch(200, 80.0)
  expect plan_from(mount, pass, 180).misses.size <= loss_by_skipping_peak(mount.azimuth.speed, pass)
}

test "only beyond the tolerance of the zenith does the way round allow for a slow elevation motor" {
  mount = mount_with(0, 360, speeds: (1.02, 0.51))
  (peak, lost) = each((89.0, 180), (88.99, 177))
  expect plan_from(mount, arch(190, peak), 180).misses.size == lost
}

test "seconds lost on the way round are unwinding, even if the peak is out of reach" {
  chosen = plan_from(mount_with(0, 360, top: 85), arch(195, 87.0), 180)
  expect manner(chosen) is (:upright, :unwind_at_peak)
  expect chosen.misses.all(miss => miss.cause is :unwinding)
}

test "an ordinary pass isn't driven round the other way for nothing" {
  options = options_for(mount_with(-270, 450), arch(100, 60.0), Rest { position: position(100, 0) })
  expect not options.any(option => option.maneuver is :round_zenith | :unwind_at_peak)
}
