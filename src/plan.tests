import ./fixtures {
  Azimuth, Bearing, Cable, Degrees, Height, Percent, ShortCable, Speed, Sweep, WideTolerance, arch,
  ends, manner, mount_with, pass_through, plan_from, position, sweep, tour,
}
import ./mount { Axis }
import ./sky { Direction }
import ./track { Cause }

test "the far turn is chosen when the near one would run out of cable" {
  chosen = plan_from(mount_with(-270, 270), sweep(200, 320), 200)
  expect ends(chosen) == (position(-160, 10), position(-40, 10))
  expect chosen.lead_in == 60 and chosen.misses.is_empty()
}

test "the nearer turn is chosen when both have enough cable" {
  (mount, pass) = (mount_with(-270, 270), sweep(200, 260))
  expect ends(plan_from(mount, pass, 30)).0 == position(200, 10)
  expect ends(plan_from(mount, pass, 10)).0 == position(-160, 10)
}

test "a turn that's clear of the stop beats a nearer one that grazes it" {
  expect ends(plan_from(mount_with(-270, 270), sweep(200, 271), 200)).0 == position(-160, 10)
}

test "if no turn has enough cable, the dish unwinds only where that saves signal" {
  mount = mount_with(0, 360)
  expect plan_from(mount, sweep(270, 450), 180).unwinds
  expect ends(plan_from(mount, sweep(270, 370), 180)) == (position(270, 10), position(360, 10))
  expect ends(plan_from(mount, sweep(350, 450), 180)) == (position(0, 10), position(90, 10))
}

test "through the zenith, the dish swings the way that has cable" {
  chosen = plan_from(mount_with(0, 360), arch(each(90, 270), 90.0), 180)
  expect not chosen.unwinds and chosen.misses.all(miss => miss.cause is :too_fast)
}

test "an overhead pass is kept by tipping over, where the mount allows it" {
  pass = arch(60, each(89.2, 90.0))
  chosen = plan_from(mount_with(0, 360, top: 180), pass, 0)
  expect manner(chosen) is (:upright, :tip_at_peak) and chosen.misses.is_empty()
  expect ends(chosen) == (position(60, 0), position(60, 180))

  limited = plan_from(mount_with(0, 360, top: each(90, 100)), pass, 0)
  expect manner(limited) is (:upright, none) and not limited.misses.is_empty()
}

test "a dish that can't face the rise starts on its back" {
  chosen = plan_from(mount_with(180, 300, top: 180), arch(60, 90.0), 200)
  expect manner(chosen) is (:tipped, :tip_at_peak) and chosen.misses.is_empty()
  expect ends(chosen) == (position(240, 180), position(240, 0))
}

test "tipping over for a whole pass avoids the stop" {
  chosen = plan_from(mount_with(0, 360, top: 180), sweep(270, 450), 270)
  expect manner(chosen) is (:tipped, none) and chosen.misses.is_empty()
  expect ends(chosen) == (position(90, 170), position(270, 170))
}

test "the dish stays upright when tipping gains nothing" {
  expect manner(plan_from(mount_with(0, 360, top: 180), sweep(10, 100), 190)) is (:upright, none)
}

test "a head start keeps a satellite that's a little faster than the motor" {
  mount = mount_with(0, 360, speeds: (0.9, 3))  // Over 20 s, it falls 2° behind.
  chosen = plan_from(mount, sweep(100, 120), 100)
  expect chosen.misses.is_empty()
  expect Degrees.units(ends(chosen).0.azimuth) == 100.99
}

test "a lead-in starts where the pass before ended" {
  passes = [sweep(10, 70), sweep(190, 200, start: 2000)]
  tracks = plan_passes(mount_with(0, 360), position(0, 0), passes)
  expect tracks[1].start == 1980 and tracks[1].commands[0] == position(70, 10)
}

test "passes may touch, but not share a second" {
  (mount, start) = (mount_with(0, 360), position(0, 0))
  tracks = plan_passes(mount, start, [sweep(10, 70), sweep(71, 80, start: 1061)])
  expect tracks[1].start == 1060 and tracks[1].misses.is_empty()
  expect plan_passes(mount, start, [sweep(10, 70), sweep(71, 80, start: 1060)]) fails Overlap { .. }
}

// The stops are put around the pass, so this knows that a turn fits without asking the code.
test "a pass that has enough cable on some turn is followed without a break" (
  first: Azimuth,
  last: Azimuth,
  spare: (Cable, Cable),
  parked: u16,
) {
  (low, high) = (min(first, last) - spare.0, max(first, last) + spare.1)
  chosen = plan_from(mount_with(low, high), sweep(first, last), low + parked % (high - low + 1))
  (begin, end) = ends(chosen)
  expect not chosen.unwinds and chosen.misses.is_empty()
  expect end.azimuth - begin.azimuth == (last - first) * 100
}

type Tilt = Int where 0 <= it <= 180
type AnySpeed = Degrees where 0.01 <= it <= 90
type AnyTolerance = Degrees where 0.01 <= it <= 90

test "any mount can be given a track for a satellite that jumps about" (
  points: [(Bearing, Height); 5],
  low: Azimuth,
  cable: Cable,
  bottom: Height,
  tilt: Tilt,
  speeds: (AnySpeed, AnySpeed),
  tolerance: AnyTolerance,
) {
  mount = mount_with(low, low + cable, bottom + tilt, bottom, speeds, tolerance)
  path = points.map(((bearing, height)) => Direction { bearing: F64(bearing), height: F64(height) })
  chosen = plan_from(mount, Pass { name: "wild", start: 0, path }, low, bottom)
  expect chosen.end() == 4 and chosen.commands.all(command => mount.has(command))
}

test "swinging the other way through the zenith never counts as unwinding" {
  path = [90.0, 270.0, 90.0, 270.0].flat_map(bearing => List.filled(100, Direction {
    bearing,
    height: 80.0,
  }))

  chosen = plan_from(mount_with(0, 360), Pass { name: "shuttle", start: 0, path }, 90)
  expect ends(chosen) == (position(90, 80), position(270, 80))
  expect not chosen.unwinds and chosen.misses.all(miss => miss.cause is :too_fast)
}

test "a satellite that circles below the horizon is met on the turn that it rises on" {
  var pass = sweep(10, 900)
  for edit point in pass.path[..790] { point.height = -10.0 }
  chosen = plan_from(mount_with(0, 360), pass, 10)
  expect not chosen.unwinds and ends(chosen).1 == position(180, 10)
  expect chosen.misses.size == 790 and chosen.misses.all(miss => miss.cause is :out_of_reach)
}

test "a pass that comes within the tolerance of the zenith is kept by going the other way round" {
  // The bearing runs from 230° through west to 410°, but the dish can go through east to 50°.
  mount = mount_with(0, 360, tolerance: 10)
  chosen = plan_from(mount, arch(230, each(84.0, 89.5)), 230)
  expect not chosen.unwinds and chosen.misses.size == 0
  expect ends(chosen) == (position(230, 0), position(50, 0))
}

// Whether any motion in whole degrees of azimuth has the signal in every second, with a fifth of
// the tolerance to spare. It knows nothing of routes, and takes the elevation to keep up.
fn can_keep_signal(mount: Mount, pass: Pass) -> Bool {
  (low, step) = (mount.azimuth.low / 100, mount.azimuth.speed / 100)
  widest = (F64(mount.tolerance) * 0.008).to_radians().sin()
  var reached = List.filled(mount.azimuth.high / 100 - low + 1, true)
  for point in pass.path {
    reached = List.filled_by(reached.size, at => {
      aside = (F64(low + at) - point.bearing).to_radians()

      // With the satellite behind it, the dish does best to point straight up.
      share = if aside.cos() > 0.0 { aside.sin().abs() } else { 1.0 }
      point.height.to_radians().cos() * share <= widest
        and reached[max(at - step, 0)..min(at + step + 1, reached.size)].has(true)
    })
  }

  reached.has(true)
}

type AboutOneTurn = Int where 300 <= it <= 400

test "a high pass has no gap and no unwinding if any motion could keep its signal" (
  rise: Bearing,
  cable: AboutOneTurn,
  tolerance: WideTolerance,
  aside: Percent,
  is_clockwise: Bool,
) {
  mount = mount_with(0, cable, tolerance: Degrees(tolerance))
  var pass = arch(rise, 90.0 - F64(tolerance * aside) / 100.0)
  if not is_clockwise { pass.path.reverse() }
  chosen = plan_from(mount, pass, 180)
  if chosen.unwinds or chosen.misses.size > 0 { expect not can_keep_signal(mount, pass) }
}

test "a later swing through the zenith goes the long way if the cable will be needed" {
  // Both swings are 175° the short way round, which would take the dish from 10° to 560°.
  path = sweep(10, 80).path + sweep(255, 155).path + sweep(155, 255).path + sweep(70, 200).path
  chosen = plan_from(mount_with(0, 450), Pass { name: "twice", start: 0, path }, 10)
  expect not chosen.unwinds and ends(chosen) == (position(10, 10), position(200, 10))
}

test "if no turn has enough cable, an attempt to face the satellite may still lose the least" {
  // The route goes past the stop to 385°, and comes back by the second about-face.
  path = sweep(150, 180).path + sweep(355, 385).path + sweep(200, 230).path
  chosen = plan_from(mount_with(0, 360), Pass { name: "twice", start: 0, path }, 180)
  expect not chosen.unwinds and chosen.misses.size == 31
}

test "a late dish that has cable for a high pass isn't said to unwind" {
  mount = mount_with(each(150, 170, 190), 460, speeds: (each(2, 6), each(0.4, 3)), tolerance: 3)
  chosen = plan_from(mount, arch(200, each(88.0, 89.5)), 250, since: 999)
  expect not chosen.unwinds and Degrees.units(ends(chosen).1.azimuth) == 380
}

test "a high pass that has to unwind does so at the peak" {
  pass = pass_through(["00:00Z,160,0", "05:00Z,150,45", "07:00Z,350,45", "12:00Z,340,0"])
  chosen = plan_from(mount_with(0, 360, speeds: (2, 2), tolerance: 2), pass, 180)
  expect chosen.misses.size <= 110
  expect chosen.unwinds and chosen.misses.all(miss => miss.cause is :unwinding)
}

test "a turn that follows the whole pass rules out an unwinding at the peak that loses less" {
  // It's only 70 s from 160° to 300° by the south.
  pass = pass_through([
    "00:00Z,160,30", "01:40Z,160,85", "01:42Z,50,85", "01:44Z,300,85", "03:24Z,300,30",
  ])
  chosen = plan_from(mount_with(-90, 360, speeds: (2, 2), tolerance: 2), pass, 180)
  expect not chosen.unwinds and ends(chosen) == (position(160, 30), position(-60, 30))
  expect chosen.misses.size == 96 and chosen.misses.all(miss => miss.cause is :too_fast)
}

// The seconds lost by a dish with one turn of cable, if it leaves the satellite before an arch's
// peak, and goes straight to where it will be as long after. It knows nothing of routes.
fn loss_by_skipping_peak(speed: Int, pass: Pass) -> Int {
  azimuths = pass.path.map(point => sky.hundredths(point.bearing).floor_mod(36_000))
  for half in 1..=180 {
    (before, after) = (azimuths[..181 - half], azimuths[180 + half..])
    can_rejoin = (after[0] - before[180 - half]).abs() <= speed * 2 * half
    if can_rejoin and keeps_up(speed, before) and keeps_up(speed, after) { return 2 * half - 1 }
  }

  pass.path.size
}

fn keeps_up(speed: Int, azimuths: [Int]) -> Bool {
  for at in 1..azimuths.size {
    if (azimuths[at] - azimuths[at - 1]).abs() > speed { return false }
  }

  true
}

type Westerly = Int where 190 <= it <= 350
type Peak = Int where 60 <= it <= 88  // These all miss the zenith by more than the tolerance.

test "a high pass across the stop loses no more than it would by going round at the peak" (
  rise: Westerly,
  peak: Peak,
  speeds: (Speed, Speed),
  is_clockwise: Bool,
  is_tipped: Bool,
) {
  mount = mount_with(0, 360, speeds: speeds, is_tipped: is_tipped)
  var pass = arch(rise, F64(peak))
  if not is_clockwise { pass.path.reverse() }
  chosen = plan_from(mount, pass, 180, 90)
  expect chosen.misses.size <= loss_by_skipping_peak(mount.azimuth.speed, pass)
}

test "going the other way round is an unwinding only beyond the tolerance of the zenith" {
  (peak, cause) = each((89.0, Cause.crossing), (88.99, Cause.unwinding))
  chosen = plan_from(mount_with(0, 360), arch(230, peak), 230)
  expect manner(chosen) is (:upright, :round_zenith | :unwind_at_peak)
  expect chosen.unwinds == (cause is :unwinding)
  expect 0 < chosen.misses.size <= 33 and chosen.misses[0].cause == cause
}

test "a slow elevation motor doesn't lengthen an unwinding at the peak" {
  mount = mount_with(0, 360, speeds: (6, 0.5))
  pass = arch(200, 80.0)
  expect plan_from(mount, pass, 180).misses.size <= loss_by_skipping_peak(mount.azimuth.speed, pass)
}

test "only beyond the tolerance of the zenith does the way round allow for a slow elevation motor" {
  mount = mount_with(0, 360, speeds: (1.02, 0.51))
  (peak, lost) = each((89.0, 180), (88.99, 177))
  expect plan_from(mount, arch(190, peak), 180).misses.size == lost
}

test "seconds lost on the way round are unwinding, even if the peak is out of reach" {
  chosen = plan_from(mount_with(0, 360, top: 85), arch(195, 87.0), 180)
  expect manner(chosen) is (:upright, :unwind_at_peak)
  expect chosen.misses.all(miss => miss.cause is :unwinding)
}

test "an ordinary pass isn't driven round the other way for nothing" {
  options = options_for(mount_with(-270, 450), arch(100, 60.0), Rest { position: position(100, 0) })
  expect not options.any(option => option.maneuver is :round_zenith | :unwind_at_peak)
}

// The least error of any position in whole degrees, which is under 0.72° more than the least of
// all.
fn least_error(mount: Mount, target: Direction) -> Int {
  var least = 18_000
  for azimuth in mount.azimuth.low..=mount.azimuth.high by 100 {
    for elevation in mount.elevation.low..=mount.elevation.high by 100 {
      least = min(least, sky.pointing_error(Position { azimuth, elevation }, target))
    }
  }

  least
}

type Elevation = Int where -90 <= it <= 270

test "a second is out of reach just when no position has the signal" (
  low: Azimuth,
  cable: ShortCable,
  elevations: (Elevation, Elevation),
  point: (Bearing, Height),
) {
  (bottom, top) = (min(elevations.0, elevations.1), max(elevations.0, elevations.1))
  var mount = mount_with(low, low + cable, top, bottom)
  target = Direction { bearing: F64(point.0) * 0.999, height: F64(point.1) * 0.999 }
  least = least_error(mount, target)
  pass = Pass { name: "point", start: 0, path: [target] }

  // These tolerances are in hundredths, on either side of the true least error.
  for tolerance in [least + 1, least - 73].filter(angle => 1 <= angle <= 9000) {
    mount.tolerance = tolerance
    for option in options_for(mount, pass, Rest { position: position(low, bottom) }) {
      expect option.misses.any(miss => miss.cause is :out_of_reach) == (tolerance < least)
    }
  }
}

// A sweep that's `offset` degrees outside the elevation's travel, but within the tolerance. The
// satellite gets there after `laps` turns far below the horizon.
fn near_miss(low: Int, high: Int, first: Int, last: Int, offset: Int, laps: Int) -> (Mount, Pass) {
  mount = mount_with(low, high, 10 + offset, 10 + offset, tolerance: Degrees(offset.abs() + 1))
  var pass = sweep(first + laps * 360 * if first < last { -1 } else { 1 }, last)
  for edit point in pass.path[..laps * 360] { point.height = -60.0 }
  (mount, pass)
}

type Offset = Int where -10 <= it <= 10
type Laps = Int where 0 <= it <= 3

test "a satellite that's only within the tolerance is followed on a turn that has the cable" (
  first: Azimuth,
  last: Azimuth,
  spare: (Cable, Cable),
  offset: Offset,
  laps: Laps,
) {
  (low, high) = (min(first, last) - spare.0, max(first, last) + spare.1)
  (mount, pass) = near_miss(low, high, first, last, offset, laps)
  chosen = plan_from(mount, pass, low, 10 + offset)
  expect not chosen.unwinds and chosen.misses.size == laps * 360
}

test "a near miss that crosses the stop costs no more than the time for a turn" (
  before: Sweep,
  after: Sweep,
  offset: Offset,
  is_clockwise: Bool,
) {
  (first, last) = if is_clockwise { (-before, after) } else { (before, -after) }
  (mount, pass) = near_miss(0, 360, first, last, offset, 0)
  expect plan_from(mount, pass, 180, 10 + offset).misses.size <= 60
}

type Loop = Int where -1500 <= it <= 1500
type ElevationSpeed = Degrees where 0.25 <= it <= 3

test "loops within the tolerance of the zenith lose nothing, whenever they come" (
  bearing: Bearing,
  loops: [Loop; 3],
  tolerance: WideTolerance,
  inside: Percent,
  speed: ElevationSpeed,
  is_tipped: Bool,
) {
  // The satellite comes down twice, on the same turn.
  top = 90.0 - F64(tolerance) * (0.5 + F64(inside) * 0.0049)
  dip: List<(Int, F64)> = [(bearing, top), (bearing, 60.0), (bearing, top)]
  far: List<(Int, F64)> = loops.map(swing => (bearing + swing, top))
  mount =
    mount_with(0, 360, speeds: (6, speed), tolerance: Degrees(tolerance), is_tipped: is_tipped)
  pass = tour(far[0..1] + dip + far[1..2] + dip + far[2..3])
  chosen = plan_from(mount, pass, 180, 90)
  expect not chosen.unwinds and chosen.misses.size == 0
}

test "a dish that has to unwind later doesn't also unwind for a loop" (
  swing: Loop,
  is_tipped: Bool,
) {
  pass =
    tour([(300, 20.0), (300, 87.5), (300 + swing, 87.5), (300, 87.5), (300, 20.0), (540, 20.0)])
  mount = mount_with(0, 360, tolerance: 3, is_tipped: is_tipped)
  chosen = plan_from(mount, pass, 180, 90)
  expect chosen.unwinds and chosen.misses.all(miss => miss.second > pass.end() - 120)
}

type HighUp = Int where 30 <= it <= 89

test "no second is lost at a cable stop if another elevation has the signal there" (
  corners: [(Azimuth, HighUp); 3],
  cable: ShortCable,
  tolerance: WideTolerance,
  is_tipped: Bool,
) {
  mount =
    mount_with(0, cable, speeds: (6, 90), tolerance: Degrees(2 * tolerance), is_tipped: is_tipped)
  pass = tour(corners.map(((bearing, height)) => (bearing, F64(height))))
  chosen = plan_from(mount, pass, mount.azimuth.low / 100, 90)
  for miss in chosen.misses.filter(found => found.cause is :at_stop) {
    stop = chosen.commands[miss.second - chosen.start].azimuth
    if stop != mount.azimuth.low and stop != mount.azimuth.high { continue }
    waiting = Mount { ..mount, azimuth: Axis { low: stop, high: stop, speed: 1 } }
    expect least_error(waiting, pass.path[miss.second]) >= mount.tolerance
  }
}

type UnderOneTurn = Int where 180 <= it < 360
type Graze = Int where -10 <= it <= 5
type LowDown = Int where 0 <= it <= 60

test "a pass that needs both postures costs no more than the time to go over the top" (
  low: Azimuth,
  cable: UnderOneTurn,
  sweeps: (Sweep, Graze, Sweep),
  heights: [LowDown; 3],
  speeds: (Speed, Speed),
  is_clockwise: Bool,
  starts_tipped: Bool,
) {
  mount = mount_with(low, low + cable, top: 180, speeds: (speeds.0 + 3, speeds.1 + 3))

  // The satellite comes up to the stop, and may be past it for a moment before it goes for good.
  (stop, way) = if is_clockwise { (low + cable, 1) } else { (low, -1) }
  edge = stop + if starts_tipped { 180 } else { 0 }
  corner = (edge - way * 20, F64(heights[1]))
  approach =
    tour([(edge - way * sweeps.0, F64(heights[0])), (edge + way * sweeps.1, corner.1), corner])
  departure = tour([corner, (edge + way * sweeps.2, F64(heights[2]))])
  pass = Pass { ..approach, path: approach.path + departure.path }

  grazing = approach.path.count(point => (point.bearing - F64(edge)) * F64(way) > 0.0)
  over_the_top = 18_000.ceil_div(min(mount.azimuth.speed, mount.elevation.speed))
  chosen = plan_from(mount, pass, low, 90)
  expect chosen.misses.size <= grazing + over_the_top
}

test "a turn that leans at the stop follows the pass, so it rules out an unwinding that loses less" {
  mount = mount_with(0, 360, bottom: 10, speeds: (0.5, 0.5), tolerance: 10)
  pass = pass_through([
    "00:00Z,306.64,77.75", "02:00Z,69.79,64.28", "02:30Z,178.88,4.53", "03:00Z,268.29,47.97",
    "05:00Z,282.3,52.51",
  ])
  chosen = plan_from(mount, pass, 327, 36)
  expect not chosen.unwinds and ends(chosen).0.azimuth == 0
  expect chosen.misses.size == 180 and chosen.misses.all(miss => miss.cause is :too_fast)
}

test "a satellite that grazes the stop and turns back doesn't keep the dish from tipping" {
  mount = mount_with(0, 192, top: 180, speeds: (7.2, 7.2))
  approach = tour([(25, 18.0), (-3, 0.0), (20, 0.0)])
  pass = Pass { ..approach, path: approach.path + tour([(20, 0.0), (-58, 0.0)]).path }
  chosen = plan_from(mount, pass, 0, 90)
  expect manner(chosen) is (:upright, :tip_at_stop)
    and not chosen.unwinds
    and chosen.misses.size <= 30
}
