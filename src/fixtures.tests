// Mounts, passes and ranges that several modules' tests share. Every angle here is in degrees,
// though the program's own fields are in hundredths.
import ./mount { Axis, Mount, Position }
import ./pass { Pass }
import ./plan
import ./route { Maneuver, Posture }
import ./sky { Direction }
import ./slot { Waypoint }
import ./track { Rest, Track }

pub type Degrees = Decimal(2)

pub type Bearing = Int where 0 <= it <= 360
pub type Height = Int where -90 <= it <= 90
pub type Azimuth = Int where -400 <= it <= 400
pub type Sweep = Int where 0 <= it <= 180  // A change in bearing.
pub type Cable = Int where 0 <= it <= 800
pub type ShortCable = Int where 0 <= it <= 360
pub type Speed = Degrees where 0.5 <= it <= 9
pub type WideTolerance = Int where 3 <= it <= 15
pub type Percent = Int where 0 <= it <= 100

pub fn position(azimuth: Int, elevation: Int) -> Position {
  Position { azimuth: azimuth * 100, elevation: elevation * 100 }
}

// It's as high as a sweep.
pub fn waypoint(second: Int, azimuth: Int) -> Waypoint {
  Waypoint { second, position: position(azimuth, 10) }
}

// Turns between `low` and `high`, and tilts between `bottom` and `top`. The azimuth's speed comes
// first. With `is_tipped`, it's mirrored through the zenith, so that it faces the same part of the
// sky tipped over.
pub fn mount_with(
  low: Int,
  high: Int,
  top: Int = 90,
  bottom: Int = 0,
  speeds: (Degrees, Degrees) = (6, 3),
  tolerance: Degrees = 1,
  is_tipped: Bool = false,
) -> Mount {
  (first, last) = if is_tipped {
    (position(low + 180, 180 - top), position(high + 180, 180 - bottom))
  } else {
    (position(low, bottom), position(high, top))
  }

  Mount {
    azimuth: Axis { low: first.azimuth, high: last.azimuth, speed: speeds.0.units },
    elevation: Axis { low: first.elevation, high: last.elevation, speed: speeds.1.units },
    tolerance: tolerance.units,
  }
}

// Moves 1° of bearing a second, 10° above the horizon.
pub fn sweep(from: Int, to: Int, start: Int = 1000) -> Pass {
  path = List.filled_by((to - from).abs() + 1, at => Direction {
    bearing: F64((from + at * (to - from).sign()).floor_mod(360)),
    height: 10.0,
  })

  Pass { name: "sweep", start, path }
}

// Rises at the bearing `rise`, goes clockwise to `peak` after 180 s, and sets opposite.
pub fn arch(rise: Int, peak: F64, start: Int = 1000) -> Pass {
  first = Direction { bearing: F64(rise), height: 0.0 }
  top = Direction { bearing: F64(rise + 90), height: peak }
  path = List.filled_by(361, at => sky.between(first, top, F64(at) / 180.0))
  Pass { name: "arch", start, path }
}

// Stands 10° above the horizon, from the second `first` through `last`.
pub fn still(bearing: Int, first: Int, last: Int) -> Pass {
  path = List.filled(last - first + 1, Direction { bearing: F64(bearing), height: 10.0 })
  Pass { name: "still", start: first, path }
}

// Each row begins with its minutes and seconds after 10:00.
pub fn pass_through(rows: [Str]) -> Pass {
  lines = rows.map(row => "2027-01-06T10:{row}\n").join("")
  Pass.parse("test", "time,azimuth,elevation\n{lines}")
}

// Goes through these bearings and heights, by at most 2° of the one and 0.2° of the other a second.
pub fn tour(corners: [(Int, F64)]) -> Pass {
  var path = List<Direction>()
  for at in 1..corners.size {
    (from, to) = (corners[at - 1], corners[at])
    seconds = max((to.0 - from.0).abs() / 2, sky.hundredths(to.1 - from.1).abs() / 20) + 1
    for second in 0..seconds {
      share = F64(second) / F64(seconds)
      path.push(Direction {
        bearing: F64(from.0) + F64(to.0 - from.0) * share,
        height: from.1 + (to.1 - from.1) * share,
      })
    }
  }

  Pass { name: "tour", start: 0, path }
}

// The track that's chosen for a dish that has waited at this position, since the second `since`.
pub fn plan_from(
  mount: Mount,
  pass: Pass,
  azimuth: Int,
  elevation: Int = 0,
  since: Int? = none,
) -> Track {
  plan.plan_pass(mount, pass, Rest { position: position(azimuth, elevation), since })
}

// The commands for the first and last seconds of the pass.
pub fn ends(track: Track) -> (Position, Position) {
  (track.commands[track.lead_in], track.rest().position)
}

pub fn manner(track: Track) -> (Posture, Maneuver?) { (track.posture, track.maneuver) }

pub type CrowdHeight = Int where -10 <= it <= 90
pub type CrowdSecond = Int where 0 <= it <= 40
pub type CrowdSpeed = Degrees where 1 <= it <= 60

// A pass that moves steadily in bearing and in height.
pub data Sketch {
  start: CrowdSecond,
  length: CrowdSecond,
  bearing: Bearing,
  swing: i8,
  heights: (CrowdHeight, CrowdHeight),
}

// A mount, and short passes that are likely to clash.
pub data Crowd {
  cable: (ShortCable, ShortCable),
  speeds: (CrowdSpeed, CrowdSpeed),
  can_tip: Bool,
  passes: [Sketch; 4],
}

pub fn crowd(drawn: Crowd) -> (Mount, Position, List<Pass>) {
  top = if drawn.can_tip { 180 } else { 90 }
  mount = mount_with(-drawn.cable.0, 180 + drawn.cable.1, top, speeds: drawn.speeds)
  passes = drawn.passes.map(sketch => {
    (rise, set) = sketch.heights
    path = List.filled_by(sketch.length + 1, at => Direction {
      bearing: F64((sketch.bearing + sketch.swing * at / 8).floor_mod(360)),
      height: F64(rise + (set - rise) * at / 40),
    })

    Pass { name: "from {sketch.start}", start: sketch.start, path }
  })

  (mount, position(90, 45), passes)
}
