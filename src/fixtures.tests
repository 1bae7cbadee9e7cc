// Mounts and passes that several modules' tests share. Whole numbers here are in degrees.
import ./mount { Axis, Mount, Position }
import ./pass { Pass }
import ./sky { Direction }
import ./slot { Waypoint }

pub fn position(azimuth: Int, elevation: Int) -> Position {
  Position { azimuth: azimuth * 100, elevation: elevation * 100 }
}

// It's as high as a sweep.
pub fn waypoint(second: Int, azimuth: Int) -> Waypoint {
  Waypoint { second, position: position(azimuth, 10) }
}

// Turns 6° a second between `low` and `high`, and tilts 3° a second, with a tolerance of 1°.
pub fn mount_with(low: Int, high: Int, top: Int = 90) -> Mount {
  Mount {
    azimuth: Axis { low: low * 100, high: high * 100, speed: 600 },
    elevation: Axis { low: 0, high: top * 100, speed: 300 },
    tolerance: 100,
  }
}

// Moves 1° of bearing a second, 10° above the horizon.
pub fn sweep(from: Int, to: Int, start: Int = 1000) -> Pass {
  path = List.filled_by((to - from).abs() + 1, at => Direction {
    bearing: F64((from + at * (to - from).sign()).floor_mod(360)),
    height: 10.0,
  })

  Pass { name: "sweep", start, path }
}

// Rises at the bearing `rise`, goes clockwise to `peak` after 180 s, and sets opposite.
pub fn arch(rise: Int, peak: F64, start: Int = 1000) -> Pass {
  first = Direction { bearing: F64(rise), height: 0.0 }
  top = Direction { bearing: F64(rise + 90), height: peak }
  path = List.filled_by(361, at => sky.between(first, top, F64(at) / 180.0))
  Pass { name: "arch", start, path }
}

// Stands 10° above the horizon, from the second `first` through `last`.
pub fn still(bearing: Int, first: Int, last: Int) -> Pass {
  path = List.filled(last - first + 1, Direction { bearing: F64(bearing), height: 10.0 })
  Pass { name: "still", start: first, path }
}

pub type Bearing = Int where 0 <= it < 360
pub type Height = Int where -10 <= it <= 90
pub type Second = Int where 0 <= it <= 40
pub type Speed = Int where 100 <= it <= 6000

// A pass that moves steadily in bearing and in height.
pub data Sketch {
  start: Second,
  length: Second,
  bearing: Bearing,
  swing: i8,
  heights: (Height, Height),
}

// A mount, and short passes that are likely to clash.
pub data Crowd {
  cable: (Bearing, Bearing),
  speeds: (Speed, Speed),
  can_tip: Bool,
  passes: [Sketch; 4],
}

pub fn crowd(drawn: Crowd) -> (Mount, Position, List<Pass>) {
  var mount = mount_with(-drawn.cable.0, 180 + drawn.cable.1, if drawn.can_tip { 180 } else { 90 })
  (mount.azimuth.speed, mount.elevation.speed) = drawn.speeds
  passes = drawn.passes.map(sketch => {
    (rise, set) = sketch.heights
    path = List.filled_by(sketch.length + 1, at => Direction {
      bearing: F64((sketch.bearing + sketch.swing * at / 8).floor_mod(360)),
      height: F64(rise + (set - rise) * at / 40),
    })

    Pass { name: "from {sketch.start}", start: sketch.start, path }
  })

  (mount, position(90, 45), passes)
}
