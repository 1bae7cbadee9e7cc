// Geometry on the sky. Floats are in degrees, and Ints are in hundredths of a degree.
import vectors { Vec3, vec3 }
import ./mount { Mount, Position, is_within_travel }

pub const quarter_turn = 9000
pub const half_turn = 18_000
pub const full_turn = 36_000

// A millionth of a degree, which is above the floats' rounding errors and far below a hundredth.
const noise = 0.000_001

// Where a satellite is: its compass bearing, and its height above the horizon.
pub data Direction { bearing: F64, height: F64 }

// x points north, y east and z up.
fn Direction.vector(self) -> Vec3<F64> {
  (bearing, height) = (@bearing.to_radians(), @height.to_radians())
  vec3(height.cos() * bearing.cos(), height.cos() * bearing.sin(), height.sin())
}

fn direction_of(vector: Vec3<F64>) -> Direction {
  Direction {
    bearing: vector.y.atan2(vector.x).to_degrees(),
    height: vector.z.atan2(vector.xy().length()).to_degrees(),
  }
}

pub fn hundredths(degrees: F64) -> Int {
  (degrees * 100.0).round().to_int() else panic("angles are checked as they're read")
}

// Straight up, the bearing means nothing.
pub fn Direction.is_zenith(self) -> Bool { @height > 90.0 - noise }

// Whether a dish at `position` faces `target`, to the nearest hundredth and on any turn.
pub spec fn faces(position: Position, target: Direction, is_tipped: Bool) -> Bool {
  height = hundredths(target.height)
  position.elevation == (if is_tipped { 18_000 - height } else { height })
    and (target.is_zenith()
      or (position.azimuth - hundredths(target.bearing)).floor_mod(36_000)
        == (if is_tipped { 18_000 } else { 0 }))
}

// The position that faces the same way from the other side of the zenith.
pub fn tip(position: Position) -> Position {
  Position { azimuth: position.azimuth + half_turn, elevation: half_turn - position.elevation }
}

// Whether any position within the mount's travel faces `target`.
pub fn can_face(mount: Mount, target: Direction) -> Bool {
  claim result == any position: Position, is_tipped: Bool {
    is_within_travel(mount, position) and faces(position, target, is_tipped)
  }

  upright = Position { azimuth: hundredths(target.bearing), elevation: hundredths(target.height) }
  low = mount.azimuth.low
  [upright, tip(upright)].any(aim => mount.has(Position {
    ..aim,
    azimuth: if target.is_zenith() { low } else { low + (aim.azimuth - low).floor_mod(full_turn) },
  }))
}

// Unlike the arc cosine of a dot product, this stays accurate for very small angles.
pub fn separation(a: Direction, b: Direction) -> F64 {
  (u, v) = (a.vector(), b.vector())
  2.0 * (u - v).length().atan2((u + v).length()).to_degrees()
}

// No one arc is the shortest between opposite points, so `between` can't be used on them.
pub fn are_opposite(a: Direction, b: Direction) -> Bool { separation(a, b) > 180.0 - noise }

// Returns the point that's `fraction` of the way along the shortest arc from `a` to `b`. Blending
// bearings and heights separately would instead send an overhead pass on a detour round the zenith.
pub fn between(a: Direction, b: Direction, fraction: F64) -> Direction {
  arc = separation(a, b)
  if arc < noise { return a }

  a_weight = (arc * (1.0 - fraction)).to_radians().sin()
  b_weight = (arc * fraction).to_radians().sin()
  direction_of(a.vector().scale(a_weight) + b.vector().scale(b_weight))
}

// How far a dish at `position` points from `target`. It's rounded up, so that no miss is hidden.
pub fn pointing_error(position: Position, target: Direction) -> Int {
  facing = Direction {
    bearing: F64(position.azimuth.floor_mod(full_turn)) / 100.0,
    height: F64(position.elevation) / 100.0,
  }

  ((separation(facing, target) - noise) * 100.0).ceil().to_int()
    else panic("angles are checked as they're read")
}

// The two differ only by whole turns.
pub spec fn faces_alike(one: Position, other: Position) -> Bool {
  one.elevation == other.elevation and (one.azimuth - other.azimuth).floor_mod(36_000) == 0
}

pub proof fn turns_change_no_error(one: Position, other: Position, target: Direction) {
  require faces_alike(one, other)
  claim pointing_error(one, target) == pointing_error(other, target)
}

// Adds whole turns to `azimuth`, to bring it within half a turn of `near`.
pub fn nearest_turn(azimuth: Int, near: Int) -> Int {
  claim (result - azimuth).floor_mod(36_000) == 0 and -18_000 <= result - near < 18_000

  near + (azimuth - near + half_turn).floor_mod(full_turn) - half_turn
}

// The elevation that points nearest to `target` from this azimuth. It's above 90° if the target is
// behind the dish.
pub fn best_elevation(azimuth: Int, target: Direction) -> Int {
  seen = Direction { ..target, bearing: target.bearing - F64(azimuth) / 100.0 }.vector()
  quarter_turn - hundredths(seen.x.atan2(seen.z).to_degrees())
}

// The lowest and highest elevations, on the turn nearest to `near`, at which a dish with its
// azimuth is on target.
pub fn elevations_on_target(near: Position, target: Direction, tolerance: Int) -> (Int, Int)? {
  seen = Direction { ..target, bearing: target.bearing - F64(near.azimuth) / 100.0 }.vector()
  (needed, best) = ((F64(tolerance) / 100.0).to_radians().cos(), seen.x.hypot(seen.z))
  if best <= needed { return none }
  slack = (needed / best).acos().to_degrees()
  rounded_inward(seen.z.atan2(seen.x).to_degrees(), slack, near.elevation)
}

// The angles within `slack` of `middle`, on the turn nearest to `near`.
fn rounded_inward(middle: F64, slack: F64, near: Int) -> (Int, Int) {
  shift = nearest_turn(hundredths(middle), near) - hundredths(middle)
  (hundredths(middle - slack + 0.005) + shift, hundredths(middle + slack - 0.005) + shift)
}

fn haversine(degrees: F64) -> F64 { (degrees / 2.0).to_radians().sin().powi(2) }

// The lowest and highest azimuths, on the turn nearest to `near`, at which a dish with its
// elevation is on target. It's none if the azimuth makes no difference, because all are on target
// or none is.
pub fn azimuths_on_target(near: Position, target: Direction, tolerance: Int) -> (Int, Int)? {
  elevation = F64(near.elevation) / 100.0
  (height, middle) = if near.elevation > quarter_turn {
    (180.0 - elevation, target.bearing + 180.0)
  } else {
    (elevation, target.bearing)
  }

  // This is the law of haversines, solved for the difference in bearing.
  room = haversine(F64(tolerance) / 100.0) - haversine(height - target.height)
  widest = height.to_radians().cos() * target.height.to_radians().cos()
  if room < 0.0 or room >= widest { return none }
  rounded_inward(middle, 2.0 * (room / widest).sqrt().asin().to_degrees(), near.azimuth)
}
