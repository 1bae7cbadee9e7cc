// The mount's limits, and the only way to make commands, which keeps within them.
// Every angle here is in whole hundredths of a degree.

// These ranges only keep the arithmetic from overflowing. They allow ten million degrees.
pub type Angle = Int where -1_000_000_000 <= it <= 1_000_000_000
pub type Speed = Int where 1 <= it <= 1_000_000_000

// One motor, which travels between stops at `low` and `high`, by at most `speed` in a second.
pub data Axis { low: Angle, high: Angle, speed: Speed } where low <= high

// An azimuth counts turns, so 10° and 370° face the same way with the cables wound differently.
// An elevation above 90° is tipped over backward.
pub data Position { azimuth: Int, elevation: Int }

// The signal is lost when the dish points more than `tolerance` away from the satellite.
pub data Mount { azimuth: Axis, elevation: Axis, tolerance: Angle }

pub fn Axis.has(self, angle: Int) -> Bool { @low <= angle <= @high }

pub fn Mount.has(self, position: Position) -> Bool {
  claim result == is_within_travel(self, position)

  @azimuth.has(position.azimuth) and @elevation.has(position.elevation)
}

pub spec fn is_within_travel(mount: Mount, position: Position) -> Bool {
  mount.azimuth.low <= position.azimuth <= mount.azimuth.high
    and mount.elevation.low <= position.elevation <= mount.elevation.high
}

pub spec fn is_within_speed(mount: Mount, from: Position, to: Position) -> Bool {
  -mount.azimuth.speed <= to.azimuth - from.azimuth <= mount.azimuth.speed
    and -mount.elevation.speed <= to.elevation - from.elevation <= mount.elevation.speed
}

// Whether the mount can carry out these commands, one each second.
pub spec fn is_within_limits(mount: Mount, commands: [Position]) -> Bool {
  (every command in commands { is_within_travel(mount, command) })
    and every at in 1..commands.size { is_within_speed(mount, commands[at - 1], commands[at]) }
}

// Whether both motors can make this move in `seconds`.
pub spec fn can_move(mount: Mount, from: Position, to: Position, seconds: Int) -> Bool {
  (to.azimuth - from.azimuth).abs() <= mount.azimuth.speed * seconds
    and (to.elevation - from.elevation).abs() <= mount.elevation.speed * seconds
}

// Commands that are within the limits never cover more ground than the motors can.
pub proof fn motors_keep_up(mount: Mount, commands: [Position], from: Int, to: Int) {
  require is_within_limits(mount, commands) and 0 <= from <= to < commands.size
  claim can_move(mount, commands[from], commands[to], to - from)
  decreases to - from

  if from < to { motors_keep_up(mount, commands, from, to - 1) }
}

// Returns `goal`, or else the stops that are nearest to it.
pub fn Mount.nearest(self, goal: Position) -> Position {
  claim is_within_travel(self, result)
  claim if is_within_travel(self, goal) { result == goal }

  Position {
    azimuth: goal.azimuth.clamp(@azimuth.low, @azimuth.high),
    elevation: goal.elevation.clamp(@elevation.low, @elevation.high),
  }
}

// Where an axis is after `seconds` at full speed, if it halts at `to`.
spec fn moved(axis: Axis, from: Int, to: Int, seconds: Int) -> Int {
  min(max(to, from - axis.speed * seconds), from + axis.speed * seconds)
}

pub spec fn has_moved(
  mount: Mount,
  from: Position,
  goal: Position,
  seconds: Int,
  now: Position,
) -> Bool {
  to = mount.nearest(goal)
  now.azimuth == moved(mount.azimuth, from.azimuth, to.azimuth, seconds)
    and now.elevation == moved(mount.elevation, from.elevation, to.elevation, seconds)
}

// Returns the nearest that the axis can get to `goal` in one second.
fn Axis.step(self, from: Int, goal: Int) -> Int {
  goal.clamp(@low, @high).clamp(from - @speed, from + @speed)
}

// Returns `from`, and then a command for each goal that gets as near to it as the limits allow.
pub fn Mount.drive(self, from: Position, goals: [Position]) -> List<Position> {
  proved require is_within_travel(self, from)
  claim result.size == goals.size + 1 and result[0] == from
  claim is_within_limits(self, result)

  // A goal that can be reached is commanded exactly.
  claim every at, goal in goals {
    if is_within_travel(self, goal) and is_within_speed(self, result[at], goal) {
      result[at + 1] == goal
    }
  }

  // Any other is approached at full speed.
  claim every at, goal in goals { has_moved(self, result[at], goal, 1, result[at + 1]) }

  // Once it's at a goal, it stays on them for as long as they keep within the limits.
  claim every first in 0..goals.size {
    if result[first + 1] == goals[first] and is_within_limits(self, goals[first..]) {
      every at in first..goals.size { result[at + 1] == goals[at] }
    }
  }

  // While the first goal stands, the dish heads for it at full speed.
  claim every seconds in 1..=goals.size {
    if every goal in goals[..seconds] { goal == goals[0] } {
      has_moved(self, from, goals[0], seconds, result[seconds])
    }
  }

  var commands: List<Position> = [from]
  for at, goal in goals {
    commands.push(Position {
      azimuth: @azimuth.step(commands[at].azimuth, goal.azimuth),
      elevation: @elevation.step(commands[at].elevation, goal.elevation),
    })
  }

  commands
}

fn Axis.seconds_to_move(self, from: Int, goal: Int) -> Int {
  (goal.clamp(@low, @high) - from).abs().ceil_div(@speed)
}

// How long it takes to get to `goal`, or to the stops nearest to it. Both axes move at once.
pub fn Mount.seconds_to_move(self, from: Position, goal: Position) -> Int {
  claim every seconds: Int {
    can_move(self, from, @nearest(goal), seconds) == (result <= seconds)
  }

  max(
    @azimuth.seconds_to_move(from.azimuth, goal.azimuth),
    @elevation.seconds_to_move(from.elevation, goal.elevation),
  )
}
