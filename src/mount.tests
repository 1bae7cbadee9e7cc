const small = Mount {
  azimuth: Axis { low: -1000, high: 1000, speed: 600 },
  elevation: Axis { low: 0, high: 9000, speed: 300 },
  tolerance: 100,
}

fn at(azimuth: Int, elevation: Int) -> Position { Position { azimuth, elevation } }

test "each axis moves at its own speed, and halts at its stop" {
  expect small.drive(at(0, 0), List.filled(3, at(5000, 700)))
    == [at(0, 0), at(600, 300), at(1000, 600), at(1000, 700)]
}

test "a move takes just as long as seconds_to_move says" (azimuth: i16, elevation: i16) {
  goal = at(azimuth, elevation)
  end = at(goal.azimuth.clamp(-1000, 1000), goal.elevation.clamp(0, 9000))
  commands = small.drive(at(0, 0), List.filled(40, goal))
  expect commands.find(end) == small.seconds_to_move(at(0, 0), goal)
}
