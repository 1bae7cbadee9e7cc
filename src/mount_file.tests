const valid = `
  {
    "azimuth": {"min": -270.25, "max": 280, "speed": 6, "start": 10},
    "elevation": {"min": 5, "max": 180, "speed": 2.5, "start": 90},
    "tolerance": 0.75
  }
  `

test "degrees are read exactly, as hundredths" {
  (mount, start) = parse(valid)
  expect mount == Mount {
    azimuth: Axis { low: -27_025, high: 28_000, speed: 600 },
    elevation: Axis { low: 500, high: 18_000, speed: 250 },
    tolerance: 75,
  }

  expect start == Position { azimuth: 1000, elevation: 9000 }
}

test "a limit that's impossible, too fine or misspelled is refused" {
  (good, bad) = each(
    ("280", "-280"),
    ("280", "9"),
    ("280", "279.999"),
    ("280", "1e30"),
    ("2.5", "0"),
    ("180", "271"),
    ("0.75", "0"),
    ("tolerance", "tolerence"),
  )
  expect parse(valid.replace(good, bad)) fails json.Error { .. }
}
