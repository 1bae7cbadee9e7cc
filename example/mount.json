{
  "azimuth": {"min": -270, "max": 270, "speed": 6, "start": 180},
  "elevation": {"min": 0, "max": 180, "speed": 3, "start": 90},
  "tolerance": 1
}
