// Reads the operator's description of the mount, which is JSON in degrees.
import json { Json }
import ./mount { Axis, Mount, Position, is_within_travel }

type Degrees = Decimal(2)
type Angle = Degrees where -10_000_000 <= it <= 10_000_000
type Speed = Degrees where 0.01 <= it <= 10_000_000
type Tolerance = Degrees where 0.01 <= it <= 90

data AxisEntry { min: Angle, max: Angle, speed: Speed, start: Angle }
  where @min <= @max, "min is above max", @min <= @start <= @max, "start isn't between min and max"

data MountFile { azimuth: AxisEntry, elevation: AxisEntry, tolerance: Tolerance }
  where elevation.min >= -90 and elevation.max <= 270, "the elevation has to stay within -90 to 270"

MountFile is Json

fn AxisEntry.axis(self) -> Axis {
  Axis { low: @min.units, high: @max.units, speed: @speed.units }
}

// Returns the mount, and where the dish is before the first pass.
pub fn parse(contents: [u8]) -> (Mount, Position) {
  claim if succeeds { is_within_travel(result.0, result.1) }

  MountFile { azimuth, elevation, tolerance } = json.decode_strict<MountFile>(contents)
  mount = Mount { azimuth: azimuth.axis(), elevation: elevation.axis(), tolerance: tolerance.units }
  (mount, Position { azimuth: azimuth.start.units, elevation: elevation.start.units })
}
