// Reads a predicted pass, and interpolates it to one direction for each second.
import csv
import time
import ./sky { Direction }

// `path[n]` is where the satellite is at second `start + n`, counted from 1970 in UTC.
pub data Pass { name: Text, start: Int, path: List<Direction> } where path.size > 0

pub fn Pass.end(self) -> Int { @start + @path.size - 1 }

// The index of the highest point.
pub fn Pass.peak(self) -> Int {
  claim 0 <= result < @path.size
  claim every point in @path { not point.height > @path[result].height }

  @path.find_max_by(point => point.height) else panic("a pass is never empty")
}

pub type PassError =
  | too_short
  | too_long(line: Int)
  | bad_year(line: Int)
  | out_of_order(line: Int)
  | opposite(line: Int)

PassError is Shown {
  fn text(self) -> LogLine {
    match self {
      :too_short => "a pass needs at least two rows, whose times span a whole second of the clock"
      :too_long(line) =>
        "line {line}: the pass is longer than 7 days, so check this row's time and the first row's"
      :bad_year(line) => "line {line}: the time is outside the years 1 to 9999, in UTC"
      :out_of_order(line) => "line {line}: the time isn't later than the one before"
      :opposite(line) =>
        "line {line}: the direction is exactly opposite the one before, so add a row between them"
    }
  }
}

type Bearing = F64 where 0.0 <= it <= 360.0, "must be 0 to 360"
type Height = F64 where -90.0 <= it <= 90.0, "must be -90 to 90"
data Sample { time: Moment, azimuth: Bearing, elevation: Height }

Sample is csv.Csv

fn Sample.direction(self) -> Direction { Direction { bearing: @azimuth, height: @elevation } }

// Only the years 0 to 9999 can be written, and a lead-in can begin in the year before its pass.
const earliest = time.parse("0001-01-01T00:00:00Z") else panic("it's a valid time")
const latest = time.parse("9999-12-31T23:59:59.999999Z") else panic("it's a valid time")
pub const last_second = latest.round_down(1s).seconds()

const longest_pass = 24h * 7

fn read_samples(text: Str) -> List<Sample> {
  claim if succeeds {
    every sample in result { sample.time - result[0].time <= longest_pass }
  }

  var reader = csv.named_reader(text, ','), samples = List<Sample>()
  while reader.next() {
    sample = reader.decode<Sample>(csv.RecordOptions { trim_cells: true })
    if not earliest <= sample.time <= latest { fail PassError.bad_year(reader.line) }
    if samples.last() is some(previous) {
      if sample.time <= previous.time { fail PassError.out_of_order(reader.line) }
      if sample.time - samples[0].time > longest_pass { fail PassError.too_long(reader.line) }
      if sky.are_opposite(previous.direction(), sample.direction()) {
        fail PassError.opposite(reader.line)
      }
    }

    samples.push(sample)
  }

  samples
}

// The samples have to cover the seconds from `start` to `end`.
fn interpolate(samples: [Sample], start: Int, end: Int) -> List<Direction> {
  var path = List<Direction>(), next = 1
  for second in start..=end {
    now = Moment.from_seconds(second)
    while samples[next].time < now { next += 1 }
    (before, after) = (samples[next - 1], samples[next])
    fraction = (now - before.time).float_seconds() / (after.time - before.time).float_seconds()
    path.push(sky.between(before.direction(), after.direction(), fraction))
  }

  path
}

pub fn Pass.parse(name: Str, text: Str) -> Pass {
  // Planning takes memory for each second, so no file may ask for more than a week of them.
  claim if succeeds { result.path.size <= 604_801 }

  samples = read_samples(text)
  if samples.size < 2 { fail PassError.too_short }

  start = samples[0].time.round_up(1s).seconds()
  end = samples[samples.size - 1].time.round_down(1s).seconds()
  if end < start { fail PassError.too_short }

  Pass { name, start, path: interpolate(samples, start, end) }
}

// Writes a second as in 2027-01-06T10:00:00Z.
pub fn format_time(second: Int) -> Text { "{time.Timestamp.of(Moment.from_seconds(second))}" }
