// Turns tracks into the files that the operator gets.
import csv
import ./mount { Position }
import ./pass { format_time }
import ./route { Maneuver, Posture }
import ./share { GaveWay, Schedule }
import ./track { Cause, Miss, Track }

type Degrees = Decimal(2)

fn degrees(hundredths: Int) -> Text { Degrees.units(hundredths).text() }

// The pass's time comes first, so that the names are distinct and sort into the order of play.
pub fn file_name_for(pass_name: Str, pass_start: Int) -> Text {
  stamp = format_time(pass_start).replace("-", "").replace(":", "")
  "{stamp}-{pass_name}.csv"
}

pub fn file_name(track: Track) -> Text { file_name_for(track.name, track.rise()) }

fn pointing_row(second: Int, command: Position, phase: Str) -> Text {
  "{format_time(second)},{degrees(command.azimuth)},{degrees(command.elevation)},{phase}\n"
}

pub fn pointing_file(track: Track) -> Text {
  var text = "time,azimuth,elevation,phase\n"
  for at, command in track.commands {
    phase = if at < track.lead_in { "lead-in" } else { "pass" }
    text.add(pointing_row(track.start + at, command, phase))
  }

  for at, command in track.park {
    text.add(pointing_row(track.end() + 1 + at, command, "park"))
  }

  text
}

// A second that's listed as off target. It has no error if it gave way.
data Row { second: Int, rank: Int, file: Str, error: Int?, cause: Str }

// `pass_files` has each pass's file as the operator named it, in order of rank.
pub fn off_target_file(schedule: Schedule, pass_files: [Text]) -> Text {
  names = schedule.tracks.map(file_name)
  var rows = List<Row>()
  for at, track in schedule.tracks {
    for miss in track.misses {
      rows.push(Row {
        second: miss.second,
        rank: track.rank,
        file: names[at],
        error: miss.error,
        cause: miss.cause.words,
      })
    }
  }

  for run in schedule.gave_way {
    for second in run.first..=run.last {
      rows.push(Row {
        second,
        rank: run.rank,
        file: pass_files[run.rank],
        error: none,
        cause: "gave way",
      })
    }
  }

  rows.sort_by(row => (row.second, row.rank))
  var writer = csv.Writer.for_programs(',', line_ending: :lf)
  writer.write_row(["time", "file", "error", "cause"])
  for row in rows {
    writer.write_row([format_time(row.second), row.file, row.error.map(degrees) else "", row.cause])
  }

  writer.take_text()
}

// A run of lost seconds that have one cause, from `first` through `last`.
data Gap { first: Int, last: Int, worst_error: Int, cause: Cause }

spec fn seconds_of(gap: Gap) -> [Int] { range_list(gap.first, gap.last + 1) }

spec fn is_in(miss: Miss, gap: Gap) -> Bool {
  gap.first <= miss.second <= gap.last and miss.cause == gap.cause
}

// No second is worse than its gap says, and one is just that bad.
spec fn sums_up(found: [Gap], misses: [Miss]) -> Bool {
  (every miss in misses {
    any gap in found { is_in(miss, gap) and miss.error <= gap.worst_error }
  })
    and every gap in found {
      any miss in misses { is_in(miss, gap) and miss.error == gap.worst_error }
    }
}

fn gaps(misses: [Miss]) -> List<Gap> {
  claim result.flat_map(seconds_of) == misses.map(miss => miss.second)
  claim sums_up(result, misses)

  var found = List<Gap>()
  for at, miss in misses {
    invariant found.flat_map(seconds_of) == misses[..at].map(done => done.second)
    invariant every gap in found { gap.first <= gap.last }
    invariant sums_up(found, misses[..at])

    if found.last() is some(gap) and gap.last + 1 == miss.second and gap.cause == miss.cause {
      found[found.size - 1] = Gap {
        ..gap,
        last: miss.second,
        worst_error: max(gap.worst_error, miss.error),
      }
    } else {
      found.push(Gap {
        first: miss.second,
        last: miss.second,
        worst_error: miss.error,
        cause: miss.cause,
      })
    }
  }

  found
}

fn describe(position: Position) -> Text {
  "azimuth {degrees(position.azimuth)}, elevation {degrees(position.elevation)}"
}

fn period(first: Int, last: Int) -> Text {
  "{format_time(first)} to {format_time(last)} ({last - first + 1} s)"
}

table route_words(posture: Posture, maneuver: Maneuver?) -> Str {
  :upright | none         => "upright"
  :tipped  | none         => "tipped over backward"
  :upright | :tip_at_peak => "tips over backward at the peak"
  :tipped  | :tip_at_peak => "tipped over backward until the peak"
  :upright | :tip_at_stop => "tips over backward at a stop"
  :tipped  | :tip_at_stop => "tipped over backward until a stop"
  :upright | _            => "upright and the other way round at the peak"
  :tipped  | _            => "tipped over backward and the other way round at the peak"
}

fn track_summary(track: Track) -> Text {
  rise = track.rise()
  var text = "{file_name(track)}\n"
  text.add("  lead-in  {period(track.start, rise - 1)}\n")
  text.add("  pass     {period(rise, track.end())}\n")
  if not track.park.is_empty() {
    text.add("  park     {period(track.end() + 1, track.end() + track.park.size)}\n")
  }

  text.add("  begins   {describe(track.commands[track.lead_in])}\n")
  text.add("  ends     {describe(track.rest().position)}\n")
  cable = if track.unwinds { "unwinds midway" } else { "no unwinding" }
  text.add("  route    {route_words(track.posture, track.maneuver)}, {cable}\n")
  for gap in gaps(track.misses) {
    worst = degrees(gap.worst_error)
    text.add("  gap      {period(gap.first, gap.last)}: {gap.cause.words}, up to {worst}° off\n")
  }

  if track.misses.is_empty() { text.add("  no gaps\n") }
  text
}

fn gave_way_summary(runs: [GaveWay], pass_files: [Text]) -> Text {
  lines = runs.map(run => "  {pass_files[run.rank]}  {period(run.first, run.last)}\n")
  "Gave way\n{lines.join("")}"
}

pub fn summary(schedule: Schedule, pass_files: [Text]) -> Text {
  (tracks, runs) = (schedule.tracks, schedule.gave_way)
  var paragraphs = tracks.map(track_summary)
  if not runs.is_empty() { paragraphs.push(gave_way_summary(runs, pass_files)) }

  gave_way = runs.sum(run => run.last - run.first + 1)
  lost = gave_way + tracks.sum(track => track.misses.size)
  total = gave_way + tracks.sum(track => track.commands.size - track.lead_in)
  "{paragraphs.join("\n")}\nOff target for {lost} of {total} s.\n"
}
