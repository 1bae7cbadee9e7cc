// Each row begins with its seconds after 10:00.
fn parse_rows(rows: [Str]) -> Pass {
  lines = rows.map(row => "2027-01-06T10:00:{row}\n").join("")
  Pass.parse("test", "time,azimuth,elevation\n{lines}")
}

fn heights(pass: Pass) -> List<Int> { pass.path.map(point => sky.hundredths(point.height)) }

test "uneven samples give one direction for each second" {
  pass = parse_rows(["00Z,90,0", "02Z, 90, 1", "05Z,90,7"])
  expect format_time(pass.start) == "2027-01-06T10:00:00Z"
  expect format_time(pass.end()) == "2027-01-06T10:00:05Z"
  expect heights(pass) == [0, 50, 100, 300, 500, 700]
}

test "a pass covers only the whole seconds between its first and last samples" {
  pass = parse_rows(["00.5+01:00,90,-0.5", "00.75+01:00,90,0", "03.75+01:00,90,3"])
  expect format_time(pass.start) == "2027-01-06T09:00:01Z"
  expect heights(pass) == [25, 125, 225]
}

test "samples on either side of the zenith are joined over the top" {
  expect heights(parse_rows(["00Z,90,88", "04Z,270,88"])) == [8800, 8900, 9000, 8900, 8800]
}

test "a pass with no clear path is refused" {
  expect parse_rows([]) fails PassError.too_short
  expect parse_rows(["00Z,0,0"]) fails PassError.too_short
  expect parse_rows(["00.1Z,0,0", "00.9Z,0,0"]) fails PassError.too_short
  expect parse_rows(["05Z,0,0", each("05Z,1,1", "04Z,1,1")]) fails PassError.out_of_order(3)
  expect parse_rows(["00Z,10,0", "09Z,190,0"]) fails PassError.opposite(3)
}

test "a cell that's out of range or malformed is refused" {
  row = each("01Z,360.1,0", "01Z,-1,0", "01Z,0,90.1", "01Z,NaN,0", "01Z,0,inf", "01Z,,0", "01,0,0")
  expect parse_rows(["00Z,0,0", row]) fails csv.RecordError { line: 3, .. }
}

test "a bare number isn't taken for a time" {
  expect Pass.parse("test", "time,azimuth,elevation\n0,0,0\n6000,1,1\n") fails csv.RecordError {
    line: 2,
    ..,
  }
}

test "a pass that leaves no time for a lead-in is refused" {
  text = "time,azimuth,elevation\n0000-01-01T00:00:00Z,10,10\n0000-01-01T00:00:02Z,10,10\n"
  expect Pass.parse("test", text) fails PassError.bad_year(2)
}

test "a pass that runs into the year 10000 is refused" {
  text = "time,azimuth,elevation\n9999-12-31T23:59:50-01:00,0,0\n9999-12-31T23:59:55-01:00,0,0\n"
  expect Pass.parse("test", text) fails PassError.bad_year(2)
}

test "at either end of the calendar, a pass is refused or its times are written exactly" {
  minute = each("0000-01-01T00:00", "0001-01-01T00:00", "9999-12-31T23:58", "9999-12-31T23:59")
  (second, zone) = (each("59", "60"), each("Z", "+00:01", "-00:01", "+23:59", "-23:59"))
  text = "time,azimuth,elevation\n{minute}:00{zone},0,0\n{minute}:{second}{zone},0,0\n"
  pass = Pass.parse("test", text) catch _ {
    expect zone != "Z" or second == "60" or minute.starts_with("0000")
    return
  }

  for written in [pass.start - 86_400, pass.start, pass.end()] {
    expect time.parse(format_time(written)) == Moment.from_seconds(written)
  }
}

test "a row that's more than 7 days after the first is refused" {
  text = "time,azimuth,elevation\n2027-01-06T10:00:00Z,180,30\n2027-01-13T10:00:01Z,180,30\n"
  problem = Pass.parse("test", text).name catch e { "{e}" }
  expect problem.contains("line 3") and problem.contains("longer than 7 days")
}

test "the 7 days are counted from the first row, and exactly 7 are accepted" {
  week = "time,azimuth,elevation\n"
    + "2027-01-06T10:00:00Z,180,30\n2027-01-09T22:00:00Z,180,30\n2027-01-13T11:00:00+01:00,180,30\n"
  expect Pass.parse("test", week).path.size == 604_801

  more = "2027-01-13T10:00:00.001Z,180,30\n2027-01-13T10:00:01Z,180,30\n"
  expect Pass.parse("test", week + more) fails PassError.too_long(5)
}

test "a leap second is read as the second after it, so they can't both have a row" {
  text = "time,azimuth,elevation\n2016-12-31T23:59:59Z,180,30\n2016-12-31T23:59:60Z,180,30\n"
  expect format_time(Pass.parse("test", text).end()) == "2017-01-01T00:00:00Z"
  expect Pass.parse("test", text + "2017-01-01T00:00:00Z,180,30\n") fails PassError.out_of_order(4)
}
