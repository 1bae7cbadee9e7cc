// The input that's refused, and the names that a pass's file may have.
import server/scenarios { read_file, run_command }
import ../main { refusal, run_tool, with_tool, write_mount, write_pass, write_short_pass }

test "bad input is explained, and nothing is written" with scenarios {
  with_tool(() => {
    write_pass("bad.csv", ["10:00:00Z,350,0", "10:00:02Z,361,1"])
    write_mount(azimuth: [5, 270, 6, 0], elevation: [0, 90, 3, 0], tolerance: "1", file: "bad.json")
    expect run_command("-m mount.json -o tracks a.csv x.csv")
      == refusal(2, "x.csv: no such file or folder")
    expect run_command("-m mount.json -o tracks a.csv bad.csv")
      == refusal(1, "bad.csv: azimuth: must be 0 to 360, on line 3")
    expect run_command("-m bad.json -o tracks a.csv")
      == refusal(1, `bad.json: "azimuth": start isn't between min and max`)
    expect run_command("-m mount.json -o tracks a.csv a.csv")
      == refusal(1, "pass a begins before pass a is over, so leave one out, or use --share")
    expect run_command("-m mount.json -o tracks").exit_code == 2
    expect read_file("tracks/summary.txt") is none
  })
}

test "a mistyped year is refused, but separate passes may be a year apart" with scenarios {
  with_tool(() => {
    write_pass("year.csv", ["2027-01-06T10:00:00Z,180,30", "2028-01-06T10:10:00Z,180,30"])
    problem = "the pass is longer than 7 days, so check this row's time and the first row's"
    expect run_command("-m mount.json -o tracks year.csv")
      == refusal(1, "year.csv: line 3: {problem}")
    expect read_file("tracks/summary.txt") is none

    write_pass("next.csv", ["2028-01-06T10:00:00Z,180,30", "2028-01-06T10:00:10Z,180,30"])
    ran = run_command("-m mount.json -o tracks a.csv next.csv")
    expect ran.exit_code == 0 and ran.stdout.ends_with("Off target for 0 of 14 s.\n")
  })
}

test "a row that's exactly opposite the one before is refused" with scenarios {
  with_tool(() => {
    write_mount(azimuth: [0, 180, 6, 90], elevation: [0, 180, 3, 90], tolerance: "1")
    write_pass("flip.csv", ["10:00:00Z,10,0", "10:10:00Z,190,0"])
    problem = "the direction is exactly opposite the one before, so add a row between them"
    expect run_tool("flip.csv") == refusal(1, "flip.csv: line 3: {problem}")
    expect read_file("out/summary.txt") is none
  })
}

test "without --share, an overlap is refused, and the refusal suggests it" with scenarios {
  with_tool(() => {
    write_mount(azimuth: [0, 360, 2, 180], elevation: [0, 90, 2, 30], tolerance: "0.5")
    write_pass("a.csv", ["10:01:00Z,220,30", "10:02:00Z,220,30"])
    write_pass("b.csv", ["10:00:00Z,180,30", "10:01:30Z,180,30"])
    expect run_tool("a.csv b.csv")
      == refusal(1, "pass a begins before pass b is over, so leave one out, or use --share")
    expect read_file("out/summary.txt") is none
  })
}

test "a control character in a file's name doesn't reach the output" with scenarios {
  with_tool(() => {
    write_short_pass("a\u{1b}.csv")
    ran = run_command("-m mount.json -o tracks a\u{1b}.csv")
    expect ran.exit_code == 0 and not ran.stdout.contains("\u{1b}")
  })
}

test "a pass whose name is too long is blamed for it" with scenarios {
  with_tool(() => {
    file = "more/{"n".repeat(240)}.csv"
    write_short_pass(file)
    ran = run_command("-m mount.json -o tracks {file}")
    expect ran.exit_code == 1 and ran.stderr.contains("{file}: the name is too long")
    expect read_file("tracks/summary.txt") is none
  })
}

test "a pass is saved if its pointing file's name fits in 255 bytes, or else refused"
    with scenarios {
  with_tool(() => {
    // A character may take several bytes, and more in the output than in the input.
    (given, written) = each(("n", "n"), ("é", "é"), ("\u{1b}", "\u{fffd}"))
    (padding, extension) = ("n".repeat(each(231..=234)), each(".csv", ""))
    file = "more/{padding}{given}{extension}"
    name = "20270106T100000Z-{padding}{written}.csv"
    write_short_pass(file)

    ran = run_command("-m mount.json -o tracks more/b.csv {file}")
    if name.size <= 255 {
      expect ran.exit_code == 0 and read_file("tracks/{name}") is not none
    } else {
      expect ran.exit_code == 1 and ran.stderr.contains("name is too long")
      expect read_file("tracks/summary.txt") is none
    }
  })
}
