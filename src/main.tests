// These tests run the real main on a simulated machine.
import server/scenarios {
  CommandResult, check_all_or_nothing, check_concurrent, read_file, run_command, write_file,
}

const mount_json = `
  {
    "azimuth": {"min": -270, "max": 270, "speed": 6, "start": 0},
    "elevation": {"min": 0, "max": 90, "speed": 3, "start": 0},
    "tolerance": 1
  }
  `

const first_pass =
  "time,azimuth,elevation\n2027-01-06T10:00:00Z,350,0\n2027-01-06T10:00:02Z,350,1\n"

const second_pass = "time,azimuth,elevation\n2027-01-06T11:00:00Z,0,0\n2027-01-06T11:00:01Z,0,-2\n"

fn with_tool(scene: fn()) {
  scenarios.run(
    main,
    autostart: false,
    files: [("mount.json", mount_json), ("a.csv", first_pass), ("more/b.csv", second_pass)],
    scene,
  )
}

fn refusal(exit_code: u8, message: Str) -> CommandResult {
  CommandResult { exit_code, stderr: "antenna-track: {message}\n" }
}

test "passes are planned in order of time, and saved with their gaps" with scenarios {
  with_tool(() => {
    ran = run_command("-m mount.json -o tracks more/b.csv a.csv")
    expect ran.exit_code == 0 and ran.stdout.ends_with("Off target for 1 of 5 s.\n")
    expect read_file("tracks/summary.txt") == ran.stdout
    expect read_file("tracks/20270106T100000Z-a.csv") == """
      time,azimuth,elevation,phase
      2027-01-06T09:59:58Z,0.00,0.00,lead-in
      2027-01-06T09:59:59Z,-6.00,0.00,lead-in
      2027-01-06T10:00:00Z,-10.00,0.00,pass
      2027-01-06T10:00:01Z,-10.00,0.50,pass
      2027-01-06T10:00:02Z,-10.00,1.00,pass

      """
    expect read_file("tracks/20270106T110000Z-b.csv") == """
      time,azimuth,elevation,phase
      2027-01-06T10:59:58Z,-10.00,1.00,lead-in
      2027-01-06T10:59:59Z,-4.00,0.00,lead-in
      2027-01-06T11:00:00Z,0.00,0.00,pass
      2027-01-06T11:00:01Z,0.00,0.00,pass

      """
    expect read_file("tracks/off-target.csv")
      == "time,file,error,cause\n2027-01-06T11:00:01Z,20270106T110000Z-b.csv,2.00,out of reach\n"
  })
}

test "bad input is explained, and nothing is written" with scenarios {
  with_tool(() => {
    write_file("bad.csv", first_pass.replace("350,1", "361,1"))
    write_file("bad.json", mount_json.replace("-270", "5"))
    expect run_command("-m mount.json -o tracks a.csv x.csv")
      == refusal(2, "x.csv: no such file or folder")
    expect run_command("-m mount.json -o tracks a.csv bad.csv")
      == refusal(1, "bad.csv: azimuth: must be 0 to 360, on line 3")
    expect run_command("-m bad.json -o tracks a.csv")
      == refusal(1, `bad.json: "azimuth": start isn't between min and max`)
    expect run_command("-m mount.json -o tracks a.csv a.csv")
      == refusal(1, "pass a begins before pass a is over, so leave one out")
    expect run_command("-m mount.json -o tracks").exit_code == 2
    expect read_file("tracks/summary.txt") is none
  })
}

// A satellite that stands still from the first of these times to the last.
fn pass_at(times: [Str]) -> Text {
  "time,azimuth,elevation\n{times.map(time => "{time}Z,180,30\n").join("")}"
}

test "a mistyped year is refused, but separate passes may be a year apart" with scenarios {
  with_tool(() => {
    write_file("year.csv", pass_at(["2027-01-06T10:00:00", "2028-01-06T10:10:00"]))
    problem = "the pass is longer than 7 days, so check this row's time and the first row's"
    expect run_command("-m mount.json -o tracks year.csv")
      == refusal(1, "year.csv: line 3: {problem}")
    expect read_file("tracks/summary.txt") is none

    write_file("next.csv", pass_at(["2028-01-06T10:00:00", "2028-01-06T10:00:10"]))
    ran = run_command("-m mount.json -o tracks a.csv next.csv")
    expect ran.exit_code == 0 and ran.stdout.ends_with("Off target for 0 of 14 s.\n")
  })
}

test "a control character in a file's name doesn't reach the output" with scenarios {
  with_tool(() => {
    write_file("a\u{1b}.csv", first_pass)
    ran = run_command("-m mount.json -o tracks a\u{1b}.csv")
    expect ran.exit_code == 0 and not ran.stdout.contains("\u{1b}")
  })
}

test "a pass whose name is too long is blamed for it" with scenarios {
  with_tool(() => {
    file = "more/{"n".repeat(240)}.csv"
    write_file(file, first_pass)
    ran = run_command("-m mount.json -o tracks {file}")
    expect ran.exit_code == 1 and ran.stderr.contains("{file}: the name is too long")
    expect read_file("tracks/summary.txt") is none
  })
}

test "a pass is saved if its pointing file's name fits in 255 bytes, or else refused"
    with scenarios {
  with_tool(() => {
    // A character may take several bytes, and more in the output than in the input.
    (given, written) = each(("n", "n"), ("é", "é"), ("\u{1b}", "\u{fffd}"))
    (padding, extension) = ("n".repeat(each(231..=234)), each(".csv", ""))
    file = "more/{padding}{given}{extension}"
    name = "20270106T100000Z-{padding}{written}.csv"
    write_file(file, first_pass)

    ran = run_command("-m mount.json -o tracks more/b.csv {file}")
    if name.size <= 255 {
      expect ran.exit_code == 0 and read_file("tracks/{name}") is not none
    } else {
      expect ran.exit_code == 1 and ran.stderr.contains("name is too long")
      expect read_file("tracks/summary.txt") is none
    }
  })
}

test "a folder that has files is left alone" with scenarios {
  with_tool(() => {
    advice = "name a new folder, or an empty one of yours that isn't a link"
    expect run_command("-m mount.json -o more a.csv")
      == refusal(3, "can't create more: it already exists, so {advice}")
    expect read_file("more/b.csv") == second_pass and read_file("more/summary.txt") is none
  })
}

test "whatever fails, there's a whole folder or none" with scenarios {
  with_tool(() => check_all_or_nothing("-m mount.json -o tracks a.csv more/b.csv"))
}

test "two runs into one folder don't mix their files" with scenarios {
  with_tool(
    () => check_concurrent(
      "-m mount.json -o tracks a.csv",
      "-m mount.json -o tracks more/b.csv",
      busy: ["busy"],
    )
  )
}
