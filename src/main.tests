// These tests run the real main on a simulated machine.
import file_details
import server/scenarios {
  CommandResult, check_all_or_nothing, check_concurrent, read_file, run_command, write_file,
}

fn axis_json(axis: [Int; 4]) -> Text {
  "\{\"min\": {axis[0]}, \"max\": {axis[1]}, \"speed\": {axis[2]}, \"start\": {axis[3]}}"
}

// Each axis is its min, max, speed and start.
fn write_mount(azimuth: [Int; 4], elevation: [Int; 4], tolerance: Str, file: Str = "mount.json") {
  write_file(file, """
    \{
      "azimuth": {axis_json(azimuth)},
      "elevation": {axis_json(elevation)},
      "tolerance": {tolerance}
    }
    """)
}

// A row that has no date is on 2027-01-06.
fn write_pass(file: Str, rows: [Str]) {
  lines = rows.map(row => if row.contains("T") { "{row}\n" } else { "2027-01-06T{row}\n" })
  write_file(file, "time,azimuth,elevation\n{lines.join("")}")
}

fn write_short_pass(file: Str) { write_pass(file, ["10:00:00Z,350,0", "10:00:02Z,350,1"]) }

// The machine starts with mount.json, a.csv and more/b.csv, which a test may write over.
fn with_tool(scene: fn()) {
  scenarios.run(main, autostart: false, () => {
    write_mount(azimuth: [-270, 270, 6, 0], elevation: [0, 90, 3, 0], tolerance: "1")
    write_short_pass("a.csv")
    write_pass("more/b.csv", ["11:00:00Z,0,0", "11:00:01Z,0,-2"])
    scene()
  })
}

// Runs the program with mount.json, into the folder out.
fn run_tool(arguments: Str) -> CommandResult {
  run_command("--mount mount.json --out out {arguments}")
}

fn refusal(exit_code: u8, message: Str) -> CommandResult {
  CommandResult { exit_code, stderr: "antenna-track: {message}\n" }
}

test "passes are planned in order of time, and saved with their gaps" with scenarios {
  with_tool(() => {
    ran = run_command("-m mount.json -o tracks more/b.csv a.csv")
    expect ran.exit_code == 0 and ran.stdout.ends_with("Off target for 1 of 5 s.\n")
    expect read_file("tracks/summary.txt") == ran.stdout
    expect read_file("tracks/20270106T100000Z-a.csv") == """
      time,azimuth,elevation,phase
      2027-01-06T09:59:58Z,0.00,0.00,lead-in
      2027-01-06T09:59:59Z,-6.00,0.00,lead-in
      2027-01-06T10:00:00Z,-10.00,0.00,pass
      2027-01-06T10:00:01Z,-10.00,0.50,pass
      2027-01-06T10:00:02Z,-10.00,1.00,pass

      """
    expect read_file("tracks/20270106T110000Z-b.csv") == """
      time,azimuth,elevation,phase
      2027-01-06T10:59:58Z,-10.00,1.00,lead-in
      2027-01-06T10:59:59Z,-4.00,0.00,lead-in
      2027-01-06T11:00:00Z,0.00,0.00,pass
      2027-01-06T11:00:01Z,0.00,0.00,pass

      """
    expect read_file("tracks/off-target.csv")
      == "time,file,error,cause\n2027-01-06T11:00:01Z,20270106T110000Z-b.csv,2.00,out of reach\n"
  })
}

test "bad input is explained, and nothing is written" with scenarios {
  with_tool(() => {
    write_pass("bad.csv", ["10:00:00Z,350,0", "10:00:02Z,361,1"])
    write_mount(azimuth: [5, 270, 6, 0], elevation: [0, 90, 3, 0], tolerance: "1", file: "bad.json")
    expect run_command("-m mount.json -o tracks a.csv x.csv")
      == refusal(2, "x.csv: no such file or folder")
    expect run_command("-m mount.json -o tracks a.csv bad.csv")
      == refusal(1, "bad.csv: azimuth: must be 0 to 360, on line 3")
    expect run_command("-m bad.json -o tracks a.csv")
      == refusal(1, `bad.json: "azimuth": start isn't between min and max`)
    expect run_command("-m mount.json -o tracks a.csv a.csv")
      == refusal(1, "pass a begins before pass a is over, so leave one out, or use --share")
    expect run_command("-m mount.json -o tracks").exit_code == 2
    expect read_file("tracks/summary.txt") is none
  })
}

test "a mistyped year is refused, but separate passes may be a year apart" with scenarios {
  with_tool(() => {
    write_pass("year.csv", ["2027-01-06T10:00:00Z,180,30", "2028-01-06T10:10:00Z,180,30"])
    problem = "the pass is longer than 7 days, so check this row's time and the first row's"
    expect run_command("-m mount.json -o tracks year.csv")
      == refusal(1, "year.csv: line 3: {problem}")
    expect read_file("tracks/summary.txt") is none

    write_pass("next.csv", ["2028-01-06T10:00:00Z,180,30", "2028-01-06T10:00:10Z,180,30"])
    ran = run_command("-m mount.json -o tracks a.csv next.csv")
    expect ran.exit_code == 0 and ran.stdout.ends_with("Off target for 0 of 14 s.\n")
  })
}

test "a control character in a file's name doesn't reach the output" with scenarios {
  with_tool(() => {
    write_short_pass("a\u{1b}.csv")
    ran = run_command("-m mount.json -o tracks a\u{1b}.csv")
    expect ran.exit_code == 0 and not ran.stdout.contains("\u{1b}")
  })
}

test "a pass whose name is too long is blamed for it" with scenarios {
  with_tool(() => {
    file = "more/{"n".repeat(240)}.csv"
    write_short_pass(file)
    ran = run_command("-m mount.json -o tracks {file}")
    expect ran.exit_code == 1 and ran.stderr.contains("{file}: the name is too long")
    expect read_file("tracks/summary.txt") is none
  })
}

test "a pass is saved if its pointing file's name fits in 255 bytes, or else refused"
    with scenarios {
  with_tool(() => {
    // A character may take several bytes, and more in the output than in the input.
    (given, written) = each(("n", "n"), ("é", "é"), ("\u{1b}", "\u{fffd}"))
    (padding, extension) = ("n".repeat(each(231..=234)), each(".csv", ""))
    file = "more/{padding}{given}{extension}"
    name = "20270106T100000Z-{padding}{written}.csv"
    write_short_pass(file)

    ran = run_command("-m mount.json -o tracks more/b.csv {file}")
    if name.size <= 255 {
      expect ran.exit_code == 0 and read_file("tracks/{name}") is not none
    } else {
      expect ran.exit_code == 1 and ran.stderr.contains("name is too long")
      expect read_file("tracks/summary.txt") is none
    }
  })
}

test "a folder that has files is left alone" with scenarios {
  with_tool(() => {
    advice = "name a new folder, or an empty one of yours that isn't a link"
    before = read_file("more/b.csv") else panic("with_tool writes it")
    expect run_command("-m mount.json -o more a.csv")
      == refusal(3, "can't create more: it already exists, so {advice}")
    expect read_file("more/b.csv") == before and read_file("more/summary.txt") is none
  })
}

test "whatever fails, there's a whole folder or none" with scenarios {
  with_tool(() => check_all_or_nothing("-m mount.json -o tracks a.csv more/b.csv"))
}

test "two runs into one folder don't mix their files" with scenarios {
  with_tool(
    () => check_concurrent(
      "-m mount.json -o tracks a.csv",
      "-m mount.json -o tracks more/b.csv",
      busy: ["busy"],
    )
  )
}

test "a lower pass leaves in time for a higher one" with scenarios {
  with_tool(() => {
    write_mount(azimuth: [0, 360, 2, 180], elevation: [0, 90, 2, 30], tolerance: "0.5")
    write_pass("a.csv", ["10:01:00Z,220,30", "10:02:00Z,220,30"])
    write_pass("b.csv", ["10:00:00Z,180,30", "10:01:30Z,180,30"])
    ran = run_tool("--share a.csv b.csv")
    expect ran.exit_code == 0 and ran.stdout == """
      20270106T100000Z-b.csv
        lead-in  2027-01-06T09:59:59Z to 2027-01-06T09:59:59Z (1 s)
        pass     2027-01-06T10:00:00Z to 2027-01-06T10:00:40Z (41 s)
        begins   azimuth 180.00, elevation 30.00
        ends     azimuth 180.00, elevation 30.00
        route    upright, no unwinding
        no gaps

      20270106T100100Z-a.csv
        lead-in  2027-01-06T10:00:40Z to 2027-01-06T10:00:59Z (20 s)
        pass     2027-01-06T10:01:00Z to 2027-01-06T10:02:00Z (61 s)
        begins   azimuth 220.00, elevation 30.00
        ends     azimuth 220.00, elevation 30.00
        route    upright, no unwinding
        no gaps

      Gave way
        b.csv  2027-01-06T10:00:41Z to 2027-01-06T10:01:30Z (50 s)

      Off target for 50 of 152 s.

      """
  })
}

test "the command line's order is the rank" with scenarios {
  with_tool(() => {
    write_mount(azimuth: [0, 360, 2, 180], elevation: [0, 90, 2, 30], tolerance: "0.5")
    write_pass("b.csv", ["10:00:00Z,180,30", "10:01:30Z,180,30"])
    write_pass("a.csv", ["10:01:00Z,220,30", "10:02:00Z,220,30"])
    ran = run_tool("--share b.csv a.csv")
    expect ran.exit_code == 0 and ran.stdout == """
      20270106T100000Z-b.csv
        lead-in  2027-01-06T09:59:59Z to 2027-01-06T09:59:59Z (1 s)
        pass     2027-01-06T10:00:00Z to 2027-01-06T10:01:30Z (91 s)
        begins   azimuth 180.00, elevation 30.00
        ends     azimuth 180.00, elevation 30.00
        route    upright, no unwinding
        no gaps

      20270106T100150Z-a.csv
        lead-in  2027-01-06T10:01:30Z to 2027-01-06T10:01:49Z (20 s)
        pass     2027-01-06T10:01:50Z to 2027-01-06T10:02:00Z (11 s)
        begins   azimuth 220.00, elevation 30.00
        ends     azimuth 220.00, elevation 30.00
        route    upright, no unwinding
        no gaps

      Gave way
        a.csv  2027-01-06T10:01:00Z to 2027-01-06T10:01:49Z (50 s)

      Off target for 50 of 152 s.

      """
  })
}

test "a lower pass is split around a higher one" with scenarios {
  with_tool(() => {
    write_mount(azimuth: [0, 360, 2, 180], elevation: [0, 90, 2, 30], tolerance: "0.1")
    write_pass("iss.csv", ["10:01:40Z,190,70", "10:02:10Z,190,70"])
    write_pass("weather/long.csv", ["10:00:00Z,180,10", "10:04:00Z,180,70"])
    ran = run_tool("--share iss.csv weather/long.csv")
    expect ran.exit_code == 0 and ran.stdout == """
      20270106T100000Z-long.csv
        lead-in  2027-01-06T09:59:50Z to 2027-01-06T09:59:59Z (10 s)
        pass     2027-01-06T10:00:00Z to 2027-01-06T10:01:20Z (81 s)
        begins   azimuth 180.00, elevation 10.00
        ends     azimuth 180.00, elevation 30.00
        route    upright, no unwinding
        no gaps

      20270106T100140Z-iss.csv
        lead-in  2027-01-06T10:01:20Z to 2027-01-06T10:01:39Z (20 s)
        pass     2027-01-06T10:01:40Z to 2027-01-06T10:02:10Z (31 s)
        begins   azimuth 190.00, elevation 70.00
        ends     azimuth 190.00, elevation 70.00
        route    upright, no unwinding
        no gaps

      20270106T100223Z-long.csv
        lead-in  2027-01-06T10:02:10Z to 2027-01-06T10:02:22Z (13 s)
        pass     2027-01-06T10:02:23Z to 2027-01-06T10:04:00Z (98 s)
        begins   azimuth 180.00, elevation 45.75
        ends     azimuth 180.00, elevation 70.00
        route    upright, no unwinding
        no gaps

      Gave way
        weather/long.csv  2027-01-06T10:01:21Z to 2027-01-06T10:02:22Z (62 s)

      Off target for 62 of 272 s.

      """
  })
}

test "a pass that keeps nothing takes no time from a lower one" with scenarios {
  with_tool(() => {
    write_mount(azimuth: [0, 360, 2, 180], elevation: [0, 90, 2, 30], tolerance: "0.5")
    write_pass("top.csv", ["10:00:00Z,180,30", "10:01:00Z,180,30"])
    write_pass("far.csv", ["10:00:30Z,340,30", "10:01:40Z,340,30"])
    write_pass("close.csv", ["10:00:30Z,190,30", "10:02:00Z,190,30"])
    ran = run_tool("--share top.csv far.csv close.csv")
    expect ran.exit_code == 0 and ran.stdout == """
      20270106T100000Z-top.csv
        lead-in  2027-01-06T09:59:59Z to 2027-01-06T09:59:59Z (1 s)
        pass     2027-01-06T10:00:00Z to 2027-01-06T10:01:00Z (61 s)
        begins   azimuth 180.00, elevation 30.00
        ends     azimuth 180.00, elevation 30.00
        route    upright, no unwinding
        no gaps

      20270106T100105Z-close.csv
        lead-in  2027-01-06T10:01:00Z to 2027-01-06T10:01:04Z (5 s)
        pass     2027-01-06T10:01:05Z to 2027-01-06T10:02:00Z (56 s)
        begins   azimuth 190.00, elevation 30.00
        ends     azimuth 190.00, elevation 30.00
        route    upright, no unwinding
        no gaps

      Gave way
        far.csv  2027-01-06T10:00:30Z to 2027-01-06T10:01:40Z (71 s)
        close.csv  2027-01-06T10:00:30Z to 2027-01-06T10:01:04Z (35 s)

      Off target for 106 of 223 s.

      """
  })
}

test "a close pass gives way, even to one that's out of reach" with scenarios {
  with_tool(() => {
    write_mount(azimuth: [0, 360, 2, 180], elevation: [5, 90, 1, 30], tolerance: "0.25")
    write_pass("low.csv", ["10:01:10Z,180,2", "10:01:19Z,180,2"])
    write_pass("minor.csv", ["10:00:00Z,180,30", "10:01:00Z,180,30"])
    ran = run_tool("--share low.csv minor.csv")
    expect ran.exit_code == 0 and ran.stdout == """
      20270106T100000Z-minor.csv
        lead-in  2027-01-06T09:59:59Z to 2027-01-06T09:59:59Z (1 s)
        pass     2027-01-06T10:00:00Z to 2027-01-06T10:00:45Z (46 s)
        begins   azimuth 180.00, elevation 30.00
        ends     azimuth 180.00, elevation 30.00
        route    upright, no unwinding
        no gaps

      20270106T100110Z-low.csv
        lead-in  2027-01-06T10:00:45Z to 2027-01-06T10:01:09Z (25 s)
        pass     2027-01-06T10:01:10Z to 2027-01-06T10:01:19Z (10 s)
        begins   azimuth 180.00, elevation 5.00
        ends     azimuth 180.00, elevation 5.00
        route    upright, no unwinding
        gap      2027-01-06T10:01:10Z to 2027-01-06T10:01:19Z (10 s): out of reach, up to 3.00° off

      Gave way
        minor.csv  2027-01-06T10:00:46Z to 2027-01-06T10:01:00Z (15 s)

      Off target for 25 of 71 s.

      """
  })
}

test "a lower pass takes the turn that's nearer to the next higher one" with scenarios {
  with_tool(() => {
    write_mount(azimuth: [-270, 270, 2, -100], elevation: [0, 90, 2, 30], tolerance: "0.5")
    write_pass("a.csv", ["10:03:00Z,80,30", "10:04:00Z,80,30"])
    write_pass("b.csv", ["10:00:00Z,200,30", "10:03:20Z,200,30"])
    ran = run_tool("--share a.csv b.csv")
    expect ran.exit_code == 0 and ran.stdout == """
      20270106T100000Z-b.csv
        lead-in  2027-01-06T09:57:30Z to 2027-01-06T09:59:59Z (150 s)
        pass     2027-01-06T10:00:00Z to 2027-01-06T10:02:00Z (121 s)
        begins   azimuth 200.00, elevation 30.00
        ends     azimuth 200.00, elevation 30.00
        route    upright, no unwinding
        no gaps

      20270106T100300Z-a.csv
        lead-in  2027-01-06T10:02:00Z to 2027-01-06T10:02:59Z (60 s)
        pass     2027-01-06T10:03:00Z to 2027-01-06T10:04:00Z (61 s)
        begins   azimuth 80.00, elevation 30.00
        ends     azimuth 80.00, elevation 30.00
        route    upright, no unwinding
        no gaps

      Gave way
        b.csv  2027-01-06T10:02:01Z to 2027-01-06T10:03:20Z (80 s)

      Off target for 80 of 262 s.

      """
  })
}

test "a higher pass takes its turn without regard to a lower one before it" with scenarios {
  with_tool(() => {
    write_mount(azimuth: [-270, 270, 2, -100], elevation: [0, 90, 2, 30], tolerance: "0.5")
    write_pass("a.csv", ["11:00:00Z,200,30", "11:01:00Z,200,30"])
    write_pass("b.csv", ["10:00:00Z,80,30", "10:01:00Z,80,30"])
    ran = run_tool("--share a.csv b.csv")
    expect ran.exit_code == 0 and ran.stdout == """
      20270106T100000Z-b.csv
        lead-in  2027-01-06T09:58:30Z to 2027-01-06T09:59:59Z (90 s)
        pass     2027-01-06T10:00:00Z to 2027-01-06T10:01:00Z (61 s)
        begins   azimuth 80.00, elevation 30.00
        ends     azimuth 80.00, elevation 30.00
        route    upright, no unwinding
        no gaps

      20270106T110000Z-a.csv
        lead-in  2027-01-06T10:58:00Z to 2027-01-06T10:59:59Z (120 s)
        pass     2027-01-06T11:00:00Z to 2027-01-06T11:01:00Z (61 s)
        begins   azimuth -160.00, elevation 30.00
        ends     azimuth -160.00, elevation 30.00
        route    upright, no unwinding
        no gaps

      Off target for 0 of 122 s.

      """
  })
}

test "without --share, an overlap is refused, and the refusal suggests it" with scenarios {
  with_tool(() => {
    write_mount(azimuth: [0, 360, 2, 180], elevation: [0, 90, 2, 30], tolerance: "0.5")
    write_pass("a.csv", ["10:01:00Z,220,30", "10:02:00Z,220,30"])
    write_pass("b.csv", ["10:00:00Z,180,30", "10:01:30Z,180,30"])
    expect run_tool("a.csv b.csv")
      == refusal(1, "pass a begins before pass b is over, so leave one out, or use --share")
    expect read_file("out/summary.txt") is none
  })
}

test "a file that's named twice gives way to itself, with no control character" with scenarios {
  with_tool(() => {
    write_short_pass("more/\u{1b}.csv")
    ran = run_tool("--share more/\u{1b}.csv more/\u{1b}.csv")
    expect ran.stdout.contains("\n  more/\u{fffd}.csv  2027")
      and ran.stdout.ends_with("3 of 6 s.\n")
    expect read_file("out/off-target.csv") == """
      time,file,error,cause
      2027-01-06T10:00:00Z,more/\u{fffd}.csv,,gave way
      2027-01-06T10:00:01Z,more/\u{fffd}.csv,,gave way
      2027-01-06T10:00:02Z,more/\u{fffd}.csv,,gave way

      """
  })
}

test "the dish goes back to start after a pass" with scenarios {
  with_tool(() => {
    write_mount(azimuth: [0, 360, 2, 180], elevation: [0, 90, 2, 90], tolerance: "0.5")
    write_pass("a.csv", ["10:00:00Z,230,40", "10:01:00Z,261,40"])
    ran = run_tool("--park a.csv")
    expect ran.exit_code == 0 and ran.stdout == """
      20270106T100000Z-a.csv
        lead-in  2027-01-06T09:59:35Z to 2027-01-06T09:59:59Z (25 s)
        pass     2027-01-06T10:00:00Z to 2027-01-06T10:01:00Z (61 s)
        park     2027-01-06T10:01:01Z to 2027-01-06T10:01:41Z (41 s)
        begins   azimuth 230.00, elevation 40.00
        ends     azimuth 261.00, elevation 40.00
        route    upright, no unwinding
        no gaps

      Off target for 0 of 61 s.

      """
  })
}

test "each lead-in begins from start, on the turn that it would take without --park"
    with scenarios {
  with_tool(() => {
    write_mount(azimuth: [-270, 270, 6, -100], elevation: [0, 90, 3, 90], tolerance: "1")
    write_pass("b.csv", ["11:00:00Z,200,10", "11:01:00Z,200,40"])
    write_pass("a.csv", ["10:00:00Z,80,20", "10:01:00Z,70,20"])
    ran = run_tool("--park b.csv a.csv")
    expect ran.exit_code == 0 and ran.stdout == """
      20270106T100000Z-a.csv
        lead-in  2027-01-06T09:59:30Z to 2027-01-06T09:59:59Z (30 s)
        pass     2027-01-06T10:00:00Z to 2027-01-06T10:01:00Z (61 s)
        park     2027-01-06T10:01:01Z to 2027-01-06T10:01:29Z (29 s)
        begins   azimuth 80.00, elevation 20.00
        ends     azimuth 70.00, elevation 20.00
        route    upright, no unwinding
        no gaps

      20270106T110000Z-b.csv
        lead-in  2027-01-06T10:59:10Z to 2027-01-06T10:59:59Z (50 s)
        pass     2027-01-06T11:00:00Z to 2027-01-06T11:01:00Z (61 s)
        park     2027-01-06T11:01:01Z to 2027-01-06T11:01:50Z (50 s)
        begins   azimuth 200.00, elevation 10.00
        ends     azimuth 200.00, elevation 40.00
        route    upright, no unwinding
        no gaps

      Off target for 0 of 122 s.

      """
  })
}

test "a pass that ends at start has no park rows, and one that ends a hundredth away has one"
    with scenarios {
  with_tool(() => {
    write_mount(azimuth: [0, 360, 2, 180], elevation: [0, 90, 2, 30], tolerance: "0.5")
    write_pass("a.csv", ["10:00:00Z,180,10", "10:00:40Z,180,30"])
    write_pass("b.csv", ["11:00:00Z,180,20", "11:00:20Z,180,29.99"])
    ran = run_tool("--park a.csv b.csv")
    expect ran.exit_code == 0 and ran.stdout == """
      20270106T100000Z-a.csv
        lead-in  2027-01-06T09:59:50Z to 2027-01-06T09:59:59Z (10 s)
        pass     2027-01-06T10:00:00Z to 2027-01-06T10:00:40Z (41 s)
        begins   azimuth 180.00, elevation 10.00
        ends     azimuth 180.00, elevation 30.00
        route    upright, no unwinding
        no gaps

      20270106T110000Z-b.csv
        lead-in  2027-01-06T10:59:55Z to 2027-01-06T10:59:59Z (5 s)
        pass     2027-01-06T11:00:00Z to 2027-01-06T11:00:20Z (21 s)
        park     2027-01-06T11:00:21Z to 2027-01-06T11:00:21Z (1 s)
        begins   azimuth 180.00, elevation 20.00
        ends     azimuth 180.00, elevation 29.99
        route    upright, no unwinding
        no gaps

      Off target for 0 of 62 s.

      """
  })
}

test "the dish parks on start's own turn, and not just at its bearing" with scenarios {
  with_tool(() => {
    write_mount(azimuth: [0, 450, 6, 30], elevation: [0, 90, 3, 20], tolerance: "1")
    write_pass("north.csv", ["10:00:00Z,330,20", "10:02:00Z,30,20"])
    ran = run_tool("--park north.csv")
    expect ran.exit_code == 0 and ran.stdout == """
      20270106T100000Z-north.csv
        lead-in  2027-01-06T09:59:10Z to 2027-01-06T09:59:59Z (50 s)
        pass     2027-01-06T10:00:00Z to 2027-01-06T10:02:00Z (121 s)
        park     2027-01-06T10:02:01Z to 2027-01-06T10:03:00Z (60 s)
        begins   azimuth 330.00, elevation 20.00
        ends     azimuth 390.00, elevation 20.00
        route    upright, no unwinding
        no gaps

      Off target for 0 of 121 s.

      """
  })
}

test "a dish that's tipped over comes back up to park" with scenarios {
  with_tool(() => {
    write_mount(azimuth: [0, 360, 6, 180], elevation: [0, 180, 3, 90], tolerance: "1")
    write_pass("tipped.csv", ["10:00:00Z,340,20", "10:02:00Z,20,20"])
    ran = run_tool("--park tipped.csv")
    expect ran.exit_code == 0 and ran.stdout == """
      20270106T100000Z-tipped.csv
        lead-in  2027-01-06T09:59:36Z to 2027-01-06T09:59:59Z (24 s)
        pass     2027-01-06T10:00:00Z to 2027-01-06T10:02:00Z (121 s)
        park     2027-01-06T10:02:01Z to 2027-01-06T10:02:24Z (24 s)
        begins   azimuth 160.00, elevation 160.00
        ends     azimuth 200.00, elevation 160.00
        route    tipped over backward, no unwinding
        no gaps

      Off target for 0 of 121 s.

      """
  })
}

test "the dish parks from where it is, and its gaps stay the same" with scenarios {
  with_tool(() => {
    write_mount(azimuth: [0, 360, 6, 90], elevation: [5, 90, 2, 90], tolerance: "1")
    write_pass("setting.csv", ["10:00:00Z,120,10.25", "10:00:20Z,120,0.25"])
    ran = run_tool("--park setting.csv")
    expect ran.exit_code == 0 and ran.stdout == """
      20270106T100000Z-setting.csv
        lead-in  2027-01-06T09:59:20Z to 2027-01-06T09:59:59Z (40 s)
        pass     2027-01-06T10:00:00Z to 2027-01-06T10:00:20Z (21 s)
        park     2027-01-06T10:00:21Z to 2027-01-06T10:01:03Z (43 s)
        begins   azimuth 120.00, elevation 10.25
        ends     azimuth 120.00, elevation 5.00
        route    upright, no unwinding
        gap      2027-01-06T10:00:13Z to 2027-01-06T10:00:20Z (8 s): out of reach, up to 4.75° off

      Off target for 8 of 21 s.

      """
  })
}

test "with --share, the dish parks after each part" with scenarios {
  with_tool(() => {
    write_mount(azimuth: [0, 360, 2, 180], elevation: [0, 90, 2, 90], tolerance: "0.5")
    write_pass("top.csv", ["10:00:00Z,220,30", "10:02:00Z,220,50"])
    write_pass("hidden.csv", ["10:00:30Z,100,30", "10:01:00Z,100,30"])
    write_pass("later.csv", ["12:00:00Z,60,15", "12:00:30Z,60,25"])
    ran = run_tool("--park --share top.csv hidden.csv later.csv")
    expect ran.exit_code == 0 and ran.stdout == """
      20270106T100000Z-top.csv
        lead-in  2027-01-06T09:59:30Z to 2027-01-06T09:59:59Z (30 s)
        pass     2027-01-06T10:00:00Z to 2027-01-06T10:02:00Z (121 s)
        park     2027-01-06T10:02:01Z to 2027-01-06T10:02:20Z (20 s)
        begins   azimuth 220.00, elevation 30.00
        ends     azimuth 220.00, elevation 50.00
        route    upright, no unwinding
        no gaps

      20270106T120000Z-later.csv
        lead-in  2027-01-06T11:59:00Z to 2027-01-06T11:59:59Z (60 s)
        pass     2027-01-06T12:00:00Z to 2027-01-06T12:00:30Z (31 s)
        park     2027-01-06T12:00:31Z to 2027-01-06T12:01:30Z (60 s)
        begins   azimuth 60.00, elevation 15.00
        ends     azimuth 60.00, elevation 25.00
        route    upright, no unwinding
        no gaps

      Gave way
        hidden.csv  2027-01-06T10:00:30Z to 2027-01-06T10:01:00Z (31 s)

      Off target for 31 of 183 s.

      """
  })
}

test "a parked run's files join up, and end at start" with scenarios {
  with_tool(() => {
    // There's no time to park between a.csv and close.csv.
    write_pass("close.csv", ["10:00:04Z,348,1", "10:00:05Z,348,4"])
    expect run_tool("--park {each("", "--share ")}a.csv close.csv more/b.csv").exit_code == 0
    expect read_file("out/20270106T100000Z-a.csv")?.ends_with("10:00:02Z,-10.00,1.00,pass\n")
      == true
    expect read_file("out/20270106T100004Z-close.csv") == """
      time,azimuth,elevation,phase
      2027-01-06T10:00:03Z,-10.00,1.00,lead-in
      2027-01-06T10:00:04Z,-12.00,1.00,pass
      2027-01-06T10:00:05Z,-12.00,4.00,pass
      2027-01-06T10:00:06Z,-6.00,1.00,park
      2027-01-06T10:00:07Z,0.00,0.00,park

      """
    expect read_file("out/20270106T110000Z-b.csv") == """
      time,azimuth,elevation,phase
      2027-01-06T10:59:59Z,0.00,0.00,lead-in
      2027-01-06T11:00:00Z,0.00,0.00,pass
      2027-01-06T11:00:01Z,0.00,0.00,pass

      """
  })
}

test "parking may use the last second of the year 9999, but no later one" with scenarios {
  with_tool(() => {
    // It's 30 s back from this satellite.
    write_pass("fits.csv", ["9999-12-31T23:59:00Z,180,30", "9999-12-31T23:59:29Z,180,30"])
    write_pass("over.csv", ["9999-12-31T23:59:00Z,180,30", "9999-12-31T23:59:30Z,180,30"])
    sharing = each("", "--share ")
    expect run_tool("--park {sharing}over.csv a.csv")
      == refusal(1, "parking after pass over would end after the year 9999, in UTC")
    expect read_file("out/summary.txt") is none
    expect run_tool("--park {sharing}fits.csv a.csv").stdout.contains("9999-12-31T23:59:59Z (30 s)")
  })
}

// The summary of a pass that's run alone, from its `begins` line on.
fn outcome_of(rows: [Str]) -> Text {
  write_pass("a.csv", rows)
  ran = run_tool("a.csv")
  expect ran.exit_code == 0
  ran.stdout.lines()[3..].map(line => line.trim_start()).join("\n")
}

fn write_raised_mount() {
  write_mount(azimuth: [0, 360, 6, 180], elevation: [10, 90, 3, 90], tolerance: "5")
}

test "the dish unwinds for a satellite that's just below its lowest elevation" with scenarios {
  with_tool(() => {
    write_raised_mount()
    expect outcome_of(["10:00:00Z,320,6", "10:05:00Z,0,9.5", "10:10:00Z,40,6"]) == """
      begins   azimuth 320.00, elevation 10.00
      ends     azimuth 40.00, elevation 10.00
      route    upright, unwinds midway
      gap      2027-01-06T10:05:38Z to 2027-01-06T10:06:34Z (57 s): unwinding, up to 160.71° off

      Off target for 57 of 601 s.
      """
  })
}

test "a dish with a fixed elevation unwinds too" with scenarios {
  with_tool(() => {
    write_mount(azimuth: [0, 360, 6, 180], elevation: [20, 20, 3, 20], tolerance: "25")
    outcome = outcome_of(["10:00:00Z,270,0", "10:05:00Z,0,40", "10:10:00Z,90,0"])
    expect outcome.contains("unwinds midway") and outcome.ends_with("for 49 of 601 s.")
  })
}

test "a second is at a stop if another position has the signal" with scenarios {
  with_tool(() => {
    write_raised_mount()
    expect outcome_of(["10:00:00Z,340,7", "10:02:00Z,10,7"]) == """
      begins   azimuth 340.00, elevation 10.00
      ends     azimuth 360.00, elevation 10.00
      route    upright, no unwinding
      gap      2027-01-06T10:01:37Z to 2027-01-06T10:02:00Z (24 s): at a stop, up to 10.34° off

      Off target for 24 of 121 s.
      """
  })
}

test "a satellite that sets beyond a stop goes out of reach" with scenarios {
  with_tool(() => {
    write_raised_mount()
    expect outcome_of(["10:00:00Z,340,9", "10:01:30Z,10,7", "10:02:00Z,20,2.1"]) == """
      begins   azimuth 340.00, elevation 10.00
      ends     azimuth 360.00, elevation 10.00
      route    upright, no unwinding
      gap      2027-01-06T10:01:14Z to 2027-01-06T10:01:42Z (29 s): at a stop, up to 14.75° off
      gap      2027-01-06T10:01:43Z to 2027-01-06T10:02:00Z (18 s): out of reach, up to 21.39° off

      Off target for 47 of 121 s.
      """
  })
}

test "the dish doesn't unwind for a satellite that stays out of reach" with scenarios {
  with_tool(() => {
    write_raised_mount()
    expect outcome_of(["10:00:00Z,320,1", "10:05:00Z,0,4", "10:10:00Z,40,1"]) == """
      begins   azimuth 320.00, elevation 10.00
      ends     azimuth 360.00, elevation 10.00
      route    upright, no unwinding
      gap      2027-01-06T10:00:00Z to 2027-01-06T10:10:00Z (601 s): out of reach, up to 40.78° off

      Off target for 601 of 601 s.
      """
  })
}

test "near the zenith, the dish waits at the stop and points higher" with scenarios {
  with_tool(() => {
    write_mount(azimuth: [0, 360, 6, 180], elevation: [0, 90, 3, 90], tolerance: "3")
    rows = List.filled_by(6, at => "10:{at}0:00Z,{(10 + 90 * at) % 360},87.5")
    expect outcome_of(rows).contains("route    upright, no unwinding\nno gaps\n")
  })
}

test "it comes back from the stop with the satellite" with scenarios {
  with_tool(() => {
    write_mount(azimuth: [0, 360, 6, 180], elevation: [0, 90, 3, 90], tolerance: "3")
    rows = [
      "10:00:00Z,300,60", "10:10:00Z,300,87.5", "10:20:00Z,30,87.5", "10:30:00Z,120,87.5",
      "10:40:00Z,30,87.5", "10:50:00Z,300,87.5", "11:00:00Z,300,60",
    ]
    expect outcome_of(rows) == """
      begins   azimuth 300.00, elevation 60.00
      ends     azimuth 300.00, elevation 60.00
      route    upright, no unwinding
      no gaps

      Off target for 0 of 3601 s.
      """
  })
}

fn write_half_turn_mount() {
  write_mount(azimuth: [0, 180, 6, 90], elevation: [0, 180, 3, 90], tolerance: "1")
}

test "with half a turn of cable, the dish tips over where that runs out" with scenarios {
  with_tool(() => {
    write_half_turn_mount()
    outcome =
      outcome_of(["10:00:00Z,100,10", "10:30:00Z,140,60", "11:00:00Z,180,50", "12:00:00Z,250,10"])
    [_, ends, route, gap, _, total] = outcome.lines() else panic("expected one gap: {outcome}")
    expect ends == "ends     azimuth 70.00, elevation 170.00"
    expect route == "route    tips over backward at a stop, no unwinding"
    expect gap.contains(": going over the top,")
    expect total.words().get(3)?.to_int() is some(lost) and lost <= 40
  })
}

test "it doesn't tip at a stop if that saves nothing" with scenarios {
  with_tool(() => {
    write_half_turn_mount()
    expect outcome_of(["10:00:00Z,150,10", "10:02:00Z,170,30", "10:03:00Z,184,10"]) == """
      begins   azimuth 150.00, elevation 10.00
      ends     azimuth 180.00, elevation 10.00
      route    upright, no unwinding
      gap      2027-01-06T10:02:47Z to 2027-01-06T10:03:00Z (14 s): at a stop, up to 3.94° off

      Off target for 14 of 181 s.
      """
  })
}

test "tipping at the peak wins a tie with tipping at a stop" with scenarios {
  with_tool(() => {
    write_half_turn_mount()
    rows = ["10:00:00Z,100,10", "10:04:00Z,100,80", "10:05:00Z,280,80", "10:09:00Z,280,10"]
    expect outcome_of(rows) == """
      begins   azimuth 100.00, elevation 10.00
      ends     azimuth 100.00, elevation 170.00
      route    tips over backward at the peak, no unwinding
      no gaps

      Off target for 0 of 541 s.
      """
  })
}

fn make_empty_folder(path: Path, mode: Int, group: Int, user: Int = 0) {
  scenarios.main_host().run_function(() => {
    {
      io.make_folders(path)
      file_details.chown(path, user, group)
      opened = io.Folder.open_to_edit(path)
      file_details.set_metadata(opened, mode: mode)
      opened.sync()
    } catch e {
      panic("{e}")
    }
  })
}

fn mode_and_group(path: Path) -> (Int, Int)? {
  scenarios.main_host().run_function(() => {
    found = file_details.metadata(path, follow: false) catch e { panic("{e}") }
    found.map(entry => (entry.mode, entry.group))
  })
}

test "an empty folder keeps its group and mode, and its files get that group" with scenarios {
  with_tool(() => {
    make_empty_folder("tracks", 0o2770, 77)
    expect run_command("-m mount.json -o {each("tracks", "tracks/")} a.csv").exit_code == 0
    expect mode_and_group("tracks") == (0o2770, 77)
    expect mode_and_group("tracks/summary.txt")?.1 == 77
  })
}

type Mode = Int where 0 <= it <= 0o7777
type Change = Int where 0 <= it <= 30
type Mishap = nothing | disk_error(Change) | power_cut(Change)

test "no run changes a folder's group or mode, and a run that can't keep them is refused" (
  mode: Mode,
  is_open_to_owner: Bool,
  is_own_group: Bool,
  is_root: Bool,
  mishap: Mishap,
) with scenarios {
  with_tool(() => {
    rights = (if is_open_to_owner { mode | 0o700 } else { mode }, if is_own_group { 0 } else { 77 })
    user = if is_root { 0 } else { 1000 }
    make_empty_folder("tracks", rights.0, rights.1, user)
    host = scenarios.main_host()
    host.edit_disk(disk => {
      disk.user = user
      match mishap {
        :nothing => {}
        :disk_error(after) => disk.failing_changes = [after]
        :power_cut(after) => disk.power_loss_after = after
      }
    })

    ran = run_command("-m mount.json -o tracks a.csv")
    host.edit_disk(disk => disk.restart(mode))
    expect mode_and_group("tracks") == rights
    if mishap is :nothing {
      is_saved = host.edit_disk(disk => disk.files.has("tracks/summary.txt"))
      expect is_saved == (ran.exit_code == 0)
      expect is_saved or ran.exit_code == 3 and ran.stderr.contains("name a new folder")
      expect is_saved or not is_open_to_owner or not (is_root or is_own_group)
    }
  })
}

test "a folder that its owner can't write to is left as it is" with scenarios {
  with_tool(() => {
    make_empty_folder("tracks", 0o500, 0)
    advice = "its group and permissions can't be kept, so name a new folder"
    expect run_command("-m mount.json -o tracks a.csv")
      == refusal(3, "can't create tracks: {advice}")
    expect mode_and_group("tracks") == (0o500, 0)
  })
}

test "whatever fails, an empty folder gets all the files or none" with scenarios {
  with_tool(() => {
    make_empty_folder("tracks", 0o2770, 77)
    check_all_or_nothing("-m mount.json -o tracks a.csv more/b.csv")
  })
}

test "two runs into one empty folder don't mix their files" with scenarios {
  with_tool(() => {
    make_empty_folder("tracks", 0o2770, 77)
    check_concurrent("-m mount.json -o tracks a.csv", "-m mount.json -o tracks more/b.csv", busy: [
      "busy",
    ])
  })
}
