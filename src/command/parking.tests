// Runs with --park.
import server/scenarios { read_file }
import ../main { refusal, run_tool, with_tool, write_mount, write_pass }

test "the dish goes back to start after a pass" with scenarios {
  with_tool(() => {
    write_mount(azimuth: [0, 360, 2, 180], elevation: [0, 90, 2, 90], tolerance: "0.5")
    write_pass("a.csv", ["10:00:00Z,230,40", "10:01:00Z,261,40"])
    ran = run_tool("--park a.csv")
    expect ran.exit_code == 0 and ran.stdout == """
      20270106T100000Z-a.csv
        lead-in  2027-01-06T09:59:35Z to 2027-01-06T09:59:59Z (25 s)
        pass     2027-01-06T10:00:00Z to 2027-01-06T10:01:00Z (61 s)
        park     2027-01-06T10:01:01Z to 2027-01-06T10:01:41Z (41 s)
        begins   azimuth 230.00, elevation 40.00
        ends     azimuth 261.00, elevation 40.00
        route    upright, no unwinding
        no gaps

      Off target for 0 of 61 s.

      """
  })
}

test "each lead-in begins from start, on the turn that it would take without --park"
    with scenarios {
  with_tool(() => {
    write_mount(azimuth: [-270, 270, 6, -100], elevation: [0, 90, 3, 90], tolerance: "1")
    write_pass("b.csv", ["11:00:00Z,200,10", "11:01:00Z,200,40"])
    write_pass("a.csv", ["10:00:00Z,80,20", "10:01:00Z,70,20"])
    ran = run_tool("--park b.csv a.csv")
    expect ran.exit_code == 0 and ran.stdout == """
      20270106T100000Z-a.csv
        lead-in  2027-01-06T09:59:30Z to 2027-01-06T09:59:59Z (30 s)
        pass     2027-01-06T10:00:00Z to 2027-01-06T10:01:00Z (61 s)
        park     2027-01-06T10:01:01Z to 2027-01-06T10:01:29Z (29 s)
        begins   azimuth 80.00, elevation 20.00
        ends     azimuth 70.00, elevation 20.00
        route    upright, no unwinding
        no gaps

      20270106T110000Z-b.csv
        lead-in  2027-01-06T10:59:10Z to 2027-01-06T10:59:59Z (50 s)
        pass     2027-01-06T11:00:00Z to 2027-01-06T11:01:00Z (61 s)
        park     2027-01-06T11:01:01Z to 2027-01-06T11:01:50Z (50 s)
        begins   azimuth 200.00, elevation 10.00
        ends     azimuth 200.00, elevation 40.00
        route    upright, no unwinding
        no gaps

      Off target for 0 of 122 s.

      """
  })
}

test "a pass that ends at start has no park rows, and one that ends a hundredth away has one"
    with scenarios {
  with_tool(() => {
    write_mount(azimuth: [0, 360, 2, 180], elevation: [0, 90, 2, 30], tolerance: "0.5")
    write_pass("a.csv", ["10:00:00Z,180,10", "10:00:40Z,180,30"])
    write_pass("b.csv", ["11:00:00Z,180,20", "11:00:20Z,180,29.99"])
    ran = run_tool("--park a.csv b.csv")
    expect ran.exit_code == 0 and ran.stdout == """
      20270106T100000Z-a.csv
        lead-in  2027-01-06T09:59:50Z to 2027-01-06T09:59:59Z (10 s)
        pass     2027-01-06T10:00:00Z to 2027-01-06T10:00:40Z (41 s)
        begins   azimuth 180.00, elevation 10.00
        ends     azimuth 180.00, elevation 30.00
        route    upright, no unwinding
        no gaps

      20270106T110000Z-b.csv
        lead-in  2027-01-06T10:59:55Z to 2027-01-06T10:59:59Z (5 s)
        pass     2027-01-06T11:00:00Z to 2027-01-06T11:00:20Z (21 s)
        park     2027-01-06T11:00:21Z to 2027-01-06T11:00:21Z (1 s)
        begins   azimuth 180.00, elevation 20.00
        ends     azimuth 180.00, elevation 29.99
        route    upright, no unwinding
        no gaps

      Off target for 0 of 62 s.

      """
  })
}

test "the dish parks on start's own turn, and not just at its bearing" with scenarios {
  with_tool(() => {
    write_mount(azimuth: [0, 450, 6, 30], elevation: [0, 90, 3, 20], tolerance: "1")
    write_pass("north.csv", ["10:00:00Z,330,20", "10:02:00Z,30,20"])
    ran = run_tool("--park north.csv")
    expect ran.exit_code == 0 and ran.stdout == """
      20270106T100000Z-north.csv
        lead-in  2027-01-06T09:59:10Z to 2027-01-06T09:59:59Z (50 s)
        pass     2027-01-06T10:00:00Z to 2027-01-06T10:02:00Z (121 s)
        park     2027-01-06T10:02:01Z to 2027-01-06T10:03:00Z (60 s)
        begins   azimuth 330.00, elevation 20.00
        ends     azimuth 390.00, elevation 20.00
        route    upright, no unwinding
        no gaps

      Off target for 0 of 121 s.

      """
  })
}

test "a dish that's tipped over comes back up to park" with scenarios {
  with_tool(() => {
    write_mount(azimuth: [0, 360, 6, 180], elevation: [0, 180, 3, 90], tolerance: "1")
    write_pass("tipped.csv", ["10:00:00Z,340,20", "10:02:00Z,20,20"])
    ran = run_tool("--park tipped.csv")
    expect ran.exit_code == 0 and ran.stdout == """
      20270106T100000Z-tipped.csv
        lead-in  2027-01-06T09:59:36Z to 2027-01-06T09:59:59Z (24 s)
        pass     2027-01-06T10:00:00Z to 2027-01-06T10:02:00Z (121 s)
        park     2027-01-06T10:02:01Z to 2027-01-06T10:02:24Z (24 s)
        begins   azimuth 160.00, elevation 160.00
        ends     azimuth 200.00, elevation 160.00
        route    tipped over backward, no unwinding
        no gaps

      Off target for 0 of 121 s.

      """
  })
}

test "the dish parks from where it is, and its gaps stay the same" with scenarios {
  with_tool(() => {
    write_mount(azimuth: [0, 360, 6, 90], elevation: [5, 90, 2, 90], tolerance: "1")
    write_pass("setting.csv", ["10:00:00Z,120,10.25", "10:00:20Z,120,0.25"])
    ran = run_tool("--park setting.csv")
    expect ran.exit_code == 0 and ran.stdout == """
      20270106T100000Z-setting.csv
        lead-in  2027-01-06T09:59:20Z to 2027-01-06T09:59:59Z (40 s)
        pass     2027-01-06T10:00:00Z to 2027-01-06T10:00:20Z (21 s)
        park     2027-01-06T10:00:21Z to 2027-01-06T10:01:03Z (43 s)
        begins   azimuth 120.00, elevation 10.25
        ends     azimuth 120.00, elevation 5.00
        route    upright, no unwinding
        gap      2027-01-06T10:00:13Z to 2027-01-06T10:00:20Z (8 s): out of reach, up to 4.75° off

      Off target for 8 of 21 s.

      """
  })
}

test "with no time to park, the dish goes straight on, and is as late as ever" with scenarios {
  with_tool(() => {
    write_mount(azimuth: [0, 360, 2, 180], elevation: [0, 90, 2, 90], tolerance: "0.5")
    write_pass("a.csv", ["10:00:00Z,100,30", "10:01:00Z,100,40"])
    write_pass("b.csv", ["10:01:10Z,160,40", "10:02:10Z,160,30"])
    ran = run_tool("--park a.csv b.csv")
    expect ran.exit_code == 0 and ran.stdout == """
      20270106T100000Z-a.csv
        lead-in  2027-01-06T09:59:20Z to 2027-01-06T09:59:59Z (40 s)
        pass     2027-01-06T10:00:00Z to 2027-01-06T10:01:00Z (61 s)
        begins   azimuth 100.00, elevation 30.00
        ends     azimuth 100.00, elevation 40.00
        route    upright, no unwinding
        no gaps

      20270106T100110Z-b.csv
        lead-in  2027-01-06T10:01:00Z to 2027-01-06T10:01:09Z (10 s)
        pass     2027-01-06T10:01:10Z to 2027-01-06T10:02:10Z (61 s)
        park     2027-01-06T10:02:11Z to 2027-01-06T10:02:40Z (30 s)
        begins   azimuth 120.00, elevation 40.00
        ends     azimuth 160.00, elevation 30.00
        route    upright, no unwinding
        gap      2027-01-06T10:01:10Z to 2027-01-06T10:01:29Z (20 s): arrived late, up to 30.38° off

      Off target for 20 of 122 s.

      """
  })
}

test "with --share, the dish parks after each part" with scenarios {
  with_tool(() => {
    write_mount(azimuth: [0, 360, 2, 180], elevation: [0, 90, 2, 90], tolerance: "0.5")
    write_pass("top.csv", ["10:00:00Z,220,30", "10:02:00Z,220,50"])
    write_pass("hidden.csv", ["10:00:30Z,100,30", "10:01:00Z,100,30"])
    write_pass("later.csv", ["12:00:00Z,60,15", "12:00:30Z,60,25"])
    ran = run_tool("--park --share top.csv hidden.csv later.csv")
    expect ran.exit_code == 0 and ran.stdout == """
      20270106T100000Z-top.csv
        lead-in  2027-01-06T09:59:30Z to 2027-01-06T09:59:59Z (30 s)
        pass     2027-01-06T10:00:00Z to 2027-01-06T10:02:00Z (121 s)
        park     2027-01-06T10:02:01Z to 2027-01-06T10:02:20Z (20 s)
        begins   azimuth 220.00, elevation 30.00
        ends     azimuth 220.00, elevation 50.00
        route    upright, no unwinding
        no gaps

      20270106T120000Z-later.csv
        lead-in  2027-01-06T11:59:00Z to 2027-01-06T11:59:59Z (60 s)
        pass     2027-01-06T12:00:00Z to 2027-01-06T12:00:30Z (31 s)
        park     2027-01-06T12:00:31Z to 2027-01-06T12:01:30Z (60 s)
        begins   azimuth 60.00, elevation 15.00
        ends     azimuth 60.00, elevation 25.00
        route    upright, no unwinding
        no gaps

      Gave way
        hidden.csv  2027-01-06T10:00:30Z to 2027-01-06T10:01:00Z (31 s)

      Off target for 31 of 183 s.

      """
  })
}

test "a parked run's files join up, and end at start" with scenarios {
  with_tool(() => {
    // There's no time to park between a.csv and close.csv.
    write_pass("close.csv", ["10:00:04Z,348,1", "10:00:05Z,348,4"])
    expect run_tool("--park {each("", "--share ")}a.csv close.csv more/b.csv").exit_code == 0
    expect read_file("out/20270106T100000Z-a.csv")?.ends_with("10:00:02Z,-10.00,1.00,pass\n")
      == true
    expect read_file("out/20270106T100004Z-close.csv") == """
      time,azimuth,elevation,phase
      2027-01-06T10:00:03Z,-10.00,1.00,lead-in
      2027-01-06T10:00:04Z,-12.00,1.00,pass
      2027-01-06T10:00:05Z,-12.00,4.00,pass
      2027-01-06T10:00:06Z,-6.00,1.00,park
      2027-01-06T10:00:07Z,0.00,0.00,park

      """
    expect read_file("out/20270106T110000Z-b.csv") == """
      time,azimuth,elevation,phase
      2027-01-06T10:59:59Z,0.00,0.00,lead-in
      2027-01-06T11:00:00Z,0.00,0.00,pass
      2027-01-06T11:00:01Z,0.00,0.00,pass

      """
  })
}

test "parking may use the last second of the year 9999, but no later one" with scenarios {
  with_tool(() => {
    // It's 30 s back from this satellite.
    write_pass("fits.csv", ["9999-12-31T23:59:00Z,180,30", "9999-12-31T23:59:29Z,180,30"])
    write_pass("over.csv", ["9999-12-31T23:59:00Z,180,30", "9999-12-31T23:59:30Z,180,30"])
    sharing = each("", "--share ")
    expect run_tool("--park {sharing}over.csv a.csv")
      == refusal(1, "parking after pass over would end after the year 9999, in UTC")
    expect read_file("out/summary.txt") is none
    expect run_tool("--park {sharing}fits.csv a.csv").stdout.contains("9999-12-31T23:59:59Z (30 s)")
  })
}
