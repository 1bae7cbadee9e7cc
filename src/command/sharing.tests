// Runs with --share.
import server/scenarios { read_file }
import ../main { run_tool, with_tool, write_mount, write_pass, write_short_pass }

test "a lower pass leaves in time for a higher one" with scenarios {
  with_tool(() => {
    write_mount(azimuth: [0, 360, 2, 180], elevation: [0, 90, 2, 30], tolerance: "0.5")
    write_pass("a.csv", ["10:01:00Z,220,30", "10:02:00Z,220,30"])
    write_pass("b.csv", ["10:00:00Z,180,30", "10:01:30Z,180,30"])
    ran = run_tool("--share a.csv b.csv")
    expect ran.exit_code == 0 and ran.stdout == """
      20270106T100000Z-b.csv
        lead-in  2027-01-06T09:59:59Z to 2027-01-06T09:59:59Z (1 s)
        pass     2027-01-06T10:00:00Z to 2027-01-06T10:00:40Z (41 s)
        begins   azimuth 180.00, elevation 30.00
        ends     azimuth 180.00, elevation 30.00
        route    upright, no unwinding
        no gaps

      20270106T100100Z-a.csv
        lead-in  2027-01-06T10:00:40Z to 2027-01-06T10:00:59Z (20 s)
        pass     2027-01-06T10:01:00Z to 2027-01-06T10:02:00Z (61 s)
        begins   azimuth 220.00, elevation 30.00
        ends     azimuth 220.00, elevation 30.00
        route    upright, no unwinding
        no gaps

      Gave way
        b.csv  2027-01-06T10:00:41Z to 2027-01-06T10:01:30Z (50 s)

      Off target for 50 of 152 s.

      """
  })
}

test "the command line's order is the rank" with scenarios {
  with_tool(() => {
    write_mount(azimuth: [0, 360, 2, 180], elevation: [0, 90, 2, 30], tolerance: "0.5")
    write_pass("b.csv", ["10:00:00Z,180,30", "10:01:30Z,180,30"])
    write_pass("a.csv", ["10:01:00Z,220,30", "10:02:00Z,220,30"])
    ran = run_tool("--share b.csv a.csv")
    expect ran.exit_code == 0 and ran.stdout == """
      20270106T100000Z-b.csv
        lead-in  2027-01-06T09:59:59Z to 2027-01-06T09:59:59Z (1 s)
        pass     2027-01-06T10:00:00Z to 2027-01-06T10:01:30Z (91 s)
        begins   azimuth 180.00, elevation 30.00
        ends     azimuth 180.00, elevation 30.00
        route    upright, no unwinding
        no gaps

      20270106T100150Z-a.csv
        lead-in  2027-01-06T10:01:30Z to 2027-01-06T10:01:49Z (20 s)
        pass     2027-01-06T10:01:50Z to 2027-01-06T10:02:00Z (11 s)
        begins   azimuth 220.00, elevation 30.00
        ends     azimuth 220.00, elevation 30.00
        route    upright, no unwinding
        no gaps

      Gave way
        a.csv  2027-01-06T10:01:00Z to 2027-01-06T10:01:49Z (50 s)

      Off target for 50 of 152 s.

      """
  })
}

test "a lower pass is split around a higher one" with scenarios {
  with_tool(() => {
    write_mount(azimuth: [0, 360, 2, 180], elevation: [0, 90, 2, 30], tolerance: "0.1")
    write_pass("iss.csv", ["10:01:40Z,190,70", "10:02:10Z,190,70"])
    write_pass("weather/long.csv", ["10:00:00Z,180,10", "10:04:00Z,180,70"])
    ran = run_tool("--share iss.csv weather/long.csv")
    expect ran.exit_code == 0 and ran.stdout == """
      20270106T100000Z-long.csv
        lead-in  2027-01-06T09:59:50Z to 2027-01-06T09:59:59Z (10 s)
        pass     2027-01-06T10:00:00Z to 2027-01-06T10:01:20Z (81 s)
        begins   azimuth 180.00, elevation 10.00
        ends     azimuth 180.00, elevation 30.00
        route    upright, no unwinding
        no gaps

      20270106T100140Z-iss.csv
        lead-in  2027-01-06T10:01:20Z to 2027-01-06T10:01:39Z (20 s)
        pass     2027-01-06T10:01:40Z to 2027-01-06T10:02:10Z (31 s)
        begins   azimuth 190.00, elevation 70.00
        ends     azimuth 190.00, elevation 70.00
        route    upright, no unwinding
        no gaps

      20270106T100223Z-long.csv
        lead-in  2027-01-06T10:02:10Z to 2027-01-06T10:02:22Z (13 s)
        pass     2027-01-06T10:02:23Z to 2027-01-06T10:04:00Z (98 s)
        begins   azimuth 180.00, elevation 45.75
        ends     azimuth 180.00, elevation 70.00
        route    upright, no unwinding
        no gaps

      Gave way
        weather/long.csv  2027-01-06T10:01:21Z to 2027-01-06T10:02:22Z (62 s)

      Off target for 62 of 272 s.

      """
  })
}

test "a pass that keeps nothing takes no time from a lower one" with scenarios {
  with_tool(() => {
    write_mount(azimuth: [0, 360, 2, 180], elevation: [0, 90, 2, 30], tolerance: "0.5")
    write_pass("top.csv", ["10:00:00Z,180,30", "10:01:00Z,180,30"])
    write_pass("far.csv", ["10:00:30Z,340,30", "10:01:40Z,340,30"])
    write_pass("close.csv", ["10:00:30Z,190,30", "10:02:00Z,190,30"])
    ran = run_tool("--share top.csv far.csv close.csv")
    expect ran.exit_code == 0 and ran.stdout == """
      20270106T100000Z-top.csv
        lead-in  2027-01-06T09:59:59Z to 2027-01-06T09:59:59Z (1 s)
        pass     2027-01-06T10:00:00Z to 2027-01-06T10:01:00Z (61 s)
        begins   azimuth 180.00, elevation 30.00
        ends     azimuth 180.00, elevation 30.00
        route    upright, no unwinding
        no gaps

      20270106T100105Z-close.csv
        lead-in  2027-01-06T10:01:00Z to 2027-01-06T10:01:04Z (5 s)
        pass     2027-01-06T10:01:05Z to 2027-01-06T10:02:00Z (56 s)
        begins   azimuth 190.00, elevation 30.00
        ends     azimuth 190.00, elevation 30.00
        route    upright, no unwinding
        no gaps

      Gave way
        far.csv  2027-01-06T10:00:30Z to 2027-01-06T10:01:40Z (71 s)
        close.csv  2027-01-06T10:00:30Z to 2027-01-06T10:01:04Z (35 s)

      Off target for 106 of 223 s.

      """
  })
}

test "a close pass gives way, even to one that's out of reach" with scenarios {
  with_tool(() => {
    write_mount(azimuth: [0, 360, 2, 180], elevation: [5, 90, 1, 30], tolerance: "0.25")
    write_pass("low.csv", ["10:01:10Z,180,2", "10:01:19Z,180,2"])
    write_pass("minor.csv", ["10:00:00Z,180,30", "10:01:00Z,180,30"])
    ran = run_tool("--share low.csv minor.csv")
    expect ran.exit_code == 0 and ran.stdout == """
      20270106T100000Z-minor.csv
        lead-in  2027-01-06T09:59:59Z to 2027-01-06T09:59:59Z (1 s)
        pass     2027-01-06T10:00:00Z to 2027-01-06T10:00:45Z (46 s)
        begins   azimuth 180.00, elevation 30.00
        ends     azimuth 180.00, elevation 30.00
        route    upright, no unwinding
        no gaps

      20270106T100110Z-low.csv
        lead-in  2027-01-06T10:00:45Z to 2027-01-06T10:01:09Z (25 s)
        pass     2027-01-06T10:01:10Z to 2027-01-06T10:01:19Z (10 s)
        begins   azimuth 180.00, elevation 5.00
        ends     azimuth 180.00, elevation 5.00
        route    upright, no unwinding
        gap      2027-01-06T10:01:10Z to 2027-01-06T10:01:19Z (10 s): out of reach, up to 3.00° off

      Gave way
        minor.csv  2027-01-06T10:00:46Z to 2027-01-06T10:01:00Z (15 s)

      Off target for 25 of 71 s.

      """
  })
}

test "a lower pass takes the turn that's nearer to the next higher one" with scenarios {
  with_tool(() => {
    write_mount(azimuth: [-270, 270, 2, -100], elevation: [0, 90, 2, 30], tolerance: "0.5")
    write_pass("a.csv", ["10:03:00Z,80,30", "10:04:00Z,80,30"])
    write_pass("b.csv", ["10:00:00Z,200,30", "10:03:20Z,200,30"])
    ran = run_tool("--share a.csv b.csv")
    expect ran.exit_code == 0 and ran.stdout == """
      20270106T100000Z-b.csv
        lead-in  2027-01-06T09:57:30Z to 2027-01-06T09:59:59Z (150 s)
        pass     2027-01-06T10:00:00Z to 2027-01-06T10:02:00Z (121 s)
        begins   azimuth 200.00, elevation 30.00
        ends     azimuth 200.00, elevation 30.00
        route    upright, no unwinding
        no gaps

      20270106T100300Z-a.csv
        lead-in  2027-01-06T10:02:00Z to 2027-01-06T10:02:59Z (60 s)
        pass     2027-01-06T10:03:00Z to 2027-01-06T10:04:00Z (61 s)
        begins   azimuth 80.00, elevation 30.00
        ends     azimuth 80.00, elevation 30.00
        route    upright, no unwinding
        no gaps

      Gave way
        b.csv  2027-01-06T10:02:01Z to 2027-01-06T10:03:20Z (80 s)

      Off target for 80 of 262 s.

      """
  })
}

test "a higher pass takes its turn without regard to a lower one before it" with scenarios {
  with_tool(() => {
    write_mount(azimuth: [-270, 270, 2, -100], elevation: [0, 90, 2, 30], tolerance: "0.5")
    write_pass("a.csv", ["11:00:00Z,200,30", "11:01:00Z,200,30"])
    write_pass("b.csv", ["10:00:00Z,80,30", "10:01:00Z,80,30"])
    ran = run_tool("--share a.csv b.csv")
    expect ran.exit_code == 0 and ran.stdout == """
      20270106T100000Z-b.csv
        lead-in  2027-01-06T09:58:30Z to 2027-01-06T09:59:59Z (90 s)
        pass     2027-01-06T10:00:00Z to 2027-01-06T10:01:00Z (61 s)
        begins   azimuth 80.00, elevation 30.00
        ends     azimuth 80.00, elevation 30.00
        route    upright, no unwinding
        no gaps

      20270106T110000Z-a.csv
        lead-in  2027-01-06T10:58:00Z to 2027-01-06T10:59:59Z (120 s)
        pass     2027-01-06T11:00:00Z to 2027-01-06T11:01:00Z (61 s)
        begins   azimuth -160.00, elevation 30.00
        ends     azimuth -160.00, elevation 30.00
        route    upright, no unwinding
        no gaps

      Off target for 0 of 122 s.

      """
  })
}

test "each stretch has its own route, so only the later one tips at the stop" with scenarios {
  with_tool(() => {
    write_mount(azimuth: [0, 180, 6, 90], elevation: [0, 180, 3, 90], tolerance: "1")
    write_pass("top.csv", ["10:01:00Z,100,40", "10:02:00Z,100,40"])
    write_pass("low.csv", [
      "10:00:00Z,100,10", "10:05:00Z,140,60", "10:10:00Z,180,50", "10:20:00Z,250,10",
    ])
    ran = run_tool("--share top.csv low.csv")
    expect ran.exit_code == 0 and ran.stdout == """
      20270106T100000Z-low.csv
        lead-in  2027-01-06T09:59:33Z to 2027-01-06T09:59:59Z (27 s)
        pass     2027-01-06T10:00:00Z to 2027-01-06T10:00:53Z (54 s)
        begins   azimuth 100.00, elevation 10.00
        ends     azimuth 104.10, elevation 19.48
        route    upright, no unwinding
        no gaps

      20270106T100100Z-top.csv
        lead-in  2027-01-06T10:00:53Z to 2027-01-06T10:00:59Z (7 s)
        pass     2027-01-06T10:01:00Z to 2027-01-06T10:02:00Z (61 s)
        begins   azimuth 100.00, elevation 40.00
        ends     azimuth 100.00, elevation 40.00
        route    upright, no unwinding
        no gaps

      20270106T100203Z-low.csv
        lead-in  2027-01-06T10:02:00Z to 2027-01-06T10:02:02Z (3 s)
        pass     2027-01-06T10:02:03Z to 2027-01-06T10:20:00Z (1078 s)
        begins   azimuth 110.37, elevation 31.83
        ends     azimuth 70.00, elevation 170.00
        route    tips over backward at a stop, no unwinding
        gap      2027-01-06T10:10:07Z to 2027-01-06T10:10:34Z (28 s): going over the top, up to 40.55° off

      Gave way
        low.csv  2027-01-06T10:00:54Z to 2027-01-06T10:02:02Z (69 s)

      Off target for 97 of 1262 s.

      """
  })
}

test "a file that's named twice gives way to itself, with no control character" with scenarios {
  with_tool(() => {
    write_short_pass("more/\u{1b}.csv")
    ran = run_tool("--share more/\u{1b}.csv more/\u{1b}.csv")
    expect ran.stdout.contains("\n  more/\u{fffd}.csv  2027")
      and ran.stdout.ends_with("3 of 6 s.\n")
    expect read_file("out/off-target.csv") == """
      time,file,error,cause
      2027-01-06T10:00:00Z,more/\u{fffd}.csv,,gave way
      2027-01-06T10:00:01Z,more/\u{fffd}.csv,,gave way
      2027-01-06T10:00:02Z,more/\u{fffd}.csv,,gave way

      """
  })
}
