// The route that a pass takes when it's run alone, and what the summary says of it.
import server/scenarios
import ../main { run_tool, with_tool, write_mount, write_pass }

// The summary of a pass that's run alone, from its `begins` line on.
fn outcome_of(rows: [Str]) -> Text {
  write_pass("a.csv", rows)
  ran = run_tool("a.csv")
  expect ran.exit_code == 0
  ran.stdout.lines()[3..].map(line => line.trim_start()).join("\n")
}

fn write_raised_mount() {
  write_mount(azimuth: [0, 360, 6, 180], elevation: [10, 90, 3, 90], tolerance: "5")
}

fn write_half_turn_mount() {
  write_mount(azimuth: [0, 180, 6, 90], elevation: [0, 180, 3, 90], tolerance: "1")
}

test "the dish unwinds for a satellite that's just below its lowest elevation" with scenarios {
  with_tool(() => {
    write_raised_mount()
    expect outcome_of(["10:00:00Z,320,6", "10:05:00Z,0,9.5", "10:10:00Z,40,6"]) == """
      begins   azimuth 320.00, elevation 10.00
      ends     azimuth 40.00, elevation 10.00
      route    upright, unwinds midway
      gap      2027-01-06T10:05:38Z to 2027-01-06T10:06:34Z (57 s): unwinding, up to 160.71° off

      Off target for 57 of 601 s.
      """
  })
}

test "a dish with a fixed elevation unwinds too" with scenarios {
  with_tool(() => {
    write_mount(azimuth: [0, 360, 6, 180], elevation: [20, 20, 3, 20], tolerance: "25")
    outcome = outcome_of(["10:00:00Z,270,0", "10:05:00Z,0,40", "10:10:00Z,90,0"])
    expect outcome.contains("unwinds midway") and outcome.ends_with("for 49 of 601 s.")
  })
}

test "a second is at a stop if another position has the signal" with scenarios {
  with_tool(() => {
    write_raised_mount()
    expect outcome_of(["10:00:00Z,340,7", "10:02:00Z,10,7"]) == """
      begins   azimuth 340.00, elevation 10.00
      ends     azimuth 360.00, elevation 10.00
      route    upright, no unwinding
      gap      2027-01-06T10:01:37Z to 2027-01-06T10:02:00Z (24 s): at a stop, up to 10.34° off

      Off target for 24 of 121 s.
      """
  })
}

test "a satellite that sets beyond a stop goes out of reach" with scenarios {
  with_tool(() => {
    write_raised_mount()
    expect outcome_of(["10:00:00Z,340,9", "10:01:30Z,10,7", "10:02:00Z,20,2.1"]) == """
      begins   azimuth 340.00, elevation 10.00
      ends     azimuth 360.00, elevation 10.00
      route    upright, no unwinding
      gap      2027-01-06T10:01:14Z to 2027-01-06T10:01:42Z (29 s): at a stop, up to 14.75° off
      gap      2027-01-06T10:01:43Z to 2027-01-06T10:02:00Z (18 s): out of reach, up to 21.39° off

      Off target for 47 of 121 s.
      """
  })
}

test "the dish doesn't unwind for a satellite that stays out of reach" with scenarios {
  with_tool(() => {
    write_raised_mount()
    expect outcome_of(["10:00:00Z,320,1", "10:05:00Z,0,4", "10:10:00Z,40,1"]) == """
      begins   azimuth 320.00, elevation 10.00
      ends     azimuth 360.00, elevation 10.00
      route    upright, no unwinding
      gap      2027-01-06T10:00:00Z to 2027-01-06T10:10:00Z (601 s): out of reach, up to 40.78° off

      Off target for 601 of 601 s.
      """
  })
}

test "near the zenith, the dish waits at the stop and points higher" with scenarios {
  with_tool(() => {
    write_mount(azimuth: [0, 360, 6, 180], elevation: [0, 90, 3, 90], tolerance: "3")
    rows = List.filled_by(6, at => "10:{at}0:00Z,{(10 + 90 * at) % 360},87.5")
    expect outcome_of(rows).contains("route    upright, no unwinding\nno gaps\n")
  })
}

test "the dish comes back from the stop with the satellite" with scenarios {
  with_tool(() => {
    write_mount(azimuth: [0, 360, 6, 180], elevation: [0, 90, 3, 90], tolerance: "3")
    rows = [
      "10:00:00Z,300,60", "10:10:00Z,300,87.5", "10:20:00Z,30,87.5", "10:30:00Z,120,87.5",
      "10:40:00Z,30,87.5", "10:50:00Z,300,87.5", "11:00:00Z,300,60",
    ]
    expect outcome_of(rows) == """
      begins   azimuth 300.00, elevation 60.00
      ends     azimuth 300.00, elevation 60.00
      route    upright, no unwinding
      no gaps

      Off target for 0 of 3601 s.
      """
  })
}

test "with half a turn of cable, the dish tips over where that runs out" with scenarios {
  with_tool(() => {
    write_half_turn_mount()
    write_pass("high.csv", [
      "10:00:00Z,100,10", "10:30:00Z,140,60", "11:00:00Z,180,50", "12:00:00Z,250,10",
    ])
    ran = run_tool("high.csv")
    expect ran.exit_code == 0 and ran.stdout == """
      20270106T100000Z-high.csv
        lead-in  2027-01-06T09:59:33Z to 2027-01-06T09:59:59Z (27 s)
        pass     2027-01-06T10:00:00Z to 2027-01-06T12:00:00Z (7201 s)
        begins   azimuth 100.00, elevation 10.00
        ends     azimuth 70.00, elevation 170.00
        route    tips over backward at a stop, no unwinding
        gap      2027-01-06T11:00:01Z to 2027-01-06T11:00:29Z (29 s): going over the top, up to 40.30° off

      Off target for 29 of 7201 s.

      """
  })
}

test "a dish that begins tipped over comes upright where the cable runs out" with scenarios {
  with_tool(() => {
    write_half_turn_mount()
    write_pass("back.csv", [
      "10:00:00Z,250,10", "10:10:00Z,180,50", "10:15:00Z,140,60", "10:20:00Z,100,10",
    ])
    ran = run_tool("back.csv")
    expect ran.exit_code == 0 and ran.stdout == """
      20270106T100000Z-back.csv
        lead-in  2027-01-06T09:59:33Z to 2027-01-06T09:59:59Z (27 s)
        pass     2027-01-06T10:00:00Z to 2027-01-06T10:20:00Z (1201 s)
        begins   azimuth 70.00, elevation 170.00
        ends     azimuth 100.00, elevation 10.00
        route    tipped over backward until a stop, no unwinding
        gap      2027-01-06T10:10:01Z to 2027-01-06T10:10:29Z (29 s): going over the top, up to 39.69° off

      Off target for 29 of 1201 s.

      """
  })
}

test "the dish doesn't tip at a stop if that saves nothing" with scenarios {
  with_tool(() => {
    write_half_turn_mount()
    expect outcome_of(["10:00:00Z,150,10", "10:02:00Z,170,30", "10:03:00Z,184,10"]) == """
      begins   azimuth 150.00, elevation 10.00
      ends     azimuth 180.00, elevation 10.00
      route    upright, no unwinding
      gap      2027-01-06T10:02:47Z to 2027-01-06T10:03:00Z (14 s): at a stop, up to 3.94° off

      Off target for 14 of 181 s.
      """
  })
}

test "tipping at the peak wins a tie with tipping at a stop" with scenarios {
  with_tool(() => {
    write_half_turn_mount()
    rows = ["10:00:00Z,100,10", "10:04:00Z,100,80", "10:05:00Z,280,80", "10:09:00Z,280,10"]
    expect outcome_of(rows) == """
      begins   azimuth 100.00, elevation 10.00
      ends     azimuth 100.00, elevation 170.00
      route    tips over backward at the peak, no unwinding
      no gaps

      Off target for 0 of 541 s.
      """
  })
}

test "a dish that can't face the rise is tipped over until the peak" with scenarios {
  with_tool(() => {
    write_mount(azimuth: [180, 300, 6, 200], elevation: [0, 180, 3, 90], tolerance: "1")
    write_pass("behind.csv", [
      "10:00:00Z,60,10", "10:04:00Z,60,80", "10:05:00Z,240,80", "10:09:00Z,240,10",
    ])
    ran = run_tool("behind.csv")
    expect ran.exit_code == 0 and ran.stdout == """
      20270106T100000Z-behind.csv
        lead-in  2027-01-06T09:59:33Z to 2027-01-06T09:59:59Z (27 s)
        pass     2027-01-06T10:00:00Z to 2027-01-06T10:09:00Z (541 s)
        begins   azimuth 240.00, elevation 170.00
        ends     azimuth 240.00, elevation 10.00
        route    tipped over backward until the peak, no unwinding
        no gaps

      Off target for 0 of 541 s.

      """
  })
}

test "going the other way round far from the zenith is an unwinding" with scenarios {
  with_tool(() => {
    write_mount(azimuth: [0, 360, 2, 180], elevation: [0, 90, 2, 90], tolerance: "2")
    write_pass("peak.csv", [
      "10:00:00Z,160,0", "10:05:00Z,150,45", "10:07:00Z,350,45", "10:12:00Z,340,0",
    ])
    ran = run_tool("peak.csv")
    expect ran.exit_code == 0 and ran.stdout == """
      20270106T100000Z-peak.csv
        lead-in  2027-01-06T09:59:15Z to 2027-01-06T09:59:59Z (45 s)
        pass     2027-01-06T10:00:00Z to 2027-01-06T10:12:00Z (721 s)
        begins   azimuth 160.00, elevation 0.00
        ends     azimuth 340.00, elevation 0.00
        route    upright and the other way round at the peak, unwinds midway
        gap      2027-01-06T10:05:18Z to 2027-01-06T10:06:57Z (100 s): unwinding, up to 23.72° off

      Off target for 100 of 721 s.

      """
  })
}

test "going the other way round within the tolerance of the zenith isn't an unwinding"
    with scenarios {
  with_tool(() => {
    write_mount(azimuth: [0, 360, 6, 180], elevation: [0, 90, 3, 90], tolerance: "10")
    write_pass("round.csv", ["10:00:00Z,230,0", "10:03:00Z,320,86", "10:06:00Z,50,0"])
    ran = run_tool("round.csv")
    expect ran.exit_code == 0 and ran.stdout == """
      20270106T100000Z-round.csv
        lead-in  2027-01-06T09:59:30Z to 2027-01-06T09:59:59Z (30 s)
        pass     2027-01-06T10:00:00Z to 2027-01-06T10:06:00Z (361 s)
        begins   azimuth 230.00, elevation 0.00
        ends     azimuth 50.00, elevation 0.00
        route    upright and the other way round at the peak, no unwinding
        no gaps

      Off target for 0 of 361 s.

      """
  })
}
