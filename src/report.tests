import ./route { Route }
import ./track { Rest }

fn sample() -> Track {
  Track {
    name: "a,b",
    start: 59,
    lead_in: 1,
    commands: List.filled_by(6, at => Position { azimuth: at * 100 - 105, elevation: at }),
    misses: [
      Miss { second: 60, error: 250, cause: :late },
      Miss { second: 61, error: 101, cause: :late },
      Miss { second: 62, error: 300, cause: :too_fast },
      Miss { second: 64, error: 200, cause: :too_fast },
    ],
    posture: :upright,
    maneuver: none,
    unwinds: false,
    meets_stop: false,
    waited: proof_only(Rest { position: Position { azimuth: -105, elevation: 0 } }),
    route: proof_only(Route { aims: [] }),
    opening: proof_only(Position { azimuth: -5, elevation: 1 }),
  }
}

test "a pointing file has a row for each second" {
  expect pointing_file(sample()) == """
    time,azimuth,elevation,phase
    1970-01-01T00:00:59Z,-1.05,0.00,lead-in
    1970-01-01T00:01:00Z,-0.05,0.01,pass
    1970-01-01T00:01:01Z,0.95,0.02,pass
    1970-01-01T00:01:02Z,1.95,0.03,pass
    1970-01-01T00:01:03Z,2.95,0.04,pass
    1970-01-01T00:01:04Z,3.95,0.05,pass

    """
}

test "each second off target has a row" {
  expect off_target_file(Schedule { tracks: [sample()] }, []) == """
    time,file,error,cause
    1970-01-01T00:01:00Z,"19700101T000100Z-a,b.csv",2.50,arrived late
    1970-01-01T00:01:01Z,"19700101T000100Z-a,b.csv",1.01,arrived late
    1970-01-01T00:01:02Z,"19700101T000100Z-a,b.csv",3.00,too fast
    1970-01-01T00:01:04Z,"19700101T000100Z-a,b.csv",2.00,too fast

    """
}

test "a gap in the summary ends when the signal returns or the cause changes" {
  expect summary(Schedule { tracks: [sample()] }, []) == """
    19700101T000100Z-a,b.csv
      lead-in  1970-01-01T00:00:59Z to 1970-01-01T00:00:59Z (1 s)
      pass     1970-01-01T00:01:00Z to 1970-01-01T00:01:04Z (5 s)
      begins   azimuth -0.05, elevation 0.01
      ends     azimuth 3.95, elevation 0.05
      route    upright, no unwinding
      gap      1970-01-01T00:01:00Z to 1970-01-01T00:01:01Z (2 s): arrived late, up to 2.50° off
      gap      1970-01-01T00:01:02Z to 1970-01-01T00:01:02Z (1 s): too fast, up to 3.00° off
      gap      1970-01-01T00:01:04Z to 1970-01-01T00:01:04Z (1 s): too fast, up to 2.00° off

    Off target for 4 of 5 s.

    """
}

fn parked() -> Track {
  Track {
    ..sample(),
    park: [Position { azimuth: 95, elevation: 0 }, Position { azimuth: -105, elevation: 0 }],
  }
}

test "the park rows follow the last row of the pass" {
  expect pointing_file(parked()) == pointing_file(sample()) + """
    1970-01-01T00:01:05Z,0.95,0.00,park
    1970-01-01T00:01:06Z,-1.05,0.00,park

    """
}

test "parking adds one line to the summary, and changes nothing else in it" {
  line = "  park     1970-01-01T00:01:05Z to 1970-01-01T00:01:06Z (2 s)\n"
  expect summary(Schedule { tracks: [parked()] }, [])
    == summary(Schedule { tracks: [sample()] }, []).replace("  begins", "{line}  begins")
}

// The sample is the second of three passes, and the others both gave way.
fn crowded() -> Schedule {
  Schedule {
    tracks: [Track { ..sample(), rank: 1 }],
    gave_way: [GaveWay { rank: 2, first: 59, last: 61 }, GaveWay { rank: 0, first: 61, last: 61 }],
  }
}

const pass_files: List<Text> = ["top.csv", "a,b.csv", "more/c,d.csv"]

test "each second that gave way has a row, in order of time, then rank" {
  expect off_target_file(crowded(), pass_files) == """
    time,file,error,cause
    1970-01-01T00:00:59Z,"more/c,d.csv",,gave way
    1970-01-01T00:01:00Z,"19700101T000100Z-a,b.csv",2.50,arrived late
    1970-01-01T00:01:00Z,"more/c,d.csv",,gave way
    1970-01-01T00:01:01Z,top.csv,,gave way
    1970-01-01T00:01:01Z,"19700101T000100Z-a,b.csv",1.01,arrived late
    1970-01-01T00:01:01Z,"more/c,d.csv",,gave way
    1970-01-01T00:01:02Z,"19700101T000100Z-a,b.csv",3.00,too fast
    1970-01-01T00:01:04Z,"19700101T000100Z-a,b.csv",2.00,too fast

    """
}

test "the seconds that gave way have a paragraph, and count toward both totals" {
  expect summary(crowded(), pass_files).ends_with("""
    up to 2.00° off

    Gave way
      more/c,d.csv  1970-01-01T00:00:59Z to 1970-01-01T00:01:01Z (3 s)
      top.csv  1970-01-01T00:01:01Z to 1970-01-01T00:01:01Z (1 s)

    Off target for 8 of 9 s.

    """)
}
