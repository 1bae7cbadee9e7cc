// Runs the real main on a simulated machine. The tests in command/ use these helpers, with a file
// for each subject.
import server/scenarios { CommandResult, read_file, run_command, write_file }

fn axis_json(axis: [Int; 4]) -> Text {
  "\{\"min\": {axis[0]}, \"max\": {axis[1]}, \"speed\": {axis[2]}, \"start\": {axis[3]}}"
}

// Each axis is its min, max, speed and start.
pub fn write_mount(
  azimuth: [Int; 4],
  elevation: [Int; 4],
  tolerance: Str,
  file: Str = "mount.json",
) {
  write_file(file, """
    \{
      "azimuth": {axis_json(azimuth)},
      "elevation": {axis_json(elevation)},
      "tolerance": {tolerance}
    }
    """)
}

// A row that has no date is on 2027-01-06.
pub fn write_pass(file: Str, rows: [Str]) {
  lines = rows.map(row => if row.contains("T") { "{row}\n" } else { "2027-01-06T{row}\n" })
  write_file(file, "time,azimuth,elevation\n{lines.join("")}")
}

pub fn write_short_pass(file: Str) { write_pass(file, ["10:00:00Z,350,0", "10:00:02Z,350,1"]) }

// The machine starts with mount.json, a.csv and more/b.csv, which a test may write over.
pub fn with_tool(scene: fn()) {
  scenarios.run(main, autostart: false, () => {
    write_mount(azimuth: [-270, 270, 6, 0], elevation: [0, 90, 3, 0], tolerance: "1")
    write_short_pass("a.csv")
    write_pass("more/b.csv", ["11:00:00Z,0,0", "11:00:01Z,0,-2"])
    scene()
  })
}

// Runs the program with mount.json, into the folder out.
pub fn run_tool(arguments: Str) -> CommandResult {
  run_command("--mount mount.json --out out {arguments}")
}

pub fn refusal(exit_code: u8, message: Str) -> CommandResult {
  CommandResult { exit_code, stderr: "antenna-track: {message}\n" }
}

test "passes are planned in order of time, and saved with their gaps" with scenarios {
  with_tool(() => {
    ran = run_command("-m mount.json -o tracks more/b.csv a.csv")
    expect ran.exit_code == 0 and ran.stdout.ends_with("Off target for 1 of 5 s.\n")
    expect read_file("tracks/summary.txt") == ran.stdout
    expect read_file("tracks/20270106T100000Z-a.csv") == """
      time,azimuth,elevation,phase
      2027-01-06T09:59:58Z,0.00,0.00,lead-in
      2027-01-06T09:59:59Z,-6.00,0.00,lead-in
      2027-01-06T10:00:00Z,-10.00,0.00,pass
      2027-01-06T10:00:01Z,-10.00,0.50,pass
      2027-01-06T10:00:02Z,-10.00,1.00,pass

      """
    expect read_file("tracks/20270106T110000Z-b.csv") == """
      time,azimuth,elevation,phase
      2027-01-06T10:59:58Z,-10.00,1.00,lead-in
      2027-01-06T10:59:59Z,-4.00,0.00,lead-in
      2027-01-06T11:00:00Z,0.00,0.00,pass
      2027-01-06T11:00:01Z,0.00,0.00,pass

      """
    expect read_file("tracks/off-target.csv")
      == "time,file,error,cause\n2027-01-06T11:00:01Z,20270106T110000Z-b.csv,2.00,out of reach\n"
  })
}
