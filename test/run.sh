#!/bin/sh
# Tests the output and exit codes of the built program, $PROGRAM. It runs in an empty folder.
set -eu

# Runs a command, saves what it prints in the files out and err, and checks its exit code.
expect_exit() {
  expected_code=$1
  shift
  code=0
  "$@" > out 2> err || code=$?
  if [ "$code" != "$expected_code" ]; then
    echo "$*: expected exit code $expected_code, but got $code: $(cat err)"
    exit 1
  fi
}

expect_text() {
  grep -qF -- "$2" "$1" || { echo "expected '$2' in $1, but got: $(cat "$1")"; exit 1; }
}

cat > mount.json <<END
{
  "azimuth": {"min": -270, "max": 270, "speed": 6, "start": 200},
  "elevation": {"min": 0, "max": 90, "speed": 3, "start": 90},
  "tolerance": 1
}
END
cat > west.csv <<END
time,azimuth,elevation
2027-01-06T10:00:00Z,200,0
2027-01-06T10:05:00Z,270,30
2027-01-06T10:10:00Z,340,0
END

expect_exit 0 "$PROGRAM" --mount mount.json --out tracks/ west.csv
diff tracks/summary.txt out
expect_text out 'Off target for 0 of 601 s.'
expect_text tracks/20270106T100000Z-west.csv '2027-01-06T10:05:00Z,-90.00,30.00,pass'

expect_exit 3 "$PROGRAM" --mount mount.json --out tracks west.csv
expect_text err 'name a new folder'

mkdir empty
ln -s empty link
expect_exit 3 "$PROGRAM" --mount mount.json --out link west.csv
expect_text err 'name a new folder'

run_in_empty() { (cd empty && "$PROGRAM" "$@"); }
expect_exit 3 run_in_empty --mount ../mount.json --out . ../west.csv
expect_text err 'name a new folder'

# Whatever else stands in the folder's way gets the same advice, and nothing is written.
ln -s nowhere broken
ln -s tracks full
before=$(ls -AR)
for folder in west.csv link/ link/. broken full . ./ empty/. empty/./. empty/.. tracks/.; do
  expect_exit 3 "$PROGRAM" --mount mount.json --out "$folder" west.csv
  expect_text err 'name a new folder'
  test "$(ls -AR)" = "$before"
done

# A new name wouldn't help here.
expect_exit 3 "$PROGRAM" --mount mount.json --out nowhere/tracks west.csv
test "$(cat err)" = "antenna-track: can't create nowhere/tracks: no such file or folder"

expect_exit 0 "$PROGRAM" --mount mount.json --out empty west.csv
diff -r tracks empty

expect_exit 2 "$PROGRAM" --mount mount.json --out other missing
expect_text err 'no such file or folder'

expect_exit 0 "$PROGRAM" --help
expect_text out usage
