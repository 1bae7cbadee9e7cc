#!/bin/sh
# Runs the built program on the longest pass that it allows, and on a thousand ordinary ones.
set -eu

cat > mount.json <<END
{
  "azimuth": {"min": -10000000, "max": 10000000, "speed": 6, "start": 0},
  "elevation": {"min": 0, "max": 180, "speed": 3, "start": 90},
  "tolerance": 1
}
END

write_pass() {
  printf 'time,azimuth,elevation\n%sZ,200,0\n%sZ,290,60\n%sZ,20,0\n' "$@"
}

write_pass 2027-01-06T00:00:00 2027-01-09T12:00:00 2027-01-13T00:00:00 > week.csv
"$PROGRAM" -m mount.json -o long week.csv > out
grep -qF 'Off target for 0 of 604801 s.' out

"$PROGRAM" -m mount.json -o long-parked --park week.csv > out
tail -n 1 long-parked/*-week.csv | grep -q ',0.00,90.00,park$'

for year in $(seq 2001 3000); do
  write_pass "$year-01-06T10:00:00" "$year-01-06T10:05:00" "$year-01-06T10:10:00" > "pass$year.csv"
done
"$PROGRAM" -m mount.json -o many pass*.csv > out
grep -qF 'Off target for 0 of 601000 s.' out
test "$(ls many | wc -l)" -eq 1002

# With --share, the week is split around a pass in each hour, and a second week gives way to both.
for day in 06 07 08 09 10 11 12; do
  for hour in $(seq -w 0 23); do
    at="2027-01-${day}T$hour"
    write_pass "$at:20:00" "$at:25:00" "$at:30:00" > "hour$day$hour.csv"
  done
done
"$PROGRAM" -m mount.json -o split --share hour*.csv week.csv week.csv > out
grep -qF '  week.csv  2027-01-06T00:00:00Z to 2027-01-13T00:00:00Z (604801 s)' out
grep -qF "Off target for $(($(wc -l < split/off-target.csv) - 1)) of 1310570 s." out
test "$(ls split/*-week.csv | wc -l)" -eq 169

"$PROGRAM" -m mount.json -o ranked --share pass*.csv > out
diff -r many ranked

"$PROGRAM" -m mount.json -o parked --park pass*.csv > out
grep -qF 'Off target for 0 of 601000 s.' out
test "$(grep -c '^  park ' out)" -eq 1000
