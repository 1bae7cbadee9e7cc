# Reviews

## 2027-01-07, of cc663c6
I found no wrong position, unlisted second, lost file or panic. The one bug is in memory use.

### What I tried
All of it was on the built program.
- 4,000 drawn passes, both orbits and erratic ones. Each was run again mirrored, from another
  `start`, and with more cable, tipping, speed or tolerance, and the seconds lost were compared.
- 6,000 sets of two to five passes, with and without `--park`, and two in three with `--share`. The
  mounts included fixed axes, half a turn of cable, and the largest numbers allowed. The files were
  checked by the geometry in test/. On mounts of up to 11 turns, each stretch was also compared with
  every turn that holds it exactly.
- Odd CSV and JSON, zones, fractions of a second, leap seconds, and the years 1, 1969 and 9999.
  Every character up to U+FFFF in a name. A file that's cut short, doubled or named twice, and the
  program's own output as a pass.
- Links, pipes, a full standard output, and six runs at once into one folder.
- 12,000 passes in one run, twelve week-long passes that share, and a week with a row each second.

### Bug: a week-long pass can take nearly three times the memory that README.md allows for
**Input:** example/mount.json, and a pass with a row each hour for 7 days (169 rows). Row `n`,
counted from 0, has the bearing `90 * n % 360`. Its height is 30 if `n % 24 == 0`, and otherwise -30.

**Right answer:** README.md gives about 1 KB for each second, and "600 MB, or twice that if it keeps
circling". An operator would size a machine by that, so either the figure or the program is wrong.

**What it did:** it peaked at 1.6 GB, or 3.0 GB with the azimuth's stops at -720 and 720. A week of
predictions for an orbit like the ISS's, with the rows below the horizon left in, took 2.0 GB and
14 s, or 3.4 GB and 21 s with those stops.

### For the owner to decide
Each of these is within the written rules, but could hurt.
1. **Should a dish with half a turn of cable tip over at its stop?** It only changes posture at the
   peak. Take azimuth 0 to 180, elevation 0 to 180, speeds of 6 and a tolerance of 1, and a pass
   through (bearing, height) (100, 10), (140, 60), (180, 50) and (250, 10), at 0, 30, 60 and 120
   minutes. The dish tips at the peak, waits at a stop, and loses 1,718 s. Tipping at the bearing
   180 would take 30 s.
2. **Should a higher pass keep seconds in which it's out of reach?** With `--share` and
   example/mount.json, rank a 10-minute pass that stays between -20° and -1.5° above a 6-minute one,
   in the same time, that's 20° to 40° high. The second gives way entirely, and all 962 s are lost.
   The same rule covers the ends of any pass that are below the mount's lowest elevation.
3. **Should the dish unwind while the satellite is down?** It waits until the cable runs out. Given a
   week of the Moon as one pass, example/mount.json unwinds five times with the Moon up, for 59 s
   each, although the Moon is out of reach for hours each day.
4. **Should going the other way round allow for a slow elevation motor near the zenith too?** Take
   azimuth -180 to 180, elevation 0 to 180 at 0.5°/s, and a tolerance of 0.5. One drawn orbit that
   peaks at 89.85° loses 13 s with an azimuth speed of 15, and 31 s with the faster speed of 30.
5. **Should a pass's file have to end in a line break?** One that's cut short in its last number is
   accepted with no warning. `…,120,30` cut to `…,120,3` sends the dish to 3°, and lists nothing.
6. **Should an empty output folder keep its group?** It's replaced by a new folder. One with mode
   2770 and another group came back with mode 750 and the runner's group, which would lock out a
   dish controller that reads it through that group. README.md doesn't mention it.

The open question in NOTES.md behaves as it's described there. With 50 s between two passes, and
too little time to park, the dish went straight on. The only sign is that there's no `park` line.
