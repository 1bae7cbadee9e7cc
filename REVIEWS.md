# Reviews

## 2027-01-07, of cc663c6
I found no wrong position, unlisted second, lost file or panic. The one bug is in memory use.

### What I tried
All of it was on the built program.
- 4,000 drawn passes, both orbits and erratic ones. Each was run again mirrored, from another
  `start`, and with more cable, tipping, speed or tolerance, and the seconds lost were compared.
- 6,000 sets of two to five passes, with and without `--park`, and two in three with `--share`. The
  mounts included fixed axes, half a turn of cable, and the largest numbers allowed. The files were
  checked by the geometry in test/. On mounts of up to 11 turns, each stretch was also compared with
  every turn that holds it exactly.
- Odd CSV and JSON, zones, fractions of a second, leap seconds, and the years 1, 1969 and 9999.
  Every character up to U+FFFF in a name. A file that's cut short, doubled or named twice, and the
  program's own output as a pass.
- Links, pipes, a full standard output, and six runs at once into one folder.
- 12,000 passes in one run, twelve week-long passes that share, and a week with a row each second.

### Bug: a week-long pass can take nearly three times the memory that README.md allows for
**Input:** example/mount.json, and a pass with a row each hour for 7 days (169 rows). Row `n`,
counted from 0, has the bearing `90 * n % 360`. Its height is 30 if `n % 24 == 0`, and otherwise -30.

**Right answer:** README.md gives about 1 KB for each second, and "600 MB, or twice that if it keeps
circling". An operator would size a machine by that, so either the figure or the program is wrong.

**What it did:** it peaked at 1.6 GB, or 3.0 GB with the azimuth's stops at -720 and 720. A week of
predictions for an orbit like the ISS's, with the rows below the horizon left in, took 2.0 GB and
14 s, or 3.4 GB and 21 s with those stops.

### For the owner to decide
Each of these is within the written rules, but could hurt.
1. **Should a dish with half a turn of cable tip over at its stop?** It only changes posture at the
   peak. Take azimuth 0 to 180, elevation 0 to 180, speeds of 6 and a tolerance of 1, and a pass
   through (bearing, height) (100, 10), (140, 60), (180, 50) and (250, 10), at 0, 30, 60 and 120
   minutes. The dish tips at the peak, waits at a stop, and loses 1,718 s. Tipping at the bearing
   180 would take 30 s.
2. **Should a higher pass keep seconds in which it's out of reach?** With `--share` and
   example/mount.json, rank a 10-minute pass that stays between -20° and -1.5° above a 6-minute one,
   in the same time, that's 20° to 40° high. The second gives way entirely, and all 962 s are lost.
   The same rule covers the ends of any pass that are below the mount's lowest elevation.
3. **Should the dish unwind while the satellite is down?** It waits until the cable runs out. Given a
   week of the Moon as one pass, example/mount.json unwinds five times with the Moon up, for 59 s
   each, although the Moon is out of reach for hours each day.
4. **Should going the other way round allow for a slow elevation motor near the zenith too?** Take
   azimuth -180 to 180, elevation 0 to 180 at 0.5°/s, and a tolerance of 0.5. One drawn orbit that
   peaks at 89.85° loses 13 s with an azimuth speed of 15, and 31 s with the faster speed of 30.
5. **Should a pass's file have to end in a line break?** One that's cut short in its last number is
   accepted with no warning. `…,120,30` cut to `…,120,3` sends the dish to 3°, and lists nothing.
6. **Should an empty output folder keep its group?** It's replaced by a new folder. One with mode
   2770 and another group came back with mode 750 and the runner's group, which would lock out a
   dish controller that reads it through that group. README.md doesn't mention it.

The open question in NOTES.md behaves as it's described there. With 50 s between two passes, and
too little time to park, the dish went straight on. The only sign is that there's no `park` line.

## 2027-01-07, a second review, of 915d56e
I found two bugs in the choice of route, and no panic or lost file. The code is the same as in the
review above, so its bug and its questions stand.

### What I tried
All of it was on the built program. The review above mostly compared the program with itself, so I
compared the seconds lost with a separate search over every motion in whole degrees.
- 6,000 low orbits, whole or cut, with tolerances of 2° to 30°. The mounts included a fixed
  elevation, a raised lowest elevation and a blind sector. In the 1,760 with an elevation from 0 to
  90 or 180, the program never lost over 28 s more than the search.
- 2,000 low orbits that begin 1 to 50 s after another pass. It never lost over 38 s more.
- 2,000 slow loops near the zenith, and 400 Molniya, GPS, quasi-zenith and geosynchronous orbits.
  Those 400 were searched only if they unwound or lost over 30 s.
- A run that's interrupted or killed while it saves, and then run again. Limits on file size and on
  open files, a closed standard output, a strict umask, a folder name of 255 bytes, and passes whose
  names aren't UTF-8 or have an emoji. None left an output folder with files missing.

Below, a pass's rows are (bearing, height).

### Bug 1: the dish waits at a stop for minutes, when it could unwind and have the signal
It happens when the satellite is outside the elevation's travel, but within the tolerance of it.

**Input:** azimuth 0 to 360 (speed 6, start 180), elevation fixed at 20 (speed 1), and a tolerance of
25, as for a wide beam on a rotator that only turns. The pass is (270, 0), (0, 40) and (90, 0), five
minutes apart.

**Right answer:** unwind, and lose about 49 s. The satellite's height is always within 20° of the
dish's, so only the cable loses it. NOTES.md says that with too little cable, the dish waits at a
stop "unless unwinding loses less". The program does lose just 49 s if the elevation is 19.9 to 20.1.

**What it did:** it stayed at 360 to the end, up to 90° off, and lost 249 of 601 s. It calls them all
"out of reach", so the operator takes them to be unavoidable. Yet at 9 minutes, for one, the
position (76.02, 20) is only 8.5° off.

A mount that moves in elevation does it too. With the same azimuth, elevation 10 to 90 (speed 3) and
a tolerance of 5, the pass (320, 6), (0, 9.5), (40, 6) loses 263 s. With elevation 9 to 90, it loses
57 s.

NOTES.md excuses seconds "where the mount can't point at all". If that means pointing exactly, this
is within the rule. I count it as a bug since the mount can have the signal in those seconds.

### Bug 2: near the zenith, the dish unwinds although one turn follows the whole pass
**Input:** azimuth 0 to 360 (speed 6, start 180), elevation 0 to 90 (speed 3, start 90), and a
tolerance of 3. The pass has six rows, ten minutes apart, with the bearings 10, 100, 190, 280, 10
and 100, all at a height of 87.5.

**Right answer:** no unwinding and no gaps, by SPEC.md and by rule 3 in NOTES.md. The satellite is
never more than 2.5° from the zenith, so the dish can wait at the stop and point straight up. The
program gives just that answer if the mount has less travel, with its elevation fixed at 90.

**What it did:** "unwinds midway", with 32 s lost and listed as "unwinding".

This one is rare. No low orbit that I drew unwound where the search lost nothing.

### For the owner to decide
7. **Should the dish also go the other way round at a second peak?** Only the highest point is
   tried, as you asked, but a Molniya pass can come near the zenith twice. Take azimuth -180 to 180
   (speed 6, start 0), elevation 0 to 90 (speed 3, start 90), and a tolerance of 3. The pass is
   (195, 5), (270, 89), (0, 65), (270, 88) and (168, 5), at 0, 1, 4, 7 and 8 hours. The dish unwinds
   and loses 55 s. With the 88 and the 89 swapped, it doesn't unwind, and loses nothing. Six of the
   400 high orbits, all Molniya, unwound and lost 57 to 108 s where the search lost nothing.
