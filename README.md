# Antenna Track Files

Turns predicted satellite passes into second-by-second dish pointing files. It chooses a starting
turn that won't run out of cable, tips the dish over backward where the mount allows it and it saves
signal, and lists every second that will be lost.

    stet build -o tmp/antenna-track
    tmp/antenna-track --mount example/mount.json --out tmp/tracks example/*.csv

In that example, the western pass begins at -162.80° and not 197.20°, where the cable would run out.
The dish tips over for the overhead pass, and loses 7 seconds.

## Input
**The mount** is a JSON file, in degrees with at most two decimals.

    {
      "azimuth": {"min": -270, "max": 270, "speed": 6, "start": 180},
      "elevation": {"min": 0, "max": 180, "speed": 3, "start": 90},
      "tolerance": 1
    }

`min` and `max` are the stops, `speed` is per second, and `start` is where the dish is before the
first pass. Azimuth runs clockwise from north, and counts turns. An elevation `max` above 90 allows
tipping over. The dish is off target when it points more than `tolerance` from the satellite.

**Each pass** is a CSV file of its own. Without `--share`, passes can be named in any order, but
can't overlap.

    time,azimuth,elevation
    2027-01-06T10:00:00Z,197.20,0.05
    2027-01-06T10:00:48Z,200.00,3.08

Times have a zone and increase. Bearings are 0 to 360, and heights -90 to 90. Between two rows, the
satellite is taken to move steadily along the shortest arc, so give close rows where it's fast.

A row may be at most 7 days (604,800 s) after its file's first row. Separate passes may be any time
apart. A pointing file's name may have at most 255 bytes, which leaves 234 for the name of the pass's
file, without its folder or `.csv`.

## Sharing the dish
With `--share`, passes may overlap, and their order on the command line is their rank, highest
first.

    tmp/antenna-track --mount example/mount.json --out tmp/shared --share iss.csv weather.csv

A pass keeps only the seconds that the dish can get to from the higher pass before, and leave in
time for the higher pass after. The rest *give way*, even if the passes are only close, so the dish
is never late. A pass may be cut at either end, be split around higher ones, or keep nothing.

Each unbroken *stretch* that the higher passes leave free is planned like a pass run alone, with the
seconds that give way counted as lost. What it keeps is a *part*, which has its own pointing file,
named for its first second, and its own block in the summary. The summary then lists what gave way,
and its total counts those seconds as off target:

    Gave way
      weather.csv  2027-01-06T10:00:41Z to 2027-01-06T10:01:30Z (50 s)

    Off target for 50 of 152 s.

## Parking the dish
With `--park`, the dish goes back to `start` after each pass, or with `--share`, after each part.
The last file always leaves it there, so the next run can use the same mount file.

The pointing file goes on with a `park` row each second, at full speed, until both axes are exactly
at `start`. The next lead-in begins from there, and the summary gives those rows a line:

      pass     2027-01-06T10:00:00Z to 2027-01-06T10:01:00Z (61 s)
      park     2027-01-06T10:01:01Z to 2027-01-06T10:01:41Z (41 s)

Parking never changes a `pass` row, a route, a file's name or the off-target list. So if there's no
time to get to `start` and back out for the next pass, the dish goes straight on to that pass. That
file then has no `park` rows and no `park` line, and nor does one whose pass ends at `start`.

## Output
The folder has to be new or empty, inside one that exists. It can't be a link, and its path can't end
in `.` or `..`. It appears whole or not at all.

| File | Holds |
|-|-|
| `20270106T100000Z-west.csv` | One pass's or part's commands, as `time,azimuth,elevation,phase`. The phase is `lead-in`, `pass` or `park` |
| `off-target.csv` | A row for each lost second, as `time,file,error,cause`, in order of time, then rank |
| `summary.txt` | Each pass's route and gaps. It's also printed |

**Play the pointing files in order.** Each one's first row is where the one before left the dish. To
skip a pass, run the command again without it.

| Cause | Means |
|-|-|
| out of reach | No position of the mount faces the satellite, and the stops lose the signal |
| too fast | The satellite has outrun a motor |
| at a stop | The chosen turn or posture has run out of travel, which loses the signal |
| unwinding | The dish is going back a turn, or the other way round at a peak that misses the zenith by more than the tolerance |
| going over the top | The dish is changing between upright and tipped over, or going the other way round at a peak within the tolerance of the zenith |
| arrived late | The pass before left too little time for the lead-in |
| gave way | With `--share`, a higher pass needed the dish. The row's `file` is the pass's file as you named it, and its `error` is empty |

It exits with 0 on success, even with gaps, 1 for invalid input, 2 for a wrong command line or an
unreadable file, and 3 if the output can't be written. If the summary's pipe is closed, it exits
with 141, and the files are already saved. Planning takes about 1 KB of memory for each second of
the longest pass. A week-long pass takes about 5 s and 600 MB, or twice that if it keeps circling.
Between higher passes, it can take up to twice as long, and half as much memory again.

## What's proved, and what's only tested
These are proved of every plan that's saved without `--share`, for the mount that was read:
- Every position is within the mount's travel, and every move within its speed, including lead-ins
  and the joins between files.
- There's a track for each pass, and every second of a pass has exactly one position.
- A second is listed exactly when its computed pointing error is above the tolerance. It's listed
  once, in order and with that error, so the list's length is the number of seconds lost.
- A lead-in arrives just as the pass begins if there's time, and otherwise takes all the time there
  is. That it heads for a place that has the signal is only tested, except in the case below where
  nothing is lost.
- If any starting turn has enough travel, and the dish has time to get to it, the dish doesn't
  unwind. If that turn also holds the signal throughout, within the motors' speed, nothing is lost.
  This covers every turn, whether or not it's tried: upright or tipped, and either way round
  wherever the bearing changes by 170° or more in a second. "Enough travel" means that it's within
  the stops in each second in which any position faces the satellite, and that there's such a
  second (src/turn.stet).
- Of the routes that are tried, if one follows the whole pass, none that unwinds is chosen, and none
  that avoids unwinding loses fewer seconds than the chosen one. Only this covers a turn that
  grazes a stop within the tolerance, or tips over or goes the other way round at the peak.
- Under "no unwinding", the route has no jump of more than 190°. During the pass, the dish is then
  never driven to more than half a turn from that route, or further off if it's beyond that. But a
  late dish may still travel a whole turn to join its route, and "unwinds midway" is proved only of
  the route, and not of the commands.
- The route faces the satellite in the posture that's named, except while it goes over the top. It
  only goes the other way round at the pass's highest point, and that counts as unwinding exactly
  when the point misses the zenith by more than the tolerance.
- Each lost second's cause fits the stops, the route, and when the dish last held the signal. "Too
  fast" is proved only to mean that no other cause applies. That a motor is then at full speed is
  only tested.

These are proved of every plan that's saved with `--share`:
- Every position is within the mount's travel, and every move within its speed, including lead-ins
  and the joins between files. No second has two different positions.
- Every second of every pass is either kept, with one position, or gives way, once, and never both.
- A kept second is listed exactly when its computed pointing error is above the tolerance, once and
  with that error, and never as "arrived late".
- A lead-in starts where the part before ended, as late as it can, and arrives in time.

These are proved of the steps that make that plan:
- Adding a pass at the end changes nothing about the seconds that the others keep, or their
  positions.
- Given the higher passes' positions on either side, a stretch keeps a second of its route exactly
  when the motors have time to get there and away. That every stretch is planned, and between the
  right neighbors, is only tested.
- If any starting turn has enough travel for a stretch, the stretch doesn't unwind, even if the dish
  has no time to get to that turn. Nor does it if a route that's tried follows the whole stretch.
  Subject to that, no route that's tried loses fewer seconds, counting those that give way. That the
  turns near the higher passes are among those tried is only tested.
- What's said above of a pass's route and its causes holds of a stretch, before it's cut.

With `--park`, all of the above is proved of the plan before parking, and these of what's saved:
- Every second of a pass has the same position as in that plan, and the same seconds are listed,
  with the same errors and causes.
- The last file leaves the dish exactly at `start`.
- Every position is within the mount's travel, and every move within its speed, including parking,
  lead-ins and the joins between files. No second has two different positions.
- Between two passes, the dish parks exactly when the motors can have it at `start` in some second
  before the later one, and still keep to both. The next lead-in then begins from `start`, as late
  as it can. Otherwise there are no `park` rows, and that lead-in is unchanged.
- Each axis parks at full speed, and the last `park` row is the first in which both are at `start`.

Without `--park`, it's proved that there are no `park` rows.

It's also proved that the summary's gaps cover just the kept seconds that are listed, with their
causes and worst errors, that no pass that's accepted is longer than 7 days, and that a run writes
nothing but one folder, which it never asks to have replaced.

The proofs take the satellite's direction in each second, and the angle between it and the dish, as
given. These are only tested:
- Reading the files, the interpolation and the trigonometry.
- Writing the plan out as text, including the summary's totals, the order of the rows, and the runs
  that gave way.
- Refusing to park after the year 9999.
- Saving the folder whole despite crashes or a second run.
- Keeping the signal by going the other way round at the peak. Drawn passes are compared with a
  search over every motion in whole degrees. Only a pass's highest point is tried.
- Saving signal by unwinding at the peak. Drawn passes are compared with a dish that leaves the
  satellite before the peak, and meets it as long after.
- Breaking ties, and whether a head start, a crossing or an unwinding is well timed. The program
  doesn't promise the fewest lost seconds that any motion could achieve.

test/orbits.py checks the written files for 600 simulated passes, with its own geometry. It rebuilds
the summary from the other files, and compares its postures, causes and "no unwinding" with what the
dish does. test/share.py checks the files for 100 sets of four crowded passes, adding one pass at a
time, and compares each stretch with a run of it alone. test/park.py runs 200 sets of four passes
with and without `--park`, and rebuilds the one's files from the other's. Overflow and indexes are
checked at run time, and the proofs are about runs that don't stop at such a check.
