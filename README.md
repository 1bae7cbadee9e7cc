# Antenna Track Files

Turns predicted satellite passes into second-by-second dish pointing files. It chooses a starting
turn that won't run out of cable, tips the dish over backward where the mount allows it and it saves
signal, and lists every second that will be lost.

    stet build -o tmp/antenna-track
    tmp/antenna-track --mount example/mount.json --out tmp/tracks example/*.csv

In that example, the western pass begins at -162.80° and not 197.20°, where the cable would run out.
The dish tips over for the overhead pass, and loses 7 seconds.

At a cable stop, the dish moves its elevation if that keeps the signal, as it can near the zenith. A
mount that can tip, and has less than a turn of cable, may change posture where the cable runs out.
Its route then reads "tips over backward at a stop" or "tipped over backward until a stop".

## Input
**The mount** is a JSON file, in degrees with at most two decimals.

    {
      "azimuth": {"min": -270, "max": 270, "speed": 6, "start": 180},
      "elevation": {"min": 0, "max": 180, "speed": 3, "start": 90},
      "tolerance": 1
    }

`min` and `max` are the stops, `speed` is per second, and `start` is where the dish is before the
first pass. Azimuth runs clockwise from north, and counts turns. An elevation `max` above 90 allows
tipping over. The dish is off target when it points more than `tolerance` from the satellite.

**Each pass** is a CSV file of its own. Without `--share`, passes can be named in any order, but
can't overlap.

    time,azimuth,elevation
    2027-01-06T10:00:00Z,197.20,0.05
    2027-01-06T10:00:48Z,200.00,3.08

Times have a zone and increase. Bearings are 0 to 360, and heights -90 to 90. Between two rows, the
satellite is taken to move steadily along the shortest arc, so give close rows where it's fast.

The last row needn't end in a line break, so **a file that's cut short may go unnoticed.** If
`…,120,30` is cut to `…,120,3`, the dish is sent to a height of 3°, and nothing is listed.

A row may be at most 7 days (604,800 s) after its file's first row. Separate passes may be any time
apart. A pointing file's name may have at most 255 bytes, which leaves 234 for the name of the pass's
file, without its folder or `.csv`.

## Sharing the dish
With `--share`, passes may overlap, and their order on the command line is their rank, highest
first.

    tmp/antenna-track --mount example/mount.json --out tmp/shared --share iss.csv weather.csv

A pass keeps only the seconds that the dish can get to from the higher pass before, and leave in
time for the higher pass after. The rest *give way*, even if the passes are only close, so the dish
is never late. A pass may be cut at either end, be split around higher ones, or keep nothing.

Each unbroken *stretch* that the higher passes leave free is planned like a pass run alone, with the
seconds that give way counted as lost. What it keeps is a *part*, which has its own pointing file,
named for its first second, and its own block in the summary. The summary then lists what gave way,
and its total counts those seconds as off target:

    Gave way
      weather.csv  2027-01-06T10:00:41Z to 2027-01-06T10:01:30Z (50 s)

    Off target for 50 of 152 s.

## Parking the dish
With `--park`, the dish goes back to `start` after each pass, or with `--share`, after each part.
The last file always leaves it there, so the next run can use the same mount file.

The pointing file goes on with a `park` row each second, at full speed, until both axes are exactly
at `start`. The next lead-in begins from there, and the summary gives those rows a line:

      pass     2027-01-06T10:00:00Z to 2027-01-06T10:01:00Z (61 s)
      park     2027-01-06T10:01:01Z to 2027-01-06T10:01:41Z (41 s)

Parking never changes a `pass` row, a route, a file's name or the off-target list. So if there's no
time to get to `start` and back out for the next pass, the dish goes straight on to that pass. That
file then has no `park` rows and no `park` line, and nor does one whose pass ends at `start`.

## Output
The folder has to be new or empty, inside one that exists. It can't be a link, and its path can't end
in `.` or `..`. It appears whole or not at all.

An empty folder has to be yours, and keeps its group and permissions, including any access lists.
It's swapped for a full one that has the same, so a program that has it open must open it again.
Where they can't be kept, the folder is left untouched, and the run exits with 3 and asks you to name
a new folder. That happens if:
- you aren't in the folder's group, unless you're root or a new folder there would be just like it;
- its mode doesn't let you read, write and enter it;
- it lacks an access list that its parent gives to new folders; or
- its name has more than 238 bytes.

| File | Holds |
|-|-|
| `20270106T100000Z-west.csv` | One pass's or part's commands, as `time,azimuth,elevation,phase`. The phase is `lead-in`, `pass` or `park` |
| `off-target.csv` | A row for each lost second, as `time,file,error,cause`, in order of time, then rank |
| `summary.txt` | Each pass's route and gaps. It's also printed |

**Play the pointing files in order.** Each one's first row is where the one before left the dish. To
skip a pass, run the command again without it.

| Cause | Means |
|-|-|
| out of reach | The stops lose the signal, and no position within the mount's travel has it |
| too fast | The satellite has outrun a motor |
| at a stop | The chosen turn or posture has run out of travel, which loses the signal, though some other position has it |
| unwinding | The dish is going back a turn, or the other way round at a peak that misses the zenith by more than the tolerance |
| going over the top | The dish is changing between upright and tipped over, or going the other way round at a peak within the tolerance of the zenith |
| arrived late | The pass before left too little time for the lead-in |
| gave way | With `--share`, a higher pass needed the dish. The row's `file` is the pass's file as you named it, and its `error` is empty |

It exits with 0 on success, even with gaps, 1 for invalid input, 2 for a wrong command line or an
unreadable file, and 3 if the output can't be written. If the summary's pipe is closed, it exits
with 141, and the files are already saved.

## Memory and time
Memory grows with the length of the longest pass, the number of routes that are tried, and the
seconds that each of them loses. An ordinary pass takes a few megabytes. For a week-long one, allow:

| The pass | Memory | Time |
|-|-|-|
| Rises and sets once, with the example mount | 1 GB | 10 s |
| The same, with less cable or a wide tolerance | 2 GB | 30 s |
| Circles steadily, with the example mount, even if it's mostly below the horizon | 2 GB | 15 s |
| The same, with azimuth stops at ±720° | 4 GB | 30 s |
| The same, or a low orbit's predictions, with more cable or a wide tolerance | 7 GB | 1 min |
| Is erratic, and often dashes through the zenith | 14 GB | 2 min |

Those are measured with room to spare, and aren't proved. slow/memory.py checks the memory. Between
higher passes, a pass can take up to twice as long, and half as much memory again.

## What's proved, and what's only tested
The proofs are about the plan: where the dish points in each second, and which seconds are lost.
They take the satellite's direction, the angle between it and the dish, and whether it's out of
reach, as given. Reading your files, working those out and writing the plan out as text are only
tested.

A *route* is the way that's chosen round a pass: its starting turn, its posture (upright or tipped),
and any unwinding. The dish follows it as closely as the stops and the motors allow.

**Proved of every run:**
- Every position is within the mount's travel, and every move within its speed, including lead-ins,
  parking and the joins between files. No second has two different positions.
- Every second of every pass has exactly one position. With `--share`, it may instead be listed once
  as giving way, but never both.
- A second that has a position is listed exactly when its pointing error is above the tolerance,
  once and with that error. The summary's gaps cover just those seconds, with their causes and worst
  errors.
- No pass longer than 7 days is accepted.
- A run saves one folder, and never asks to replace one that has anything in it. It only replaces an
  empty one if the step that passes on its group and permissions succeeds.

**Proved of the choice of route, without `--share`:**
- If any starting turn has enough travel, and the dish has time to get to it, the route doesn't
  unwind. If the dish can also point straight at the satellite in every second on that turn, nothing
  is lost.
  - This covers every turn: upright or tipped, and either way round wherever the bearing changes by
    170° or more in a second.
  - A turn has *enough travel* if it's within the stops whenever the mount can face the satellite.
    Whenever the mount can only get within the tolerance, the turn has to have the signal too, at
    the nearest that the stops allow, and as it would with endless cable.
- Of the routes that are tried, the one that loses the fewest seconds is chosen. But if one follows
  the whole pass, losing only seconds that are too fast or out of reach, those that unwind are left
  out.
- A lead-in arrives just as the pass begins if there's time, and otherwise takes all the time there
  is. If the pass loses any signal, it's only tested that the lead-in heads for the right place.

**Proved of the summary's words for a route and its gaps,** or with `--share`, for a whole stretch
before any of it gives way:
- The route faces the satellite in the posture that's named, except while it goes over the top.
- It only goes the other way round at the highest point. That counts as unwinding exactly when the
  point misses the zenith by more than the tolerance.
- It only changes posture "at a stop" if the mount can tip and has less than a turn of cable, and it
  then never unwinds.
- "No unwinding" means that the route never jumps by more than 190° in a second, and that the dish
  is never driven to more than half a turn from it. But a dish that's late or outrun can be further
  off, and travel a whole turn to join it. "Unwinds midway" is proved only of the route.
- Each lost second's cause fits the stops, the route, and when the dish last held the signal. "Too
  fast" is proved only to mean that no other cause applies. That a motor is then at full speed is
  only tested.
- If a second is "at a stop", some position within the mount's travel faces the satellite or has its
  signal. That none has it in a second that's "out of reach" is only tested, against a search over
  every position in whole degrees.

**Proved of `--share`:**
- A lead-in starts where the part before ended, as late as it can, and arrives in time. No second is
  listed as "arrived late".
- Adding a pass of the lowest rank changes nothing about the seconds that the others keep, or their
  positions.
- A stretch keeps a second of its route exactly when the motors have time to get there from the
  higher pass before, and on to the one after.
- A stretch doesn't unwind if any starting turn has enough travel for it, even one that the dish has
  no time to get to. Nor does it if a route that's tried follows the whole stretch. Subject to that,
  no route that's tried loses fewer seconds, counting those that give way.

The last three are proved of the planner's steps, and not of the run that joins them up. It's only
tested that the ranks follow the command line, and that every stretch is planned, between the right
neighbors. So it's only tested that no pass, even the highest, gives way when it needn't.

**Proved of `--park`,** which plans the passes as above, and then adds the parking:
- Adding it changes no `pass` row, and no listed second, error or cause. That the plan is the same
  one that a run without `--park` makes is only tested.
- The last file leaves the dish exactly at `start`.
- Between two passes, the dish parks exactly when it has time to get to `start` and back out. The
  next lead-in then begins from `start`, as late as it can. Otherwise there are no `park` rows, and
  that lead-in is unchanged.
- Each axis parks at full speed, and the last `park` row is the first in which both are at `start`.
- Without `--park`, there are no `park` rows.

**Also only tested:**
- Which routes are tried, apart from turns with enough travel. That includes a turn that grazes a
  stop within the tolerance, or keeps the signal there by moving its elevation, tipping over at the
  peak or at a stop, unwinding, and with `--share`, the turns near the higher passes.
- That no pass loses more seconds than it used to. test/losses.py has the old losses of 300 passes.
- Keeping the signal by going the other way round at the peak. Drawn passes are compared with a
  search over every motion in whole degrees.
- Saving signal by unwinding at the peak. Drawn passes are compared with a dish that leaves the
  satellite before the peak, and meets it as long after.
- Breaking ties, and whether a head start, going over the top or an unwinding is well timed. The
  program doesn't promise the fewest lost seconds that any motion could achieve.
- The summary's totals, its list of what gave way, and the order of the rows in the files.
- Refusing to park after the year 9999.
- Saving the folder whole despite crashes or a second run.
- That an empty folder's group and permissions are the same afterward, whatever fails.

test/orbits.py checks the written files for 900 simulated passes, with its own geometry. It rebuilds
the summary from the other files, and compares its postures, causes and "no unwinding" with what the
dish does. test/share.py checks the files for 100 sets of four crowded passes, adding one pass at a
time, and compares each stretch with a run of it alone. test/park.py runs 200 sets of four passes
with and without `--park`, and rebuilds the one's files from the other's. Overflow and indexes are
checked at run time, and the proofs are about runs that don't stop at such a check.
