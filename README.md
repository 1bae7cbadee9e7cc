# Antenna Track Files

A ground station's dish can only turn so far before its cables stop it, and only so fast. This
program turns predicted satellite passes into files that tell the dish where to point in each
second. It chooses a starting turn that won't run out of cable, tips the dish over backward where
that saves signal, and lists every second that will be lost.

## Running it
Build the program from the project's top folder:

    stet build -o tmp/antenna-track

Then give it the mount's limits, a new folder to write, and a file for each pass:

    tmp/antenna-track --mount example/mount.json --out tmp/tracks \
      example/west.csv example/overhead.csv

It prints:

    20270106T100000Z-west.csv
      lead-in  2027-01-06T09:59:02Z to 2027-01-06T09:59:59Z (58 s)
      pass     2027-01-06T10:00:00Z to 2027-01-06T10:11:36Z (697 s)
      begins   azimuth -162.80, elevation 0.05
      ends     azimuth -17.20, elevation 0.05
      route    upright, no unwinding
      no gaps

    20270106T113500Z-overhead.csv
      lead-in  2027-01-06T11:34:32Z to 2027-01-06T11:34:59Z (28 s)
      pass     2027-01-06T11:35:00Z to 2027-01-06T11:47:12Z (733 s)
      begins   azimuth 150.37, elevation 0.00
      ends     azimuth 149.63, elevation 180.00
      route    tips over backward at the peak, no unwinding
      gap      2027-01-06T11:41:03Z to 2027-01-06T11:41:09Z (7 s): going over the top, up to 2.00° off

    Off target for 7 of 1430 s.

The western pass begins at -162.80°, and not at 197.20°, where the cable would run out. The dish
tips over for the overhead pass, and loses 7 seconds. The folder tmp/tracks now has a pointing file
for each pass, a list of those seconds, and this summary. To run the example again, remove that
folder.

## Input
**The mount** is a JSON file, in degrees with at most two decimals. This is example/mount.json:

    {
      "azimuth": {"min": -270, "max": 270, "speed": 6, "start": 180},
      "elevation": {"min": 0, "max": 180, "speed": 3, "start": 90},
      "tolerance": 1
    }

`min` and `max` are the stops, `speed` is per second, and `start` is where the dish is before the
first pass. Azimuth runs clockwise from north, and counts turns. An elevation `max` above 90 allows
tipping over. The dish has the signal while the angle on the sky between it and the satellite is at
most `tolerance`, and is otherwise *off target*.

**Each pass** is a CSV file of its own, which begins like this:

    time,azimuth,elevation
    2027-01-06T10:00:00Z,197.20,0.05
    2027-01-06T10:00:48Z,200.00,3.08

Times have a zone and increase. Bearings are 0 to 360, and heights -90 to 90. Between two rows, the
satellite is taken to move steadily along the shortest arc, so give close rows where it's fast.

The last row needn't end in a line break, so **a file that's cut short may go unnoticed.** If
`…,120,30` is cut to `…,120,3`, the dish is sent to a height of 3°, and nothing is listed.

A row may be at most 7 days (604,800 s) after its file's first row. Separate passes may be any time
apart. A pointing file's name may have at most 255 bytes, which leaves 234 for the name of the
pass's file, without its folder or `.csv`.

Passes can be named in any order. If two overlap, the run is refused, and suggests `--share`.

## Output
| File | What it holds |
|-|-|
| `20270106T100000Z-west.csv` | A pointing file has one pass's commands, as `time,azimuth,elevation,phase`. The phase is `lead-in`, `pass` or `park`. |
| `off-target.csv` | It has a row for each lost second, as `time,file,error,cause`, in order of time, then rank. |
| `summary.txt` | It has each pass's route and gaps, and is also printed. |

**Play the pointing files in order.** Each begins with a *lead-in*, which takes the dish to the pass
from where the file before left it, or from `start`. To skip a pass, run the command again without
it.

### Routes
A *route* is the way that the dish goes about a pass: its starting turn, its *posture* (upright or
tipped over), and any unwinding. The dish follows it as closely as the stops and the motors allow.
At a cable stop, it moves its elevation if that keeps the signal, as it can near the zenith.

The route that loses the fewest seconds wins, except that the dish never unwinds if one turn can
follow the whole pass. NOTES.md has the finer rules. The summary names a route in one of eight ways:

| Route | What the dish does |
|-|-|
| upright | It stays upright. |
| tipped over backward | It stays tipped over, with its elevation past 90°. |
| tips over backward at the peak | It begins upright, and tips over at the pass's highest point. |
| tipped over backward until the peak | It begins tipped over, and comes upright at the highest point. |
| tips over backward at a stop | It begins upright, and tips over where the cable runs out. |
| tipped over backward until a stop | It begins tipped over, and comes upright where the cable runs out. |
| upright and the other way round at the peak | It stays upright, and turns against the satellite's bearing at the highest point. |
| tipped over backward and the other way round at the peak | It does the same, but stays tipped over. |

The `route` line ends in "unwinds midway" if the route goes back a turn, or goes the other way round
at a peak that misses the zenith by more than the tolerance. Otherwise it ends in "no unwinding". A
route only changes posture at a stop if the mount has less than a turn of cable, and it then never
unwinds.

### Lost seconds
| Cause | What it means |
|-|-|
| out of reach | The stops lose the signal, and no position within the mount's travel has it. |
| too fast | The satellite has outrun a motor. |
| at a stop | The chosen turn or posture has run out of travel, though some other position has the signal. |
| unwinding | The dish is going back a turn, or the other way round at a peak that misses the zenith by more than the tolerance. |
| going over the top | The dish is changing posture, or going the other way round at a peak within the tolerance of the zenith. |
| arrived late | The pass before left too little time for the lead-in. |
| gave way | With `--share`, a higher pass needed the dish. The row's `file` is the pass's file as you named it, and its `error` is empty. |

### The folder and the exit code
The folder has to be new or empty, inside one that exists. It can't be a link, and its path can't
end in `.` or `..`. It appears whole or not at all.

An empty folder has to be yours, and keeps its group and permissions, including any access lists.
It's swapped for a full one that has the same, so a program that has it open must open it again.
Where they can't be kept, the folder is left untouched, and the run exits with 3 and asks you to
name a new folder. That happens if:
- you aren't in the folder's group, unless you're root or a new folder there would be just like it;
- its mode doesn't let you read, write and enter it;
- it lacks an access list that its parent gives to new folders; or
- its name has more than 238 bytes.

The program exits with 0 on success, even with gaps, 1 for invalid input, 2 for a wrong command line
or an unreadable file, and 3 if the output can't be written. If the summary's pipe is closed, it
exits with 141, and the files are already saved.

## Sharing the dish
With `--share`, passes may overlap, and their order on the command line is their rank, highest
first. Here the weather satellite rises before the western pass is over:

    tmp/antenna-track --mount example/mount.json --out tmp/shared --share \
      example/west.csv example/weather.csv

It prints:

    20270106T100000Z-west.csv
      lead-in  2027-01-06T09:59:02Z to 2027-01-06T09:59:59Z (58 s)
      pass     2027-01-06T10:00:00Z to 2027-01-06T10:11:36Z (697 s)
      begins   azimuth -162.80, elevation 0.05
      ends     azimuth -17.20, elevation 0.05
      route    upright, no unwinding
      no gaps

    20270106T101147Z-weather.csv
      lead-in  2027-01-06T10:11:36Z to 2027-01-06T10:11:46Z (11 s)
      pass     2027-01-06T10:11:47Z to 2027-01-06T10:22:00Z (614 s)
      begins   azimuth 45.81, elevation 20.72
      ends     azimuth 170.00, elevation 0.00
      route    upright, no unwinding
      no gaps

    Gave way
      example/weather.csv  2027-01-06T10:08:00Z to 2027-01-06T10:11:46Z (227 s)

    Off target for 227 of 1538 s.

A pass keeps just the seconds that the dish can get to from the higher pass before, and leave in
time for the higher pass after. The rest *give way*, even if the passes are only close, so the dish
is never late. A pass may be cut at either end, be split around higher ones, or keep nothing.

Each unbroken *stretch* that the higher passes leave free is planned like a pass run alone, with the
seconds that give way counted as lost. What it keeps is a *part*, which has its own pointing file,
named for its first second, and its own block in the summary. The total counts the seconds that gave
way as off target.

## Parking the dish
With `--park`, the dish goes back to `start` after each pass, or with `--share`, after each part.
The last file always leaves it there, so the next run can use the same mount file.

    tmp/antenna-track --mount example/mount.json --out tmp/parked --park example/west.csv

It prints:

    20270106T100000Z-west.csv
      lead-in  2027-01-06T09:59:02Z to 2027-01-06T09:59:59Z (58 s)
      pass     2027-01-06T10:00:00Z to 2027-01-06T10:11:36Z (697 s)
      park     2027-01-06T10:11:37Z to 2027-01-06T10:12:09Z (33 s)
      begins   azimuth -162.80, elevation 0.05
      ends     azimuth -17.20, elevation 0.05
      route    upright, no unwinding
      no gaps

    Off target for 0 of 697 s.

The pointing file goes on with a `park` row each second. Each axis moves at full speed, and stays
once it's exactly at `start`, on that very turn. The rows end when both are there, and the next
lead-in begins from there.

Parking never changes a `pass` row, a route, a file's name or the off-target list. So if there's no
time to get to `start` and back out for the next pass, the dish goes straight on to that pass. That
file then has no `park` rows and no `park` line, and nor does one whose pass ends at `start`.

## Memory and time
Memory grows with the length of the longest pass, the number of routes that are tried, and the
seconds that each of them loses. An ordinary pass takes a few megabytes. For a week-long one, allow:

| The pass | Memory | Time |
|-|-|-|
| Rises and sets once, with the example mount | 1 GB | 10 s |
| The same, with less cable or a wide tolerance | 2 GB | 30 s |
| Circles steadily, with the example mount, even if it's mostly below the horizon | 2 GB | 15 s |
| The same, with azimuth stops at ±720° | 4 GB | 30 s |
| The same, or a low orbit's predictions, with more cable or a wide tolerance | 7 GB | 1 min |
| Is erratic, and often dashes through the zenith | 14 GB | 2 min |

Those are measured with room to spare, and aren't proved. slow/memory.py checks the memory. Between
higher passes, a pass can take up to twice as long, and half as much memory again.

## What's proved
The proofs are about the plan: where the dish points in each second, and which seconds are lost.
They take as given the satellite's direction, its angle from the dish, and whether it's out of
reach. They cover every run that doesn't stop at a run-time check, such as one for overflow.

**In every run:**
- Every position is within the mount's travel, and every move is within its speed, including
  lead-ins, parking and the joins between files. No second has two different positions.
- Every second of every pass has exactly one position, unless it's listed once as giving way
  instead.
- A second that has a position is listed exactly when it's off target, once and with its error. The
  summary's gaps cover just those seconds.
- A route faces the satellite in the posture that's named, except while it goes over the top. It
  only goes the other way round at the highest point. With "no unwinding", it never jumps by more
  than 190° in a second. Each lost second's cause fits the stops and the route. With `--share`,
  these are proved of a whole stretch, before any of it gives way.
- No pass longer than 7 days is accepted.
- A run saves one folder, and never asks to replace one that has anything in it.

**Without `--share`:**
- If any starting turn has enough travel, and the dish has time to get to it, the route doesn't
  unwind. If the dish can also point straight at the satellite throughout on that turn, nothing is
  lost. A turn has *enough travel* if it's within the stops whenever the mount can face the
  satellite. Where the mount can only get within the tolerance, the turn has to have the signal too,
  both at the nearest that the stops allow and as it would with endless cable.
- Of the routes that are tried, the one that loses the fewest seconds is chosen. Those that unwind
  are left out if another loses only seconds that are too fast or out of reach, without unwinding.

**With `--share`,** each lead-in arrives in time, and no second is "arrived late". Three more things
are proved of the planner's steps, though not of the run that joins them up:
- Adding a pass of the lowest rank changes neither the seconds that the others keep nor their
  positions.
- A stretch keeps a second exactly when the motors have time to get there from the higher pass
  before, and on to the one after.
- A stretch doesn't unwind if any starting turn has enough travel for it, or if a route that's tried
  follows it whole. Subject to that, no route that's tried loses fewer seconds.

**With `--park`,** adding the parking to a plan changes no `pass` row and no listed second. Between
two passes, the dish parks exactly when it has time to get to `start` and back out. The last file
leaves it at `start`.

## What's only tested
- Reading your files, the geometry on the sky, and writing the plan out as text are only tested.
  That includes the summary's wording and totals, and refusing to park after the year 9999.
- So are the choice of routes to try, apart from turns with enough travel, the breaking of ties, and
  the timing of a head start, a tip or an unwinding. The program doesn't promise the fewest lost
  seconds that any motion could achieve.
- It's only tested that a motor is at full speed in a second that's "too fast", that no position has
  the signal in one that's "out of reach", and that a lead-in heads for the right place in a pass
  that loses signal. "Unwinds midway" describes the route, which a late dish may not keep to.
- With `--share`, it's only tested that the ranks follow the command line, and that no pass gives
  way when it needn't. With `--park`, it's only tested that the plan is the same as without it.
- It's only tested that the folder is saved whole despite crashes or a second run, and that an empty
  one's group and permissions are the same afterward.

`stet prove --thorough` runs the proofs, and `stet test --thorough --scripts` runs the tests. The
scripts in test/ run the built program on thousands of simulated passes, and check its files with
their own geometry. One of them runs the examples on this page.
