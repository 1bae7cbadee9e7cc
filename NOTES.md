# Notes

## Rules that must always hold
1. The dish is never sent past a stop, on either axis.
2. The dish is never asked to move faster than it can: in a lead-in, in a pass, or between files.
   Played in order, the files never give one second two different positions.
3. If one starting turn follows the whole pass, the dish never unwinds, at the peak or anywhere
   else, even where that would lose fewer seconds. A turn *follows* a pass if the dish can get to it
   in time, it never unwinds, and it loses only seconds that are "too fast" or "out of reach". With
   `--share`, this holds of each stretch, and of a turn that would follow it given time to get
   there.
4. Every second of a pass that's spent off target is listed, and no other is, unless it gave way.
5. Every second of a pass has exactly one position, in whole hundredths of a degree. With
   `--share`, it may instead be listed once as "gave way", but never both.
6. I get all of a run's files or none, and a refused run writes nothing. Nothing that I already had
   is overwritten, and my folder's group and permissions never change.
7. With `--share`, adding a pass at the end of the command line never changes which seconds the
   others keep, or where the dish points in them.
8. With `--park`, the last file leaves the dish exactly at `start`, so tomorrow's run can use the
   same mount file.
9. `--park` never changes a `pass` row, so it never costs me a second of signal.
10. A second is only "out of reach" if no position within the mount's travel has the signal, give or
    take a hundredth of a degree.

## Other rules that a user would notice
### Choosing a route
- Each pass is planned without regard to later ones, or with `--share`, to lower ones.
- Of routes that lose as many seconds, one that doesn't unwind wins, even if it changes posture at a
  stop. Ties then go to not changing posture at a stop, to not going the other way round at the
  peak, to keeping one posture, to starting upright, to keeping clear of the cable's stops, and last
  to the shorter lead-in.
- The dish may lead or trail the satellite, within the tolerance, where that saves signal. Unless
  it's unwinding, a head start is at most half a turn.
- The summary describes a late dish's route, and not its motion. Getting to the starting turn isn't
  unwinding, even if the dish has the signal for a moment on another turn. So a dish that's late or
  outrun can travel a whole turn under "no unwinding". A late one may never get to the turn that it
  would unwind from, and its seconds can be "at a stop" before it gets to that stop.

### Stops and unwinding
- At a cable stop, the dish *leans*: it moves its elevation wherever that keeps the signal, but not
  past the zenith. A turn that keeps the signal that way follows the pass. The dish doesn't lean if
  the signal is lost either way, or if a slow motor would lose more coming back. A stop is only
  given as a second's cause if the dish would be off target even at that stop, without leaning. So a
  second is "at a stop" if leaning is too slow to keep it.
- If no turn has enough cable, the dish waits at a stop, at either end of the pass, unless unwinding
  or tipping over loses less. It unwinds once the bearing is past the stop by the tolerance, and no
  earlier, even if the satellite is down. It only waits longer, leaning, if that spares an
  unwinding.
- A route that changes posture at a stop does so once, at the time that's likely to save the most.
  Its lost seconds on the way are "going over the top", even if the satellite is out of reach.

### The peak
- Tipping over is tried for every pass, since it can also keep a low one clear of a stop. Only the
  highest peak is tried, for tipping over or going the other way round, even if the pass has
  another.
- If the bearing changes by 170° or more in a second, as it does through the zenith, the dish may
  swing either way, and neither counts as unwinding.
- A route that goes the other way round at the peak doesn't unwind anywhere else. If that counts as
  an unwinding, the dish needs the cable to meet the satellite both before and after, and only then
  does the route allow for a slow elevation motor. The seconds lost on the way round are then
  "unwinding", unless the dish is waiting at the end of its cable.

### Moves and files
- A lead-in moves at full speed, begins as late as it can, and has at least one row. If it needs all
  the time since the file before, its first row has the same time and position as that file's last.
- Lead-ins and parking have no target, so their seconds aren't off target, and don't count in the
  total. Parking isn't unwinding.
- Speed is limited, but acceleration isn't.
- A pass covers the whole seconds from its first row to its last, and its other columns are ignored.
- A leap second has no row. It's read as the second after it, so a file that has rows for both
  23:59:60 and 00:00:00 is refused as out of order.
- Times are written in UTC. A time outside the years 1 to 9999, in UTC, is refused, and so is a run
  whose parking would end after them.
- A control character in a pass's name is written as U+FFFD, which counts as 3 bytes of the name.
  So is one in the name of a file that gave way.
- A mount's elevation stays within -90° to 270°, its tolerance is 0.01° to 90°, and its other
  numbers are within ten million. A third decimal or an unknown field is refused.

### Sharing
- A stretch has its own peak, and may be on another turn than the stretch before. It tries the turns
  near the higher passes on either side, as well as those near `start`.
- A stretch may unwind if no turn follows it when it's run alone, even if one follows its whole
  pass, as when the cut leaves too little to go the other way round at the peak.
- A second that's kept may still be off target. A higher pass keeps even the seconds in which it's
  out of reach, and a lower one gives way to them.
- The tie on the lead-in is judged from the last position that a higher pass kept before the
  stretch, or else from `start`. It ends at the route's position in the stretch's first second, even
  if that second gives way.
- A part's `route` line describes the whole stretch, so it may name an unwinding or a tip that falls
  in seconds that gave way.
- A file that's named twice is two passes, and the second gives way to the first.

### Parking
- The dish parks exactly when it can be at `start` by the first row of the next lead-in from there.
  That lead-in has to arrive at the same first `pass` row, even if the dish is late for its route.
