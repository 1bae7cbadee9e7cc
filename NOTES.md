# Notes

## Open questions
- **Does changing posture at a stop lose a tie even to a route that unwinds?** Taken as: no. It loses
  ties to the other postures, but ties go to no unwinding first, so the dish never unwinds for nothing.

## Rules that must always hold
1. The dish is never sent past a stop, on either axis.
2. The dish is never asked to move faster than it can: in a lead-in, in a pass, or between files.
   Played in order, the files never give one second two different positions.
3. If one starting turn follows the whole pass, the dish never unwinds, at the peak or anywhere
   else, even where that would lose fewer seconds. With `--share`, this holds of each stretch, and
   of a turn that would follow it given time to get there.
4. Every second of a pass that's spent off target is listed, and no other is, unless it gave way.
5. Every second of a pass has exactly one position, in whole hundredths of a degree. With
   `--share`, it may instead be listed once as "gave way", but never both.
6. I get all of a run's files or none, and nothing that I already had is overwritten.
7. A refused run writes nothing.
8. With `--share`, adding a pass at the end of the command line never changes which seconds the
   others keep, or where the dish points in them.
9. With `--park`, the last file leaves the dish exactly at `start`, so tomorrow's run can use the
   same mount file.
10. `--park` never changes a `pass` row, so it never costs me a second of signal.
11. A second is only "out of reach" if no position within the mount's travel has the signal, give or
    take a hundredth of a degree.
12. A run never changes the group or permissions of my folder.
13. A pass that's run alone never loses more seconds than it did at commit 1a3eb6d, unless a turn now
    follows it and so forbids unwinding.

## Other rules that a user would notice
- A turn follows the whole pass if it never unwinds, and loses only seconds in which the satellite
  is too fast or out of reach. One that loses a second "at a stop" doesn't follow the pass, and nor
  does one that the dish can't get to in time, except with `--share`.
- The summary describes a late dish's route, and not its motion. Getting to the starting turn isn't
  unwinding, even if the dish has the signal for a moment on another turn. So a late dish can travel
  a whole turn under "no unwinding", or never get to the turn that it would unwind from. Its seconds
  can also be "at a stop" before it gets to that stop.
- The mount file's `tolerance` is the greatest angle on the sky between the dish and the satellite
  that still gives a signal.
- The first lead-in begins at the mount file's `start`, and each later one wherever the file before
  left the dish.
- If two passes overlap, the run is refused, since only the operator knows which matters. The
  refusal suggests `--share`, which ranks the passes in the order of the command line.
- A leap second has no row. It's read as the second after it, so a file that has rows for both
  23:59:60 and 00:00:00 is refused as out of order.
- Subject to rule 3, the route that loses the fewest seconds wins. So if no turn has enough cable,
  the dish waits at a stop, at either end of the pass, unless unwinding or tipping over loses less.
- Ties go to no unwinding, then to not changing posture at a stop, then to not going the other way
  round at the peak, then to staying upright, then to keeping clear of the cable's stops, and then to
  the shorter lead-in.
- Each pass is planned without regard to later ones, or with `--share`, to lower ones.
- Tipping over is tried for every pass, since it can also keep a low one clear of a stop.
- A mount that can tip, and has less than a turn of cable, may change posture where the cable runs
  out, instead of at the peak. That isn't unwinding, and its lost seconds are "going over the top",
  even if the satellite is out of reach meanwhile.
- Such a route changes posture once, and never unwinds. If the cable runs out more than once, it
  goes at the time that's likely to save the most.
- If the bearing changes by 170° or more in a second, as it does through the zenith, the dish may
  swing either way, and neither counts as unwinding.
- The dish may also go the other way round at a pass's highest point, against the bearing, upright
  or tipped over. The summary names it. That's an unwinding, unless the peak is within the tolerance
  of the zenith. A route that goes the other way round doesn't unwind anywhere else.
- The dish only unwinds at the peak if it has the cable to meet the satellite both before and after.
  The seconds lost on the way round are "unwinding", unless it's waiting at the end of its cable.
- Only the highest peak is tried, for tipping over or going the other way round, even if the pass
  has another. Going the other way round allows for a slow elevation motor only if it's an
  unwinding, and not within the tolerance of the zenith.
- The dish doesn't unwind early because the satellite is down. It waits until the cable runs out.
- The dish may lead or trail the satellite, within the tolerance, where that saves signal. Unless
  it's unwinding, a head start is at most half a turn.
- At a cable stop, the dish moves its elevation wherever that keeps the signal, but not past the
  zenith. A turn that keeps the signal that way follows the whole pass. The dish leaves the
  elevation alone if the signal is lost either way, or if a slow motor would lose more coming back.
- A dish that has to unwind does so once the bearing is past the stop by the tolerance. It only waits
  longer, moving its elevation, if that spares it an unwinding.
- A stop is only given as a second's cause if the dish would be off target even at that stop, without
  moving its elevation to help. So a second is "at a stop" if that move is too slow to keep it.
- A lead-in moves at full speed, begins as late as it can, and has at least one row. Its seconds
  aren't off target, since there's no target yet. If it needs all the time since the file before,
  its first row has the same time and position as that file's last.
- Speed is limited, but acceleration isn't. The dish is only parked with `--park`.
- A pass covers the whole seconds from its first row to its last, and its other columns are ignored.
- A pass's file needn't end in a line break, so one that's cut short may go unnoticed.
- A control character in a pass's name is written as U+FFFD, which counts as 3 bytes of the name.
  So is one in the name of a file that gave way.
- Times are written in UTC. A time outside the years 1 to 9999, in UTC, is refused.
- A mount's elevation stays within -90° to 270°, its tolerance is 0.01° to 90°, and its other numbers
  are within ten million. A third decimal or an unknown field is refused.

With `--share`:
- The seconds of a pass that no higher pass kept form stretches. Each has the routes and positions
  of a pass run alone, so it has its own peak, and may be on another turn than the stretch before.
- A stretch may start on any turn. It tries those near the higher passes on either side, as well as
  those near `start`, so it doesn't go a whole turn out of its way.
- A stretch may unwind if no turn follows it when it's run alone, even if one follows its whole
  pass, as when the cut leaves too little to go the other way round at the peak. The unwinding then
  only wins if it loses fewer seconds.
- A route keeps a second exactly when the motors can get to its position from the last one that a
  higher pass kept, and on to the next in time. Every other second gives way, even if the passes are
  only close, so none is "arrived late". A second that's kept may still be off target.
- A higher pass keeps even the seconds in which it's out of reach, and a lower one gives way to them.
- Routes compete with the seconds that gave way counted as lost. The tie on the lead-in is judged
  from the last position that a higher pass kept before the stretch, or else from `start`. It ends
  at the route's position in the stretch's first second, even if that second gives way.
- The kept seconds of a stretch are a part, with its own file and block. Its `route` line describes
  the whole stretch, so it may name an unwinding or a tip that falls in seconds that gave way.
- A file that's named twice is two passes, and the second gives way to the first.

With `--park`:
- After each pass or part, each axis moves toward `start` at full speed, and stays once it's there.
  That's the exact position, and not the same bearing on another turn. The `park` rows end with the
  first in which both axes are there, so there are none if the pass ends there.
- The dish parks exactly when it can be at `start` by the first row of the next lead-in from there.
  That lead-in has to arrive at the same first `pass` row, even if the dish is late for its route.
- A park that doesn't fit is skipped altogether. The dish doesn't go part of the way, and the next
  lead-in begins where the pass ended.
- Routes are chosen as without `--park`, ties included, even if another turn is nearer to `start`.
- Parking isn't unwinding. Its seconds aren't off target, and don't count in the total.
- If parking would end after the year 9999, the run is refused, since its times can't be written.
