# Notes

## Open questions
- **Within the tolerance of the zenith, should going the other way round allow for a slow elevation
  motor?** Taken as no, since those passes were to stay as they are. An unwinding at the peak does.
  So at 0.51° a second, one pass loses 180 s if it peaks at 89°, and 177 s at 88.99°.

## Rules that must always hold
1. The dish is never sent past a stop, on either axis.
2. The dish is never asked to move faster than it can: in a lead-in, in a pass, or between files.
3. If one starting turn follows the whole pass, the dish never unwinds, at the peak or anywhere
   else, even where that would lose fewer seconds.
4. Every second of a pass that's spent off target is listed, and no other is.
5. Every second of a pass has exactly one position, in whole hundredths of a degree.
6. I get all of a run's files or none, and nothing that I already had is overwritten.
7. A refused run writes nothing.

## Other rules that a user would notice
- A turn follows the whole pass if it never unwinds, and loses only seconds in which the satellite
  is too fast, or is where the mount can't point at all. A turn that the dish can't get to in time
  doesn't follow the pass.
- The summary describes a late dish's route, and not its motion. Getting to the starting turn isn't
  unwinding, even if the dish has the signal for a moment on another turn. So a late dish can travel
  a whole turn under "no unwinding", or never get to the turn that it would unwind from. Its seconds
  can also be "at a stop" before it gets to that stop.
- The mount file's `tolerance` is the greatest angle on the sky between the dish and the satellite
  that still gives a signal.
- The first lead-in begins at the mount file's `start`, and each later one wherever the pass before
  left the dish.
- If two passes overlap, the run is refused, since only the operator knows which matters.
- A leap second has no row. It's read as the second after it, so a file that has rows for both
  23:59:60 and 00:00:00 is refused as out of order.
- Subject to rule 3, the route that loses the fewest seconds wins. So if no turn has enough cable,
  the dish waits at a stop, at either end of the pass, unless unwinding loses less.
- Ties go to no unwinding, then to not going the other way round at the peak, then to staying
  upright, then to keeping clear of the cable's stops, and then to the shorter lead-in.
- Each pass is planned without regard to later ones.
- Tipping over is tried for every pass, since it can also keep a low one clear of a stop.
- If the bearing changes by 170° or more in a second, as it does through the zenith, the dish may
  swing either way, and neither counts as unwinding.
- The dish may also go the other way round at a pass's highest point, against the bearing, upright
  or tipped over. The summary names it. That's an unwinding, unless the peak is within the tolerance
  of the zenith. A route that goes the other way round doesn't unwind anywhere else.
- The dish only unwinds at the peak if it has the cable to meet the satellite both before and after.
  The seconds lost on the way round are "unwinding", unless it's waiting at the end of its cable.
- The dish may lead or trail the satellite, within the tolerance, where that saves signal. Unless
  it's unwinding, a head start is at most half a turn.
- A stop is only given as a second's cause if the dish would be off target even at that stop.
- A lead-in moves at full speed, begins as late as it can, and has at least one row. Its seconds
  aren't off target, since there's no target yet. If it needs all the time since the pass before,
  its first row has the same time and position as that pass's last.
- Speed is limited, but acceleration isn't. The dish isn't parked after the last pass.
- A pass covers the whole seconds from its first row to its last, and its other columns are ignored.
- A control character in a pass's name is written as U+FFFD, which counts as 3 bytes of the name.
- Times are written in UTC. A time outside the years 1 to 9999, in UTC, is refused.
- A mount's elevation stays within -90° to 270°, its tolerance is 0.01° to 90°, and its other numbers
  are within ten million. A third decimal or an unknown field is refused.
