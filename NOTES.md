# Notes

## Open questions
- **Does a turn "follow the whole pass" if the satellite outruns the motors for a while?** Taken as
  yes. A turn follows the pass if it never unwinds, and loses only seconds in which the satellite is
  too fast, or is where the mount can't point at all. It then rules out unwinding, even an unwinding
  that would lose fewer seconds. A turn that the dish can't get to in time doesn't follow the pass.
- **How far off is "off target"?** The spec gives no figure, so the mount file has to: `tolerance`
  is the greatest angle on the sky between the dish and the satellite that still gives a signal.
- **Where does a lead-in begin?** At the mount file's `start` for the first pass, and after that
  wherever the pass before left the dish. So the files of one run have to be played in order.
- **What if two passes overlap?** The run is refused, since only the operator knows which matters.

## Rules that must always hold
1. The dish is never sent past a stop, on either axis.
2. The dish is never asked to move faster than it can: in a lead-in, in a pass, or between files.
3. If one starting turn follows the whole pass, a turn that needs unwinding is never chosen.
4. Every second of a pass that's spent off target is listed, and no other is.
5. Every second of a pass has exactly one position, in whole hundredths of a degree.
6. I get all of a run's files or none, and nothing that I already had is overwritten.
