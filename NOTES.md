# Notes

## Open questions about the spec
- **Does a window bound the departure or the whole trip?** It bounds the departure from camp. The
  stay and the walk back may run past it.
- **Is a segment's limit a crowd or a flow?** It's a headcount: everyone who is on the segment at any
  moment of an interval, in either direction. A group that goes out and comes back within one
  interval is counted once, since they're the same people.
- **What if a group's companions didn't ask for the same trip?** Then it's left unplaced, and the
  missing companion is named. It's never sent alone.
- **How does a missed trip weigh against a moved one?** One missed trip outweighs any number of
  minutes moved.

## Rules that must always hold
1. No segment has more people planned on it than its limit, in any interval, counting the walk back.
2. Nobody is told to leave at a time outside their acceptable windows.
3. A group that needs a step-free route never meets a step, out or back.
4. Companions go together or not at all.
5. No group is on two trips at once.
6. A group that was inconvenienced more on earlier days chooses first, and nobody is moved further
   than they have to be when their turn comes.
7. Every request is answered once, and a changed or unplaced one is told its bottleneck.
