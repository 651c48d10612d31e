# Notes

## Open questions
SPEC.md leaves these open. Each has the answer that can't turn a late warning into a clear one.

- **Is a train already slowing for a lower limit ahead when it's warned?** Taken as no. It passes the warning at the full speed permitted there, so a warning just before a low limit may be called too late although a driver would be braking by then.
- **How fast does a train pick up speed after a limit?** There are no figures for that, so it may be at the higher speed as soon as its tail is clear.
- **Which gradients does a margin need?** All those under the train, from its tail at the warning to the signal, and further back if it needs more room than that. A gap counts even if the curve would have met the line speed before it.

One answer isn't on the safe side by itself:

- **What happens before the brakes act?** The train holds its speed for its delay, even downhill. Any allowance for speed gained there, for rotating mass or for poor adhesion belongs in the braking figures.

## Rules that must always hold
1. A signal is shown as clear only if every train, at the speed it's permitted at the first warning, stops by the signal.
2. Each signal is judged by the train that needs the most room, and that train is named.
3. The slope that helps or hinders the brakes is the average under the train's whole length.
4. A speed limit holds until the train's tail has cleared it.
5. A required distance is rounded up to a whole meter, never down, and no further.
6. A missing gradient gives an unknown margin. It's never taken as level.
7. Jumping visits every signal once, smallest margin first.
