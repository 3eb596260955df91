# Notes

## Open questions
- **What is an orbit?** The spec doesn't say. Here it's 360 degrees of angle swept around the hole, in whichever plane the path moves. Counting turns of the azimuth alone would be undefined for a path over a pole.
- **Is a bound particle ever reported as orbiting?** No. It's `unfinished`, like any other path that runs out of steps, since no finite run shows that an orbit is stable.

## Rules that must always hold
1. Each path's outcome and whole orbit count match a plain integrator's, whichever paths ran beside it.
2. A path whose conserved quantities drift beyond my tolerance is retried with smaller steps, or marked unreliable.
3. Running out of steps is never reported as capture or as a stable orbit. A captured path has reached the horizon.
4. A particle without the energy to get away is never reported as escaped.
5. Each point of the shadow's outline lies between a path that was captured and one that wasn't.
6. No path goes missing: each one that I asked for is in the reports once, and each doubtful one is in the error report.
