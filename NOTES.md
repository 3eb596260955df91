# Notes

## Rules that must always hold
- Each path's outcome and whole orbit count match a plain integrator's, whichever paths ran beside it.
- A path whose conserved quantities drift beyond the tolerance is retried with smaller steps, or marked unreliable.
- Running out of steps only makes a path `unfinished`, even if it's trapped, and is never reported as capture or as a stable orbit. A captured path has reached the horizon, and a bound one is trapped and has made N orbits within tolerance.
- A particle without the energy to get away is never reported as escaped.
- `--escape-radius` only cuts a path short: up to where it stops, it takes the same steps as without it.
- Each point of the shadow's outline lies between a path that was captured and one that wasn't. No point of it is a repeat, and no other point is lost.
- Whenever refining meets a third outcome, it follows both edges or the summary says so.
- No path goes missing. Each is in paths.csv once, and in errors.csv if it was retried, unfinished or unreliable. Every bound path is in bound.csv once, and no other is.
- The summary counts each path of the grid exactly once, under its outcome or as a repeat. It also counts each unfinished path that drifted loose, once.
- A folder with a summary.txt holds one run's whole set of reports, and a run only changes reports in the folder that it started in.

## Other rules
- An orbit is 360 degrees of angle swept around the hole, in whichever plane the path moves.
- The integrators don't fuse multiplies with adds, since printed digits would change.
- A particle at exactly the escape speed is unbound. So is one whose kinetic energy falls short by under 2 parts in 1e15, which is only rounding.
- A path has escaped once it's unbound and a million times as far out as it started. Its turns are counted up to there. A particle with under 1e-10 of its energy to spare may escape sooner, once it's heading out beyond 1e10 masses times J² (below), with a few millionths of a turn left to make. `--escape-radius` can stop any unbound path sooner still.
- A launch at exactly 90 degrees from the hole isn't heading outward yet, so it takes a step even from beyond `--escape-radius`. For another sideways aim, such as `-x 270 -y 0`, rounding decides.
- A path that would only have drifted after `--escape-radius` stopped it isn't retried.
- The least `--escape-radius` is ten times the mass in decimal, so 0.7 is allowed for a mass of 0.07.
- Turns are measured in ingoing Kerr coordinates, since in Boyer-Lindquist ones a captured path winds forever at the horizon.
- An orbit count is the whole part of the computed turns, even if those are within rounding of a whole number. An unfinished or unreliable path's count is only up to where it stopped.
- Energy drift is the relative error in the energy that Carter's observer measures, as the radial velocity implies it. Drift in angular momentum is relative to J, and in Carter's constant to J², where J² is the starting angular momentum's total square plus (mass × launch energy)².
- A path that has drifted loose and stopped moving takes no more time, but its `steps` is still all of `--max-steps`.
- An attempt stops as soon as it drifts. A retry starts again with steps about half as long, and with all of `--max-steps`, which counts rejected steps too.
- An outcome that's new to a half goes on its outer side even if it's `captured`, so boundary.csv can have that as `outer`.
- In boundary.csv, the half that keeps the inner neighbor comes first.
- A feature that fits between two neighbors of the grid is missed with no warning, unless a refining path has a third outcome there, or it's the shadow around the hole's direction in a fitted field.
- With `--resolution 2`, the four directions around the hole are the field's corners, and a capture there counts even if it's a repeat.
- Without `-x` or `-y`, each position and speed gets a field that takes in its shadow. That's the whole sky near the hole, or for a particle that may be bound.
- A curve that's cut by the repeats is open, so the summary says that it runs off the side of the grid. Its runs take its place in the order of the curves.
- Straight outward isn't a repeat, so a whole sky with an odd `--resolution` counts it four times, once at the middle of each side.
- The grid's size has no limit. A path takes about 250 bytes of disk, and a survey that fills the disk stops with an error. Each position and speed takes at least 150 bytes of memory, and one that runs out exits with 102.
- Paths that overtake a long one wait for it in memory. That can take about 80 bytes on each core for each of `--max-steps`.
- A run replaces the reports in its folder once its last path has ended. Runs that share a folder take turns to do that.
- A run whose folder is moved after that goes on in the moved folder. One that's moved and put back before then isn't affected.
- A report may be a link to a file in the folder or below it, by a relative name without `..`, and that file is then saved. A run fails at any other link, since it could lead to another folder once this one has moved. A link called summary.txt is replaced.
- A run that's killed leaves hidden drafts in its folder, which may be large. The next run there removes them.
