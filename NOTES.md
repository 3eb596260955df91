# Notes

## Rules that must always hold
- Each path's outcome and whole orbit count match a plain integrator's, whichever paths ran beside it.
- A path whose conserved quantities drift beyond the tolerance is retried with smaller steps, or marked unreliable.
- Running out of steps only makes a path `unfinished`, even if it's trapped, and is never reported as capture or as a stable orbit. A captured path has reached the horizon, and a bound one is trapped and has made N orbits within tolerance.
- A particle without the energy to get away is never reported as escaped.
- `--escape-radius` only cuts a path short: up to where it stops, it takes the same steps as without it.
- Each point of the shadow's outline lies between a path that was captured and one that wasn't. No point of it is a repeat, and no other point is lost.
- Whenever refining meets a third outcome, it follows both edges or the summary says so.
- No path goes missing. Each is in paths.csv once, and in errors.csv if it was retried, unfinished or unreliable. Every bound path is in bound.csv once, and no other is.
- The summary counts each path of the grid exactly once, under its outcome or as a repeat. It also counts each unfinished path that drifted loose, once.
- A folder with a summary.txt holds one run's whole set of reports, and a run only changes reports in the folder that it started in.

## Other rules
### Turns and drift
- Turns are swept in whichever plane the path moves. They're measured in ingoing Kerr coordinates, since in Boyer-Lindquist ones a captured path winds forever at the horizon.
- An orbit count is the whole part of the computed turns, even if those are within rounding of a whole number. Both only go up to where the path stopped, whatever its outcome.
- Energy drift is the relative error in the energy that Carter's observer measures, as the radial velocity implies it. Drift in angular momentum is relative to J, and in Carter's constant to J², where J² is the starting angular momentum's total square plus (mass × launch energy)². A drift that isn't a number is beyond any tolerance.
- An attempt stops as soon as it drifts. A retry starts again with all of `--max-steps`, which counts rejected steps too.
- The integrators don't fuse multiplies with adds, since printed digits would change.

### How a path stops
- A path is judged at launch and after each step, even its last. Drift comes first, and then capture, escape, `--bound` and running out of steps.
- A particle at exactly the escape speed has the energy to get away. So has one whose kinetic energy falls short by under 2 parts in 1e15, which is only rounding.
- A particle with under 1e-10 of its energy to spare escapes once it's heading out beyond 1e10 masses times J², with a few millionths of a turn left to make.
- A path that has drifted loose and stopped moving takes no more time, but ends as if it had taken every step, so its `steps` is all of `--max-steps`. The summary's count of loose paths takes in every stage, repeats included.
- The least `--escape-radius` is ten times the mass in decimal, so 0.7 is allowed for a mass of 0.07. It may be less than `--radius`, and the summary's second line gives it.
- No step is shortened to land on the escape radius, so a path may stop well beyond it, and one that's within rounding of it counts as at it. A path that never comes that close stops at the first step after its closest approach.
- A path that's launched outward from the escape radius or beyond takes no steps. One at exactly 90 degrees from the hole isn't heading outward yet, so it takes a step. For another sideways aim, such as `-x 270 -y 0`, rounding decides.
- A path that would only have drifted or run out of steps after the escape radius stopped it is escaped, with no retry. So the option can change the counts, the refining paths and errors.csv.
- In bound.csv, circular, equatorial and polar orbits get the limiting values.

### The grid and the boundary
- Without `-x` or `-y`, each position and speed gets its own field. That's the whole sky near the hole, or for a particle that may fall back.
- A repeat is more than 180 + 1e-9 degrees from the hole, and is refined like any other path. Straight outward isn't one, so a whole sky with an odd `--resolution` counts it four times, once at the middle of each side.
- A curve that's cut by the repeats is open, so the summary says that it runs off the side of the grid. Its runs take its place in the order of the curves.
- With `--resolution 2`, the four directions around the hole are the field's corners, and a capture there counts even if it's a repeat.
- From the inside, the order of outcomes is captured, unfinished, unreliable, bound and escaped.
- The first time that refining two neighbors meets a third outcome, the pair splits at that path, and each half goes on with the halvings that were left. Each half has a row in boundary.csv, and the one that keeps the inner neighbor comes first. Only a half that keeps a captured neighbor gives a point of the outline.
- A half never splits again. An outcome that's new to it goes on its outer side, even if it's `captured`. The summary counts each such pair once, on any axis and repeats included.
- A feature that fits between two neighbors is missed with no warning, unless a refining path has a third outcome there, or it's the shadow around the hole's direction in a fitted field.

### Disk, memory and the folder
- The grid's size has no limit. A path takes about 250 bytes of disk, and a survey that fills the disk stops with an error. Each position and speed takes at least 150 bytes of memory, and a survey that runs out exits with 102.
- Paths that overtake a long one wait for it in memory. That can take about 80 bytes on each core for each of `--max-steps`. The reports are the same on any number of cores.
- A run replaces the reports in its folder once its last path has ended, and runs that share a folder take turns to do that. If `--out` no longer leads there by then, the run fails and leaves every report as it was. A folder that was moved and put back isn't affected, and if it's moved later, the run goes on in the moved folder.
- A report may be a link to a file in the folder or below it, by a relative name without `..`, and that file is then saved. A run fails at any other link, since it could lead to another folder once this one has moved. A link called summary.txt is replaced.
- A run that's killed leaves hidden drafts in its folder, which may be large. The next run there removes them.
