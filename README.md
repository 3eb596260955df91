# Black Hole Geodesic Survey

`geodesics` follows thousands of light rays and particles around a spinning (Kerr) black hole, and finds which fall in and which escape. You give it the hole and a grid of starting positions and directions. It writes the outline of the hole's shadow, the number of orbits that each path made, and a list of the paths to doubt.

## Run a survey
This builds the program, and finds the shadow as it's seen from the equator, 50 masses away:

    stet build -o tmp/geodesics
    tmp/geodesics --spin 0.9 --out tmp/survey

The survey takes well under a second, and prints this summary:

    Mass 1, spin 0.9, horizon at radius 1.43589

    outcome          grid  refining  most orbits
    captured         1200      1284            6  reached the horizon
    escaped          3025      1244            7  left for infinity
    unfinished          0         0            -  ran out of steps, fate unknown
    unreliable          0         0            -  drifted in every attempt

    Tolerance: 1e-8. Paths retried with smaller steps: 0.
    Worst drift on a reliable path: energy 1.8e-10, angular momentum 5.1e-10, Carter 8.5e-10.
    Shadow outline: 158 points on 1 curve.

The `grid` column says that the hole captured 1,200 of the 65 × 65 rays. Wherever two neighbors ended differently, the program halved the gap between them 16 times to find the edge, and `refining` counts those extra paths. Open tmp/survey/shadow.svg to see the shadow, or outline.csv for its 158 points.

A true path conserves its energy, its angular momentum and Carter's constant, so any *drift* in those is the integrator's error. A path that drifts beyond the tolerance is retried with smaller steps, and is `unreliable` if every attempt drifts. One that runs out of steps is `unfinished`. This survey had neither.

Here are two other questions that a survey can answer:

    # Where does light circle the hole? boundary.csv gives a radius of 1.557854627.
    tmp/geodesics --spin 0.9 --radius 1.5:5:8 -x -90 -y 0 --refine 30 --out tmp/survey

    # Which speeds stay in orbit? boundary.csv gives 0.3333 to 0.4472, and bound.csv has each orbit.
    tmp/geodesics --spin 0 --radius 10 --speed 0.1:0.9:17 -x 90 -y 0 --bound 2 --out tmp/survey

## Options
A SPAN is one number or `FIRST:LAST:COUNT`, and the grid is every combination of the five spans. Angles are in degrees, and G = c = 1, so the mass is a length. Radii and times are Boyer-Lindquist, in the same unit as the mass.

| Option | Default | What it sets |
|-|-|-|
| `-o`, `--out FOLDER` | required | The folder for the reports. |
| `--spin N` | required | The spin a/M, from -1 to 1. |
| `--mass N` | 1 | The hole's mass. |
| `--radius SPAN` | 50 masses | The starting radius. |
| `--inclination SPAN` | 90 | The starting angle from the north pole. |
| `--speed SPAN` | 1 | The speed, which is 1 for light and less for a particle. |
| `-x SPAN`, `-y SPAN` | fitted to the shadow | The direction, to the right of the hole and above it. |
| `--resolution N` | 65 | How many directions to try where `-x` or `-y` is left out. |
| `--refine N` | 16 | How many times to halve the gap between different outcomes. |
| `--tolerance N` | 1e-8 | The relative drift that's allowed. |
| `--max-steps N` | 10000 | The steps allowed in one attempt at a path. |
| `--retries N` | 3 | How many times to retry a path that drifts. |
| `--bound N` | off | The orbits after which a trapped particle stops as `bound`. |
| `--escape-radius R` | off | The radius, of 10 masses or more, beyond which a leaving path stops. |
| `--integrator NAME` | `lanes` | `lanes` follows a path in each SIMD lane. `plain` follows one at a time, as a slower check. |

Speeds and directions are as measured by an observer who hovers at the start with no angular momentum. The hole is at x = y = 0, north is up, and the distance from there is the angle from the hole. The shadow appears as a camera would see it, so a negative x goes with a positive spin.

A particle is *trapped* if its energy at launch is below its rest mass, and Carter's radial potential is negative somewhere between it and the horizon. Without `--bound`, it's followed until it runs out of steps.

A path that has the energy to get away is normally followed out to a million times its starting radius. With `--escape-radius`, it stops as `escaped` once it's heading outward at or beyond R. **That cuts its turns and orbit counts short** in every report. A particle that lacks the energy doesn't stop at R, since it will turn back.

The command exits with 2 for a wrong option, and with 1 if it can't write a report or its folder is replaced while it follows the paths. Doubtful paths don't change the exit code.

## Reports
| File | What it holds |
|-|-|
| summary.txt | The summary. It's only there if the other files are complete. |
| shadow.svg | A map of the outcomes and the outline, for each position and speed. |
| outline.csv | The shadow's curves, a point at a time. |
| boundary.csv | Where the outcome changes between two neighbors, on any axis of the grid. |
| orbits.csv | How many of the grid's `paths` had each `outcome` and number of whole `orbits`. |
| paths.csv | Every path, and how its last attempt went. |
| errors.csv | The rows of paths.csv that were retried, unfinished or unreliable. |
| bound.csv | The orbit of each bound path. A run without `--bound` removes this file. |

The columns `radius`, `inclination`, `speed`, `x` and `y` describe a launch, as the options do. These are the others:

| File | Column | What it is |
|-|-|-|
| paths.csv | `path`, `stage` | The path's number, and whether it's `grid`, `refinement` or a `repeat` (see below). |
| | `outcome`, `last_radius` | How and where it ended. |
| | `turns`, `orbits` | The angle that it swept around the hole, in turns, and the whole part of that. |
| | `energy`, `angular_momentum`, `carter` | Its constants, in units of the hole's mass. They're per unit of rest mass, or for light, of its energy at launch. |
| | `energy_drift` and the two like it | The worst relative error in each along the path. |
| | `steps`, `retries` | The steps in its last attempt, and how many attempts came before. |
| boundary.csv | `inner`, `outer`, `inner_path`, `outer_path` | The outcomes and numbers of the two paths that the place lies between. |
| outline.csv | `curve` | The curve's number. |
| | `alpha`, `beta` | Bardeen's impact parameters. They're empty unless the path is above the escape speed. |
| | `gap` | The distance in x and y between the paths on either side. |
| | `outer` | The outcome of the one that wasn't captured. Unless it's `escaped` or `bound`, the shadow may be larger there. |
| bound.csv | `path` | The path's number. |
| | `periapsis`, `apoapsis` | The least and greatest radius. |
| | `eccentricity` | (apoapsis − periapsis) / (apoapsis + periapsis) |
| | `tilt` | The greatest latitude, or 180 less that if s is negative. |
| | `period` | 2π/Ωr |
| | `periapsis_shift` | 360(Ωθ/Ωr − 1) |
| | `node_shift` | 360(Ωφ − sΩθ)/Ωr |

Here Ωr, Ωθ and Ωφ are the long-run mean angular frequencies, and s is the sign of the angular momentum. bound.csv describes each launch's exact orbit, so its numbers don't depend on N or the tolerance.

## What's proved
The compiler proves these for every run that finishes. They don't rule out a crash or a run that never ends.

- The SIMD lanes give each path the plain integrator's result, to the last bit, whichever paths ran beside it. Skipping the repeated steps of a path that has stopped moving changes no result.
- A path is unreliable exactly when its last attempt drifted beyond the tolerance, and it has then had every retry. A retry first tries about half the step size, and allows each step about a 32nd of the error. That's proved for the first 20 retries, tolerances from 1e-20 and angular momenta up to 1e20.
- A path is captured exactly when it reaches the horizon within tolerance. It's only unfinished if it has used all of its steps.
- A particle whose energy is below its rest mass never escapes. Any other path only escapes a million times as far out as it began, or on its way out beyond the escape radius, or on its way out beyond 1e10 masses with almost no energy to spare.
- A path is bound exactly when it's found to be trapped, and makes N orbits outside the horizon within tolerance.
- `--escape-radius` changes none of a path's steps before it stops, and changes no result unless the path escapes at or beyond it.
- Each point of the outline is halfway between a path that was captured and one that wasn't, to within rounding, for coordinates up to 1e50. None is a repeat, and joining the points into curves loses no other.
- When refining meets a third outcome, it follows the edges on both sides, or counts that pair of neighbors for the summary's warning.
- Every path gets one row for paths.csv, in order. Just those that were retried, unfinished or unreliable go to errors.csv, and just the bound ones go to bound.csv. That all the rows reach the files in order is also checked on every run.
- Each path of the grid is counted once, under its outcome or as a repeat. Each path that drifted loose (see below) is counted once.
- A run opens one folder, and changes reports only there.

## What's only tested
- **The physics isn't proved.** Outcomes match those of an independent integrator in other coordinates, and turns agree to 0.0001, for paths from within 60 masses. Other tests use exact results, such as Bardeen's shadow, light's circular orbits, Einstein's bending, Kepler's orbits and 60-digit values for bound.csv.
- The proofs trust the code that reads the options, lays out the grid, works out a path's energy and drift, and decides whether a particle is trapped, a direction is a repeat or an outcome is the inner one. That a path which stops at the escape radius would never have turned back is also only tested.
- Finding every pair of neighbors that differ, gathering and ordering the outline's points, `gap`, the summary's other counts and the text of the reports are only tested. So is that each result gets back from its core to its own path. Every report is compared, to the byte, with that of a plain version of the whole survey.
- Tests check that a summary comes with one run's whole set of reports, even if runs share a folder, the disk fills or the folder is replaced.

To check it all, run `stet prove --thorough` and `stet test --thorough --scripts`. Without `--thorough`, the scripts get an unoptimized build, and take many minutes.

## The code
- The physics is in kerr, launch, potential and orbit. flight takes one step, and fate decides why a path stops.
- The two integrators are plain and lanes, whose step is in bank. stall lets both skip the steps of a path that has stopped moving.
- survey hands out paths, and crew runs them on all cores. census counts them, chart keeps the grid's outcomes, and stretch and gap refine the boundary.
- reports replaces the files in the folder, and path_rows, tables, outline, picture and summary fill them.
- geodesic, ledger and the files that end in _spec or _lemmas are only for the proofs.
- src/command/ tests the whole command, and src/reference/ is the plain version that it's compared with. The scripts in test/ run the built program.

## Known limits and rare cases
**A whole sky has repeats.** If both `-x` and `-y` are left out, the field may be the whole sky, from -180 to 180. Its corners then go past straight outward, and repeat other directions. Those paths are followed, but are left out of orbits.csv, the `grid` column, the picture and the outline. The summary says how many there are.

**An even `--resolution` can miss the shadow,** since it aims no path straight at the hole. If neither `-x` nor `-y` is given, the summary counts the positions and speeds with no capture in the four directions around the hole. An odd resolution, or a narrower `-x` and `-y`, can find it.

**Refining follows at most two edges between two neighbors.** If it meets more, the summary counts that pair and suggests a finer grid.

**Numbers near an edge are less exact.** That goes for the turns of a path that's very near the shadow's edge, even with its drift in tolerance. `gap` leaves out the paths' own error, so after 30 halvings or so, only a smaller `--tolerance` makes a point more exact.

**A particle that barely lacks the energy to get away can drift loose,** with no retry, if it lacks a smaller share of its energy than the tolerance. By default, that can affect orbits that reach beyond about 1e8 masses. The path is then `unfinished`, with too few orbits and an infinite `last_radius`, and the summary counts it. More steps won't help, but a smaller tolerance may. A path only counts as loose if that radius is infinite, whatever the mass. So with a mass under about 1e-15, a loose path's radius is huge but finite, and it isn't counted. With a mass near 1e308, an ordinary orbit's can overflow and be counted.

**At a spin of ±1, an orbit count can be off by dozens, with no row in errors.csv.** That has been seen on paths of over 6,000 orbits that start within 0.001 masses of the horizon. `--spin 1 --radius 1.0003 -x -30.52734375 -y 20` reports 19,759 orbits, and the right count is 19,755. Such a path can also run out of steps, and a *looser* tolerance can finish it. With `-x -30.5786`, that launch is unfinished after a million steps, but `--tolerance 1e-7` captures it, with 28,488 orbits for a true 28,464.

**The numbers in bound.csv are within 1e-6,** which is relative for the radii, the period and anything above 1. Rounding can prevent that for these launches:
- It's within about a part in 1e8 of one that isn't trapped. That takes in refining paths after 22 halvings or so, orbits that go 1e8 times as far out as they start, and circular orbits within 1e-4 masses of the innermost stable one.
- It starts within about 1e-9 masses of the horizon.
- It's aimed within about 1e-7 degrees of straight outward.

**Rounding can decide whether a particle is trapped,** within about a part in 1e12 of that edge. For a circular orbit, that's within about 1e-6 masses of the innermost stable one. That orbit itself and the unstable circular ones aren't trapped.
