# Black Hole Geodesic Survey

`geodesics` follows a grid of light rays and particles around a spinning (Kerr) black hole, one in each SIMD lane. It finds which are captured and which escape, refines the boundary between them, and writes the shadow's outline, orbit counts and an error report.

    stet build -o tmp/geodesics

    # The shadow, as seen from the equator at 50 masses.
    tmp/geodesics --spin 0.9 --out tmp/survey

    # Light and two speeds of particle, from two inclinations.
    tmp/geodesics --mass 2 --spin 0.99 --radius 30 --inclination 20:90:2 --speed 0.6:1:3 --out tmp/survey

    # One direction from many radii. boundary.csv gives light's circular orbit, at 1.557854627.
    tmp/geodesics --spin 0.9 --radius 1.5:5:8 -x -90 -y 0 --refine 30 --out tmp/survey

`--help` lists the options. It exits with 2 for a wrong option, and with 1 if it can't write a report. Doubtful paths don't change the exit code.

On four cores with AVX-512, the first example's 6,753 paths take 0.03 s. A million take 1.1 s and 7 MB, or 6 s with `--integrator plain`, which follows one path at a time on each core. test/unchanged.sh has two larger surveys: 3.5 million rays take about 5 s, and 430,000 particles, a sixth of which run out of steps, take about 7.5 s. Each needs about 10 MB.

## The grid
The grid is every combination of five options, each of which is a number or `FIRST:LAST:COUNT`. Angles are in degrees, and G = c = 1, so the mass is a length.

- `--radius` and `--inclination` give the starting position, in Boyer-Lindquist coordinates.
- `--speed` is 1 for light, and less for a particle.
- `-x` and `-y` give the direction. The hole is at the origin, north is up, and the distance from the origin is the angle from the hole. The shadow appears as a camera would see it, so a negative x goes with a positive spin.

Speeds and directions are as measured by an observer who hovers at the start with no angular momentum.

## The reports
A path is `captured`, `escaped`, `unfinished` (it ran out of steps) or `unreliable` (it drifted in every attempt).

| File | What it holds |
|-|-|
| summary.txt | The totals, which are also printed. It's only there if the other files are complete. |
| shadow.svg | A map of the outcomes and the outline, for each position and speed. |
| outline.csv | The shadow's curves, a point at a time. `alpha` and `beta` are Bardeen's impact parameters, and are empty for a bound particle. `gap` is the angle between the paths on either side, and `outer` is the outcome of the one that wasn't captured. Unless that's `escaped`, the shadow may be larger there. |
| boundary.csv | Each place where the outcome changes along any axis of the grid, and the two paths that it lies between. |
| orbits.csv | How many of the grid's paths made each number of whole orbits. |
| paths.csv | Every path, and how its last attempt went. `turns` is the angle that it swept around the hole, and `orbits` is the whole part of that. The constants are in units of the hole's mass, and per unit of rest mass, or for light, of its energy at launch. Each drift is the worst relative error along the path. |
| errors.csv | The rows of paths.csv that were retried, unfinished or unreliable. |

## What's proved, and what's tested
Both integrators get each outcome from one function. These are proved of it:
- If the measured drift is beyond the tolerance, or isn't a number, the path is retried while there's a retry left, and is then marked unreliable.
- A path is captured exactly when it has reached the horizon with its drift in tolerance, however many steps it took. There's no outcome for a stable orbit.
- A path is only unfinished if it has used all of its steps.
- A path whose energy is below its rest mass is never escaped.

It's also proved that the two sides of a boundary point have different outcomes, and that loading a path into a lane leaves the other lanes' constants, positions and progress alone. The terms that a lane works out ahead from those are only tested.

These are only tested:
- The lanes match the plain integrator to the last bit, in generated batches and in the built program's reports. That includes stopping at the same step. The two share the code that starts a path, and each has its own for a step.
- The plain integrator's outcomes match those of an independent one in Kerr-Schild coordinates, and its turns agree to 0.0001.
- The equations and the measure of drift. The tests use exact results: Bardeen's shadow, the circular orbits of light, and Einstein's bending.
- A retry takes smaller steps.
- Laying out the grid, choosing the paths that refine it, joining the outline and writing the reports. Every report is compared, to the byte, with that of a plain version of the whole survey, and is the same on any number of cores.

## The code
In src/:
- kerr and launch have the physics, flight takes a step, and fate decides how a path ends.
- plain and lanes are the two integrators. The lanes' step is in bank, stages and row.
- survey hands out batches of paths, first from the grid and then from each stretch of the boundary. It keeps only a chart, a census and two bits for each refining path.
- crew runs the batches on all cores, and reports saves their rows as they come.
- outline, tables, summary and picture make the reports. sheet and decimals format the CSV.
- reference/ is the plain version of the whole survey, for the tests.
