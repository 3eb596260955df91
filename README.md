# Black Hole Geodesic Survey

`geodesics` follows a grid of light rays and particles around a spinning (Kerr) black hole, one in each SIMD lane. It finds which are captured and which escape, refines the boundary between them, and writes the shadow's outline, orbit counts and an error report. With `--bound`, it also finds and describes the particles that stay in orbit.

    stet build -o tmp/geodesics

    # The shadow, as seen from the equator at 50 masses.
    tmp/geodesics --spin 0.9 --out tmp/survey

    # Light and two speeds of particle, from two inclinations.
    tmp/geodesics --mass 2 --spin 0.99 --radius 30 --inclination 20:90:2 --speed 0.6:1:3 --out tmp/survey

    # One direction from many radii. boundary.csv gives light's circular orbit, at 1.557854627.
    tmp/geodesics --spin 0.9 --radius 1.5:5:8 -x -90 -y 0 --refine 30 --out tmp/survey

    # The band of speeds that stay in orbit. boundary.csv gives both edges, and bound.csv each orbit.
    tmp/geodesics --spin 0 --radius 10 --speed 0.1:0.9:17 -x 90 -y 0 --bound 2 --out tmp/survey

    # A map of capture from far away, which doesn't follow the paths that are leaving.
    tmp/geodesics --spin 0.94 --radius 1000 --escape-radius 10 --out tmp/survey

`--help` lists the options. It exits with 2 for a wrong option, and with 1 if it can't write a report. Doubtful paths don't change the exit code.

A run only changes reports in the folder that it started in. If `--out` no longer leads there when its last path has ended, it exits with 1 and leaves every report as it was.

On four cores with AVX-512, the first example's 6,753 paths take 0.03 s. A million take 1.1 s and 7 MB, or 6 s with `--integrator plain`, which follows one path at a time on each core. test/unchanged.sh has two larger surveys: 3.5 million rays take about 5 s, and 490,000 particles, a fifth of which run out of steps, take about 7 s, or 1 s with `--bound 2`. Each needs about 10 MB.

## The grid
The grid is every combination of five options, each of which is a number or `FIRST:LAST:COUNT`. Angles are in degrees, and G = c = 1, so the mass is a length.

- `--radius` and `--inclination` give the starting position, in Boyer-Lindquist coordinates.
- `--speed` is 1 for light, and less for a particle.
- `-x` and `-y` give the direction. The hole is at the origin, north is up, and the distance from the origin is the angle from the hole. The shadow appears as a camera would see it, so a negative x goes with a positive spin.

Speeds and directions are as measured by an observer who hovers at the start with no angular momentum.

If both `-x` and `-y` are left out, the field may be the whole sky, from -180 to 180. Its corners then go past straight outward, and a direction that's more than 180 + 1e-9 degrees from the hole is a *repeat*. Repeats are followed and refined like any other path. They're left out of orbits.csv, the summary's `grid` column, the picture and the outline, which may cut a curve into open ones. The summary says how many of the grid's paths are repeats. If you give either option, nothing is a repeat.

An even `--resolution` aims no path straight at the hole, so the shadow's main part can fall between the four directions around it. If neither `-x` nor `-y` is given, the summary then ends with the number of combinations of radius, inclination and speed for which none of those four was captured. An odd resolution, or a narrower `-x` and `-y`, can find it.

## The reports
A path is `captured`, `escaped`, `unfinished` (it ran out of steps) or `unreliable` (it drifted in every attempt). With `--bound`, it may also be `bound`.

| File | What it holds |
|-|-|
| summary.txt | The totals, which are also printed. It's only there if the other files are complete. |
| shadow.svg | A map of the outcomes and the outline, for each position and speed. |
| outline.csv | The shadow's curves, a point at a time. `alpha` and `beta` are Bardeen's impact parameters, and are empty for a particle that isn't above the escape speed. `gap` is the distance in x and y between the paths on either side, and `outer` is the outcome of the one that wasn't captured. Unless that's `escaped` or `bound`, the shadow may be larger there. `gap` leaves out the paths' own error, so after 30 halvings or so, only a smaller `--tolerance` makes a point more exact. |
| boundary.csv | For each two neighbors on any axis of the grid whose outcomes differ, one place between them where the outcome changes, and the two paths that it lies between. A pair that splits has two rows, one after the other. |
| orbits.csv | How many of the grid's paths, other than repeats, made each number of whole orbits. |
| paths.csv | Every path, and how its last attempt went. `stage` is `grid`, `repeat` or `refinement`. `turns` is the angle that it swept around the hole, and `orbits` is the whole part of that. The constants are in units of the hole's mass, and per unit of rest mass, or for light, of its energy at launch. Each drift is the worst relative error along the path. |
| errors.csv | The rows of paths.csv that were retried, unfinished or unreliable. |
| bound.csv | With `--bound`, the orbit of each bound path of any stage, in path order. A run without the option removes an earlier one. |

The first time that refining two neighbors meets a third outcome, the pair splits at that path, and each half goes on with the halvings that were left. From the inside, the order is captured, unfinished, unreliable, bound and escaped. Only a half that keeps a captured neighbor gives a point of the outline.

A half never splits again. An outcome that neither of its starting ends had goes on its outer side, and another edge is then missing from the reports. The summary gives the number of pairs of neighbors where that happened, on any axis and repeats included, and suggests a finer grid.

Drift is relative to a particle's whole energy, and not to its binding energy. So a particle that's bound by a smaller share of its energy than `--tolerance` can drift loose with no retry. It's never `escaped`, but it may be `unfinished` with too few orbits and an infinite `last_radius`, as with `--spin 0 --radius 1e12 --speed 1e-6 -x 0.001 -y 0`. At the default tolerance, that can affect orbits that reach beyond about 1e8 masses. The summary counts the unfinished paths that can't get away and have an infinite `last_radius`, of every stage and repeats included. More steps won't help them, but a smaller tolerance does, as far as rounding allows. The count goes by that infinite radius whatever the mass. So with a `--mass` under about 1e-15, a loose path's radius is huge but finite, and it isn't counted. With one near 1e308, an ordinary orbit's can overflow, and it is.

## Limits at a spin of ±1
At a spin of 1 or -1, a path that starts very near the horizon can make thousands of orbits before it's captured. **Its orbit count can then be off by several, or by dozens, with no retry and no row in errors.csv,** since its drift stays within the tolerance. That has been seen on paths of over 6,000 orbits that start within 0.001 masses of the horizon. For example, `--spin 1 --radius 1.0003 -x -30.52734375 -y 20` reports 19,759 orbits, and the right count is 19,755.

Such a path can also run out of steps, and a smaller tolerance or a retry only makes it need more. **A looser `--tolerance` can finish it,** though with a count that's less exact. With `-x -30.5786`, that launch is `unfinished` after a million steps. `--tolerance 1e-7` captures it in 756, with 28,488 orbits for a true 28,464.

## The escape radius
A path is normally followed out to a million times its starting radius. With `--escape-radius R`, it stops as `escaped` as soon as it's at or beyond R and heading outward, unless it has drifted. That's checked at launch and after each step, even its last. R is a Boyer-Lindquist radius in the unit of `--mass`. It has to be at least 10 masses, and may be less than `--radius`. The summary's second line gives it.

**The option cuts turns and orbit counts short.** A path's turns, orbits, last radius, drift and steps are as of where it stopped, and so are orbits.csv and the picture's shades. One that stops at launch has no steps and no turns. No step is shortened to land on R, so the last radius may be well beyond it. A path that never comes as close as R stops at the first step after its closest approach.

A particle without the energy to get away doesn't stop at R, since it will turn back. It ends as it does without the option.

## Bound orbits
A particle is *trapped* if, at launch, its energy is below its rest mass, and Carter's radial potential is negative somewhere between it and the horizon. With `--bound N`, it stops as `bound` at the step that completes N orbits, unless it has drifted or been captured. With too few steps it's `unfinished`, and so is one that drifts loose as above. A bound path isn't doubtful.

bound.csv describes the exact orbit of each launch, so its numbers don't depend on N or the tolerance. Radii and time are Boyer-Lindquist, in the unit of `--mass`, and angles are in degrees. Ωr, Ωθ and Ωφ are the long-run mean angular frequencies, and s is the sign of the angular momentum. Circular, equatorial and polar orbits get the limiting values.

| Column | What it is |
|-|-|
| `periapsis`, `apoapsis` | The least and greatest radius. |
| `eccentricity` | (apoapsis − periapsis) / (apoapsis + periapsis) |
| `tilt` | The greatest latitude, or 180 less that if s is negative. |
| `period` | 2π/Ωr |
| `periapsis_shift` | 360(Ωθ/Ωr − 1) |
| `node_shift` | 360(Ωφ − sΩθ)/Ωr |

Each is within 1e-6, which is relative for the radii, the period and anything above 1. Rounding can prevent that in three cases, whose limits were measured against 60-digit arithmetic:
- The launch is within about a part in 1e8 of one that isn't trapped. That takes in the refining paths after 22 halvings or so, orbits that go about 1e8 times as far out as they start, and circular orbits within about 1e-4 masses of the innermost stable one.
- It starts within about 1e-9 masses of the horizon.
- It's aimed within about 1e-7 degrees of straight outward.

Within about a part in 1e12 of that edge, rounding can decide whether a particle is trapped at all. For a circular orbit, that's within about 1e-6 masses of the innermost stable one. A barrier that's too shallow to tell from rounding doesn't count, so that orbit itself and the unstable circular ones aren't trapped.

## What's proved, and what's tested
R is `--escape-radius`, and a path is *reliable* if its drift is within the tolerance.

### Proved
1. **The lanes match the plain integrator.** With either one, each row is made from the result that the plain integrator gives that launch, to the last bit, whichever paths ran beside it. (`crew.work`, `lanes.follow`, `plain.fate_is_plain`, and `Bank`'s methods)
2. **Drift is retried or marked.** Drift is measured at every step, and an attempt forgets none of it. A path is unreliable exactly when its last attempt's drift is beyond the tolerance, or isn't a number, and it has then had every retry. A retry allows each step about a 32nd of the error or less, and starts with about half the step size or less. A step that would pass the horizon or infinity is shortened, so the first one taken may be the same in both attempts. Those two ratios are proved for the first 20 retries, a tolerance of at least 1e-20 and an angular momentum of up to 1e20. (`fate_keeps_the_rules`, `judge`, `Flight.advance`, `retry_is_more_careful`)
3. **Running out of steps isn't capture.** A path is captured exactly when it's reliable and has reached the horizon, however many steps it took. It's only unfinished if it has used all of its steps, and using them up never makes it bound. A path that has stopped moving skips the steps that only repeat, and its result is the one that taking them all gives, to the last bit. (`fate_keeps_the_rules`, `judge`, `Watch.skip_cycles`)
4. **Only an unbound path escapes.** A path whose energy at launch is below its rest mass is never escaped. Any other reliable path outside the horizon is escaped in just three cases (`fate_keeps_the_rules`, `judge`):
   - It's a million times as far out as it began.
   - It's heading out, at or beyond R.
   - It's barely unbound, and is heading out beyond a limit that's at least 1e10 masses. NOTES.md gives that limit.
5. **The outline lies between a captured path and another.** Each of its points is halfway between the launches of a path that was captured and one that wasn't, to within rounding, for coordinates of up to 1e50. That those two are as close together as `gap` says is only tested. The two sides of any boundary point have different outcomes, and each has its own path's number, launch and outcome. (`outline.curves`, `Survey`, `Stretch.gaps`, `Launch.halfway_to`)
6. **No path goes missing.** A survey that completes has started each path of the grid once, in order, and has a result for every path that it started. Each path gets a row that begins with its number, and each row is passed on for saving once, in order. Saving adds the rows to paths.csv, and adds just those that were retried, unfinished or unreliable to errors.csv. (`Survey`, `lanes.follow`, `PathRows.new`, `Agenda`, `PathWriters.add`)
7. **Each path of the grid is counted once,** as a repeat if it is one, and otherwise under its outcome. (`Survey`, `Census`)
8. **The outline has no repeats.** No point that's given to outline.csv or the picture is a repeat, and joining the points into curves loses no other. Gathering those points from the boundary is only tested. (`outline.curves`, `outline.join`)
9. **Both edges are followed, or the pair is counted.** When refining meets a third outcome, it keeps the edges on both sides of that path, or else counts that pair of neighbors for the summary's warning. A pair is counted once, and only if one of its halves met an outcome that neither of the half's starting ends had. (`each_edge_is_followed_or_told`, `Stretch.gaps`, `Survey.neighbors_with_missed_edges`)
10. **Only a trapped path is bound.** With `--bound N`, a path is bound exactly when it's found to be trapped, is reliable, and ends outside the horizon with at least N turns. It stops at the first such step, even its last. Its energy at launch is then below its rest mass. Without the option, no path is bound. (`fate_keeps_the_rules`, `judge`)
11. **bound.csv has each bound path once.** The rows that are made for it are one for each bound path, in order, each beginning with that path's number. Saving adds just those to the file. (`PathRows.new`, `bound_paths`, `PathWriters.add`)
12. **`--escape-radius` only cuts a path short.** Up to where a path stops, its steps and retries are those that it has without the option, to the last bit. It stops as soon as rule 4 calls it escaped, even at launch or on its last step. Unless it escapes at or beyond R, its whole result is the same as without the option. That a path which stops there would never have turned back is only tested. Without the option it might have been retried, unfinished or unreliable, so the counts, the refining paths and errors.csv can change too. (`escape_radius_keeps_the_steps`, `escape_radius_keeps_other_fates`, `judge`)

**A run changes reports in only one folder.** It opens a folder at most once, and the compiler checks that it only saves and removes reports through an open folder. That a summary comes with one run's whole set, and that a run fails if its folder was replaced, are only tested. (`main`)

**Each path that drifted loose is counted once.** Recording a batch of any stage adds just its unfinished paths that lack the energy to get away and have an infinite last radius, and nothing else changes that count. (`Survey.record`, `Survey`)

### Where the proofs stop
- They're about runs that finish, so they don't rule out a panic or a run that never ends, except in the plain integrator's work on one path. They take it that `Flight.advance`, `Bank.flight`, `Grid.launch` and `Grid.repeats_at` return, which they do unless a count overflows or an index is wrong.
- They start once the options have been read and the grid has been laid out.
- They don't cover the physics. A path's starting energy and direction, the equations and the measure of drift are proved to be the same in both integrators, and not to be right.
- They trust the code to say whether a direction is a repeat, whether the potential has a barrier, and which of two outcomes is the inner one.
- They compare radii as the mass over the radius, so one that's within rounding of R counts as at it.
- Paths go to the cores in batches. Each batch's results are proved, and so is what the survey does with the results that it gets. That each result gets back to its own path is only tested.
- Of the reports' text, they only cover the number at the start of a path's row and the newline at its end. Printing the outcomes, the counts and every other number is only tested.

### Checked as it runs
The program panics, before it replaces any report, if a batch comes back with the wrong number of fates, if rows reach the writer out of order, or if any are missing at the end.

### Only tested
- The plain integrator's outcomes match those of an independent one in Kerr-Schild coordinates, and its turns agree to 0.0001, for paths from within 60 masses. A path that's very near the shadow's edge has less exact turns, even with its drift in tolerance.
- Whether a particle has a barrier, against the textbook's potential, exact edges and the integrator.
- The numbers in bound.csv. They're compared with the epicyclic frequencies, Kepler's orbits, the integrator's paths and 60-digit values for six hard orbits.
- Moving, replacing, removing or relinking the folder before each of a run's file operations. test/replaced_folder.sh does that to the built program.
- That a path which has stopped moving takes no more time. test/loose.sh times a survey that has thousands of them.
- Counting the positions and speeds with no capture next to the hole's direction.
- Replacing and removing bound.csv, and that each half gets all the halvings that were left.
- Refusing a wrong `--escape-radius`, and that a path which it stops would never have turned back. test/escape.sh compares each row of a survey with and without the option. test/unchanged.sh checks that two surveys without it keep their bytes, and their speed was only measured by hand.
- Whether a particle has the energy to get away. From 1e10 to 1e40 masses, that, its impact parameters and its turns are compared with Newton's.
- The equations and the measure of drift. The tests use exact results: Bardeen's shadow, the circular orbits of light, and Einstein's bending.
- The lanes and the cores always finish, and the built program's vector instructions give the plain integrator's reports.
- A retry's later steps are shorter too, and the starting step size halves in all 255 retries.
- Laying out the grid, deciding which directions are repeats and finding every pair of neighbors that differ.
- Gathering all of the outline's points, putting them in order, and breaking a curve only at its repeats.
- Recording each fate against its own path, adding up the other counts and writing the reports. Every report is compared, to the byte, with that of a plain version of the whole survey, and is the same on any number of cores. test/rules.sh checks the outcomes, the outline and the error report in the written files, and test/bound.sh checks bound.csv, with none of the program's code.

To check it all, run `stet prove --thorough` and `stet test --thorough --scripts`. Without `--thorough`, the scripts get an unoptimized build, on which test/unchanged.sh takes many minutes.

## The code
In src/:
- kerr and launch have the physics, flight takes a step, and fate decides how a path ends.
- potential tells whether a particle is trapped, and orbit works out its elements.
- plain and lanes are the two integrators, and stall lets both skip the steps of a path that has stopped moving. The lanes' step is in bank, stages and row.
- survey hands out batches of paths, first from the grid and then from each stretch of the boundary. It keeps only a chart, a census and four bits for each refining path.
- gap and stretch halve the boundary's brackets, and pack them with seams and outcomes.
- crew runs the batches on all cores, and path_reports writes their rows as they come.
- reports replaces the files in the folder, with the help of drafts and syncing.
- outline, path_rows, tables, summary and picture make the reports. sheet and decimals format the CSV.
- geodesic, ledger, bank_spec, lanes_spec and stretch_spec define the words that the claims use, and bank_lemmas guides the prover. None of them is compiled.
- reference/ is the plain version of the whole survey, for the tests.
