# Reviews

## 2027-01-08, at f476bd1

### What I tried
- The given cases, and `--escape-radius` at its limits, with odd text and with masses from 5e-324 to 1e306.
- About 3,600 random surveys, each with and without the option and with both integrators. The integrators' reports matched to the byte, and the option changed no captured or bound path of the grid. About 48,000 sampled outcomes matched Carter's potential in 90-digit arithmetic.
- About 1,100 more near the edges. Their only mismatches were at exactly the escape speed, where NOTES.md calls a tie unbound.
- Turns for no spin against Binet's equation (within 1.2e-5), and bound.csv against my own quadrature (within 2.1e-7).
- Four surveys without the option against the build from before it. They have the same bytes and the same speed.
- Signals during a run, four runs at once in one folder, a failed write, links, folders in a report's place, 2 million directions on one axis and 500,000 radii.

I found one bug, and no wrong outcome, lost data or panic.

### Bug: a survey of particles near the escape speed takes minutes instead of seconds
The first of each pair launches at the escape speed, √(2M/r), as for a star on a parabolic orbit. Times are on four cores with AVX-512, and steps are the total in paths.csv.

| Input | Steps | Time |
|-|-|-|
| `--spin 0.9 --radius 20000 --speed 0.01 --max-steps 100000` | 497 million | **174 s** |
| The same with `--speed 0.0099` | 641 million | 5.8 s |
| `--spin 0.9 --radius 2e6 --speed 0.001 --resolution 201` | 294 million | **110 s** |
| The same with `--speed 0.00099` | 429 million | 4.7 s |

The right answer is a few seconds, since the slow survey of each pair takes fewer steps than the fast one. With the default grid and steps, `--spin 0.9 --radius 2e6 --speed 0.001` takes 21 s for about 12,000 paths, or 113 s with `--integrator plain`. Neither `--bound 2` nor `--escape-radius 10` helps, and the build from before that option is slow too.

One path shows it. `--spin 0.9 --radius 2e6 --speed 0.001 -x 45 -y 0 --max-steps 1000000` takes 11 s, and 0.6 s with `--speed 0.00099`. Each slow survey has thousands of rows whose `last_radius` is `Infinity`, and the fast ones have none. README.md warns of such rows, but not of the time.

### For the owner to decide
README.md or NOTES.md names each of these, so I don't count them as bugs.
1. **`--escape-radius` doesn't stop a particle that can't get away,** though the ticket makes no exception. `--spin 0 --radius 50 --speed 0.15 -x 150 -y 0 --escape-radius 10` starts beyond R and heading out, and is `captured` after 206 steps. That is its true fate, and I'd keep it. It's the open question in NOTES.md.
2. **A weakly bound particle can drift loose with its drift in tolerance.** `--spin 0.9 --radius 2e6 --speed 0.001 -x 45 -y 0 --bound 12` is `unfinished` at 9 orbits with an infinite `last_radius`, and 100 times the steps add no orbit. On that source's default grid, 5,127 paths end that way. The summary only says that they ran out of steps.
3. **The shadow's main part can fall between grid points with no warning.** `--spin 0.9 --radius 20000 --speed 0.009 --bound 1 --resolution 64` reports 132 points of outline, and none is around the direction of the hole. A resolution of 65 finds that part.
4. **Numbers near an edge can be less exact than they look.** `--spin 0 -x 0:20:2 -y 0 --refine 45` gives a `gap` of 6e-13 for a point that's off by 2e-11. With `--spin 0 --radius 10 --speed 0.4:0.5:2 -x 90 -y 0 --bound 1 --refine 45`, bound.csv's last apoapsis is off by a part in 1e5. Neither row is marked.
5. **A run without `--bound` deletes any bound.csv in its folder,** even one that the program didn't write, and doesn't say so.

## 2027-01-08, second review, at df148cb
The code is the same as in the review above, so its bug is still open.

### What I tried
- About 5,100 random surveys, with spins up to ±1, launches from the poles and just outside the horizon, and reversed spans. About 66,000 sampled outcomes and turns matched my own integrator's, apart from five turn counts at a spin of ±1 (item 1 below). The constants, `alpha` and `beta` matched 50-digit values, sampled floats had their shortest spelling, and errors.csv, orbits.csv and boundary.csv agreed with paths.csv.
- About 12,500 more for the shapes. No outline point was lost, doubled or out of order, and each fitted field took in its shadow. I checked shadow.svg's cells and lines by their coordinates, but didn't see it drawn. About 1,700 rows of bound.csv, a quarter of them coming within 3 masses, were within 3.2e-8 of my own values.
- Barely unbound particles from up to 1e14 masses, tolerances from 5e-324 to 0.5, 255 retries and halvings, and the largest numbers that the options take. I timed 32 unusual surveys, and the slowest took 7 s.
- Odd folder names, stray files that look like drafts, a full or closed standard output, 360 runs in one folder with six at a time, and moving, removing or relinking the folder during a run.

I found one bug, and no wrong outcome or panic.

### Bug: replacing the output folder during a run mixes two surveys' reports, and can destroy the earlier one's paths
Here an earlier survey is put aside just after a new one has started. The long run takes about 3 s on four cores, so `sleep 1` lands inside it.

    geodesics --spin 0.1 --out survey
    geodesics --spin 0.9 --resolution 1800 --out survey &
    sleep 1; mv survey old; mkdir survey; wait $!

README.md says that summary.txt is "only there if the other files are complete". So the run should put all of its reports in one folder, or exit with 1 and leave the earlier ones whole, which it does if the `mkdir` is left out.

It exits with 0 and no warning, and **both folders have a summary.txt and a wrong set of reports**:
- `old` has the summary, outline and boundary for spin 0.1, but the paths.csv and errors.csv for spin 0.9. That's 3,310,112 paths where its summary counts 6,817. The paths for spin 0.1 are lost, and no column of paths.csv gives the spin.
- `survey` has the summary for spin 0.9, and no paths.csv or errors.csv.

Three other cases, each a second into the same long run:

| What's done | What the program did |
|-|-|
| `mv survey old; geodesics --spin 0.1 --out survey` | Both runs exit with 0. `survey` has the long run's summary and boundary.csv beside the short run's paths.csv, so boundary.csv names paths that aren't there. |
| With `--out latest` as a link to `a`: `ln -sfn b latest; geodesics --spin 0.1 --out latest` | The long run exits with 0, and `b` has that same mix. Its paths.csv is in `a`. |
| `rm -r survey; geodesics --spin 0.1 --out survey` | The long run exits with 1, but first deletes the short run's summary.txt. |

### For the owner to decide
1. **At a spin of ±1, a whole orbit count can be off by several, with no mark.** `--spin 1 --radius 1.0003 -x -30.52734375 -y 20` is `captured` with 19,759 orbits and no retry, where my integrator gives 19,755. README.md warns of less exact turns near the shadow's edge, so I don't count it as a bug. I only saw it on paths of over 6,000 orbits that start within 0.001 masses of the horizon.
2. **A smaller tolerance or more retries can turn a known path into an `unfinished` one.** `--spin 1 --radius 1.0003 -x -30.5786 -y 20 --max-steps 1000000` is still `unfinished` after a million steps, but is `captured` in 756 with `--tolerance 1e-7`. The row is in errors.csv, but "ran out of steps" doesn't suggest a looser tolerance.
