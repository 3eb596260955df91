# Reviews

## 2027-01-08, at f476bd1

### What I tried
- The given cases, and `--escape-radius` at its limits, with odd text and with masses from 5e-324 to 1e306.
- About 3,600 random surveys, each with and without the option and with both integrators. The integrators' reports matched to the byte, and the option changed no captured or bound path of the grid. About 48,000 sampled outcomes matched Carter's potential in 90-digit arithmetic.
- About 1,100 more near the edges. Their only mismatches were at exactly the escape speed, where NOTES.md calls a tie unbound.
- Turns for no spin against Binet's equation (within 1.2e-5), and bound.csv against my own quadrature (within 2.1e-7).
- Four surveys without the option against the build from before it. They have the same bytes and the same speed.
- Signals during a run, four runs at once in one folder, a failed write, links, folders in a report's place, 2 million directions on one axis and 500,000 radii.

I found one bug, and no wrong outcome, lost data or panic.

### Bug: a survey of particles near the escape speed takes minutes instead of seconds
The first of each pair launches at the escape speed, √(2M/r), as for a star on a parabolic orbit. Times are on four cores with AVX-512, and steps are the total in paths.csv.

| Input | Steps | Time |
|-|-|-|
| `--spin 0.9 --radius 20000 --speed 0.01 --max-steps 100000` | 497 million | **174 s** |
| The same with `--speed 0.0099` | 641 million | 5.8 s |
| `--spin 0.9 --radius 2e6 --speed 0.001 --resolution 201` | 294 million | **110 s** |
| The same with `--speed 0.00099` | 429 million | 4.7 s |

The right answer is a few seconds, since the slow survey of each pair takes fewer steps than the fast one. With the default grid and steps, `--spin 0.9 --radius 2e6 --speed 0.001` takes 21 s for about 12,000 paths, or 113 s with `--integrator plain`. Neither `--bound 2` nor `--escape-radius 10` helps, and the build from before that option is slow too.

One path shows it. `--spin 0.9 --radius 2e6 --speed 0.001 -x 45 -y 0 --max-steps 1000000` takes 11 s, and 0.6 s with `--speed 0.00099`. Each slow survey has thousands of rows whose `last_radius` is `Infinity`, and the fast ones have none. README.md warns of such rows, but not of the time.

### For the owner to decide
README.md or NOTES.md names each of these, so I don't count them as bugs.
1. **`--escape-radius` doesn't stop a particle that can't get away,** though the ticket makes no exception. `--spin 0 --radius 50 --speed 0.15 -x 150 -y 0 --escape-radius 10` starts beyond R and heading out, and is `captured` after 206 steps. That is its true fate, and I'd keep it. It's the open question in NOTES.md.
2. **A weakly bound particle can drift loose with its drift in tolerance.** `--spin 0.9 --radius 2e6 --speed 0.001 -x 45 -y 0 --bound 12` is `unfinished` at 9 orbits with an infinite `last_radius`, and 100 times the steps add no orbit. On that source's default grid, 5,127 paths end that way. The summary only says that they ran out of steps.
3. **The shadow's main part can fall between grid points with no warning.** `--spin 0.9 --radius 20000 --speed 0.009 --bound 1 --resolution 64` reports 132 points of outline, and none is around the direction of the hole. A resolution of 65 finds that part.
4. **Numbers near an edge can be less exact than they look.** `--spin 0 -x 0:20:2 -y 0 --refine 45` gives a `gap` of 6e-13 for a point that's off by 2e-11. With `--spin 0 --radius 10 --speed 0.4:0.5:2 -x 90 -y 0 --bound 1 --refine 45`, bound.csv's last apoapsis is off by a part in 1e5. Neither row is marked.
5. **A run without `--bound` deletes any bound.csv in its folder,** even one that the program didn't write, and doesn't say so.
