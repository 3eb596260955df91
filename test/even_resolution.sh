#!/bin/sh
# A shadow that's smaller than a cell is missed by an even grid, which says so, and not by an odd one.
set -e

survey="--spin 0.9 --radius 20000 --speed 0.009 --bound 1 --out survey"

"$PROGRAM" $survey --resolution 64 > printed
diff - printed <<'END'
Mass 1, spin 0.9, horizon at radius 1.43589

outcome          grid  refining  most orbits
captured           18      1800            6  reached the horizon
escaped             0         0            -  left for infinity
bound            3078      2072            1  trapped between two radii
unfinished          0         0            -  ran out of steps, fate unknown
unreliable          0         0            -  drifted in every attempt

Tolerance: 1e-8. Paths retried with smaller steps: 0.
Worst drift on a reliable path: energy 3.3e-10, angular momentum 5.5e-10, Carter 9.9e-10.
Shadow outline: 132 points on 50 curves.
The outline runs off the side of the grid.
Repeated directions left out of the grid's counts: 1,000.
Positions and speeds with no capture next to the hole's direction: 1. Try an odd --resolution, or -x and -y.
END

"$PROGRAM" $survey --resolution 65 > printed
diff - printed <<'END'
Mass 1, spin 0.9, horizon at radius 1.43589

outcome          grid  refining  most orbits
captured           47      2308            5  reached the horizon
escaped             0         0            -  left for infinity
bound            3162      2588            1  trapped between two radii
unfinished          0         0            -  ran out of steps, fate unknown
unreliable          0         0            -  drifted in every attempt

Tolerance: 1e-8. Paths retried with smaller steps: 0.
Worst drift on a reliable path: energy 3.2e-10, angular momentum 6.6e-10, Carter 1.1e-09.
Shadow outline: 166 points on 69 curves.
The outline runs off the side of the grid.
Repeated directions left out of the grid's counts: 1,016.
END

"$PROGRAM" --spin 0 --radius 20:30:1001 --resolution 2 --max-steps 1 --out survey > printed
tail -n 1 printed | grep -q "next to the hole's direction: 1,001\. Try"
