#!/bin/sh
# Thousands of particles that drift loose don't slow a survey, and the summary counts them.
set -e

# Prints the processor time, which other scripts that are running hardly affect.
seconds() {
  ("$PROGRAM" --spin 0.9 --radius 2e6 "$@" > /dev/null; times) |
    awk -F '[ms]' 'NR == 2 { print $1 * 60 + $2 }'
}

for integrator in lanes plain; do
  for paths in "-x 45 -y 0 --max-steps 2000000" "--resolution 65"; do
    orbiting=$(seconds --speed 0.00099 $paths --integrator $integrator --out orbiting)
    loose=$(seconds --speed 0.001 $paths --integrator $integrator --out $integrator)
    echo "$integrator $paths: $loose s, against $orbiting s with no loose path"
    awk "BEGIN { exit !($loose <= 2 * $orbiting) }"
  done
done

diff -rq lanes plain
cd lanes
diff - summary.txt <<'END'
Mass 1, spin 0.9, horizon at radius 1.43589

outcome          grid  refining  most orbits
captured            1      2936            3  reached the horizon
escaped          1637      2142            4  left for infinity
unfinished       1571      3060           25  ran out of steps, fate unknown
unreliable          0         0            -  drifted in every attempt

Tolerance: 1e-8. Paths retried with smaller steps: 0.
Worst drift on a reliable path: energy 3.2e-10, angular momentum 3.7e-09, Carter 2.9e-09.
Shadow outline: 4 points on 1 curve.
The shadow may be larger at 1 of them, where the next path is unfinished or unreliable.
Repeated directions left out of the grid's counts: 1,016.
Unfinished paths that drifted loose: 5,127. More steps won't help, but a smaller --tolerance may.
END
cksum *.csv *.svg > ../sums
diff - ../sums <<END
2152927305 42052 boundary.csv
1631004220 1140881 errors.csv
1746774102 985 orbits.csv
1280195646 507 outline.csv
412498870 2821165 paths.csv
751292561 50383 shadow.svg
END
