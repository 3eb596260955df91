#!/bin/sh
# Thousands of particles that drift loose don't slow a survey, and their reports keep their bytes.
set -e

# Prints the processor time, which other scripts that are running hardly affect.
seconds() {
  ("$PROGRAM" --spin 0.9 --radius 2e6 "$@" > /dev/null; times) |
    awk -F '[ms]' 'NR == 2 { print $1 * 60 + $2 }'
}

for integrator in lanes plain; do
  for paths in "-x 45 -y 0 --max-steps 2000000" "--resolution 65"; do
    orbiting=$(seconds --speed 0.00099 $paths --integrator $integrator --out orbiting)
    loose=$(seconds --speed 0.001 $paths --integrator $integrator --out $integrator)
    echo "$integrator $paths: $loose s, against $orbiting s with no loose path"
    awk "BEGIN { exit !($loose <= 2 * $orbiting) }"
  done
done

diff -rq lanes plain
cd lanes
cksum *.csv *.svg > ../sums
diff - ../sums <<END
2152927305 42052 boundary.csv
1631004220 1140881 errors.csv
1746774102 985 orbits.csv
1280195646 507 outline.csv
412498870 2821165 paths.csv
751292561 50383 shadow.svg
END
