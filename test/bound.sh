#!/bin/sh
# Checks the rules for bound paths on the files of a full-size survey. It shares no code with the
# program.
set -e
. "$(dirname "$0")/check_rows.inc"

survey="--spin 0.9 --radius 6:30:4 --inclination 30:90:3 --speed 0.3:0.9:4 --resolution 33 --bound 2"
"$PROGRAM" $survey --out lanes > /dev/null
"$PROGRAM" $survey --out plain --integrator plain > /dev/null
diff -rq lanes plain
rm -r plain
cd lanes

check_rows '
  BEGIN { a = 0.9 }
  function potential(path, r,  e, l) {
    e = energy[path]
    l = momentum[path]
    return (e * (r * r + a * a) - a * l) ^ 2 - \
      (r * r - 2 * r + a * a) * (r * r + (l - a * e) ^ 2 + carter[path])
  }

  FILENAME == "paths.csv" && cell("outcome") == "bound" {
    path = bound[++bound_count] = cell("path")
    radius[path] = cell("radius")
    energy[path] = cell("energy")
    momentum[path] = cell("angular_momentum")
    carter[path] = cell("carter")
    seen[cell("stage")]++
    if (cell("energy") >= 1) refuse("it could get away")
    if (cell("orbits") != 2) refuse("wrong number of orbits")
    if (has_drifted()) refuse("it drifted")
  }

  FILENAME == "errors.csv" && cell("outcome") == "bound" && cell("retries") == 0 {
    refuse("not doubtful")
  }

  FILENAME == "bound.csv" {
    path = cell("path")
    if (path != bound[++rows]) refuse("not the next bound path")

    near = cell("periapsis")
    far = cell("apoapsis")
    slack = 1 + 1e-6
    if (radius[path] < near / slack || radius[path] > far * slack) refuse("it starts off its orbit")
    if (near <= 1 + sqrt(1 - a * a)) refuse("it reaches the horizon")
    if (!(potential(path, near / slack) < 0 && potential(path, near * slack) > 0)) {
      refuse("no barrier at its periapsis")
    }

    if (!(potential(path, far / slack) > 0 && potential(path, far * slack) < 0) && far < 1e8) {
      refuse("no barrier at its apoapsis")  # Further out, the printed energy has too few digits.
    }
  }

  END {
    if (rows != bound_count) refuse("bound paths are missing")
    if (!seen["grid"] || !seen["repeat"] || !seen["refinement"]) refuse("a stage was never tried")
  }
' paths.csv errors.csv bound.csv
