#!/bin/sh
# Compares each row of a full-size survey with and without an escape radius. It shares no code with
# the program. Paths start inside the radius, on it and beyond it.
set -e
. "$(dirname "$0")/check_rows.inc"

survey="--mass 2 --spin 0.9 --radius 10:70:4 --inclination 30:90:2 --speed 0.25:1:4 --resolution 33
  --bound 2 --refine 8"
"$PROGRAM" $survey --out whole > /dev/null
"$PROGRAM" $survey --escape-radius 30 --out lanes > /dev/null
"$PROGRAM" $survey --escape-radius 30 --out plain --integrator plain > /dev/null
diff -rq lanes plain
for report in boundary.csv outline.csv bound.csv; do cmp whole/$report lanes/$report; done

check_rows '
  function was(name) { return whole[column[name]] }

  BEGIN { getline heading < "whole/paths.csv" }
  { getline whole_row < "whole/paths.csv"; split(whole_row, whole) }
  { seen[was("outcome")]++ }
  was("outcome") != "escaped" { if ($0 != whole_row) refuse("it has changed"); next }

  {
    seen[cell("stage")]++
    if (cell("outcome") != "escaped") refuse("it no longer escapes")
    if (cell("steps") >= was("steps") || cell("turns") > was("turns")) refuse("not cut short")
    if (cell("last_radius") < 30) refuse("it stopped within the radius")

    angle = sqrt(cell("x") ^ 2 + cell("y") ^ 2)
    is_leaving = cell("radius") >= 30 && angle > 90 && angle < 270
    if (is_leaving != (cell("steps") == 0)) refuse("wrongly judged at launch")
    leaving += is_leaving
  }

  END {
    if (!seen["captured"] || !seen["bound"] || !seen["refinement"] || !leaving) {
      refuse("a kind of path was never tried")
    }
  }
' lanes/paths.csv
