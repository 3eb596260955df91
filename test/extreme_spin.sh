#!/bin/sh
# A survey of 90,000 rays around an extreme hole, which spans many batches and blocks of rows.
set -e
. "$(dirname "$0")/check_rows.inc"

"$PROGRAM" --spin 1 --resolution 300 --out lanes > /dev/null
"$PROGRAM" --spin 1 --resolution 300 --out plain --integrator plain > /dev/null
diff -rq lanes plain

# Checks the rules on every row, and prints the rows that belong in the error report.
head -n 1 lanes/paths.csv > doubtful.csv
check_rows '
  { outcome = cell("outcome"); seen[outcome]++; seen[cell("stage")]++ }
  cell("path") != NR - 2 { refuse("out of order") }
  (outcome == "captured") != (cell("last_radius") <= 1) && outcome != "unreliable" {
    refuse("capture and the horizon disagree")
  }
  outcome == "unfinished" && cell("steps") != 10000 { refuse("stopped early") }
  has_drifted() != (outcome == "unreliable") { refuse("drift and outcome disagree") }
  outcome == "unfinished" || outcome == "unreliable" || cell("retries") > 0 { print }
  END {
    if (seen["grid"] != 90000) refuse("paths are missing")
    if (!seen["unfinished"] || !seen["unreliable"]) refuse("an outcome was never tried")
  }
' lanes/paths.csv >> doubtful.csv
cmp doubtful.csv lanes/errors.csv

# The reports don't depend on how many cores share the work.
for cores in 1 13; do
  STET_CORES=$cores "$PROGRAM" --spin 1 --resolution 300 --out lanes > /dev/null
  diff -rq lanes plain
done
