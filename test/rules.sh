#!/bin/sh
# Checks the rules on the files that the program writes, which is where the proofs stop. It shares no
# code with the program. The survey has light and particles, every outcome and all five axes.
set -e
. "$(dirname "$0")/check_rows.inc"

"$PROGRAM" --spin 1 --radius 3:30:3 --inclination 20:90:2 --speed 0.2:1:3 --resolution 15 \
  --max-steps 2000 --retries 1 --refine 8 --out . > /dev/null

check_rows '
  function is_between(middle, one, other) {
    return one == other ? middle == one : (middle - one) * (other - middle) > 0
  }
  function is_repeat() { return sqrt(cell("x") ^ 2 + cell("y") ^ 2) > 180 + 1e-9 }
  function place(  at, text) {
    for (at = 1; at <= 5; at++) text = text "," cell(axes[at])
    return text
  }

  BEGIN { split("radius inclination speed x y", axes, " ") }

  FILENAME == "paths.csv" {
    path = cell("path")
    outcome = outcomes[path] = cell("outcome")
    seen[outcome]++
    for (at = 1; at <= 5; at++) launches[path, at] = cell(axes[at]) + 0
    if (path != FNR - 2) refuse("out of order")
    if (cell("stage") != "refinement") {
      if (cell("stage") != (is_repeat() ? "repeat" : "grid")) refuse("wrong stage")
      if (!on_grid[place()]++) grid_size++
      seen[cell("stage")]++
    }

    if (cell("orbits") != int(cell("turns"))) refuse("orbits and turns disagree")

    must_turn_back = cell("speed") < 1 && cell("energy") < 1
    is_far = cell("last_radius") >= 1e6 * cell("radius")
    if (has_drifted()) due = "unreliable"
    else if (cell("last_radius") <= 1) due = "captured"
    else due = is_far && !must_turn_back ? "escaped" : "unfinished"
    if (outcome != due) refuse("should be " due)
    if (outcome == "unfinished" && cell("steps") != 2000) refuse("stopped early")
    if (outcome == "unreliable" && cell("retries") != 1) refuse("not retried")

    if (outcome ~ /^un/ || cell("retries") > 0) { doubtful[$0] = 1; unlisted++ }
  }

  FILENAME == "errors.csv" {
    if (doubtful[$0]-- != 1) refuse("not a doubtful row, or listed twice")
    unlisted--
  }

  FILENAME == "boundary.csv" {
    inner = cell("inner_path")
    outer = cell("outer_path")
    if (outcomes[inner] != cell("inner") || outcomes[outer] != cell("outer")) refuse("wrong outcome")
    if (cell("inner") == cell("outer")) refuse("no change of outcome")
    for (at = 1; at <= 5; at++) {
      if (!is_between(cell(axes[at]) + 0, launches[inner, at], launches[outer, at])) {
        refuse("not between its paths")
      }
    }

    is_in_view = 1
    for (at = 1; at <= 3; at++) if (launches[inner, at] != launches[outer, at]) is_in_view = 0
    if (cell("inner") == "captured") shadow_edge[place(), cell("outer")] = 1
    if (cell("inner") == "captured" && is_in_view && !is_repeat()) unoutlined[place()] = 1
  }

  FILENAME == "outline.csv" {
    if (!shadow_edge[place(), cell("outer")]) refuse("not beside a captured path")
    if (is_repeat()) refuse("a repeat")
    delete unoutlined[place()]
    outline_size++
  }

  END {
    if (grid_size != 3 * 2 * 3 * 15 * 15) refuse("paths are missing")
    if (unlisted) refuse("doubtful paths are missing from errors.csv")
    if (!seen["captured"] || !seen["escaped"] || !seen["unfinished"] || !seen["unreliable"]) {
      refuse("an outcome was never tried")
    }

    if (!seen["repeat"]) refuse("no field was the whole sky")
    if (!outline_size) refuse("there is no outline")
    for (point in unoutlined) refuse("the outline has lost " point)
  }
' paths.csv errors.csv boundary.csv outline.csv
