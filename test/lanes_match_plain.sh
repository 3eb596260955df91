#!/bin/sh
# The built program's real vector instructions give the same reports as the plain integrator.
set -e

for spin in -0.6 0 0.998 1; do
  for integrator in lanes plain; do
    "$PROGRAM" --spin "$spin" --radius 2.5:30:3 --inclination 0:90:3 --speed 0.3:1:2 \
      --resolution 9 --max-steps 1000 --integrator "$integrator" --out "$integrator" > /dev/null
  done

  test "$(wc -l < lanes/paths.csv)" -gt 1458
  diff -r lanes plain
done
