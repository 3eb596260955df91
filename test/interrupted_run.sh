#!/bin/sh
# A run that fills the disk or is killed leaves the earlier reports as they were.
set -e

# This one runs out of room after it has written many batches.
"$PROGRAM" --spin 1 --resolution 300 --out survey > /dev/null
cp -r survey earlier
status=0
(trap '' XFSZ; ulimit -f 4000; "$PROGRAM" --spin 0 --resolution 300 --out survey) 2> complaint || status=$?
test "$status" = 1
grep -q paths.csv complaint
diff -rq earlier survey
rm -r earlier survey

# bound.csv is only replaced or removed along with the other reports.
orbiting="--spin 0.9 --radius 20 --speed 0.25"
"$PROGRAM" $orbiting --resolution 5 --bound 1 --out survey > /dev/null
cp -r survey earlier

# A survey that runs out of room partway leaves it as it was, with or without the option.
for option in "--bound 2" "--max-steps 50"; do
  status=0
  (trap '' XFSZ; ulimit -f 400; "$PROGRAM" $orbiting $option --out survey) 2> /dev/null || status=$?
  test "$status" = 1
  diff -r earlier survey
done

# One that's killed leaves a draft of it, which the next run removes even without the option.
"$PROGRAM" $orbiting -x 90 -y 0 --bound 1000000000 --max-steps 100000000 --out survey > /dev/null &
until ls -A survey | grep -q '^\.bound\.csv'; do
  kill -0 $!
  sleep 0.05
done
kill -KILL $!
wait $! 2> /dev/null || true
cmp earlier/bound.csv survey/bound.csv

"$PROGRAM" --spin 0 -x 0 -y 0 --out survey > /dev/null
test -z "$(ls -A survey | grep 'bound\.csv')"
