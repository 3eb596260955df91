#!/bin/sh
# A run whose folder is replaced before its last path has ended fails, and changes no report.
set -e

# Holds a long run in `survey` while the commands in $1 are carried out.
interrupt() {
  "$PROGRAM" --spin 0.9 --radius 2e6 --speed 0.00099 -x 45 -y 0 --max-steps 5000000 --out survey \
    > printed 2> complaint &
  until ls -A survey/ | grep -q '^\.errors\.csv'; do
    kill -0 $!
    sleep 0.01
  done
  kill -STOP $!
  sh -ec "$1" > /dev/null || { kill -KILL $!; exit 1; }
  kill -CONT $!
  status=0
  wait $! || status=$?
  test "$status" = 1
  test ! -s printed
  grep -q '^geodesics: "survey' complaint
}

"$PROGRAM" --spin 0.1 --bound 1 --out earlier > /dev/null
"$PROGRAM" --spin 0.2 --bound 1 --out short > /dev/null
short_run='"$PROGRAM" --spin 0.2 --bound 1 --out survey'

cp -r earlier survey
interrupt "mv survey old; mkdir survey"
diff -r earlier old
rmdir survey

mv old survey
interrupt "rm -r survey; $short_run"
diff -r short survey
rm -r survey

cp -r earlier a
ln -s a survey
interrupt "mkdir b; ln -sfn b survey; $short_run"
diff -r earlier a
diff -r short b
