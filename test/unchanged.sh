#!/bin/sh
# Two full-size surveys give the reports that they gave before, to the byte.
# A change that's meant to alter the reports has to replace these checksums.
set -e

"$PROGRAM" --spin 0.94 --radius 1000 --inclination 17:90:4 --resolution 768 --out light > /dev/null
"$PROGRAM" --spin 0.9 --radius 6:30:4 --inclination 30:90:3 --speed 0.3:0.9:4 --resolution 33 \
  --out particles > /dev/null

cksum light/* particles/* > sums
rm -r light particles
diff - sums <<END
4265041738 7094794 light/boundary.csv
2615148984 167 light/errors.csv
846491678 1190 light/orbits.csv
2213825763 958781 light/outline.csv
4141650177 885563514 light/paths.csv
201744149 10690207 light/shadow.svg
904793799 556 light/summary.txt
1661424676 2397609 particles/boundary.csv
4041705905 24009276 particles/errors.csv
3928026260 6996 particles/orbits.csv
3275339706 356567 particles/outline.csv
3632022131 118583218 particles/paths.csv
3478708851 2280433 particles/shadow.svg
1024664454 801 particles/summary.txt
END
