#!/bin/sh
# The second trip's one leg is found only at the end of the first's 2,097,153. That offset takes
# four bytes, so the factored pack is a byte larger than the old writer's, which is saved instead.
set -e

awk 'BEGIN {
  print "trip,day,line,stop,time,boarding"
  for (stop = 0; stop <= 2 ^ 21; stop++) printf "1,friday,7,%s,0:00,yes\n", stop % 2 ? "D" : "A"
  print "1,friday,7,A,0:01,yes"
  print "2,friday,7,B,0:00,yes"
  print "2,friday,7,C,0:01,yes"
}' > long.csv

"$PROGRAM" write long.csv new.pack
"$PROGRAM" write-old long.csv old.pack
cmp old.pack new.pack

# `fit` goes by the size of the file that's saved, so this just fits.
sed s/friday/2027-01-08/ long.csv > dated.csv
"$PROGRAM" write-old dated.csv old.pack
"$PROGRAM" fit dated.csv fitted.pack --max-bytes $(($(wc -c < old.pack))) --from 2027-01-08
cmp old.pack fitted.pack
