#!/bin/sh
# Routes of many sizes, or of great ones, don't make `write` hang. Each case takes a second or two.
set -e

# Has a route of each size from $1 to $2 in steps of $3, with stops drawn from $4 names. A row
# can't repeat, so the stop `gap` comes between equal ones. Closing it gives the routes as drawn.
write_routes() {
  echo "routes: $*"
  awk -v smallest="$1" -v largest="$2" -v step="$3" -v names="$4" 'BEGIN {
    srand(1)
    print "trip,day,line,stop,time,boarding"
    for (size = smallest; size <= largest; size += step) for (at = 0; at < size; at++) {
      stop = int(rand() * names)
      if (at > 0 && stop == previous) printf "%d,friday,7,gap,7:00,yes\n", size
      printf "%d,friday,7,H%d,7:00,yes\n", size, stop
      previous = stop
    }
  }' > routes.csv
  timeout 40 "$PROGRAM" write routes.csv routes.pack
  timeout 40 "$PROGRAM" fit routes.csv routes.pack --max-bytes 999999999 --closed gap
}

# With one name, every route is found all along the longest. With more, few are found at all.
for names in 1 2 5000; do
  write_routes 2 1000 1 $names
  write_routes 10000 100000 10000 $names
done
