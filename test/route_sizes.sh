#!/bin/sh
# Routes of many sizes, or of great ones, don't make `write` hang. Each case takes a few seconds.
set -e

awk 'BEGIN {
  print "trip,day,line,stop,time,boarding"
  for (size = 2; size <= 1000; size++) for (at = 0; at < size; at++) {
    printf "%d,friday,7,H%d,7:00,yes\n", size, size * 1000 + at
  }
}' > routes.csv
timeout 40 "$PROGRAM" write routes.csv routes.pack
