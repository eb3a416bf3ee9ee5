#!/bin/sh
# Fits a year of dates, in 3 million rows, with room for all but the last. That's the slowest case,
# since every pack that's tried is a large one.
set -e

awk 'BEGIN {
  print "trip,day,line,stop,time,boarding"
  split("31 28 31 30 31 30 31 31 30 31 30 31", days_in)
  for (month = 1; month <= 12; month++) for (day = 1; day <= days_in[month]; day++) {
    for (line = 0; line < 5; line++) for (start = 300 + line; start < 1560; start += 20 + day % 7) {
      trip++
      minute = start
      for (at = 0; at < 20 + 5 * line; at++) {
        printf "%d,2027-%02d-%02d,%d,H%d,%02d:%02d,yes\n",
          trip, month, day, line, line * 23 + at, minute / 60, minute % 60
        minute += (at + line) % 3
      }
    }
  }
}' > year.csv

started=$(date +%s)
"$PROGRAM" write year.csv year.pack
write_seconds=$(($(date +%s) - started + 1))

# It takes about twice as long as `write`. Trying each date in turn would take over 20 times.
timeout $((6 * write_seconds)) "$PROGRAM" fit year.csv fitted.pack \
  --max-bytes $(($(wc -c < year.pack) - 1)) --from 2027-01-01 2> message
grep -Fx 'Covers 2027-01-01 to 2027-12-30.' message
tr -d , < message | grep -Fx "Covering 2027-12-31 too would take $(($(wc -c < year.pack))) bytes."

grep -vF 2027-12-31 year.csv > part.csv
"$PROGRAM" write part.csv part.pack
cmp part.pack fitted.pack

# Close every third stop, which is the first of some lines and the last of others.
closed=$(awk -F, 'NR > 1 && substr($4, 2) % 3 == 0 { print "--closed", $4 }' year.csv | sort -u)
awk -F, 'NR == 1 || substr($4, 2) % 3 != 0' part.csv > open.csv
"$PROGRAM" write open.csv open.pack
timeout $((6 * write_seconds)) "$PROGRAM" fit year.csv fitted.pack \
  --max-bytes $(($(wc -c < open.pack))) --from 2027-01-01 $closed
cmp open.pack fitted.pack
