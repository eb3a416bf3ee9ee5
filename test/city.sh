#!/bin/sh
# Runs each command of the built program on a made-up timetable for a large city: 300 lines with
# rush hours, short trips, night trips and some trips that are off the beat.
set -e

awk 'BEGIN {
  print "trip,day,line,stop,time,boarding"
  split("weekday saturday sunday", days)
  for (line = 0; line < 300; line++) for (back = 0; back < 2; back++) for (day = 1; day <= 3; day++) {
    size = 20 + line % 25
    for (start = 300 + line % 10; start < 1560; start += rush ? 10 : 20 + 10 * (day > 1)) {
      trip++
      rush = day == 1 && (start >= 420 && start < 540 || start >= 900 && start < 1080)
      minute = start + (trip % 37 == 0)
      for (at = trip % 6 == 0 ? 8 : 0; at < size; at++) {
        stop = line * 23 + (back ? size - 1 - at : at)
        boarding = at == size - 1 || start >= 1440 && at > size - 5 ? "no" : "yes"
        printf "%d,%s,%d,H%d,%02d:%02d,%s\n",
          trip, days[day], line, stop, minute / 60, minute % 60, boarding
        minute += (stop * stop + line) % 101 % 3 + (rush && at % 4 == 0)
      }
    }
  }
}' > city.csv

"$PROGRAM" write city.csv new.pack
"$PROGRAM" write-old city.csv old.pack
"$PROGRAM" compare old.pack new.pack
[ $(($(wc -c < new.pack) * 10)) -lt "$(wc -c < old.pack)" ]

# No trip ends at H2310, so each of its rows in the timetable is a departure.
awk -F, '$4 == "H2310" { print $2, $5, $3, $6 }' city.csv | sort > expected
"$PROGRAM" departures new.pack H2310 > board
awk '{ print $1, $2, $4, (/no boarding/ ? "no" : "yes") }' board | sort > found
[ -s expected ]
diff expected found

# A pack that was cut short is refused.
head -c 1000 new.pack > short.pack
code=0
"$PROGRAM" compare old.pack short.pack 2> message || code=$?
[ "$code" = 2 ]
grep -qF 'its checksum is wrong' message
