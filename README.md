# stoppack

Writes small timetable packs for a transit authority's vehicle computers. The old Go writer, in
legacy/, lists every trip separately. This command finds the stop patterns, partial routes, running
times and regular intervals that trips share, and stores each once, in the same format
([FORMAT.md](FORMAT.md)). Before it saves a pack, it reads both that and the old writer's through
the old Go reader, and compares every stop's departures and every trip.

## Running it
Build it with `stet release -o out/stoppack`, which needs Go 1.23 or later and a C compiler. Ship
the whole of out/.

    $ out/stoppack write examples/line55.csv new.pack
    Both packs have the same trips, and the same 30 departures at 5 stops.
    Wrote 133 bytes, where the old writer takes 253.

    $ out/stoppack departures new.pack Kumpula | tail -n 4
    friday 07:58 line 55 to Koskela
    friday 24:08 line 55N to Koskela (no boarding)
    friday 24:38 line 55N to Koskela (no boarding)
    friday 25:08 line 55N to Koskela (no boarding)

    $ out/stoppack write-old examples/line55.csv old.pack
    $ out/stoppack compare old.pack new.pack
    Both packs have the same trips, and the same 30 departures at 5 stops.

If two packs differ, it lists what's only in the old one (`-`) or the new one (`+`), and exits
with 1. It exits with 2 for a wrong command line, or a file that it can't use.

A timetable is a CSV file in UTF-8, with a row for each stop of each trip, in the order of travel:

| Column | Contents |
|-|-|
| trip | An id that no other trip in the file has. It isn't kept in the pack |
| day | The name of the service day, such as `friday` or `2027-01-08` |
| line, stop | Their names |
| time | HH:MM from the start of the service day, so ten past the next midnight is `24:10` |
| boarding | `yes` or `no` |

The made-up city in test/city.sh has 97,200 trips in 3 million rows. Its pack shrinks from 10.5 MB
to 314 KB, and `write` takes about 6 seconds and 400 MB of memory.

## What's proved
- **Factoring keeps exactly the timetable's trips.** The patterns, profiles and series that are
  found list each trip as often as the timetable does, with its own stops, minutes, line, service
  day and boarding rules, and list no other trip. Reading the CSV before that, and turning those
  parts into bytes after it, are only tested.
- **`write` can't skip the comparison.** It saves only bytes that were compared with a file from the
  old writer, with no difference found. That the comparison finds every difference is only tested.

## What's checked on every run
`write` checks that the old reader gets the same departures and trips from the new bytes as from
the old writer's.

## What's only tested
- The Go writer and reader, the CSV reader, the new bytes, the comparison and all that's printed.
- That a new pack is never larger than the old writer's. It may not be the smallest possible.
- That a crash or a failing disk leaves the earlier pack or the new one, and never part of one.
