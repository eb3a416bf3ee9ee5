# Reviews

## 2027-01-07, at 12bb5f4
**No bug was found in a pack, a list of departures or a refusal.** README.md's figure for memory
was too low, and there are some gaps for the owner to decide.

### What was tried, on the built program
- 3,000 drawn timetables through `fit`, `write` and `departures`, against a separate model and
  reader. They mixed `--line`, `--from` and `--closed` with sizes at the limit and a byte either
  side, loops, twin buses, arrivals at 23:59, 24:00 and 48:00, leap days, the years 1 and 9999, and
  names with quotes, line breaks and dashes. All agreed.
- Odd CSV: the same export twice, repeated rows and columns, other separators, and bad times.
- Files: links to the timetable, piping the program into itself, a full disk, and 40 saves at once.
  A pack cut at every byte was always refused, and 2,000 altered packs caused no panic.
- Size: up to 70 million rows, 400,000 stops, 20,000 closed stops, and years of irregular trips.
  `fit` took at most five times as long as `write`.

### For the owner to decide
1. **Memory is well over twice what README.md gave, and a long export of a city runs out.** The
   figure of 400 MB for test/city.sh is only that of the Stet process. With the Go process, `write`
   peaks at 1.0 to 1.1 GB. With those 300 lines on dated days, and stop names of about 25 bytes,
   four weeks (35 million rows) took 15.6 GB. Eight weeks (70 million rows, a 4 GB file) used up a
   24 GB machine, and `write` ended with 101 and "A call of foreign code failed". The earlier pack
   was left alone. How long an export has to work?
2. **A trip that `--closed` leaves with one call blocks the pack,** which is NOTES.md's open
   question. Two more cases bear on it:
   - Last night's bus from A at 23:50 to B at 24:00 blocks `--from` today with `--closed B`, though
     its only open call is in the past.
   - More room can turn a pack into a refusal. Take C 7:00, D 7:05 on line 8 on both 2027-01-10 and
     11, and A 7:00, B 7:05 on line 7 on the 11th, with `--from 2027-01-10 --closed B`. With 69
     bytes, `fit` saves the 10th, and says "Covering 2027-01-11 too would take 70 bytes". With 70,
     it refuses, and saves nothing.
3. **With B closed, the loop A, B, A is still announced at A,** as a bus "to A" that serves no other
   stop. NOTES.md gives this rule.
4. **A row that's exported twice is read as two calls,** with no warning. With the rows A 7:00,
   A 7:00, B 7:05, B 7:05, one bus leaves A twice, and also leaves its last stop, "to B".
5. **An export that's cut off, or reuses an id, gives wrong destinations with no warning.** The
   owner has accepted both. README.md doesn't give one form of it: if `trip` is the last column, a
   cut from 12 to 1 can move the last call to trip 1.

## 2027-01-07, a second review, at 83d7b04
**No bug was found.** This one looked where the first didn't.

### What was tried, on the built program or a release
- `compare` on 1,500 drawn pairs, with one pack of each from a separate writer that uses far
  offsets, unused names, empty groups and minute 65,535. Of those, 1,117 differed by one boarding
  rule, arrival, stop, service day, or lost, doubled or split trip. All the reports matched a model.
- The command line: options in any order, empty and repeated values, odd and huge sizes, and stops
  named `help`, `-h`, `--` and `B,C`.
- Text: a byte-order mark, UTF-16, Latin-1, invisible names, terminal escapes in names and refusals,
  a 20 MB name, and line numbers after blank lines and cells with line breaks.
- A run that's disturbed: signals, the Go process killed or paused for a minute, the timetable
  replaced, pipes that stall for 40 seconds, and closed or full output. A saved pack was always
  whole, and a run that was killed left the earlier one.
- Speed: 500,000 twin buses, 300,000 irregular starts, 2,000 `--line` options, and a year with
  nearly all its trips on the first two dates. `fit` took at most four times as long as `write`.

### For the owner to decide
None of these goes against a ticket, README.md or NOTES.md.
1. **`Covers` can promise weeks in which the chosen line has no buses.** If line 7's rows end on
   2027-01-10 and line 8's on 2027-02-07, `--line 7 --from 2027-01-10` says "Covers 2027-01-10 to
   2027-02-07". A depot can't tell that the export of its line ended early.
2. **Last night's bus gets a pack past the refusal for having no trips.** Let line 7's only trip be
   A 23:40, B 23:50, C 24:00 on 2027-01-10, and let line 8 run on the 12th. With `--line 7 --from
   2027-01-11`, the earlier pack is replaced by one with no departure on any date that it covers.
   With C at 23:59, `fit` refuses.
3. **A pack can replace another timetable.** In a folder with feb.csv and jan.csv, `write *.csv`
   overwrites jan.csv, and exits with 0.
4. **A repeated `--max-bytes` or `--from` silently takes the last value,** so `--max-bytes 100
   --max-bytes 999` saves 133 bytes for examples/line55.csv.
5. **A stop that's spelled two ways is only half closed.** If some rows write Töölö with ö as one
   character, and others as o and a combining mark, `--closed Töölö` succeeds, and `departures`
   still shows a bus "to Töölö".
6. **A pack can't go to a named pipe, or to `>(command)`,** though it can be piped from /dev/stdout.
   Both are refused with a clear message.
