# stoppack

Writes small timetable packs for a transit authority's vehicle computers. The old Go writer, in
legacy/, lists every trip separately. This command finds the stop patterns, partial routes, running
times and regular intervals that trips share, and stores each once, in the same format
([FORMAT.md](FORMAT.md)). Before it saves a pack, it reads both that and the old writer's through
the old Go reader, and compares every stop's departures and every trip.

## Running it
Build it with `stet release -o out/stoppack`, which needs Go 1.23 or later and a C compiler. Ship
the whole of out/.

    $ out/stoppack write examples/line55.csv new.pack
    Both packs have the same trips, and the same 30 departures at 5 stops.
    Wrote 133 bytes, where the old writer takes 253.

    $ out/stoppack departures new.pack Kumpula | tail -n 4
    friday 07:58 line 55 to Koskela
    friday 24:08 line 55N to Koskela (no boarding)
    friday 24:38 line 55N to Koskela (no boarding)
    friday 25:08 line 55N to Koskela (no boarding)

    $ out/stoppack write-old examples/line55.csv old.pack
    $ out/stoppack compare old.pack new.pack
    Both packs have the same trips, and the same 30 departures at 5 stops.

If two packs differ, it lists what's only in the old one (`-`) or the new one (`+`), and exits
with 1. It exits with 2 for a wrong command line, a file that it can't use or a refusal by `fit`,
and with 101 if its output was lost or it panicked. `write` and `fit` print their summaries to
standard error, so the pack can go to /dev/stdout.

`write`, `write-old` and `fit` replace a file only if it's empty or begins with `BSTP`, as even a
damaged pack does. They refuse any other, and one that they can't read. A link counts as the file
that it leads to.

A timetable is a CSV file in UTF-8, with a row for each stop of each trip, in the order of travel:

| Column | Contents |
|-|-|
| trip | An id that no other trip in the file has. It isn't kept in the pack |
| day | The name of the service day, such as `friday` or `2027-01-08` |
| line, stop | Their names |
| time | HH:MM from the start of the service day, so ten past the next midnight is `24:10` |
| boarding | `yes` or `no` |

A row is refused if it has the same stop, minute and boarding as its own trip's previous row.

Some kinds of bad export can look just like a valid one, and are read as if they were:
- **One that's cut off.** If the cut is between rows, the later stops and trips are missing. If it's
  inside a name in the last cell, the name is shorter: H100 becomes H10. If that cell is a trip id,
  the call can move to another trip, as from 12 to 1.
- **One that reuses a trip id.** Two trips with the same id, day and line are read as one long trip,
  if the second starts no earlier than the first ends.
- **One in which a line's rows end early.** That looks like a line that stops running, so `fit` can
  cover dates on which the line has no buses.
- **One that spells a stop in two ways.** Those are two stops, even if they look alike, so closing
  one leaves the other open.

The made-up city in test/city.sh has 97,200 trips in 3 million rows. Its pack shrinks from 10.5 MB
to 314 KB, and `write` takes about 6 seconds and 1 GB of memory, most of it in the Go code's own
process. Memory grows with the rows: 35 million took 16 GB. `compare` lists every trip in full, so
its memory follows the timetable's size too, however small the packs are.

## Fitting a vehicle's memory
    stoppack fit TIMETABLE PACK --max-bytes N [--line NAME]... [--from DATE] [--closed STOP]...

`fit` saves the pack that `write` would for part of a timetable, in at most N bytes. Each `--line`
chooses a line by its exact name, and with none, all are chosen. Without `--from`, the pack has all
of those lines' trips.

With `--from`, every day has to be a date, written YYYY-MM-DD. The pack covers whole service days
from DATE through the timetable's final date, or else to a date that fits where one more wouldn't.
It also has the earlier days' trips that reach their last stop at or after the midnight that begins
DATE. Those keep their calls from before midnight, and their own service days.

    $ out/stoppack fit dated.csv bus.pack --max-bytes 150 --line 55 --line 55N --from 2027-01-01
    Both packs have the same trips, and the same 11 departures at 3 stops.
    Wrote 139 bytes, where the old writer takes 178.
    Covers 2027-01-01 to 2027-01-03.
    Covering 2027-01-04 too would take 161 bytes.

Each `--closed` names a stop that buses drive past, by its exact name. Every call there is left out
of the pack, so a trip starts at its first open stop, and ends at its last, which becomes its
destination. Trips are chosen first, so one is still running even if it's only bound for a closed
stop. All sizes and counts are those of the pack without the closed stops.

A trip that's left with fewer than two open calls is *short*. A pack can't hold it, and it's never
dropped, so its date can't be covered. With `--from`, the final date then counts as the day before
the first on which a chosen line has one. If the pack ends there, `fit` names the trip:

    Covering 2027-01-11 too would leave a trip with fewer than two stops: 2027-01-11 07:00 line 7 from A.

`fit` refuses, and leaves any earlier pack alone, if:
- `--max-bytes` or `--from` is given twice.
- The pack doesn't fit, and with `--from`, nor does DATE alone. It gives the bytes that are needed.
- The timetable lacks a chosen line or a closed stop. A stop on any line or date counts.
- The timetable has a bad row, on any line and at any stop.
- With `--from`, a day isn't a real date, or DATE is outside the dates of the whole timetable.
- The pack would have no trips, or only those still running from before DATE.
- The pack would have a short trip, or with `--from`, the pack for DATE alone would, even one from
  last night. It names that trip, whatever N is.

For the year of dates in test/year.sh, `fit` takes about twice as long as `write`. It tries about
ten packs, so it's slower where factoring is: six times as long with 1,000 different route lengths.

## What's proved
The claims about the whole program are at the top of src/main.stet. They're stated in terms of
descriptions that never run: src/timetable_rows.stet for the CSV, src/format.stet for a pack,
src/selection_rules.stet for the trips that `fit` chooses, and src/closures_rules.stet for what's
left of them when stops are closed.

- **A timetable that's accepted is read exactly.** Each id makes one trip, from all of its rows in
  their order, with their day, line, stops, boarding rules and times. 24:10 stays minute 1,450 of
  its own service day. No column is missing, no id or name is empty, and no row repeats its trip's
  previous one. The proof starts at the file's text, and takes the csv library's word for where its
  cells are.
- **The factored pack has exactly the timetable's trips.** That's the pack in which trips share
  their parts. Read as FORMAT.md says, it lists each trip as often as the timetable does, with its
  own stops, minutes, line, service day and boarding rules, and lists no other trip.
- **It keeps the format's limits.** The header, the checksum and the order of names are right, every
  index and offset is in range, no series is empty, and no trip runs past minute 65,535.
- **`write` saves the factored pack, unless the old writer's is smaller.** Then it saves the old
  writer's. So a new pack is never larger than the old one.
- **`write` can't skip the comparison.** The old writer is given all of the timetable's trips, and
  nothing is saved unless the old reader gives the same answers for both packs: the same trips, and
  the same departures at every stop that either names, each equally often.
- **`fit` saves and compares as `write` does, with just the chosen trips.** Those are all of the
  chosen lines' trips, or with `--from`, all that belong to the dates it covers, including those
  still running from before. No bus of those lines that calls anywhere during those dates is left
  out, and at least one trip has its service day among them.
- **Each of those trips loses its calls at closed stops, and nothing else.** It keeps its line and
  service day, and its other calls in order, with their minutes and boarding rules.
- **A pack that `fit` saves is never over N bytes.** That's because it checks the size on every run.
- **`fit` covers every date from DATE on, up to any with a short trip, unless it has measured that
  as too large.** If it ends earlier, it has also measured one more date as too large, with no trip
  left out. That it measures correctly is only tested.
- **`fit` saves nothing for an unknown line or stop,** or with `--from`, for a day that isn't a date
  or a DATE outside the timetable's.
- **Only the file that was asked for is saved,** and only by `write`, `fit` or `write-old`. None
  saves a pack with no trips, and each first checks that the file isn't the timetable.
- **A file is replaced only after it's been read, and found to be empty or to begin with `BSTP`.**
  Pipes, terminals and devices like /dev/null aren't read. What another program writes to the file
  during the save itself can still be lost.
- **A run that saves a pack prints no message to standard output,** where the pack may be going.
- **If `write`, `fit` or `write-old` exits with 0, it saved its pack.** If `compare` does, the old
  reader gave the same answers for both files. The exception is `-h` or `--help`, which prints the
  help and exits with 0.

Nothing is proved about the Go code. So the rules about a pack's trips are proved for the factored
pack as FORMAT.md describes it. That the vehicles' reader reads it that way is only tested, and so
is what's in the old writer's pack, even when that's the one that `write` or `fit` saves.

These rules say what can't go wrong when a command goes ahead. They don't say that it will, or rule
out a panic. They rely on the claims of Stet's own libraries.

## What's checked on every run
- `write` and `fit` check that the old reader opens the factored pack, and gets the same departures
  and trips from it as from the old writer's.
- A trip that comes back from Go has to have two or more stops, and not go back in time.

## What's only tested
- The Go writer and reader, and the glue that calls them. The reader's trips, stops and departures
  are compared with generated timetables, since a slip there could hide in both packs.
- That a valid timetable is accepted and its pack is saved, and that equal packs compare as equal.
- That `fit` refuses only when it should, that the sizes it measures are those of the packs it would
  save, and that its pack matches `write`'s byte for byte.
- That raising `--max-bytes` never turns a saved pack into a refusal.
- That a second `--max-bytes` or `--from` is refused.
- That a link, or /dev/stdout, counts as the file that it leads to.
- That a name of only spaces is refused.
- What the messages say, including the dates in `Covers`, and the list from `departures`.
- That factoring makes a pack smaller. It may not be the smallest possible.
- That a crash or a failing disk leaves the earlier pack or the new one, and never part of one.
