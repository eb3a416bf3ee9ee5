# stoppack

stoppack turns a bus timetable into a *pack*, the file that a transit authority loads into its
vehicle computers. Those have little memory, and the old Go writer, in legacy/, lists every trip
separately. stoppack finds the stop patterns, partial routes, running times and regular intervals
that trips share, and stores each once. We call that a *factored* pack. It has the same format as
the old writer's ([FORMAT.md](FORMAT.md)), so the vehicles' old Go reader can read it.

## Building it
You need Stet, Go 1.23 or later, and a C compiler. Run this, and all of the examples below, from the
top of the project:

    stet release -o out/stoppack

To use the program on another machine, copy the whole of out/.

## Writing a pack
A timetable is a CSV file in UTF-8. Each row is a *call*, which is one trip's visit to one stop, and
a trip's rows are in the order of travel. This is the first trip of an example:

    $ head -n 6 examples/line55.csv
    trip,day,line,stop,time,boarding
    1,friday,55,Rautatientori,07:00,yes
    1,friday,55,Hakaniemi,07:04,yes
    1,friday,55,Sörnäinen,07:07,yes
    1,friday,55,Kumpula,07:13,yes
    1,friday,55,Koskela,07:18,no

| Column | Contents |
|-|-|
| trip | An id that no other trip in the file has. It isn't kept in the pack |
| day | The *service day* that the trip belongs to, even after midnight, such as `friday` or `2027-01-08` |
| line, stop | Their names |
| time | HH:MM from the start of the service day, so ten past the next midnight is `24:10` |
| boarding | `yes` or `no` |

The `write` command makes a pack from a timetable. Before it saves one, it reads both the factored
pack and the old writer's through the old reader, and compares every stop's departures and every
trip.

    $ out/stoppack write examples/line55.csv new.pack
    Both packs have the same trips, and the same 30 departures at 5 stops.
    Wrote 133 bytes, where the old writer takes 253.

The `departures` command lists what leaves a stop, as a vehicle reads it from the pack.

    $ out/stoppack departures new.pack Kumpula | tail -n 4
    friday 07:58 line 55 to Koskela
    friday 24:08 line 55N to Koskela (no boarding)
    friday 24:38 line 55N to Koskela (no boarding)
    friday 25:08 line 55N to Koskela (no boarding)

To make the comparison yourself, save the old writer's pack with `write-old`, and run `compare`. If
two packs differ, it lists what's only in the old one (`-`) or the new one (`+`).

    $ out/stoppack write-old examples/line55.csv old.pack
    $ out/stoppack compare old.pack new.pack
    Both packs have the same trips, and the same 30 departures at 5 stops.

## Fitting a vehicle's memory
The `fit` command saves a pack of at most `--max-bytes` bytes, for all or part of a timetable. This
one has two lines, for as many dates from the 9th as fit in 150 bytes:

    $ out/stoppack fit examples/dated.csv bus.pack --max-bytes 150 --line 55 --line 55N --from 2027-01-09
    Both packs have the same trips, and the same 6 departures at 3 stops.
    Wrote 129 bytes, where the old writer takes 139.
    Covers 2027-01-09 to 2027-01-10.
    Covering 2027-01-11 too would take 162 bytes.

    $ out/stoppack departures bus.pack Kumpula
    2027-01-08 24:08 line 55N to Koskela (no boarding)
    2027-01-09 08:13 line 55 to Koskela
    2027-01-10 09:13 line 55 to Koskela

Each `--line NAME` chooses a line by its exact name, and with none, all are chosen. Without
`--from`, the pack has all of those lines' trips.

With `--from DATE`, every day has to be a date, written YYYY-MM-DD. The pack covers whole service
days from DATE through the timetable's final date, or else to a date that fits where one more
wouldn't. It also has the earlier days' trips that reach their last stop at or after the midnight
that begins DATE, like the 55N above. Those keep their calls from before midnight, and their own
service days.

Each `--closed STOP` names a stop that buses drive past, by its exact name. Every call there is left
out of the pack, so a trip starts at its first open stop, and ends at its last, which becomes its
destination. Trips are chosen first, so one is still running even if it's only bound for a closed
stop. All sizes and counts are those of the pack without the closed stops.

A trip that's left with fewer than two open calls is *short*. A pack can't hold it, and it's never
dropped, so its date can't be covered. With `--from`, the final date then counts as the day before
the first on which a chosen line has one. If the pack ends there, `fit` names the trip:

    $ out/stoppack fit examples/dated.csv bus.pack --max-bytes 150 --line 55 --from 2027-01-09 --closed Koskela
    Both packs have the same trips, and the same 2 departures at 2 stops.
    Wrote 89 bytes, where the old writer takes 94.
    Covers 2027-01-09 to 2027-01-10.
    Covering 2027-01-11 too would leave a trip with fewer than two stops: 2027-01-11 06:36 line 55 from Kumpula.

## Details and limits
[NOTES.md](NOTES.md) has the finer rules that this page leaves out.

### Exit codes and output
| Code | Meaning |
|-|-|
| 0 | The command did its job. |
| 1 | The two packs differ, so `write` or `fit` saved nothing, or `compare` listed the differences. |
| 2 | The command line was wrong, a file couldn't be used, or `fit` refused. |
| 101 | The output was lost, or the program panicked. |

`write` and `fit` print their summaries to standard error, so the pack can go to /dev/stdout.

### Which files are replaced
`write`, `write-old` and `fit` replace a file only if it's empty or begins with `BSTP`, as even a
damaged pack does. They refuse any other, and one that they can't read. A link counts as the file
that it leads to.

### When `fit` refuses
`fit` refuses, and leaves any earlier pack alone, if:
- `--max-bytes` or `--from` is given twice.
- The pack doesn't fit, and with `--from`, nor does DATE alone. It gives the bytes that are needed.
- The timetable lacks a chosen line or a closed stop. A stop on any line or date counts.
- The timetable has a bad row, on any line and at any stop.
- With `--from`, a day isn't a real date, or DATE is outside the dates of the whole timetable.
- The pack would have no trips, or only those still running from before DATE.
- The pack would have a short trip, or with `--from`, the pack for DATE alone would, even one from
  last night. It names that trip, whatever `--max-bytes` is.

### When `fit` and `write` save the same bytes
`fit` saves the bytes that `write` would for a timetable of just the pack's trips, with just their
open calls, and with the trips in the same order. That's the order of their first rows in the whole
timetable, and a trip keeps its place even if its first row is closed. So where the rows of
different trips are mixed, deleting a closed stop's rows by hand can give the same trips in other
bytes. If closing a stop brings two equal calls together, `write` would refuse those rows as a
repeat, so only `fit` can make that pack.

### Bad exports
A row is refused if it has the same stop, minute and boarding as its own trip's previous row.

Some kinds of bad export can look just like a valid one, and are read as if they were:
- **One that's cut off.** If the cut is between rows, the later stops and trips are missing. If it's
  inside a name in the last cell, the name is shorter: H100 becomes H10. If that cell is a trip id,
  the call can move to another trip, as from 12 to 1.
- **One that reuses a trip id.** Two trips with the same id, day and line are read as one long trip,
  if the second starts no earlier than the first ends.
- **One in which a line's rows end early.** That looks like a line that stops running, so `fit` can
  cover dates on which the line has no buses.
- **One that spells a stop in two ways.** Those are two stops, even if they look alike, so closing
  one leaves the other open.

### Time and memory
The made-up city in test/city.sh has 97,200 trips in 3 million rows. Its pack shrinks from 10.5 MB
to 314 KB, and `write` takes about 6 seconds and 1 GB of memory, most of it in the Go code's own
process. Memory grows with the rows: 35 million took 16 GB. `compare` lists every trip in full, so
its memory follows the timetable's size too, however small the packs are.

For the year of dates in test/year.sh, `fit` takes about twice as long as `write`. It tries about
ten packs, so it's slower where factoring is: six times as long with 1,000 different route lengths.

## What's proved
Stet's compiler proves that the rules below hold for every input. The claims about the whole program
are at the top of src/main.stet. They're stated in terms of descriptions that never run:
src/timetable_rows.stet for the CSV, src/format.stet for a pack, src/selection_rules.stet for the
trips that `fit` chooses, and src/closures_rules.stet for what's left of them when stops are closed.

### A pack has the timetable's trips
- **A timetable that's accepted is read exactly.** Each id makes one trip, from all of its rows in
  their order, with their day, line, stops, boarding rules and times. 24:10 stays minute 1,450 of
  its own service day. No column is missing, no id or name is empty, and no row repeats its trip's
  previous one. The proof starts at the file's text, and takes the csv library's word for where its
  cells are.
- **The factored pack has exactly the timetable's trips.** Read as FORMAT.md says, it lists each
  trip as often as the timetable does, with its own stops, minutes, line, service day and boarding
  rules, and lists no other trip.
- **It keeps the format's limits.** The header, the checksum and the order of names are right, every
  index and offset is in range, no series is empty, and no trip runs past minute 65,535.
- **`write` can't skip the comparison.** The old writer is given all of the timetable's trips, and
  nothing is saved unless the old reader gives the same answers for both packs: the same trips, and
  the same departures at every stop that either names, each equally often.

### A pack isn't too large
- **`write` saves the factored pack, unless the old writer's is smaller.** Then it saves the old
  writer's. So a new pack is never larger than the old one.
- **A pack that `fit` saves is never over `--max-bytes`.** That's because it checks the size on
  every run.

### `fit` saves the part that you asked for
- **`fit` saves and compares as `write` does, with just the chosen trips.** Those are all of the
  chosen lines' trips, or with `--from`, all that belong to the dates it covers, including those
  still running from before. No bus of those lines that calls anywhere during those dates is left
  out, and at least one trip has its service day among them.
- **Each of those trips loses its calls at closed stops, and nothing else.** It keeps its line and
  service day, and its other calls in order, with their minutes and boarding rules.
- **`fit` covers every date from DATE on, up to any with a short trip, unless it has measured that
  as too large.** If it ends earlier, it has also measured one more date as too large, with no trip
  left out. That it measures correctly is only tested.
- **`fit` saves nothing for an unknown line or stop,** or with `--from`, for a day that isn't a date
  or a DATE outside the timetable's.

### Your other files are safe
- **Only the file that was asked for is saved,** and only by `write`, `fit` or `write-old`. None
  saves a pack with no trips, and each first checks that the file isn't the timetable.
- **A file is replaced only after it's been read, and found to be empty or to begin with `BSTP`.**
  Pipes, terminals and devices like /dev/null aren't read. What another program writes to the file
  during the save itself can still be lost.

### A script can rely on the output and the exit code
- **A run that saves a pack prints no message to standard output,** where the pack may be going.
- **If `write`, `fit` or `write-old` exits with 0, it saved its pack.** If `compare` does, the old
  reader gave the same answers for both files. The exception is `-h` or `--help`, which prints the
  help and exits with 0.

### What the proofs leave out
Nothing is proved about the Go code. So the rules about a pack's trips are proved for the factored
pack as FORMAT.md describes it. That the vehicles' reader reads it that way is only tested, and so
is what's in the old writer's pack, even when that's the one that `write` or `fit` saves.

These rules say what can't go wrong when a command goes ahead. They don't say that it will, or rule
out a panic. They rely on the claims of Stet's own libraries.

## What's checked on every run
- `write` and `fit` check that the old reader opens the factored pack, and gets the same departures
  and trips from it as from the old writer's.
- A trip that comes back from Go has to have two or more stops, and not go back in time.

## What's only tested
These are tested on examples or on generated timetables, and aren't proved:
- The Go writer and reader work, and so does the glue that calls them. The reader's trips, stops and
  departures are compared with generated timetables, since a slip there could hide in both packs.
- A valid timetable is accepted and its pack is saved, and equal packs compare as equal.
- `fit` refuses only when it should, and the sizes that it measures are those of the packs it would
  save. Its bytes are [as described above](#when-fit-and-write-save-the-same-bytes).
- Raising `--max-bytes` never turns a saved pack into a refusal.
- A second `--max-bytes` or `--from` is refused.
- A link, or /dev/stdout, counts as the file that it leads to.
- A name of only spaces is refused.
- The messages are right, including the dates in `Covers`, and so is the list from `departures`.
- Factoring makes a pack smaller. It may not be the smallest possible.
- A crash or a failing disk leaves the earlier pack or the new one, and never part of one.

To check the proofs, run `stet prove`. To run the tests, including the examples on this page, run
`stet test --scripts`.
