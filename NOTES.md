# Notes

## Rules that must always hold
1. Every trip reads back with exactly its own stops, minutes, service day and boarding rules, less
   all of its calls at closed stops. So a trip after midnight stays on its original service day,
   and a stop where boarding is forbidden never inherits permission from a shared pattern.
2. No trip is lost, and no extra trip appears. For `fit`, that means every trip of the chosen lines
   for the days that it covers, including those still running from before, and no other. No trip or
   covered day is cut short to save room.
3. No pack is saved without a trip, so that a failed export can't empty the vehicles' pack. With
   `--from`, some trip's service day has to be among the dates that the pack covers.
4. `write` and `fit` save a pack only if the old reader finds the same departures at every stop in
   the factored file as in the old writer's. Otherwise the pack that was there is left alone.
5. A new pack is never larger than the old writer's, nor than `fit`'s `--max-bytes`.
6. Raising `--max-bytes` never turns a saved pack into a refusal.
7. Saving a pack never destroys the contents of a file that isn't a pack. Nor does it replace the
   timetable that it's made from, even one that begins with `BSTP`.
8. A run that saves a pack prints no message to standard output, where the pack may be going.

## Other rules
### Timetables
- Columns may be in any order, others are ignored, and the rows of different trips may be mixed.
- Names can't be blank, and are compared byte for byte, with their case and spaces.
- Two trips that are alike in every way are two buses, so both are kept.
- A trip is refused if it has only one stop, or if its rows name different days or lines.
- A trip whose time goes from 23:58 to 00:03 is refused, since we don't guess which day is meant.
  One that starts at 00:30 runs in the first hour of its own service day.

### Saving
- If the trips have nothing in common, the new pack is the same size as the old writer's.
- The only known timetable whose factored pack is larger than the old writer's has a trip with over
  two million stops.
- /dev/stdout counts as the file that it's redirected to, so `>> jan.csv` is refused.
- A pack can be piped from /dev/stdout, but a named pipe is refused.

### Printing
- A stop's departures are listed by the day's name, and then by time.
- Nothing departs from a trip's last stop. Its minute and boarding rule are still kept and compared.
- A departure with no boarding is listed, and marked.
- A control character in a name is printed as U+FFFD, or escaped in a refusal. The pack keeps it.

### `fit`
- A line counts as the timetable's even if it has no trips on the covered dates.
- A line or stop whose name looks like an option is given as in `--line=-X` or `--closed=-X`.
- One more date can make a pack smaller, if it has a route that earlier ones are parts of. So
  several dates may fit where the next one wouldn't. `fit` ends on one of them, which may not be the
  latest.
- If the dates that fit have no trips of their own, `fit` refuses, and gives those dates and any
  note on the next one. If even last night's buses don't fit, it gives their size instead.
- Two calls at one stop are both kept when all that was between them is closed. So with B closed,
  the loop A, B, A still runs from A to A, even within one minute.
- A short trip is named by its first call in the timetable, even if that stop is closed.
