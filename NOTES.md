# Notes

## Open questions
None.

## Rules that must always hold
1. Every trip reads back with exactly its own stops and minutes, apart from the stops that `fit` is
   told are closed.
2. No trip is lost, and no extra trip appears. For `fit`, that means every trip of the chosen lines
   for the days that it covers, including those still running from before, and no other. No trip or
   covered day is cut short to save room.
3. A trip after midnight stays on its original service day.
4. A stop where boarding is forbidden never inherits permission from a shared pattern.
5. `write` and `fit` save a pack only if the old reader finds the same departures at every stop in
   the factored file as in the old writer's. Otherwise the pack that was there is left alone.
6. A new pack is never larger than the old writer's.
7. A run that saves a pack prints no message to standard output, where the pack may be going.
8. A pack that `fit` saves is never over `--max-bytes`.
9. No trip in a saved pack calls at a closed stop.
10. Closing a stop changes no minute, service day or boarding rule at any other stop.
11. Saving a pack never destroys the contents of a file that isn't a pack.
12. A pack saved with `--from` has a trip whose service day is among the dates that it covers.
13. Raising `--max-bytes` never turns a saved pack into a refusal.

## Other rules
- Two trips that are alike in every way are two buses, so both are kept.
- Nothing departs from a trip's last stop. Its minute and boarding rule are still kept and compared.
- A departure with no boarding is listed, and marked.
- A trip whose time goes from 23:58 to 00:03 is refused, since we don't guess which day is meant.
  One that starts at 00:30 runs in the first hour of its own service day.
- A trip is refused if it has only one stop, or if its rows name different days or lines.
- A timetable with no trips is refused, so that a failed export can't empty the vehicles' pack.
- Columns may be in any order, others are ignored, and the rows of different trips may be mixed.
- Names can't be blank, and are compared byte for byte, with their case and spaces.
- A stop's departures are listed by the day's name, and then by time.
- If the trips have nothing in common, the new pack is the same size as the old writer's.
- If sharing would make a pack larger, `write` saves the old writer's bytes. The only known case
  needs a trip with over two million stops.
- A pack never replaces the timetable that it's made from, even one that begins with `BSTP`.
- /dev/stdout counts as the file that it's redirected to, so `>> jan.csv` is refused.
- A control character in a name is printed as U+FFFD, or escaped in a refusal. The pack keeps it.
- A pack from `fit` has the bytes that `write` would save for only its trips' rows.
- One more date can make a pack smaller, if it has a route that earlier ones are parts of. So
  several dates may fit where the next one wouldn't. `fit` ends on one of them, which may not be the
  latest.
- A line counts as the timetable's even if it has no trips on the covered dates.
- If the dates that fit have no trips of their own, `fit` refuses, and gives those dates and any
  note on the next one. If even last night's buses don't fit, it gives their size instead.
- A line or stop whose name looks like an option is given as in `--line=-X` or `--closed=-X`.
- Two calls at one stop are both kept when all that was between them is closed. So with B closed,
  the loop A, B, A still runs from A to A, even within one minute, where `write` would refuse the
  same two rows as a repeat. An existing pack may repeat a call too.
- A short trip is named by its first call in the timetable, even if that stop is closed.
