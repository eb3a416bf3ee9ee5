# Notes

## Open questions
- **What are the real format's bytes?** SPEC.md names what the format allows, but gives no layout
  and no sample. The layout here is our own, so try a pack on a real vehicle computer first.
- **What does the planning system export?** We assume a CSV with a row for each stop of each trip,
  and one time at each stop, in whole minutes.
- **How can we tell that an export is whole?** A CSV that's cut off between rows is accepted, with
  fewer trips or stops. So is one that's cut inside its last cell, if that's a name: H100 becomes
  H10. Requiring a final line break would catch the second, but would refuse some valid CSV. A
  count of rows from the planning system would catch the first.
- **Can the export give two trips one id?** We assume not. If it does, and they have the same day
  and line, and the second starts after the first ends, they're read as one long trip. A column
  with each stop's position in its trip would let us refuse that.
- **How much memory does a vehicle have?** `write` saves a pack of any size. With a figure, it could
  refuse one that won't fit.
- **Do vehicles need a trip's id?** We assume that they don't, since a repeating departure has
  nowhere to keep one. In a pack, a trip is its line, its service day, its stops and its minutes.

## Rules that must always hold
1. Every trip reads back with exactly its own stops and minutes.
2. No trip is lost, and no extra trip appears.
3. A trip after midnight stays on its original service day.
4. A stop where boarding is forbidden never inherits permission from a shared pattern.
5. `write` saves a pack only if the old reader finds the same departures at every stop in the
   factored file as in the old writer's. Otherwise the pack that was there is left alone.
6. A new pack is never larger than the old writer's.
7. A run that saves a pack prints no message to standard output, where the pack may be going.

## Other rules
- Two trips that are alike in every way are two buses, so both are kept.
- Nothing departs from a trip's last stop. Its minute and boarding rule are still kept and compared.
- A departure with no boarding is listed, and marked.
- A trip whose time goes from 23:58 to 00:03 is refused, since we don't guess which day is meant.
  One that starts at 00:30 runs in the first hour of its own service day.
- A trip is refused if it has only one stop, or if its rows name different days or lines.
- A timetable with no trips is refused, so that a failed export can't empty the vehicles' pack.
- Columns may be in any order, others are ignored, and the rows of different trips may be mixed.
- Names can't be blank, and are compared byte for byte, with their case and spaces.
- A stop's departures are listed by the day's name, and then by time.
- If the trips have nothing in common, the new pack is the same size as the old writer's.
- If sharing would make a pack larger, `write` saves the old writer's bytes. The only known case
  needs a trip with over two million stops.
- A pack replaces any file of that name, except the timetable that it's made from.
- A control character in a name is printed as U+FFFD, and kept as it is in the pack.
