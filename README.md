# stoppack

Writes small timetable packs for a transit authority's vehicle computers.
