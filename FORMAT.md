# The pack format

A *number* is an unsigned LEB128 varint. A *list* is a number, and then that many items. Indexes
and offsets count from 0. A file has these parts, in order:

| Part | Contents |
|-|-|
| header | The letters `BSTP`, and the version byte 1 |
| days | A list of names of service days |
| lines | A list of names of lines |
| stops | A list of names of stops |
| patterns | A list of stop patterns |
| profiles | A list of running time profiles |
| groups | A list of groups of trips |
| checksum | The CRC-32 (as in gzip) of all the bytes before it, in 4 bytes, lowest first |

A **name** is a list of UTF-8 bytes. Each list of names is in byte order, with no repeats.

A **pattern** is a list with a number for each stop along a route: twice the stop's index, plus 1
if boarding is forbidden there.

A **profile** is a list with a number for each leg: the minutes from one stop to the next.

A **group** stands for trips that differ only in when they start. It has these fields:

| Field | Meaning |
|-|-|
| day, line | Indexes of names |
| stop count | How many stops each trip has, which is at least 2 |
| pattern, offset | The trips call at `stop count` stops of this pattern, from the offset on |
| profile, offset | They take the times of `stop count - 1` legs of this profile, from the offset on |
| series | A list of series |

A group that uses less than its whole pattern is a *partial route*.

A **series** is the minute when its first trip starts, and a count of trips, which is at least 1.
If it's more than 1, the minutes from one start to the next follow, which are at least 1.

Minutes count from the midnight that begins the service day, and don't start again at the next
one: 1,450 is 24:10. A vehicle keeps a minute in 16 bits, so no trip may run past 65,535.
