package legacy

import (
	"encoding/binary"
	"errors"
	"fmt"
	"hash/crc32"
	"maps"
	"slices"
)

// Write returns a pack that lists every trip separately, with a pattern, a profile and a group of
// its own.
func Write(trips []Trip) ([]byte, error) {
	days, lines, stops := nameTable{}, nameTable{}, nameTable{}
	for i, trip := range trips {
		if err := trip.check(); err != nil {
			return nil, fmt.Errorf("trip %d %w", i+1, err)
		}
		days.add(trip.Day)
		lines.add(trip.Line)
		for _, call := range trip.Calls {
			stops.add(call.Stop)
		}
	}

	out := encoder(header)
	out.names(days)
	out.names(lines)
	out.names(stops)

	out.numbers(len(trips))
	for _, trip := range trips {
		out.pattern(trip.Calls, stops)
	}

	out.numbers(len(trips))
	for _, trip := range trips {
		out.profile(trip.Calls)
	}

	out.numbers(len(trips))
	for i, trip := range trips {
		out.numbers(days[trip.Day], lines[trip.Line], len(trip.Calls))
		out.numbers(i, 0)                            // all of its own pattern
		out.numbers(i, 0)                            // all of its own profile
		out.numbers(1, int(trip.Calls[0].Minute), 1) // one series, of one trip
	}

	return binary.LittleEndian.AppendUint32(out, crc32.ChecksumIEEE(out)), nil
}

func (trip Trip) check() error {
	if len(trip.Calls) < 2 {
		return errors.New("has fewer than two stops")
	}
	for i := 1; i < len(trip.Calls); i++ {
		if trip.Calls[i].Minute < trip.Calls[i-1].Minute {
			return errors.New("goes back in time")
		}
	}
	return nil
}

// A nameTable has each name's index, once the table has been written.
type nameTable map[string]int

func (table nameTable) add(name string) { table[name] = 0 }

type encoder []byte

func (out *encoder) numbers(numbers ...int) {
	for _, number := range numbers {
		*out = binary.AppendUvarint(*out, uint64(number))
	}
}

func (out *encoder) names(table nameTable) {
	out.numbers(len(table))
	for index, name := range slices.Sorted(maps.Keys(table)) {
		table[name] = index
		out.numbers(len(name))
		*out = append(*out, name...)
	}
}

func (out *encoder) pattern(calls []Call, stops nameTable) {
	out.numbers(len(calls))
	for _, call := range calls {
		code := 2 * stops[call.Stop]
		if !call.CanBoard {
			code++
		}
		out.numbers(code)
	}
}

func (out *encoder) profile(calls []Call) {
	out.numbers(len(calls) - 1)
	for i := 1; i < len(calls); i++ {
		out.numbers(int(calls[i].Minute - calls[i-1].Minute))
	}
}
