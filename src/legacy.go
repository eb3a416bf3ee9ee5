// The Go side of legacy.stet, which only converts between its types and the old package's.
package main

import "stoppack/legacy"

type Reader struct{ pack *legacy.Pack }

func Write(trips []Trip) []byte {
	file, err := legacy.Write(convert(trips, toLegacy))
	if err != nil {
		// The type Trip in timetable.stet rules out all that the old writer refuses.
		panic(err)
	}
	return file
}

func ReaderOpen(file []byte) (*Reader, error) {
	pack, err := legacy.Open(file)
	if err != nil {
		return nil, err
	}
	return &Reader{pack}, nil
}

func (r *Reader) Stops() []string { return r.pack.Stops() }

func (r *Reader) Departures(stop string) []Departure {
	return convert(r.pack.Departures(stop), func(d legacy.Departure) Departure { return Departure(d) })
}

func (r *Reader) Trips() []Trip { return convert(r.pack.Trips(), fromLegacy) }

func toLegacy(trip Trip) legacy.Trip {
	calls := convert(trip.Calls, func(call Call) legacy.Call { return legacy.Call(call) })
	return legacy.Trip{Day: trip.Day, Line: trip.Line, Calls: calls}
}

func fromLegacy(trip legacy.Trip) Trip {
	calls := convert(trip.Calls, func(call legacy.Call) Call { return Call(call) })
	return Trip{Day: trip.Day, Line: trip.Line, Calls: calls}
}

func convert[From, To any](items []From, convertItem func(From) To) []To {
	converted := make([]To, len(items))
	for i, item := range items {
		converted[i] = convertItem(item)
	}
	return converted
}
