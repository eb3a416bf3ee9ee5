package legacy

import "slices"

// A Departure is a trip leaving a stop. Nothing departs from a trip's last stop.
type Departure struct {
	Day         string
	Minute      uint16
	Line        string
	Destination string
	CanBoard    bool
}

// A visit is a position in a group's route, and how long its trips take to get there.
type visit struct {
	group             *group
	position, minutes int
}

// indexVisits lets Departures answer without looking at every group.
func (pack *Pack) indexVisits() {
	pack.visits = make([][]visit, len(pack.stops))
	for i := range pack.groups {
		g, minutes := &pack.groups[i], 0
		for position, leg := range g.legs {
			stop := g.route[position].stop
			pack.visits[stop] = append(pack.visits[stop], visit{g, position, minutes})
			minutes += int(leg)
		}
	}
}

// Stops returns the stops' names, in byte order.
func (pack *Pack) Stops() []string { return slices.Clone(pack.stops) }

// Departures returns all that leaves a stop, in the file's order.
func (pack *Pack) Departures(stop string) []Departure {
	index, found := slices.BinarySearch(pack.stops, stop)
	if !found {
		return nil
	}

	var departures []Departure
	for _, v := range pack.visits[index] {
		route := v.group.route
		for _, start := range v.group.starts() {
			departures = append(departures, Departure{
				Day:         v.group.day,
				Minute:      uint16(start + v.minutes),
				Line:        v.group.line,
				Destination: pack.stops[route[len(route)-1].stop],
				CanBoard:    route[v.position].canBoard,
			})
		}
	}
	return departures
}
