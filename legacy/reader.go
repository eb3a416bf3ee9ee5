package legacy

// A Pack is a file that has been opened. What the file shares stays shared in memory, except that
// visits has an entry for each leg of each group.
type Pack struct {
	stops  []string
	groups []group
	visits [][]visit // for each stop
}

type patternStop struct {
	stop     int
	canBoard bool
}

type group struct {
	day, line string
	route     []patternStop // part of a pattern
	legs      []uint16      // part of a profile
	series    []series
}

type series struct{ first, count, interval int }

// minutesTo returns how long the group's trips take to reach this position in their route.
func (g *group) minutesTo(position int) int {
	minutes := 0
	for _, leg := range g.legs[:position] {
		minutes += int(leg)
	}
	return minutes
}

func (g *group) starts() []int {
	var starts []int
	for _, s := range g.series {
		for i := range s.count {
			starts = append(starts, s.first+i*s.interval)
		}
	}
	return starts
}

// Trips returns every trip in full, in the file's order.
func (pack *Pack) Trips() []Trip {
	var trips []Trip
	for _, g := range pack.groups {
		for _, minute := range g.starts() {
			calls := make([]Call, len(g.route))
			for position, at := range g.route {
				if position > 0 {
					minute += int(g.legs[position-1])
				}
				calls[position] = Call{pack.stops[at.stop], uint16(minute), at.canBoard}
			}
			trips = append(trips, Trip{g.day, g.line, calls})
		}
	}
	return trips
}
