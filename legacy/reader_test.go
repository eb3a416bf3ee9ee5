package legacy

import (
	"reflect"
	"slices"
	"testing"
)

// The parts of a pack, written by hand from FORMAT.md, which uses all that the old writer doesn't.
var (
	sampleNames    = []byte{1, 1, 'd', 1, 1, '7', 3, 1, 'A', 1, 'B', 1, 'C'}
	samplePatterns = []byte{1, 3, 0, 3, 4} // A, B with no boarding, C
	sampleProfiles = []byte{1, 3, 2, 5, 9}
	sampleGroups   = []byte{
		2,
		0, 0, 3, 0, 0, 0, 0, 1, 0x96, 0x0b, 2, 20, // the whole route, at 23:50 and 24:10
		0, 0, 2, 0, 1, 0, 2, 1, 60, 1, // from B on, at 01:00, in the profile's last leg
	}
)

func mustOpen(t *testing.T, file []byte) *Pack {
	t.Helper()
	pack, err := Open(file)
	if err != nil {
		t.Fatal(err)
	}
	return pack
}

func expectEqual(t *testing.T, got, want any) {
	t.Helper()
	if !reflect.DeepEqual(got, want) {
		t.Errorf("got %v, want %v", got, want)
	}
}

func TestWrittenTripsReadBack(t *testing.T) {
	trips := []Trip{
		{"la", "4N", []Call{{"Töölö", 1439, true}, {"Kamppi", 1439, false}, {"Töölö", 1445, true}}},
		{"ma", "4", []Call{{"Kamppi", 0, true}, {"Munkkiniemi", 65535, false}}},
	}
	file, err := Write(trips)
	expectEqual(t, err, nil)
	expectEqual(t, mustOpen(t, file).Trips(), trips)
}

func TestSharedPartsAreExpanded(t *testing.T) {
	pack := mustOpen(t, sealed(sampleNames, samplePatterns, sampleProfiles, sampleGroups))
	expectEqual(t, pack.Trips(), []Trip{
		{"d", "7", []Call{{"A", 1430, true}, {"B", 1432, false}, {"C", 1437, true}}},
		{"d", "7", []Call{{"A", 1450, true}, {"B", 1452, false}, {"C", 1457, true}}},
		{"d", "7", []Call{{"B", 60, false}, {"C", 69, true}}},
	})
}

func TestOpenRefusesWhatTheFormatForbids(t *testing.T) {
	withGroup := func(fields ...byte) []byte {
		return sealed(sampleNames, samplePatterns, sampleProfiles, []byte{1}, fields)
	}
	for want, file := range map[string][]byte{
		"it isn't a timetable pack":            []byte("BSTP\x02"),
		"its checksum is wrong":                append(withGroup(0, 0, 2, 0, 0, 0, 0, 0), 0),
		"a list is longer than the file":       sealed([]byte{0xff, 0xff, 0xff, 0x7f}),
		"a name isn't UTF-8":                   sealed([]byte{1, 1, 0xe4}),
		"the names are out of order":           sealed([]byte{2, 1, 'd', 1, 'd'}),
		"a stop is out of range":               sealed(sampleNames, []byte{1, 1, 6}),
		"a day is out of range":                withGroup(1),
		"a line is missing":                    withGroup(0),
		"a count of stops is out of range":     withGroup(0, 0, 1),
		"a part of a pattern is out of range":  withGroup(0, 0, 3, 0, 1),
		"a part of a profile is out of range":  withGroup(0, 0, 3, 0, 0, 0, 2),
		"a start is out of range":              withGroup(0, 0, 2, 0, 0, 0, 0, 1, 0xfe, 0xff, 3, 1),
		"a count of trips is out of range":     withGroup(0, 0, 2, 0, 0, 0, 0, 1, 60, 0),
		"an interval is out of range":          withGroup(0, 0, 2, 0, 0, 0, 0, 1, 0xfc, 0xff, 3, 2, 2),
		"there are bytes after the last group": withGroup(0, 0, 2, 0, 0, 0, 0, 1, 60, 1, 0),
	} {
		if _, err := Open(file); err == nil || err.Error() != want {
			t.Errorf("got %v, want %q", err, want)
		}
	}
}

func TestNoDamageCausesAPanic(t *testing.T) {
	body := slices.Concat(sampleNames, samplePatterns, sampleProfiles, sampleGroups)
	for at := range body {
		if _, err := Open(sealed(body[:at])); err == nil {
			t.Errorf("a pack that was cut after %d bytes was opened", at)
		}
		for value := range 256 {
			if pack, err := Open(sealed(body[:at], []byte{byte(value)}, body[at+1:])); err == nil {
				pack.Trips()
				pack.Departures("B")
			}
		}
	}
}

func TestDeparturesOfAStop(t *testing.T) {
	pack := mustOpen(t, sealed(sampleNames, samplePatterns, sampleProfiles, sampleGroups))
	expectEqual(t, pack.Stops(), []string{"A", "B", "C"})
	expectEqual(t, pack.Departures("A"), []Departure{
		{"d", 1430, "7", "C", true},
		{"d", 1450, "7", "C", true},
	})
	expectEqual(t, pack.Departures("B"), []Departure{
		{"d", 1432, "7", "C", false},
		{"d", 1452, "7", "C", false},
		{"d", 60, "7", "C", false},
	})
	expectEqual(t, len(pack.Departures("C")), 0)
	expectEqual(t, len(pack.Departures("nowhere")), 0)
}
