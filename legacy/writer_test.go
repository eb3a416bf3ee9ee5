package legacy

import (
	"bytes"
	"encoding/binary"
	"hash/crc32"
	"slices"
	"testing"
)

// sealed puts the header before the parts of a pack, and the checksum after them.
func sealed(parts ...[]byte) []byte {
	file := append([]byte("BSTP\x01"), slices.Concat(parts...)...)
	return binary.LittleEndian.AppendUint32(file, crc32.ChecksumIEEE(file))
}

func TestWriteListsEveryTripSeparately(t *testing.T) {
	got, err := Write([]Trip{
		{"d", "7", []Call{{"B", 10, true}, {"A", 13, false}}},
		{"d", "7", []Call{{"B", 1450, true}, {"A", 1453, false}}},
	})
	want := sealed(
		[]byte{1, 1, 'd', 1, 1, '7', 2, 1, 'A', 1, 'B'},
		[]byte{2, 2, 2, 1, 2, 2, 1},
		[]byte{2, 1, 3, 1, 3},
		[]byte{2},
		[]byte{0, 0, 2, 0, 0, 0, 0, 1, 10, 1},
		[]byte{0, 0, 2, 1, 0, 1, 0, 1, 0xaa, 0x0b, 1},
	)
	if err != nil || !bytes.Equal(got, want) {
		t.Errorf("got %v, %v, want %v", got, err, want)
	}
}

func TestWriteRefusesImpossibleTrips(t *testing.T) {
	for want, calls := range map[string][]Call{
		"trip 1 has fewer than two stops": {{"A", 10, true}},
		"trip 1 goes back in time":        {{"A", 1439, true}, {"B", 2, true}},
	} {
		if _, err := Write([]Trip{{"d", "7", calls}}); err == nil || err.Error() != want {
			t.Errorf("got %v, want %q", err, want)
		}
	}
}
