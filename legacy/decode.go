package legacy

import (
	"bytes"
	"encoding/binary"
	"errors"
	"fmt"
	"hash/crc32"
	"math"
	"unicode/utf8"
)

// Open checks a whole file, so that nothing that's asked of the Pack later can fail.
func Open(file []byte) (*Pack, error) {
	if !bytes.HasPrefix(file, []byte(header)) {
		return nil, errors.New("it isn't a timetable pack")
	}
	end := len(file) - crc32.Size
	if end < len(header) || crc32.ChecksumIEEE(file[:end]) != binary.LittleEndian.Uint32(file[end:]) {
		return nil, errors.New("its checksum is wrong")
	}

	in := &decoder{rest: file[len(header):end]}
	days, lines := in.names(), in.names()
	pack := &Pack{stops: in.names()}
	patterns := readList(in, func() []patternStop { return in.pattern(len(pack.stops)) })
	profiles := readList(in, in.profile)
	pack.groups = readList(in, func() group { return in.group(days, lines, patterns, profiles) })
	if len(in.rest) > 0 {
		in.fail("there are bytes after the last group")
	}
	if in.err != nil {
		return nil, in.err
	}

	pack.indexVisits()
	return pack, nil
}

// A decoder keeps its first error, and gives zeros and empty lists from then on.
type decoder struct {
	rest []byte
	err  error
}

func (in *decoder) fail(format string, values ...any) {
	if in.err == nil {
		in.err = fmt.Errorf(format, values...)
	}
	in.rest = nil
}

func (in *decoder) number(what string, low, high int) int {
	value, size := binary.Uvarint(in.rest)
	if size == 0 {
		in.fail("%s is missing", what)
		return 0
	}
	if size < 0 || value > math.MaxInt || int(value) < low || int(value) > high {
		in.fail("%s is out of range", what)
		return 0
	}
	in.rest = in.rest[size:]
	return int(value)
}

// Every item takes at least a byte, so a false size can't make us allocate more than the file fills.
func (in *decoder) listSize() int {
	size := in.number("a list's size", 0, math.MaxInt)
	if size > len(in.rest) {
		in.fail("a list is longer than the file")
		return 0
	}
	return size
}

func readList[T any](in *decoder, readItem func() T) []T {
	items := make([]T, in.listSize())
	for i := range items {
		items[i] = readItem()
	}
	return items
}

// readChoice reads an index, and returns that item.
func readChoice[T any](in *decoder, what string, items []T) (item T) {
	if index := in.number(what, 0, len(items)-1); in.err == nil {
		item = items[index]
	}
	return item
}

// readPart reads an index and an offset, and returns that part of a pattern or a profile.
func readPart[T any](in *decoder, what string, wholes [][]T, size int) []T {
	whole := readChoice(in, what, wholes)
	offset := in.number("a part of "+what, 0, len(whole)-size)
	if in.err != nil {
		return nil
	}
	return whole[offset : offset+size]
}

func (in *decoder) name() string {
	size := in.listSize()
	name := string(in.rest[:size])
	in.rest = in.rest[size:]
	if !utf8.ValidString(name) {
		in.fail("a name isn't UTF-8")
	}
	return name
}

func (in *decoder) names() []string {
	names := readList(in, in.name)
	for i := 1; i < len(names); i++ {
		if names[i-1] >= names[i] {
			in.fail("the names are out of order")
		}
	}
	return names
}

func (in *decoder) pattern(stopCount int) []patternStop {
	return readList(in, func() patternStop {
		code := in.number("a stop", 0, 2*stopCount-1)
		return patternStop{stop: code / 2, canBoard: code%2 == 0}
	})
}

func (in *decoder) profile() []uint16 {
	return readList(in, func() uint16 { return uint16(in.number("a running time", 0, lastMinute)) })
}

func (in *decoder) group(days, lines []string, patterns [][]patternStop, profiles [][]uint16) group {
	g := group{day: readChoice(in, "a day", days), line: readChoice(in, "a line", lines)}
	stopCount := in.number("a count of stops", 2, math.MaxInt)
	g.route = readPart(in, "a pattern", patterns, stopCount)
	g.legs = readPart(in, "a profile", profiles, stopCount-1)
	lastStart := lastMinute - g.minutesTo(len(g.legs))
	g.series = readList(in, func() series { return in.series(lastStart) })
	return g
}

func (in *decoder) series(lastStart int) series {
	s := series{first: in.number("a start", 0, lastStart)}
	s.count = in.number("a count of trips", 1, lastStart-s.first+1)
	if s.count > 1 {
		s.interval = in.number("an interval", 1, (lastStart-s.first)/(s.count-1))
	}
	return s
}
