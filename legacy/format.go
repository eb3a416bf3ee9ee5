// Package legacy is the older writer of timetable packs, and the reader that the vehicles use.
// FORMAT.md describes the bytes.
package legacy

import "math"

const (
	header     = "BSTP\x01"
	lastMinute = math.MaxUint16
)

// A Trip is one run of a vehicle along a line.
type Trip struct {
	Day   string
	Line  string
	Calls []Call
}

// A Call is a trip's visit to a stop. Its minute counts from the start of the trip's service day.
type Call struct {
	Stop     string
	Minute   uint16
	CanBoard bool
}
