package percentiles

import (
	"bytes"
	"slices"
	"testing"
	"time"
)

func TestTenMillionTimesMakeASmallSummary(t *testing.T) {
	s := summaryOf(t, 1, traffic(7, 10_000_000)...)
	if size := len(must(s.Bytes())); size > 8000 {
		t.Errorf("it took %d bytes", size)
	}
}

func TestTheLargestSummaryTravels(t *testing.T) {
	// Steps of a 20,000th are narrower than any bucket, so this fills them all. It ends by overflowing.
	var times []time.Duration
	for next := time.Duration(0); next >= 0; next += next/20_000 + 1 {
		times = append(times, next)
	}
	server, fleet := summaryOf(t, 0.01, times...), summaryOf(t, 0.01)
	data := must(server.Bytes())
	t.Logf("%d bytes", len(data))
	expectError(t, fleet.Merge(data), nil)
	expectSame(t, fleet, server)
}

func TestAForgedLengthTakesNoMemory(t *testing.T) {
	s := summaryOf(t, 1, 5)
	data := must(s.Bytes())
	const listOfOne, listWithSixByteLength = 0xa1, 0xbd
	at := bytes.IndexByte(data, listOfOne)
	forged := slices.Concat(data[:at], []byte{listWithSixByteLength, 0, 0, 0, 0, 0, 1}, data[at+1:len(data)-4])
	expectError(t, s.Merge(withChecksum(forged)), ErrDamaged)
}

// The library's edits need no memory and can't panic, so only a fault in it could abort one.
func TestAnAbortOnlyClosesASummaryThatWasChanging(t *testing.T) {
	abort := func(*handle) status { return 1 }
	s := summaryOf(t, 1, 5)
	expectError(t, s.read(abort), ErrAborted)
	expectError(t, errorIn(s.Count()), nil)
	expectError(t, s.edit(abort), ErrAborted)
	expectError(t, errorIn(s.Count()), ErrClosed)
}
