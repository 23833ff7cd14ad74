// What the memory tests share.

package memorytest

import (
	"encoding/binary"
	"errors"
	"fmt"
	"hash/crc32"
	"runtime"
	"slices"
	"testing"
	"time"

	"fleetwide/percentiles"
)

var usualTarget = percentiles.Target{Percent: 99, Limit: 250 * time.Millisecond}

func must[T any](value T, err error) T {
	if err != nil {
		panic(err)
	}
	return value
}

func errorIn[T any](_ T, err error) error { return err }

// closing closes the summary that a call returned, and passes on its error.
func closing(s *percentiles.Summary, err error) error {
	if err == nil {
		s.Close()
	}
	return err
}

// copyOf copies a value in one of the ways that `go vet` doesn't notice.
func copyOf[T any](value *T) *T {
	copied := *value
	return &copied
}

func expectError(t *testing.T, got, want error) {
	t.Helper()
	if !errors.Is(got, want) {
		t.Fatalf("got the error %v, want %v", got, want)
	}
}

func expectHeld(t *testing.T, when string, want int64) {
	t.Helper()
	if got := held(); got != want {
		t.Errorf("%s, the library held %d bytes, want %d", when, got, want)
	}
}

// collectDownTo collects garbage until the library holds no more than size, or it's plain that it won't.
func collectDownTo(size int64) {
	// Cleanups run in the background, some time after a collection.
	for deadline := time.Now().Add(20 * time.Second); held() > size && time.Now().Before(deadline); {
		runtime.GC()
		time.Sleep(time.Millisecond)
	}
}

// spread returns times from zero to the longest, each a step of 1/divisor above the last.
func spread(divisor time.Duration) (times []time.Duration) {
	for next := time.Duration(0); next >= 0; next += next/divisor + 1 {
		times = append(times, next)
	}
	return times
}

func summaryOf(t *testing.T, errorPercent float64, times []time.Duration) *percentiles.Summary {
	s := must(percentiles.New(errorPercent))
	t.Cleanup(s.Close)
	expectError(t, s.Record(times), nil)
	return s
}

// forged changes a message's contents and mends its checksum, so that it reaches the decoder.
func forged(message []byte, change func(contents []byte) []byte) []byte {
	contents := change(slices.Clone(message[:len(message)-4]))
	sum := crc32.Checksum(contents, crc32.MakeTable(crc32.Castagnoli))
	return binary.LittleEndian.AppendUint32(contents, sum)
}

// stateOf returns all that a caller can find out about a summary.
func stateOf(s *percentiles.Summary) string { return fmt.Sprint(s.Bytes()) }
