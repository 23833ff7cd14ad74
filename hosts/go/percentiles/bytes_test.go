// Sending a summary as bytes, and merging it.

package percentiles

import (
	"bytes"
	"encoding/hex"
	"errors"
	"math"
	"math/rand/v2"
	"slices"
	"testing"
	"time"
)

func TestFortyServersMergeInAnyOrder(t *testing.T) {
	var parts [][]byte
	inOnePlace := summaryOf(t, 1)
	for server := range 40 {
		times := traffic(uint64(server), server*500) // The first has no traffic.
		parts = append(parts, must(summaryOf(t, 1, times...).Bytes()))
		expectError(t, inOnePlace.Record(times), nil)
	}
	random := rand.New(rand.NewPCG(3, 0))
	for range 10 {
		fleet := summaryOf(t, 1)
		for _, server := range random.Perm(len(parts)) {
			expectError(t, fleet.Merge(parts[server]), nil)
		}
		expectSame(t, fleet, inOnePlace)
	}
}

// This is one case of tests/other_builds.tests, through the optimized library that a daemon links.
func TestTheFirstBuildsMessageIsStillSentAndUnderstood(t *testing.T) {
	message := must(hex.DecodeString("5254503182e096abed06a8024f7c45e4000118610119a70301199b0403191a050119950501198a0601197f0e01b9a56c39"))
	server := summaryOf(t, 1, 12*ms, 0, 180*ms, 850_000, 12*ms, 47_300_000, 12_050_000, 2500*ms, 97, math.MaxInt64)
	if got := must(server.Drain()); !bytes.Equal(got, message) {
		t.Errorf("it sent %x", got)
	}

	fleet := summaryOf(t, 1)
	expectError(t, fleet.Merge(message), nil)
	want := Estimate{Time: 179_306_495, AtLeast: 178_257_920, AtMost: 180_355_071}
	if got := must(fleet.Percentile(80)); got != want {
		t.Errorf("percentile 80 is %+v, want %+v", got, want)
	}
}

func TestErrorsThatLeadToTheSameBucketsMerge(t *testing.T) {
	fleet := summaryOf(t, 1)
	expectError(t, fleet.Merge(must(summaryOf(t, 1.5, time.Second).Bytes())), nil)
	expectError(t, fleet.Merge(must(summaryOf(t, 1.5625, time.Second).Bytes())), ErrDifferentAccuracy)
	expectSame(t, fleet, summaryOf(t, 1, time.Second))
}

func TestARefusedSummaryChangesNothing(t *testing.T) {
	fleet := summaryOf(t, 1, 5)
	data := must(summaryOf(t, 1, traffic(4, 200)...).Bytes())
	for bit := range len(data) * 8 {
		flipped := slices.Clone(data)
		flipped[bit/8] ^= 1 << (bit % 8)
		expectError(t, fleet.Merge(flipped), ErrDamaged)
		expectError(t, fleet.Merge(data[:bit/8]), ErrDamaged)
	}
	expectError(t, fleet.Merge(nil), ErrDamaged)
	expectError(t, fleet.Merge(withChecksum([]byte("RTP2"))), ErrUnknownFormat)
	expectError(t, fleet.Merge(must(summaryOf(t, 5, 5).Bytes())), ErrDifferentAccuracy)
	expectSame(t, fleet, summaryOf(t, 1, 5))
}

func TestTheCountCannotOverflow(t *testing.T) {
	s := summaryOf(t, 1, time.Second)
	for range 62 {
		expectError(t, s.Merge(must(s.Bytes())), nil)
	}
	expectError(t, s.Merge(must(s.Bytes())), ErrTooMany)
	if count := must(s.Count()); count != 1<<62 {
		t.Errorf("the count is %d", count)
	}
}

func TestAForgedLengthTakesNoMemory(t *testing.T) {
	s := summaryOf(t, 1, 5)
	data := must(s.Bytes())
	const listOfOne, listWithSixByteLength = 0xa1, 0xbd
	at := bytes.IndexByte(data, listOfOne)
	forged := slices.Concat(data[:at], []byte{listWithSixByteLength, 0, 0, 0, 0, 0, 1}, data[at+1:len(data)-4])
	expectError(t, s.Merge(withChecksum(forged)), ErrDamaged)
}

// This gives each input a good checksum, so that it reaches the decoder.
func FuzzMerge(f *testing.F) {
	data := must(summaryOf(f, 1, traffic(6, 20)...).Bytes())
	f.Add(data[:len(data)-4])
	f.Fuzz(func(t *testing.T, contents []byte) {
		s := summaryOf(t, 1, 5)
		err := s.Merge(withChecksum(contents))
		if errors.Is(err, ErrAborted) {
			t.Fatal(err)
		}
		if err != nil {
			expectSame(t, s, summaryOf(t, 1, 5))
		}
		must(s.Percentile(100))
	})
}
