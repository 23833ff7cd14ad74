// Fleetwatch shows how a monitoring daemon uses the library. It invents a few minutes of traffic
// for forty servers, merges their summaries after each minute, and says when it would page someone.
package main

import (
	"errors"
	"fmt"
	"io"
	"log"
	"math"
	"math/rand/v2"
	"os"
	"time"

	"fleetwide/percentiles"
)

const errorPercent = 1

var target = percentiles.Target{Percent: 99, Limit: 250 * time.Millisecond}

// A minute describes the traffic to invent.
type minute struct {
	story    string
	requests int           // on each server
	median   time.Duration // on the healthy servers
	slow     int           // how many servers are ten times slower
	garbled  int           // how many servers' summaries the network damages
}

var minutes = []minute{
	{story: "a calm fleet", requests: 25_000, median: 40 * time.Millisecond},
	{story: "load creeps up", requests: 25_000, median: 61_900 * time.Microsecond},
	{story: "two slow servers", requests: 25_000, median: 40 * time.Millisecond, slow: 2},
	{story: "a bad link", requests: 25_000, median: 40 * time.Millisecond, garbled: 1},
	{story: "no traffic"},
}

func main() {
	if err := run(os.Stdout); err != nil {
		log.Fatal(err)
	}
}

func run(out io.Writer) error {
	servers := make([]*percentiles.Summary, 40)
	for i := range servers {
		server, err := percentiles.New(errorPercent)
		if err != nil {
			return err
		}
		defer server.Close()
		servers[i] = server
	}

	fmt.Fprintf(out, "Target: %v%% of responses within %v\n", target.Percent, target.Limit)
	random := rand.New(rand.NewPCG(1, 2))
	for _, now := range minutes {
		var messages [][]byte
		for i, server := range servers {
			if err := server.Record(now.traffic(random, i)); err != nil {
				return err
			}
			message, err := server.Drain()
			if err != nil {
				return err
			}
			if i < now.garbled {
				message[len(message)/2] ^= 1
			}
			messages = append(messages, message)
		}
		fmt.Fprintf(out, "\n%s\n", now.story)
		if err := report(out, messages); err != nil {
			return err
		}
	}
	return nil
}

func (m minute) traffic(random *rand.Rand, server int) []time.Duration {
	median := float64(m.median)
	if server < m.slow {
		median *= 10
	}
	times := make([]time.Duration, m.requests)
	for i := range times {
		times[i] = time.Duration(median * math.Exp(0.6*random.NormFloat64()))
	}
	return times
}

// report merges one message from each server, and judges the fleet. Each server has its own place in
// messages, which is nil if nothing came, so none can be overlooked or counted twice.
func report(out io.Writer, messages [][]byte) error {
	fleet, err := percentiles.New(errorPercent)
	if err != nil {
		return err
	}
	defer fleet.Close()

	heard := 0
	for server, message := range messages {
		if err := fleet.Merge(message); err != nil {
			fmt.Fprintf(out, "  left out server %d: %v\n", server, err)
			continue
		}
		heard++
	}
	// A verdict only covers what was merged, and a server that's left out may be the slow one.
	if heard < len(messages) {
		fmt.Fprintf(out, "  PAGE: can't judge the fleet from %d of %d servers\n", heard, len(messages))
		return nil
	}

	verdict, err := fleet.Check(target)
	if errors.Is(err, percentiles.ErrEmpty) {
		fmt.Fprintln(out, "  PAGE: no server reported a response")
		return nil
	} else if err != nil {
		return err
	}
	estimate, err := fleet.Percentile(target.Percent)
	if err != nil {
		return err
	}

	fmt.Fprintf(out, "  %v: p%v is %s (%s to %s)\n", verdict,
		target.Percent, short(estimate.Time), short(estimate.AtLeast), short(estimate.AtMost))
	if verdict == percentiles.Missed {
		fmt.Fprintln(out, "  PAGE: the fleet is too slow")
	}
	return nil
}

func short(d time.Duration) string { return d.Round(100 * time.Microsecond).String() }
