// Fleetwatch shows how a monitoring daemon uses the library. It invents a few minutes of traffic
// for forty servers, collects their reports after each minute, and says when it would page someone.
package main

import (
	"errors"
	"fmt"
	"io"
	"log"
	"math"
	"math/rand/v2"
	"os"
	"strings"
	"time"

	"fleetwide/percentiles"
)

const (
	errorPercent = 1
	minutesKept  = 5
)

var target = percentiles.Target{Percent: 99, Limit: 250 * time.Millisecond}

// A minute describes the traffic to invent.
type minute struct {
	story    string
	requests int           // on each server
	median   time.Duration // on the healthy servers
	slow     int           // how many servers are ten times slower
	garbled  int           // how many servers' summaries the network damages
	retried  int           // how many servers send their summaries twice
	late     int           // how many servers' summaries only come once the next minute has begun
	gone     int           // how many servers the operator switches off before they report
}

var minutes = []minute{
	{story: "a calm fleet, and a retry", requests: 25_000, median: 40 * time.Millisecond, retried: 1},
	{story: "load creeps up", requests: 25_000, median: 61_900 * time.Microsecond},
	{story: "two slow servers, one of them late", requests: 25_000, median: 40 * time.Millisecond, slow: 2, late: 1},
	{story: "a bad link", requests: 25_000, median: 40 * time.Millisecond, garbled: 1},
	{story: "no traffic"},
	{story: "a server is switched off", requests: 25_000, median: 40 * time.Millisecond, gone: 1},
	{story: "a smaller fleet", requests: 25_000, median: 40 * time.Millisecond},
}

func main() {
	collector, err := percentiles.NewCollector(errorPercent, minutesKept)
	if err != nil {
		log.Fatal(err)
	}
	defer collector.Close()
	if err := run(os.Stdout, collector); err != nil {
		log.Fatal(err)
	}
}

// A message is what the network carries. The daemon has to check that it's really from that server.
type message struct {
	server string
	period int64
	data   []byte
}

func run(out io.Writer, collector *percentiles.Collector) error {
	roster := make([]string, 40)
	servers := make([]*percentiles.Summary, len(roster))
	for i := range servers {
		server, err := percentiles.New(errorPercent)
		if err != nil {
			return err
		}
		defer server.Close()
		roster[i], servers[i] = fmt.Sprintf("web%02d", i), server
	}

	fmt.Fprintf(out, "Target: %v%% of responses within %v\n", target.Percent, target.Limit)
	random := rand.New(rand.NewPCG(1, 2))
	var period int64
	var delayed []message
	for _, now := range minutes {
		period++
		if err := collector.Open(period, roster); err != nil {
			return err
		}
		if err := receiveLate(out, collector, delayed); err != nil {
			return err
		}
		delayed = nil

		fmt.Fprintf(out, "\nminute %d: %s\n", period, now.story)
		running := len(roster) - now.gone
		for i, server := range servers[:running] {
			if err := server.Record(now.traffic(random, i)); err != nil {
				return err
			}
			data, err := server.Drain()
			if err != nil {
				return err
			}
			if i < now.garbled {
				data[len(data)/2] ^= 1
			}
			sent := message{roster[i], period, data}
			if i < now.late {
				delayed = append(delayed, sent)
				continue
			}
			receive(out, collector, sent)
			if i < now.retried {
				receive(out, collector, sent)
			}
		}
		if err := judge(out, collector, percentiles.Window{First: period, Last: period}); err != nil {
			return err
		}
		if err := retire(out, collector, roster[running:], period); err != nil {
			return err
		}
		roster = roster[:running]
	}

	fmt.Fprintf(out, "\nthe last %d minutes\n", minutesKept)
	return judge(out, collector, percentiles.Window{First: period - minutesKept + 1, Last: period})
}

func (m minute) traffic(random *rand.Rand, server int) []time.Duration {
	median := float64(m.median)
	if server < m.slow {
		median *= 10
	}
	times := make([]time.Duration, m.requests)
	for i := range times {
		times[i] = time.Duration(median * math.Exp(0.6*random.NormFloat64()))
	}
	return times
}

// receive hands in a message. One that's refused changes nothing, so an unheard server stays missing.
func receive(out io.Writer, collector *percentiles.Collector, m message) {
	isRepeat, err := collector.Report(m.server, m.period, m.data)
	if err != nil {
		fmt.Fprintf(out, "  refused %s's report: %v\n", m.server, err)
	} else if isRepeat {
		fmt.Fprintf(out, "  %s's report came again, and counts once\n", m.server)
	}
}

// receiveLate hands in messages for minutes that have been judged, and judges those again.
func receiveLate(out io.Writer, collector *percentiles.Collector, late []message) error {
	for _, m := range late {
		fmt.Fprintf(out, "\nminute %d again: %s's report came late\n", m.period, m.server)
		receive(out, collector, m)
		if err := judge(out, collector, percentiles.Window{First: m.period, Last: m.period}); err != nil {
			return err
		}
	}
	return nil
}

// retire stops waiting for servers that the operator switched off, and judges their minute again.
// Silence alone is no reason to retire one, since it may be an outage.
func retire(out io.Writer, collector *percentiles.Collector, gone []string, period int64) error {
	for _, server := range gone {
		writtenOff, err := collector.Retire(server, period)
		if err != nil {
			return err
		}
		fmt.Fprintf(out, "\nminute %d again: %s is retired (reports written off: %d)\n", period, server, writtenOff)
		if err := judge(out, collector, percentiles.Window{First: period, Last: period}); err != nil {
			return err
		}
	}
	return nil
}

// judge says whether the fleet met its target in a window, and pages if it didn't or can't be judged.
func judge(out io.Writer, collector *percentiles.Collector, window percentiles.Window) error {
	verdict, err := collector.Check(window, target)
	if errors.Is(err, percentiles.ErrEmpty) {
		fmt.Fprintln(out, "  PAGE: no server reported a response")
		return nil
	} else if err != nil {
		return err
	}
	if verdict == percentiles.Incomplete {
		return pageMissing(out, collector, window)
	}

	heard, err := collector.Heard(window)
	if err != nil {
		return err
	}
	defer heard.Close()
	estimate, err := heard.Percentile(target.Percent)
	if err != nil {
		return err
	}
	fmt.Fprintf(out, "  %v: p%v is %s (%s to %s)\n", verdict,
		target.Percent, short(estimate.Time), short(estimate.AtLeast), short(estimate.AtMost))
	if verdict == percentiles.Missed {
		return pageSlowest(out, collector, window)
	}
	return nil
}

func pageMissing(out io.Writer, collector *percentiles.Collector, window percentiles.Window) error {
	missing, err := collector.Missing(window)
	if err != nil {
		return err
	}
	var names []string
	for _, owed := range missing {
		names = append(names, fmt.Sprintf("%s in minute %d", owed.Name, owed.Period))
	}
	fmt.Fprintf(out, "  PAGE: %v, with no report from %s\n", percentiles.Incomplete, strings.Join(names, ", "))
	return nil
}

func pageSlowest(out io.Writer, collector *percentiles.Collector, window percentiles.Window) error {
	fmt.Fprintln(out, "  PAGE: the fleet is too slow")
	tallies, err := collector.Slowest(window, target.Limit)
	if err != nil {
		return err
	}
	for _, tally := range tallies[:min(3, len(tallies))] {
		fmt.Fprintf(out, "    %s: %d to %d of %d responses took over %v\n",
			tally.Name, tally.SurelyOver, tally.PossiblyOver, tally.Heard, target.Limit)
	}
	return nil
}

func short(d time.Duration) string { return d.Round(100 * time.Microsecond).String() }
