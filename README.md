# percentiles

This library tells a Go monitoring daemon how slow a fleet's worst responses are, and whether the fleet met a latency target such as "99% within 250 ms", without storing every measurement.

Each server records its response times in a **summary**, which counts how many fell in each narrow range of times, called a bucket. At the end of each **period**, such as a minute, the server sends that summary as a few kilobytes, which are its **report**. A **collector** keeps the recent reports, and judges the target over a **window** of one or more periods. Your daemon supplies the clock, the network and the paging.

## Judge a fleet
You need Stet, Go 1.24 or later, and a C compiler. The first command proves and builds the library, which takes a few minutes. The last runs fleetwatch, a sample daemon with forty invented servers.

```sh
stet release percentiles.stet --lib c -o hosts/go/percentiles/lib
cd hosts/go
go run ./fleetwatch
```

Save this program as hosts/go/example.go, and run `go run example.go` in that folder.

```go
package main

import (
	"fmt"
	"log"
	"slices"
	"time"

	"fleetwide/percentiles"
)

func main() {
	// The collector is accurate to 1%, and keeps the last 60 periods.
	collector, err := percentiles.NewCollector(1, 60)
	check(err)
	defer collector.Close()

	// Open period 7 with its roster, which names the servers that owe it a report.
	check(collector.Open(7, []string{"web1", "web2", "web3"}))
	for name, each := range map[string]time.Duration{
		"web1": 12 * time.Millisecond,
		"web2": 900 * time.Millisecond,
		"web3": 15 * time.Millisecond,
	} {
		_, err := collector.Report(name, 7, reportOf(slices.Repeat([]time.Duration{each}, 100)))
		check(err)
	}

	window := percentiles.Window{First: 7, Last: 7}
	target := percentiles.Target{Percent: 99, Limit: 250 * time.Millisecond}
	verdict, err := collector.Check(window, target)
	check(err)
	fmt.Println("The target was", verdict)

	fleet, err := collector.Heard(window)
	check(err)
	defer fleet.Close()
	p99, err := fleet.Percentile(99)
	check(err)
	fmt.Println("The 99th percentile was about", p99.Time.Round(time.Millisecond))

	slowest, err := collector.Slowest(window, target.Limit)
	check(err)
	fmt.Println("The slowest server was", slowest[0].Name)
}

// reportOf does what each server would.
func reportOf(times []time.Duration) []byte {
	summary, err := percentiles.New(1)
	check(err)
	defer summary.Close()
	check(summary.Record(times))
	report, err := summary.Drain() // This also empties the summary for the next period.
	check(err)
	return report
}

func check(err error) {
	if err != nil {
		log.Fatal(err)
	}
}
```

It prints:

```text
The target was missed
The 99th percentile was about 902ms
The slowest server was web2
```

To use the library in your own daemon, copy the folder hosts/go/percentiles, with its lib/, into your module. `go doc -all ./percentiles` describes every call and its errors.

## Read the answers
`Check` gives one of four verdicts. If there were no responses at all, it gives `ErrEmpty` instead.

| Verdict | What it means |
|-|-|
| `Met` or `Missed` | The buckets prove it. |
| `TooClose` | The limit is in the same bucket as the percentile, so the summary can't tell. |
| `Incomplete` | A server on a roster hasn't reported. `Missing` lists who, and for which period. |

`Heard` returns a summary of the reports that have come, and `HeardFrom` does that for one server. `Slowest` says how many of each server's responses were surely over a limit, and how many possibly were.

Percentages are out of 100, so write 99.9 and not 0.999. A percentile is the shortest recorded time that at least that share of the times don't exceed. The error that you ask for may be from 0.01% to 100%.

Reports may come late, in any order or twice. If one gets `ErrNotOpenYet`, hand it in again once its period is open. If a server is switched off, `Retire` stops waiting for its reports from a given period on, and any that it has already sent still count.

Any number of goroutines may share a summary or a collector, and reports go in while long questions run.

## Limits, and what a daemon can do
The first five can leave responses out of a verdict or count the wrong ones, so they can turn missed into met.

| Limit | What to do |
|-|-|
| A report that `Retire` stopped waiting for is refused if it comes later, with `ErrNotOnRoster`. | Only retire a server once it's off and its last report has had time to come, or retire it from the period after its last. If a report does come, page someone, or merge it into a summary from `Heard` and judge that. |
| A server that restarts within a period has its second report refused, with `ErrConflict`. | Save the summary's `Bytes` on shutdown and `Merge` them on starting, so that there's one report. Treat `ErrConflict` as a sign that the period's verdict is partial. |
| One negative time gets its whole batch refused, with `ErrNegativeTime`. | Time responses with a monotonic clock. On that error, take out the negative times and record the rest again. |
| A summary, even one from `Heard`, can't tell that a server is missing or was merged twice. | Judge a fleet with the collector's `Check`. |
| A report's checksum catches accidents, and not forgery. | Check who sent each report before you hand it in. |
| After a period number that's far too high, every lower one is refused. | Check each number against the last before `Open`. To recover, make a new collector, open its periods, and hand in any reports that you still have. |
| A window is refused with `ErrNotKept` if any of its periods was skipped or has been forgotten. | Number the periods without gaps, and keep more of them than your longest window has. |
| Go's garbage collector doesn't see the library's memory, so it may free that too late. | Close every summary and collector, including the summaries from `Heard` and `HeardFrom`. |
| The library reads a batch or a report in place, where the race detector can't see it. | Don't change one until the call returns. |
| If the library runs out of memory, the call gives `ErrAborted`. | Make the call again, since it changed nothing. |
| More than 2^63 - 1 responses can't be added up, and give `ErrTooMany`. | Ask about a shorter window. |

A summary takes 30 KB of memory at 1%, and 3.3 MB at 0.01%, however much it holds. Merging a report takes at most 12.6 MB more, even if it's forged. A collector holds its reports' bytes and its rosters' names, and about 70 bytes more for each period and for each name on its roster. At 1%, a report of 25,000 responses is 2 to 3 KB, an hour of them from forty servers takes under 7 MB, and a verdict on that hour takes about 17 ms.

## What's proved
The core of the library is written in Stet, whose compiler proves the following for every input. The true percentile is the one that sorting all the times would give.

**Summaries** (summary.stet, wire.stet and proved.stet)
- Every percentile is within the error that you asked for.
- A target that's called met was met, and one that's called missed was missed. It's only too close to call if its limit is within twice the error of the true percentile.
- A target of 1% or less is refused, since it was surely meant as a fraction.
- Recording and merging count each time exactly once, and any order of them gives the same summary.
- A valid batch is always accepted, and so are the bytes of a summary of the same accuracy, unless there would be too many responses. A valid question is always answered, unless the summary is empty.
- A refused batch or merge changes nothing. A report is refused if a single byte of it was changed.

**Collectors** (collector.stet and the three proved_*.stet files)
- A new period is owed a report by exactly the names on its roster. Opening it forgets only the oldest period, and only if there's one too many.
- An intact report of the same accuracy is accepted if it's owed, unless a count would pass 2^63 - 1. It counts once, for its own server and period, however late or often it comes. A server's first report for a period stands.
- A window is incomplete exactly if `Missing` lists something, and that list is exactly what's owed. Otherwise its verdict is true of the reports that were accepted.
- `Heard` and `HeardFrom` summarize exactly the accepted reports. `Slowest` lists each server once, slowest first, and the number of its heard responses that were really over the limit is between its two counts.
- A retired server is never missing from that period or a later one, until it's on a new roster. Retiring it changes nothing else that's owed, and loses no accepted report. The same retirement is refused if it's sent again.
- An answer describes the collector as it was when the question began, whatever changes meanwhile. A valid question is answered unless it has too many responses to add up, asks for a verdict on none, or has a period forgotten before it's read.

No input makes the core panic or loop forever. It can run out of memory, but not while it's changing a summary or a collector.

The proofs trust Stet's compiler and standard library. Those that compare an answer with the sorted times cover up to 2^48 times. Two things are checked on every call and not proved: that a roster came out of its sort in order, and that the sizes and positions which the Go package passes are in range.

## What's only tested
**None of the Go code is proved.** `stet test --scripts` runs the tests, which check that:
- The Go package makes the core's calls in the right order, passes every number on exactly, and gives the right error for each refusal.
- Goroutines can share a summary or a collector, and neither questions nor reports hold the other up for long.
- Every valid roster is accepted, and a collector agrees with a simple model that keeps every time.
- No call leaks memory, even if it runs out, and memory stays within the sizes above.
- A report that was cut short or added to is refused.
- This build writes and reads the same bytes as the first one did.
- The example above prints what's shown, and fleetwatch pages when it should, even if reports are damaged, lost or repeated.

The speed above was measured by hand. NOTES.md has the rules in more detail, and AGENTS.md says where things are in the code.
