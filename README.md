# percentiles

A library for a Go monitoring daemon. It folds response times into small summaries, merges those across a fleet, estimates percentiles within a relative error that you choose, and says whether a latency target was met, missed or too close to call. Its collector does that for the last few periods, and says which servers are missing and which are slow. The daemon keeps the clock, the network and the paging.

## Build and run
It needs Stet, Go 1.24 or later, and a C compiler.

```sh
stet release percentiles.stet --lib c -o hosts/go/percentiles/lib
cd hosts/go
go run ./fleetwatch    # a small caller, with forty invented servers
go test ./...
```

To use it in your daemon, copy the folder hosts/go/percentiles, with its lib/, into your module.

```go
package main

import (
	"fmt"
	"log"
	"time"

	"fleetwide/percentiles"
)

func main() {
	// On each server:
	server, err := percentiles.New(1) // within 1%
	check(err)
	defer server.Close()
	check(server.Record([]time.Duration{12 * time.Millisecond, 180 * time.Millisecond}))
	message, err := server.Drain() // returns its bytes, and starts a new period
	check(err)

	// On the collector:
	collector, err := percentiles.NewCollector(1, 60) // keeps 60 periods
	check(err)
	defer collector.Close()
	check(collector.Open(7, []string{"web1", "web2"})) // the servers that owe period 7 a report
	_, err = collector.Report("web1", 7, message)
	check(err)

	window := percentiles.Window{First: 7, Last: 7}
	verdict, err := collector.Check(window, percentiles.Target{Percent: 99, Limit: 250 * time.Millisecond})
	check(err)
	missing, err := collector.Missing(window)
	check(err)
	heard, err := collector.Heard(window)
	check(err)
	defer heard.Close()
	p99, err := heard.Percentile(99)
	check(err)
	fmt.Println(verdict, missing, p99.Time) // incomplete [{7 web2}] 179.306495ms
}

func check(err error) {
	if err != nil {
		log.Fatal(err)
	}
}
```

## What to know
- **Percentages are out of 100,** with up to six decimal places. Write 99.9 and not 0.999. A target of 1% or less gives `ErrBadPercent`, but a percentile may be from 0 to 100. The error may be from 0.01 to 100.
- **A percentile is the nearest rank:** the shortest recorded time that at least that share of the times don't exceed. A response that takes exactly a target's limit is within it.
- **Zero and extreme times** are counted like any other, up to the longest `time.Duration`, and zero comes back exactly. A negative time gets its whole batch refused.
- **An empty summary** gives `ErrEmpty`, and never `Met`.
- **Damaged bytes** give `ErrDamaged`. The checksum catches accidents and not forgery. The format is in wire.stet.
- **A summary's verdict covers what was merged.** `Merge` can't tell that a server is missing, or that a message came twice, so judge a fleet with a collector. That goes for a summary from `Heard` too.
- **Goroutines** may share a summary. A copy of a `Summary` is another name for the same one, so closing either closes both. Don't change a batch or a message until the call that has it returns, since the library reads it in place, and the race detector can't see that.
- **Close each summary.** One that's dropped unclosed is freed after a garbage collection, but Go doesn't see its size, so a daemon that makes little other garbage can run out of memory first.
- **Running out of memory** in the library gives `ErrAborted`. That call changes nothing and leaks nothing, so it can be made again. Recording and judging a summary need no memory.

A summary takes 30 KB of memory at 1%, and 3.3 MB at 0.01%, however much it holds. Merging a message takes at most 12.6 MB more, even if it's forged. At 1%, a server's 25,000 invented times travel as about 2 KB, recording takes about 2 ns a time in batches of 1,000, and merging and judging forty servers takes about 0.2 ms.

## The collector
- **`Open`** starts a period, with a number above any opened before, and a roster of one or more distinct, nonempty names, which are compared by their bytes. Opening one period too many forgets the oldest.
- **`Report`** takes a server's bytes for a period, however late and in any order. The same bytes again are a repeat, and change nothing. It refuses these, in this order: `ErrNotOpenYet` if the period's number could still be opened, `ErrNotKept`, `ErrNotOnRoster`, bytes that an empty summary's `Merge` would refuse, and `ErrConflict` for different bytes from a server that was already heard. Keep a report that's early, and hand it in again after `Open`. The collector can't tell who really sent the bytes, so check that first.
- **`Retire`** takes a server that was switched off out of the roster of a period, and of each later one that's kept, and returns how many missing reports it wrote off. The server still owes any earlier ones, and may come back on a new period's roster. **If it has already reported for one of those periods, it stays on that roster, and its report still counts.** `Retire` refuses these, in this order: `ErrNotKept`, `ErrNotOnRoster` for a name that's not on the first period's roster or for a repeat of a retirement that succeeded, and `ErrBadRoster` if a period would be left with no names. So it's safe to send a successful one again. It needs no memory.
- **A `Window`** runs from a first period to a last, inclusive. It's refused if it runs backwards, or if any number in it isn't kept, so number the periods without gaps if windows are to span them.

| Ask a window | For |
|-|-|
| `Check` | `Incomplete` if any report is missing, and otherwise what its summary would say |
| `Missing` | Each period and name that's still owed |
| `Heard`, `HeardFrom` | A new summary for everyone or for one name, even with reports missing. Close it |
| `Slowest` | Each name with its responses heard, and how many are surely and possibly over a limit, slowest first |

A question that would add up more than 2^63 - 1 responses gives `ErrTooMany`. What's said above about goroutines, copies, closing and running out of memory goes for a collector too, except that its questions need memory while they run: a summary's worth (twice that for `Heard` and `HeardFrom`), a merge's, and room for any list that they return.

A collector holds its reports' bytes, its rosters' names, and about 70 bytes more for each name and each period. A retired name is freed at once, and its 70 bytes when the period is forgotten. Sixty periods of forty 2.7 KB reports take 6.7 MB, and a verdict on them all takes about 17 ms.

### Questions and changes at once
Each answer is true of the collector at one moment during its call, so a report that comes while a question runs is left for the next one.

A question reads its window in turns, oldest period first. A turn is about a millisecond, or one period's reports or one pass over the window's rosters if that takes longer. `Open`, `Report`, `Retire` and `Close` only wait for the turns that are under way, and a run of changes gets about a fifth of the time, however many goroutines are asking. With three judging a day of forty servers at 0.1% without a pause, a new period's reports go in within about 20 ms.

A question keeps nothing alive. One that's running gives `ErrClosed` if the collector is closed, and `ErrNotKept` if a period is forgotten before it has been read, which takes at least two calls of `Open` during it.

### Limits, and what a daemon can do
The first three leave responses out of a verdict, so they can turn missed into met.

| Limit | What to do |
|-|-|
| A report that `Retire` wrote off is refused if it comes later, with `ErrNotOnRoster`. | Only retire a server once it's off and its last report has had time to come, or retire it from the period after its last. If one does come, page someone, or merge it into a summary from `Heard` and judge that. |
| A server that restarts within a period has its second report refused, with `ErrConflict`, and the verdict leaves it out. | Send one report for each period: save the summary's `Bytes` on shutdown, and `Merge` them on starting. Treat `ErrConflict` as a sign that the period's verdict is partial. |
| One negative time gets its batch refused, with `ErrNegativeTime`, and the verdict leaves that batch out. | Time responses with a monotonic clock. On that error, take out the negative times and record the rest again. |
| After a period number that's far too high, every lower one is refused, and the only way back is a new collector. | Check each number against the last before `Open`. To recover, make a new collector, open its periods, and hand in any reports that you still have. |

## What's proved
These hold for every input to the Stet library. The Go package that calls it is only tested.

A summary counts times in *buckets*, each of which is a narrow range of times. The *true* percentile is the one that sorting all the times would give.

**Summaries** (proved.stet, percentiles.stet and wire.stet)
- Every percentile is within the error that you asked for. Both it and the true one are from `AtLeast` to `AtMost`, which are at most twice the error apart.
- A target that's called met was met, and one that's called missed was missed. It's only too close to call if the limit is in the same bucket as the true percentile, and so within twice the error of it.
- A target of 1% or less is refused, so none is ever met if 99 responses in 100 were over its limit.
- Recording a batch, or merging a summary's bytes, counts each of its times exactly once. Clearing a summary forgets them all.
- Summaries of the same times at the same accuracy are identical, whatever order of records and merges made them.
- A valid error or batch is always accepted, and so are bytes from a summary of the same accuracy, unless the count would pass 2^63 - 1. A valid question is always answered, unless the summary is empty.
- A summary has the coarsest buckets that keep it within its error.
- A refused batch or summary changes nothing. Bytes are refused if any one of them was changed, or if they have another format's tag.

**A collector's periods and reports** (collector.stet and proved_retiring.stet)
- A new period is owed a report by exactly the names on its roster. Only the oldest period is forgotten, and only when there's one too many. A number that doesn't rise and a bad roster are refused, and change nothing. That every good roster is accepted is only tested.
- An intact report of the same accuracy is always accepted if it's owed, unless it has more than 2^63 - 1 responses, or the collector has already accepted that many reports. It counts only for its own server and period.
- A report is refused as not open yet exactly if its period's number could still be opened.
- A server's first report for a period stands, and only the same bytes are a repeat. A report's faults are checked in the order above, though which error bad bytes get is only tested.
- A retirement takes a name off just those rosters, from its period on, where its report is missing, and returns how many they were. It's refused for exactly the reasons above, with those errors and in that order, and then changes nothing.
- Once a server is retired, it's never missing from that period or a later one, until a period is opened with its name. Retiring it never changes what another server owes, or what it owes for earlier periods.
- Once a retirement has succeeded, the same one is always refused and changes nothing, whatever periods, reports and retirements have come since.

**A collector's answers** (collector.stet, proved_questions.stet and proved_windows.stet)
- These hold of the collector as it was when the question began, whatever periods, reports and retirements come between its turns.
- A window's times, for everyone or for one name, are those of each accepted report once, whenever the reports came. Repeats, refusals, retirements and new periods don't change them while the window is kept. `Heard` and `HeardFrom` give the summary of those times.
- `Missing` lists exactly what's owed, by period and then name. A window is incomplete exactly if something is on that list.
- A window with nothing missing gets its summary's verdict, so met and missed are true of the reports that were accepted. **A report that `Retire` wrote off isn't among them, and is refused if it comes later.** So retiring a server too soon can turn what would have been missed into met.
- `Slowest` lists each name on the window's rosters once, by `SurelyOver` and then `PossiblyOver`, highest first, and then by name. The number of its heard responses that were really over the limit is between those two counts. They differ only by responses in the limit's own bucket.
- A valid question is answered exactly if its window runs forwards and all of it is kept. The exceptions are too many responses to add up, a verdict on a complete window that has none, and a period that's forgotten before the question has read it.

**Both**
- No input makes the library panic or loop forever. It can still run out of memory, but not while it's changing a summary or a collector.

The proofs stop at the library's C interface. There, merging, opening a period, handing in a report and every window's question but `Missing` each take several calls, which the Go package has to make in the right order. The proofs trust Stet's compiler, the C that it generates, and the claims of its standard library, which has the encoding and the checksum. Those that compare an answer with the sorted times cover up to 2^48 times, which is the most that a list can hold.

## What's only tested
`stet test --scripts` runs all of these.
- **That the Go package passes numbers on exactly.** The tests have answers that change with one nanosecond of a time or a limit, or one millionth of a percent. Every percentage of six places is tried in the conversion from a float.
- **Its locking, `Drain` and errors,** including which error each refusal gives, and goroutines that race to hand in the same reports, or to retire a server while it reports.
- **That questions don't hold up changes.** Hundreds of reports or retirements go in within 5 s while sixteen goroutines ask any one kind of question, and a flood of reports doesn't starve a question. A busy collector's answers are also compared with those that a quiet one gives at each moment.
- **That a collector agrees with a model** that keeps every time, over drawn runs of periods, reports, retirements and questions (tests/collector_model.tests).
- **Memory** (hosts/go/memorytest). An allocator that counts shows that finished and refused calls leave nothing behind, that `Close` and the garbage collector free a summary or a collector, but not while a copy can still use it, and that a summary and a merge take what's said above, with a few forged lengths for the merge. It counts each call's scratch record too, and a collector's size over 1,000 periods. A long window's question takes no more than a short one's, and leaks nothing if `Close` cuts it short. It also fails each allocation of every call in turn, which has to give `ErrAborted` and leave the summary or collector and the library's memory as they were.
- **That a summary which is cut short or added to is refused.** Damage to several bytes has about one chance in four billion of passing the checksum.
- **That fleetwatch's verdict is true of the whole fleet,** and that it pages for a missed target, even if messages are damaged, lost or repeated. One run shows it paging about a server that has gone, retiring it and getting a verdict.
- **That the format stays the same from one build to the next.** tests/other_builds.tests has the first build's messages, which this one has to send for the same times, and read as the same percentiles.

The speeds above were measured by hand, and tests only check those 5 s, and that a verdict on sixty periods takes under a second.

## What's checked at run time
The Go package refuses a closed summary or collector, and a float that isn't a percentage of six places. The library checks the other arguments, and each message's checksum and contents. A roster's names are checked to be in order after they're sorted, and the C interface checks that the room and the roster position that the Go package passes are large enough and in range, and that a question isn't taken past its last period. No other promise relies on the library testing its own answer.
