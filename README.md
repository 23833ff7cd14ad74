# percentiles

A library for a Go monitoring daemon. It folds response times into small summaries, merges those across a fleet, estimates percentiles within a relative error that you choose, and says whether a latency target was met, missed or too close to call. The daemon keeps the clock, the network and the paging.

## Build and run
It needs Stet, Go 1.24 or later, and a C compiler.

```sh
stet release percentiles.stet --lib c -o hosts/go/percentiles/lib
cd hosts/go
go run ./fleetwatch    # a small caller, with forty invented servers
go test ./...
```

To use it in your daemon, copy the folder hosts/go/percentiles, with its lib/, into your module.

```go
package main

import (
	"fmt"
	"log"
	"time"

	"fleetwide/percentiles"
)

func main() {
	// On each server:
	server, err := percentiles.New(1) // within 1%
	check(err)
	defer server.Close()
	check(server.Record([]time.Duration{12 * time.Millisecond, 180 * time.Millisecond}))
	message, err := server.Drain() // returns its bytes, and starts a new period
	check(err)

	// On the collector:
	fleet, err := percentiles.New(1)
	check(err)
	defer fleet.Close()
	check(fleet.Merge(message))
	p99, err := fleet.Percentile(99)
	check(err)
	verdict, err := fleet.Check(percentiles.Target{Percent: 99, Limit: 250 * time.Millisecond})
	check(err)
	fmt.Println(p99.Time, verdict) // 179.306495ms met
}

func check(err error) {
	if err != nil {
		log.Fatal(err)
	}
}
```

## What to know
- **Percentages are out of 100,** with up to six decimal places. Write 99.9 and not 0.999. The error may be from 0.01 to 100.
- **A percentile is the nearest rank:** the shortest recorded time that at least that share of the times don't exceed. A response that takes exactly a target's limit is within it.
- **Zero and extreme times** are counted like any other, up to the longest `time.Duration`, and zero comes back exactly. A negative time gets its whole batch refused.
- **An empty summary** gives `ErrEmpty`, and never `Met`.
- **Damaged bytes** give `ErrDamaged`. The checksum catches accidents and not forgery. The format is in wire.stet.
- **A verdict covers what was merged.** The library can't tell that a server is missing, or that a message came twice. Keep one message for each server, and don't trust a verdict unless they all merged. fleetwatch shows how.
- **Goroutines** may share a summary. A copy of a `Summary` is another name for the same one, so closing either closes both. Don't change a batch or a message until the call that has it returns, since the library reads it in place, and the race detector can't see that.
- **Close each summary.** One that's dropped unclosed is freed after a garbage collection, but Go doesn't see its size, so a daemon that makes little other garbage can run out of memory first.
- **Running out of memory** in the library gives `ErrAborted`. That call changes nothing and leaks nothing, so it can be made again. Recording and judging need no memory.

A summary takes 30 KB of memory at 1%, and 3.3 MB at 0.01%, however much it holds. Merging a message takes at most 12.6 MB more, even if it's forged. At 1%, a server's 25,000 invented times travel as about 2 KB, recording takes about 2 ns a time in batches of 1,000, and merging and judging forty servers takes about 0.2 ms.

## What's proved
These hold for the Stet library, for every input. proved.stet states the first five about the recorded times themselves. Its last laws start from an error and each server's times, make the calls that a daemon would, and compare the collector's answers with the sorted times.
- Every percentile is within the error that was asked for, and both it and the true one are between the estimate's bounds, which are at most twice the error apart. Any times have exactly one true percentile, which is the one that sorting them gives.
- A target that's called met was met, and one that's called missed was missed. It's only too close to call if the limit is in the same bucket as the true percentile, and so within twice the error of it.
- Recording a batch, or merging a summary's bytes, counts each time exactly once. The count is the number of those times, and clearing a summary forgets them all.
- Summaries of the same times at the same accuracy are identical, whatever order of records and merges made them.
- Valid errors, batches and questions are always accepted, and so are bytes from a summary of the same accuracy, unless the count would pass 2^63 - 1. A question needs a summary with some times in it.
- A summary has the coarsest buckets that keep it within its error.
- A refused batch or summary changes nothing, and changing any one byte of a summary gets it refused. So does another format's tag.
- No input makes the library panic or loop forever. It can still run out of memory while it makes a summary, or reads or writes a message, but not while it's editing a summary.

The proofs stop at the library's C interface. They trust Stet's compiler, the C that it generates, and the claims of its standard library, which has the encoding and the checksum. The laws that sort the times cover up to 2^48 of them, which is the most that a list can hold.

## What's only tested
`stet test --scripts` runs all of these.
- **That the Go package passes numbers on exactly.** The tests have answers that change with one nanosecond of a time or a limit, or one millionth of a percent. Every percentage of six places is tried in the conversion from a float.
- **Its locking, `Drain` and errors,** including which error each refusal gives.
- **Memory** (hosts/go/memorytest). An allocator that counts shows that finished and refused calls leave nothing behind, that `Close` and the garbage collector free a summary, but not while a copy can still use it, and that a summary and a merge take what's said above, with a few forged lengths for the merge. It also fails each allocation of every call in turn, which has to give `ErrAborted` and leave the summary and the library's memory as they were.
- **That a summary which is cut short or added to is refused.** Damage to several bytes has about one chance in four billion of passing the checksum.
- **That fleetwatch's verdict is true of the whole fleet,** and that it pages for a missed target, even if messages are damaged or lost.
- **That the format stays the same from one build to the next.** tests/other_builds.tests has the first build's messages, which this one has to send for the same times, and read as the same percentiles.

The speeds above were measured by hand, and nothing checks them.

## What's checked at run time
The Go package refuses a closed summary, and a float that isn't a percentage of six places. The library checks the other arguments, and each message's checksum and contents. No promise relies on the library testing its own answer.
