# Reviews

## 2027-01-06, at 2c0f3b9
**No bug found.** I called a release build from Go, and tried:
- 60,000 percentiles, with verdicts on either side of each, against the sorted times. They had errors from 0.01% to 100%, ties, zero, the longest time and shuffled merges.
- 3,000 runs of periods, reports, retirements and questions against a model of my own, with periods up to 2^63 - 1, and names that are long, aren't text or have a zero byte.
- 300,000 altered messages with correct checksums, and messages cut short, doubled or nested.
- Goroutines that report, retire, ask and close at once, under the race detector and cgo's pointer checks. Also reused buffers, short-lived threads, odd floats and really running out of memory.
- 200,000 names in several orders, and 100,000 kept periods. No call took over half a second, and memory stayed level over 400,000 retirements. Retiring 20,000 of the 200,000 names, one by one, took 13 s in all.

### For the owner to decide
Each of these does what the tickets, README.md or NOTES.md say, but could hurt. The target is 99% within 250 ms. A fast report has 100 responses of 10 ms, and a slow one has 3 of 900 ms.

1. **Retiring a server can hide its last slow minute.** Open 1 with a and b, and a reports fast. Retire b from 1 while its slow report is on the way. That report is refused, and the window is met, where it would have been missed. The retirement can't be undone, and no answer about the window shows it. Should a late report from a retired server still count?
2. **A repeated retirement retires a server that has come back.** Open 1 with a and b, retire b from 1, and open 2 with both. Retiring b from 1 again succeeds, and writes off period 2. Then b's slow report for 2 is refused, and a's fast one makes that window met. Should a retirement need the name to be on its first period's roster? Today a daemon mustn't replay one.
3. **One roster with a single name blocks the whole retirement.** Open 1 with a and b, and 2 with b alone. Server a reports for 1, and b for 2. Retiring b from 1 is refused as a bad roster, though b would stay on roster 2, having reported. So window 1 stays incomplete until it's forgotten. Should that be allowed?
4. **A retired server stays on a roster that it has reported for,** though the ticket says that it comes off. This is NOTES.md's open question. I'd keep it: with a fast and b slow, the window stayed missed after b was retired.
5. **One period number that's far too high stops a collector for good.** After opening 1 and then 2^40, as a bad clock might, opening 2 is refused. The daemon has to make a new collector, and loses the reports. Skipping a number also gets every window across it refused. Should there be a way back?

I also saw three gaps that the owner has already accepted. A forged report of 28 bytes turned missed into met, and so did merging one message twice into a plain summary. And 300 unclosed summaries at 0.01% held about 950 MB.

## 2027-01-06, at 9e9224a
**One bug found, of speed.** I found no wrong answer, crash or leak. I called a release build from Go, where the last review hadn't looked:
- Reports handed in while long questions run, which found the bug. Also 15,000 goroutines asking at once, which all got answers, though Go made 2,115 threads.
- Counts up to 2^63 - 1, made by merging a summary into itself, with 3,300 percentiles and their verdicts checked against exact arithmetic. Also one batch of 2^32 + 5 times, and 4 GB of zeros as a message.
- Batches, messages and names that touch unreadable memory, or lie inside a Go struct with pointers. Also a negative time at each place in batches of up to 300.
- Static, position-independent, unoptimized and address-sanitized Go builds, a CPU profile and a 128 KB stack. README.md's example works in a new module.
- 420 summaries at every accuracy, whose bytes and 99.9th percentiles match those of the library at 0733f71.
- The whole process's memory, with forty servers reporting at once. It leveled off at 23 MB over a month of minutes at 1%, and at about 210 MB over 5,000 periods at 0.01%.

### Bugs
1. **While long questions overlap, a minute's reports take minutes to hand in, and a healthy fleet is called incomplete.**
   - **Input.** Make a collector at 0.1% that keeps 1,500 periods, and open 0 to 1445 with forty servers. Each reports 25,000 times like fleetwatch's (9,650 bytes) for 0 to 1439, which is a day of minutes. Three goroutines, like three dashboards, each `Check` that day every 5 s, evenly staggered. Once a minute, hand in the forty reports for the next period, each from its own goroutine, and judge that period a minute later.
   - **Right answer.** Every period is met, with its reports in within a few seconds. The forty take 2 ms by themselves, and a day's `Check` takes about 2 s, so the dashboards need under two of the machine's four cores. README.md lets goroutines share a collector, and warns of no such wait.
   - **What it did.** Five minutes' reports took 2 s, 97 s, 126 s, 145 s and 179 s to go in, so it fell further behind each minute. The verdicts were met, and then incomplete four times, with 12, 30, 40 and 40 servers missing. A daemon like fleetwatch would page about servers that had reported on time.
   - **Other sizes.** With one goroutine asking without a pause, and another handing in one period's reports, those took 13 s for a day at 1%, 25 s for an hour at 0.01%, and 51 s for an hour of 400 servers at 1%. At README.md's size, an hour of forty servers at 1%, they took only 0.5 s.

### For the owner to decide
Each of these does what the tickets or README.md say, but could hurt. The target, and fast and slow reports, are as in the last review. In the first three, period 1 has a and b, and a has reported fast.

1. **One negative time can hide a slow batch.** Server b records 3 responses of 900 ms and one of -1 ns, as a stepped clock might give. The whole batch is refused. If its daemon only logs that, b reports an empty summary, and the window is met. Should the good times be kept?
2. **A server that restarts within a period loses its second report.** Server b reports one response of 10 ms as it shuts down, and then a slow report once it's back. That's refused as a conflict, and the window is met, with nothing missing. Should a window show that it had a conflict?
3. **A target written as a fraction is accepted.** With b slow, 99 gives missed, but 0.99 gives met. README.md warns of it, but nothing else would show the slip. Should a target of 1% or less be refused?
4. **A report that's early gets the same error as one that's too late.** A report for 2, just before 2 is opened, gives `ErrNotKept`. A daemon that drops those loses a report that it could have handed in a moment later, and `Drain` has already emptied the server's summary. Should "not yet" have its own error?
