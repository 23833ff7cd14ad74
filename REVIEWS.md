# Reviews

## 2027-01-06, at 2c0f3b9
**No bug found.** I called a release build from Go, and tried:
- 60,000 percentiles, with verdicts on either side of each, against the sorted times. They had errors from 0.01% to 100%, ties, zero, the longest time and shuffled merges.
- 3,000 runs of periods, reports, retirements and questions against a model of my own, with periods up to 2^63 - 1, and names that are long, aren't text or have a zero byte.
- 300,000 altered messages with correct checksums, and messages cut short, doubled or nested.
- Goroutines that report, retire, ask and close at once, under the race detector and cgo's pointer checks. Also reused buffers, short-lived threads, odd floats and really running out of memory.
- 200,000 names in several orders, and 100,000 kept periods. No call took over half a second, and memory stayed level over 400,000 retirements. Retiring 20,000 of the 200,000 names, one by one, took 13 s in all.

### For the owner to decide
Each of these does what the tickets, README.md or NOTES.md say, but could hurt. The target is 99% within 250 ms. A fast report has 100 responses of 10 ms, and a slow one has 3 of 900 ms.

1. **Retiring a server can hide its last slow minute.** Open 1 with a and b, and a reports fast. Retire b from 1 while its slow report is on the way. That report is refused, and the window is met, where it would have been missed. The retirement can't be undone, and no answer about the window shows it. Should a late report from a retired server still count?
2. **A repeated retirement retires a server that has come back.** Open 1 with a and b, retire b from 1, and open 2 with both. Retiring b from 1 again succeeds, and writes off period 2. Then b's slow report for 2 is refused, and a's fast one makes that window met. Should a retirement need the name to be on its first period's roster? Today a daemon mustn't replay one.
3. **One roster with a single name blocks the whole retirement.** Open 1 with a and b, and 2 with b alone. Server a reports for 1, and b for 2. Retiring b from 1 is refused as a bad roster, though b would stay on roster 2, having reported. So window 1 stays incomplete until it's forgotten. Should that be allowed?
4. **A retired server stays on a roster that it has reported for,** though the ticket says that it comes off. This is NOTES.md's open question. I'd keep it: with a fast and b slow, the window stayed missed after b was retired.
5. **One period number that's far too high stops a collector for good.** After opening 1 and then 2^40, as a bad clock might, opening 2 is refused. The daemon has to make a new collector, and loses the reports. Skipping a number also gets every window across it refused. Should there be a way back?

I also saw three gaps that the owner has already accepted. A forged report of 28 bytes turned missed into met, and so did merging one message twice into a plain summary. And 300 unclosed summaries at 0.01% held about 950 MB.
