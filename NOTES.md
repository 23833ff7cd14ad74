# Notes

## Open questions
- **Is a target met when there was no traffic?** SPEC.md doesn't say. Silence may be an outage, so an empty summary gives no verdict and no percentile, but an error that the daemon can page on.
- **Should summaries of different accuracies merge?** Today they're refused unless their buckets are the same, so changing the fleet's accuracy means changing it on every server and the collector together. A collector could take in finer summaries with no loss, since their buckets fit inside its own.
- **Should a server that wasn't heard page someone?** The library doesn't know the fleet, so it can't tell that a message is missing or came twice, and either can change a verdict. fleetwatch keeps one message for each server, and pages in place of a verdict if any is missing or refused. It could wait for a second bad period, which would page less and notice an outage later. It doesn't page for a server that reports no traffic while others have some.
- **Can anyone untrusted send to the collector?** Today the daemon has to check who sent a message. A forged one of 27 bytes can turn any verdict into "met". The library could sign messages, but that needs a key on every server, and a new format.
- **Must a daemon be safe if it never closes its summaries?** Today it has to close them. Go can't see their size, so a thousand dropped at 0.01% held 3.3 GB and caused no collection. Giving each as much Go memory again would make Go notice, and could double a summary's cost.

## Rules that must always hold
1. Every percentile is within the relative error that I asked for.
2. Merging summaries, in any order, gives the same answers as recording everything in one place.
3. I'm never told that a target was met when it wasn't, or missed when it wasn't. It's only too close to call when the limit is in the percentile's own bucket.
4. Every response time is counted exactly once, even zero or an absurdly long one.
5. A damaged summary is refused, and a call that's refused or runs out of memory changes nothing.
6. No input crashes or hangs my daemon.
7. My daemon can run for months: no call leaks memory, even if it runs out.
8. Servers and their collector may run different builds. While the format's tag is the same, the same error and times give the same bytes, and those give the same answers.

## Other rules
- A summary uses the coarsest buckets that keep it within its error, so its real error is a power of two: asking for 1% gives 1/128. Two summaries merge if their errors lead to the same buckets, as 1% and 1.5% do.
- A target of 0%, or with a negative limit, is refused. The 0th percentile is the fastest response.
- A percentage with a seventh decimal place is refused, and not rounded. Only a float's own rounding is forgiven, up to one part in 10^15, so `0.07 * 100` means 7.
- A `Summary` that `New` didn't make counts as closed. A nil `*Summary` panics, as a nil pointer does in Go.
- Intact bytes in another version of the format give `ErrUnknownFormat`, and not `ErrDamaged`.
